# Notes

## Open questions
- **Which patterns "leave a choice"?** The program visits a pattern only if it leaves a choice of
  the next bit, which is where two neighbors among the sorted rotations part. A block has fewer of
  those than it has bits. If such a pattern always follows the same bit, its counts are forced, and
  nothing is written. It's still visited, since that's how the decoder finds the longer patterns.
- **What makes a value "possible"?** Here, that it lies within the bounds from the patterns one bit
  shorter. A few such values would split the circle into several, or make it repeat. They aren't
  ruled out, so a count can be written although only one of its values would lead to a block.
- **Should the counts know where bytes begin?** SPEC.md speaks only of a circle of bits, so they
  don't. Counting each of a byte's eight positions apart would compress binary records better.
- **Should compressing check its own output?** It doesn't, and the round trip is only tested. A bug
  in the sort would show only on restoring, when the original may be gone. Restoring each block
  before it's written would rule that out, and take about twice as long.
- **Should a block that needs too much memory be refused?** Nothing limits it, and README.md has the
  worst cases that are known. A report could also group long lengths unless it's told not to.
- **Should an output file be as private as its input?** A new one gets the usual permissions, as
  with `>`, so others may be able to read the compressed copy of a private file. gzip copies them.

## Rules that must always hold
1. I get back exactly the bytes that I put in, starting where they started, even if a block is one
   pattern repeated.
2. Every count that's written lies within bounds that the decoder works out from shorter patterns.
3. A count with only one possible value is never written.
4. No block makes the work blow up: fewer patterns are visited than the block has bits.
5. The report accounts for every bit of the compressed file.
6. A damaged file is refused. It never crashes the program, or passes for other data.

## Other rules
- Data that doesn't compress is still sent as counts, and never stored as it is, so that sizes show
  what the method does.
- An output file is replaced whole or not at all, and is refused if it's the named input. On
  standard output, some of the blocks before a damaged one may already have been written.
- A run that's interrupted leaves a hidden partial file, until the same output is next written.
- Files are written as CSE2. Those that begin with CSE1 are still restored, but their checksum
  leaves out the number of bytes, so it can miss damage in a run of zeros or of ones.
- Nothing may follow the end of a compressed file, so two that are joined are refused.
- A report adds up all the blocks. Neighboring lengths at which nothing was written share a row.
- A report's bits add up exactly, since it's their running total that's rounded. So a row can be off
  by up to a hundredth, and in a long run a few rows show 0.01 among many that show 0.00.
- In a block size, K and M are powers of 1,024. The limit of 128M keeps a bit's position in 32 bits.
