# Notes

## Open questions
- **Is the partial file for an existing output "newly made"?** Here it isn't. It's about to become
  that output, so it has that output's permissions, even if the input is private. If others can read
  the output, they can also read what an interrupted run leaves beside it.

## Rules that must always hold
1. I get back exactly the bytes that I put in, starting where they started, even if a block is one
   pattern repeated.
2. Every count that's written lies within bounds that the decoder works out from shorter patterns.
3. A count with only one possible value is never written.
4. No block makes the work blow up: fewer patterns are visited than the block has bits.
5. The report accounts for every bit of the compressed file. However it's grouped, its totals are
   the same, and its rows add up to the real file's size.
6. A damaged file is refused. It never crashes the program, or passes for other data.
7. No file that the program newly makes from my private file can be read by anyone else, even for a
   moment, or after an interrupted run.

## Other rules
- A pattern "leaves a choice" if either bit can follow it. It's visited even if it always follows
  the same bit, though its counts are then forced, and nothing is written.
- A value is "possible" if it lies within the bounds from the patterns one bit shorter. So a count
  can be written although only one of its values would lead to a block, as for `UU` at length 2.
- A block is a plain circle of bits, whose counts don't know where bytes begin.
- Compressing doesn't check its own output, since it never removes its input.
- No block is refused for the memory that it needs.
- Data that doesn't compress is still sent as counts, and never stored as it is, so that sizes show
  what the method does.
- An output file is replaced whole or not at all, and is refused if it's the named input. On
  standard output, some of the blocks before a damaged one may already have been written.
- `/dev/stdin` is a named input like any other link, so it's private if it leads to a private file.
- A run that's interrupted leaves a hidden partial file, until the same output is next written.
- Files are written as CSE2. Those that begin with CSE1 are still restored, but their checksum
  leaves out the number of bytes, so it can miss damage in a run of zeros or of ones.
- Files that an earlier version wrote wrongly, because of a bug in its crews, needn't open.
- Nothing may follow the end of a compressed file, so two that are joined are refused.
- A report adds up all the blocks. Neighboring lengths at which nothing was written share a row.
- `--group-after` refuses 0, and any word but `never`, with exit code 2.
- A report's bits add up exactly, since it's their running total that's rounded. So a row can be off
  by up to a hundredth, and in a long run a few rows show 0.01 among many that show 0.00.
- In a block size, K and M are powers of 1,024. The limit of 128M keeps a bit's position in 32 bits.
