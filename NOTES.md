# Notes

## Open questions
None.

## Rules that must always hold
These hold with `--phases` and without it.

1. I get back exactly the bytes that I put in, starting where they started, even if a block is one
   pattern repeated. I don't have to remember how the file was made.
2. Every count that's written lies within bounds that the decoder works out from shorter patterns.
3. A count with only one possible value is never written.
4. No block makes the work blow up: fewer patterns are visited than the block has bits.
5. The report accounts for every bit of the compressed file. However it's grouped, its totals are
   the same, and its rows add up to the real file's size.
6. A damaged file is refused. It never crashes the program, or passes for other data. A CSE2 or CSEP
   file with one flipped bit is refused, but for the checksum's one chance in four billion.
7. No file that the program newly makes from my private file can be read by anyone else, even for a
   moment, or after an interrupted run. Only a named input can be private, so one that's read
   through `<` or a pipe isn't.
8. With phases, each count is exactly how often its pattern starts at its phase. Bits from different
   places in a byte are never counted together.
9. For any input and options, the list of what `compress` writes ends with exactly the line that
   `report` ends with.
10. Listing makes and changes no file.
11. From a damaged file, standard output gets exactly the sound blocks before the first damage, and
    the message never blames a sound block.
12. Compressing and restoring never change their input, or undo my making their output private.

## Other rules
- A pattern "leaves a choice" if either bit can follow it. It's visited even if it always follows
  the same bit, though its counts are then forced, and nothing is written.
- A value is "possible" if it lies within the bounds from the patterns one bit shorter. So a count
  can be written although only one of its values would lead to a block, as for `UU` at length 2
  without phases.
- With phases, the circle is the shortest run of whole bytes that repeats to make the block, and the
  rotation is one of its bytes. A pattern is visited once for each phase at which it leaves a
  choice, so a circle of m bytes has 8 × (m − 1) visits.
- With phases, a block always writes 8 counts at length 1, each from 0 to m, and visits none there.
- A report with phases adds up all eight in each row, and its last line ends with ", with phases."
- Compressing doesn't check its own output, since it never removes its input.
- Memory and time have no limit, so no block is refused for what it needs.
- `list` has no quick way that reads only the headers, since rule 6 applies to it too.
- Data that doesn't compress is still sent as counts, and never stored as it is, so that sizes show
  what the method does.
- An output file is replaced whole or not at all.
- A named output is refused if it's the named input, even if that isn't a regular file. So is one
  that the input has been moved to by the time that all the data is written.
- If standard error is the input file, `compress` and `decompress` fail without a message.
- /dev/stdin, /dev/stdout and /dev/stderr say which files the standard streams are. On a system that
  lacks them, an input that's a standard stream's file isn't noticed.
- An output that's a pipe, a terminal or a link to a standard stream gets what standard output would.
- If part of the input can't be read, standard output still gets the sound blocks before it.
- A header with an impossible size of block is called damaged, wherever its stream would end. If a
  size in the empty frame at the end is damaged, the message names the block after the last.
- If an output's group or ACL is changed during a run, the finished file has the ones that it began
  with, but gives its group and others only what the output gave everyone. If its owner is changed
  during a run by root, the finished file is root's.
- A link that's put at the output's name during a run is replaced, by a file of at most 0600 if the
  program can't follow it.
- `/dev/stdin` is a named input like any other link, so it's private if it leads to a private file.
- A run that's interrupted leaves a hidden partial file, until the same output is next written
  from some other input.
- The partial file for an existing output has the permissions that the output had when the run
  began, even if the input is private. It doesn't count as newly made.
- Files are written as CSE2, or as CSEP with phases, which has as many bytes of headers and
  checksums. Sound ones that begin with CSE1 still open, with no warning, but their checksum leaves
  out the number of bytes, so it can miss damage in a run of zeros or of ones.
- A file whose record of phases has been changed is refused, even if it has no blocks, with "the
  start of the input is damaged". So is one with blocks that has CSE1 and CSE2 swapped. To tell, a
  first block that fails is tried in the other formats, so refusing it can take three times as long.
- `decompress` refuses `--phases` with exit code 2.
- Files that an earlier version wrote wrongly, because of a bug in its crews, needn't open.
- Nothing may follow the end of a compressed file, so two that are joined are refused.
- `list` refuses just the files that `decompress` does, with the same message and exit code 1. Its
  heading waits for the first row, or for the end of a sound file that has no blocks.
- A report adds up all the blocks. Neighboring lengths at which nothing was written share a row.
- `--group-after` refuses 0, and any word but `never`, with exit code 2.
- A report's bits add up exactly, since it's their running total that's rounded. So a row can be off
  by up to a hundredth, and in a long run a few rows show 0.01 among many that show 0.00.
- In a block size, K and M are powers of 1,024. The limit of 128M keeps a bit's position in 32 bits.
