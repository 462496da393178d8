# Notes

## Open questions
None.

## Rules that must always hold
These hold with `--phases` and without it.

1. I get back exactly the bytes that I put in, starting where they started, even if a block is one
   pattern repeated. I don't have to remember how the file was made.
2. Every count that's written lies within bounds that the decoder works out from shorter patterns.
3. A count with only one possible value is never written.
4. No block makes the work blow up: fewer patterns are visited than the block has bits.
5. With phases, each count is exactly how often its pattern starts at its phase. Bits from different
   places in a byte are never counted together.
6. The report accounts for every bit of the compressed file. However it's grouped, its totals are
   the same, and its rows add up to the real file's size. For any input and options, the list of
   that file ends with exactly the line that the report ends with.
7. A damaged file is refused, and never crashes the program or passes for other data. That goes for
   one flipped bit in a CSE2 or CSEP file, but for the checksum's one chance in four billion.
   Standard output gets exactly the sound blocks before the first damage, and the message never
   blames a sound block.
8. No file that the program newly makes from my private file can be read by anyone else, even for a
   moment, or after an interrupted run. Nor does a run undo my making its output private. Only a
   named input can be private, and the partial file for an existing output isn't newly made.
9. Compressing and restoring never change their input, and listing makes and changes no file.

## Other rules

### Counts and reports
- A pattern "leaves a choice" if either bit can follow it. It's visited even if it always follows
  the same bit, though its counts are then forced, and nothing is written. With phases, it's visited
  once for each phase at which it leaves a choice.
- A value is "possible" if it lies within the bounds from the patterns one bit shorter. So a count
  can be written although only one of its values would lead to a block, as for `UU` at length 2
  without phases.
- With phases, a circle of m bytes always writes 8 counts at length 1, each from 0 to m, and visits
  none there.
- Data that doesn't compress is still sent as counts, so that sizes show what the method does.
- A report's bits add up exactly, since it's their running total that's rounded. So a row can be off
  by up to a hundredth, and in a long run a few rows show 0.01 among many that show 0.00.
- `--group-after` refuses 0, and any word but `never`, with exit code 2.

### Compressed files, and damage to them
- Files are written as CSE2, or as CSEP with phases. Sound ones that begin with CSE1 open with no
  warning. Those that an earlier version wrote wrongly, because of a bug in its crews, needn't open.
- Compressing doesn't check its own output, since it never removes its input.
- Nothing may follow the end of a compressed file, so two that are joined are refused.
- If a file's first four bytes are changed to another format's, "the start of the input is damaged",
  unless it has no blocks and they only swap CSE1 and CSE2. To tell, a first block that fails is
  tried in the other formats, so refusing it can take three times as long.
- A header with an impossible size of block is called damaged, wherever its stream would end. If a
  size in the empty frame at the end is damaged, the message names the block after the last.
- If part of the input can't be read, standard output still gets the sound blocks before it.
- A list's heading waits for the first row, or for the end of a sound file that has no blocks.

### Inputs and outputs
- An output that's a pipe, a terminal or a link to a standard stream gets what standard output
  would.
- An interrupted run's partial file stays until the same output is next written from some other
  input.
- A named output is refused if it's the named input, even if that isn't a regular file. So is one
  that the input has been moved to by the time that all the data is written. If standard error is
  the input file, `compress` and `decompress` fail without a message.
- /dev/stdin, /dev/stdout and /dev/stderr say which files the standard streams are. On a system that
  lacks them, an input that's a standard stream's file isn't noticed. As an input, /dev/stdin is
  named like any other link, so it's private if it leads to a private file.
- Changing an output during a run never opens the finished file to more people. If its group or ACL
  is changed, the file has the ones that it began with, but gives its group and others only what the
  output gave everyone. If its owner is changed during a run by root, the file is root's. A link
  that's put at its name is replaced, by a file of at most 0600 if the program can't follow it.
