# Notes

## Open questions
- **Which patterns "leave a choice"?** The program visits a pattern only if it leaves a choice of
  the next bit, which is where two neighbors among the sorted rotations part. A block has fewer of
  those than it has bits. If such a pattern always follows the same bit, its counts are forced, and
  nothing is written. It's still visited, since that's how the decoder finds the longer patterns.
- **Should the counts know where bytes begin?** SPEC.md speaks only of a circle of bits, so they
  don't. Counting each of a byte's eight positions apart would compress binary records better.

## Rules that must always hold
1. I get back exactly the bytes that I put in, starting where they started, even if a block is one
   pattern repeated.
2. Every count that's written lies within bounds that the decoder works out from shorter patterns.
3. A count with only one possible value is never written.
4. No block makes the work blow up: fewer patterns are visited than the block has bits.
5. The report accounts for every bit of the compressed file.
6. A damaged file is refused. It never crashes the program, or passes for other data.
