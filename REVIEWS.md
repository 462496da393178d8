# Reviews

## 2027-01-09, at d61624e
One small bug, which loses no data. Every block that was restored came back exactly.

### Bug: some files with a flipped bit pass as sound
    head -c 4096 /dev/zero | cse compress > zeros.cse
    printf '\027' | dd of=zeros.cse bs=1 seek=16 conv=notrunc    # 0x07 becomes 0x17
    cse list zeros.cse
    cse decompress zeros.cse -o zeros

**The right answer** is "cse: block 1 is damaged" and exit code 1, from both. Rule 6 in NOTES.md says
that a damaged file is refused, and README.md says so of `list` too. This isn't the checksum's one
chance in four billion, since the same flip passes every time.

**What it did:** both exit with 0, with no message, and `list` prints its last line. The restored
bytes are the right ones, so the only harm is that a changed file is called sound.

Byte 16 does the same for one zero byte (0x1f to 0x5f) and for three (0x0f to 0x2f), and so do such
blocks among others. Random damage found it 4 times in 133,731. Each was a block of zeros without
phases.

### For the owner to decide
These gaps are already named in README.md or NOTES.md. Each was tried, and could hurt a user.

1. **A damaged CSE1 file can lose data without warning.** Take four 0xff bytes and then 16 zeros, in
   blocks of 8, and cut out the second frame. `decompress` gives 12 bytes and exits with 0, and `list`
   says "12 bytes in 2 blocks". Neither says that the file has the weaker checksum. Should they?
2. **A large block of near copies takes minutes.** Take 128 copies of 1 MiB of random bytes, with one
   bit flipped in the first, and `-b 128M`. That took 206 s to compress (199 s with phases) and 377 s
   to restore, where 128 MiB of random bytes took 19 s and 43 s. With 8 copies it was 6 s and 7 s.
   Copies are a likely reason to choose a large block, but README.md only times a Thue-Morse word.
3. **Memory has no limit or warning.** 128 MiB of 0x55 with one `x`, as one block, took 14 GB to
   compress. `report -b 4M -g never` on an `x` and then zeros, 4 MiB in all, took 784 MB and printed
   1.9 GB. At that rate the largest block needs 25 GB.
4. **A private file that's read through `<` isn't kept private.** `cse compress -o out < diary` makes
   a file of mode 0644 from one of 0600. The ticket asked for that, but rule 7 has no such exception.

### What was tried
- About 68,000 generated inputs, from 1 byte to tens of megabytes, with phases and without: runs,
  periods that aren't whole bytes, near repeats, substitution words and mixtures. Each was restored,
  and for a fifth of them the report's rows were added up and its last line compared with the list's.
- Blocks of 128 MiB of five kinds, a file of over 4 GiB, and a file compressed three times over.
- 1,650 inputs on a build without AVX-512, with one to three cores. It wrote the same bytes.
- A report's totals of visited and written, against counting substrings, on 600 small blocks.
- Flipped, cut, blanked, dropped and repeated bytes. `list` and `decompress` always agreed, and no
  wrong byte was written from a CSE2 or CSEP file.
- Odd options and names, links, an input that's replaced or appended to while in use, slow and
  non-blocking pipes, a full disk, kills, a leftover partial file, and two runs with one output.
