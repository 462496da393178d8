# Reviews

## 2027-01-09, at d61624e
One small bug, which loses no data. Every block that was restored came back exactly.

### Bug: some files with a flipped bit pass as sound
    head -c 4096 /dev/zero | cse compress > zeros.cse
    printf '\027' | dd of=zeros.cse bs=1 seek=16 conv=notrunc    # 0x07 becomes 0x17
    cse list zeros.cse
    cse decompress zeros.cse -o zeros

**The right answer** is "cse: block 1 is damaged" and exit code 1, from both. Rule 6 in NOTES.md says
that a damaged file is refused, and README.md says so of `list` too. This isn't the checksum's one
chance in four billion, since the same flip passes every time.

**What it did:** both exit with 0, with no message, and `list` prints its last line. The restored
bytes are the right ones, so the only harm is that a changed file is called sound.

Byte 16 does the same for one zero byte (0x1f to 0x5f) and for three (0x0f to 0x2f), and so do such
blocks among others. Random damage found it 4 times in 133,731. Each was a block of zeros without
phases.

### For the owner to decide
These gaps are already named in README.md or NOTES.md. Each was tried, and could hurt a user.

1. **A damaged CSE1 file can lose data without warning.** Take four 0xff bytes and then 16 zeros, in
   blocks of 8, and cut out the second frame. `decompress` gives 12 bytes and exits with 0, and `list`
   says "12 bytes in 2 blocks". Neither says that the file has the weaker checksum. Should they?
2. **A large block of near copies takes minutes.** Take 128 copies of 1 MiB of random bytes, with one
   bit flipped in the first, and `-b 128M`. That took 206 s to compress (199 s with phases) and 377 s
   to restore, where 128 MiB of random bytes took 19 s and 43 s. With 8 copies it was 6 s and 7 s.
   Copies are a likely reason to choose a large block, but README.md only times a Thue-Morse word.
3. **Memory has no limit or warning.** 128 MiB of 0x55 with one `x`, as one block, took 14 GB to
   compress. `report -b 4M -g never` on an `x` and then zeros, 4 MiB in all, took 784 MB and printed
   1.9 GB. At that rate the largest block needs 25 GB.
4. **A private file that's read through `<` isn't kept private.** `cse compress -o out < diary` makes
   a file of mode 0644 from one of 0600. The ticket asked for that, but rule 7 has no such exception.

### What was tried
- About 68,000 generated inputs, from 1 byte to tens of megabytes, with phases and without: runs,
  periods that aren't whole bytes, near repeats, substitution words and mixtures. Each was restored,
  and for a fifth of them the report's rows were added up and its last line compared with the list's.
- Blocks of 128 MiB of five kinds, a file of over 4 GiB, and a file compressed three times over.
- 1,650 inputs on a build without AVX-512, with one to three cores. It wrote the same bytes.
- A report's totals of visited and written, against counting substrings, on 600 small blocks.
- Flipped, cut, blanked, dropped and repeated bytes. `list` and `decompress` always agreed, and no
  wrong byte was written from a CSE2 or CSEP file.
- Odd options and names, links, an input that's replaced or appended to while in use, slow and
  non-blocking pipes, a full disk, kills, a leftover partial file, and two runs with one output.

## 2027-01-09, again, at e870442
Two bugs, in places that the review above didn't look. Every block that was restored came back
exactly. The program hasn't changed since that review, so its bug and its questions still stand.

### Bug 1: an output that's made private during a run ends up readable by everyone
    umask 022
    head -c 100M /dev/urandom > diary; chmod 600 diary
    touch out
    cse compress diary -o out &
    sleep 1; chmod 600 out    # while it's still running
    wait; stat -c %a out

**The right answer** is 600, or else a refusal. README.md says that an output file that already
exists keeps its permissions, and this one's were 0600 when it was replaced. It's just what a user
would do on noticing that the output is public, and a large file takes minutes.

**What it did:** `out` goes back to 0644, with the whole diary in it, exit code 0 and no message.
That happened every time, and `decompress` does the same. If `out` is removed in place of the
`chmod`, it comes back as 0644 too, though a new file from a private input should be 0600.

### Bug 2: the message for a damaged file can blame a sound block
    seq 1 2000 | cse compress -b 2000 > n.cse                # five blocks
    printf '\113' | dd of=n.cse bs=1 seek=8 conv=notrunc     # 0x43 becomes 0x4b
    cse list n.cse

**The right answer** is "cse: block 1 is damaged". The one flipped bit is in block 1's own header,
in the size of its stream, and every byte of the other blocks is as it was written.

**What it did:** `list` and `decompress` both say "cse: block 2 is damaged". With `\003` it's
"block 3 is damaged", and with `\102` it's "the input is cut short", though no byte is missing. Of
320 flips in that field, with phases and without, 4 named the right block, 62 named a later one and
254 said "cut short". For many of those 254, the stream that's claimed does run past the end, so
that message is fair. The file is always refused with exit code 1, so the harm is only in sending a
user to the wrong place. Flips in the other fields and in the streams named the right block.

### For the owner to decide
NOTES.md allows both of these, but they could hurt a user.

1. **A file that lacks its last byte can give nothing back.** All 30 blocks are sound in
   `seq 1 4000000 | cse compress | head -c -1 | cse decompress`, but it writes 0 of the 30,888,896
   bytes, and `list` shows no row. gzip, cut the same way, gives them all before it complains. Should
   standard output get every sound block before the damage?
2. **The input is only protected if both it and the output are named.** `cse compress -o f < f`
   replaces `f` with its compressed form, and `cse compress f >> f` adds that to its end. Both exit
   with 0. The first undoes the notes' reason for not checking the output, which is that compressing
   "never removes its input".

### What was tried
- Every block of 1, 2 and 3 bytes, and 450,000 blocks of up to 40 KB that were built to trouble the
  sort: walks that avoid or seek anchors, runs around 13, 32 and 57 bits, and nested near repeats.
  Also 368 of 1 to 4 MiB, about half with runs across the edges of the sort's parts. All were
  restored, with phases and without.
- The program from before it was tuned (77ce345) wrote the same streams for those 450,000. Files
  from four earlier versions were restored and listed rightly.
- 9,701 real files of 268 MB in all, and 128 MiB of them as one block.
- Each row's visited and written, against counting substrings, in about 3,300 reports of one or more
  blocks, grouped at lengths from 1 to 2^63 − 1.
- 192 small files whose header was damaged to claim a huge block. All were refused, within 11 s and
  232 MB.
- Input from /proc, /sys, a terminal, a folder, a part-read standard input, and a file that shrinks
  while in use. Closed streams, outputs named by descriptor, limits on file size and stack, and
  three signals.
- Private outputs through a dangling link, with a name of 255 bytes, and beside a public run with
  the same output.
