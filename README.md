# cse

A compressor that works by substring enumeration (Dubé and Beaudoin, 2010). It describes a block by
how often each bit pattern occurs in it, from short patterns to long, until only one block fits.

    stet build -o cse
    ./cse compress SPEC.md -o spec.cse
    ./cse decompress spec.cse | cmp - SPEC.md
    ./cse report SPEC.md --group-after 16

With no file, a command reads standard input, and with no `-o` it writes standard output.
`--block-size` sets the bytes in a block, from 1 to 128M, and is 1M by default. The exit code is 1
for damaged input, and 2 for a wrong command line or a file that can't be read or written.

A new output file from a private input has mode 0600, less the umask, from its first byte. An input
is private if it's a named regular file, or a link to one, whose mode doesn't let both its group and
others read it. From standard input or a pipe, a new file gets the usual permissions. An output file
that already exists keeps its permissions, even if the input is private, and so does one that the
shell makes for `>`.

A report adds up the lengths past 256 in ranges that double: 257-512, 513-1024 and so on.
`--group-after` sets another length in place of 256, and `--group-after never` turns that off.

## How it works
The block is a circle of bits, so each occurrence of a pattern w has a bit before it and a bit after
it. Once the counts of 0w, 1w, w0 and w1 are known, the count of 0w0 can only be

    from max(0, count(0w) - count(w1)) to min(count(0w), count(w0))

and it gives the counts of 0w1, 1w0 and 1w1. Unless all four of the shorter patterns occur, that
range holds one value, and nothing is written. Otherwise an adaptive range coder writes the count.

The block's sorted rotations show which patterns can go on with either bit. There are fewer of those
than the block has bits, and only they are visited. The decoder rebuilds the last column of the
sorted rotations from the counts, and one more number says which rotation is the block. A block
that repeats one pattern is sent as a single copy, and its period.

    $ printf A | ./cse report
    length                visited     written           bits
    1                           0           1           2.81
    2                           1           1           1.00
    3                           1           1           2.00
    4                           2           1           1.00
    5                           2           2           2.00
    6                           1           1           0.26
    period                                              2.00
    rotation                                            3.00
    framing                                           249.93
    total                       7           7         264.00

    1 byte in 1 block became 33 bytes, or 264.000 bits a byte.

A is 01000001. Six of its bits are zeros, so 00 occurs from 4 to 6 times, and the row for length 2
is the cost of saying 4. `visited` is the patterns w that were looked at for a length, and `written`
is how many of their counts had to be written. Framing is headers, checksums and the coder's last
bytes.

To read the code, start with src/counts.stet, and go on to enumerate.stet and block.stet. The file
format is at the top of archive.stet, and reference.tests has a plain, slow encoder for a block.
src/proofs/ and levels.stet are only for the proofs, and levels.stet says why the method works.

## Where the speed comes from
- Only about one rotation in 13 is sorted, and the order of the rest follows (transform.stet). If
  comparing them takes too long, a sort in linear time takes over (phrases.stet).
- Patterns are visited sixteen at a time, with vectors (forks.stet).
- The coder's questions are laid out as trees, which it follows with few branches (trees.stet).
- The decoder spells a block from many places at once (spell.stet).
- Blocks are worked on side by side, and idle cores help with a large one (crew.stet).

## How it compares
Compressed bytes, for 1 MiB of each kind of data:

| Data | cse | gzip -9 | bzip2 -9 | xz -9 |
|-|-:|-:|-:|-:|
| Manuals in Markdown | 258,458 | 373,991 | 286,550 | 308,088 |
| Python source | 189,754 | 244,124 | 202,181 | 197,680 |
| An x86-64 program | 565,639 | 554,384 | 536,486 | 469,460 |
| Random bytes | 1,061,162 | 1,048,758 | 1,053,132 | 1,048,688 |

Times and peak memory, on four cores of an EPYC with AVX-512. Without AVX-512, times are about 1.6
times as long.

| Data | Compress | Restore | Report | Memory |
|-|-:|-:|-:|-:|
| 30 MB of source code | 0.33 s | 0.31 s | 0.36 s | 60 MB |
| 16 MB of executables | 0.23 s | 0.25 s | 0.23 s | 57 MB |
| 5 MB of random bytes | 0.18 s | 0.22 s | 0.18 s | 137 MB |
| 16 MB of prose | 0.18 s | 0.17 s | 0.18 s | 61 MB |
| The same, as one block | 0.55 s | 0.65 s | 0.60 s | 134 MB |

A large block of text needs about 8 times its size in memory, and a block of random bytes about 30
times. A single 128 MiB block of random bytes took 12 s to compress and 15 s to restore.

A block that nearly repeats itself costs more. Compressing one that's mostly the byte 0x55 needs
about 110 times its size, which is 14 GB for the largest. A 16 MiB Thue-Morse word, as one block,
took 13 s to compress and 37 s to restore.

With `--group-after never`, a report keeps a total for each length, and a run has a length for each
of its bits. So a nearly blank block then needs about 200 times its size in memory, and prints 450
times its size.

## What's proved, and what's tested
`stet prove` checks the proofs. They hold for every input, and are about the code that runs, with
its vectors, trees and crews.

### Counts
Proved:
- The bounds on the count of 0w0 are exactly the values that leave none of the four longer patterns
  with a count below zero.
- Whatever a stream holds, each count that's decoded lies within its bounds.
- Each count that the encoder reads off its column lies within its bounds, and the answers that it
  writes lead to that count.
- A count is only put to the coder if its bounds hold more than one value. The period, the number of
  zeros and the rotation are coded another way, which writes nothing for a forced value.
- Fewer patterns are visited than the block has bits, in compressing and in restoring any stream.

These proofs take a pattern's counts to be the numbers that are read off the column. That those are
how often it occurs in the block is only tested, against a plain version that counts substrings.

### Getting a block back
That every block comes back exactly, at its own rotation, is only tested as a whole. The tests have
generated blocks, every repeated pattern of up to 8 bits, and files of several megabytes, and
slow/largest.sh has the largest block. Some of its steps are proved:

| Step | Proved | Only tested |
|-|-|-|
| Period | The circle is the shortest pattern that gives the block. | |
| Sort | | The column and the row are the right ones. |
| Column | It keeps the bits that it's made from, and counts its zeros rightly. | |
| Range coder | Asked at the same chances, the decoder reads every answer back. | The two sides ask the same questions at the same chances. |
| Rebuilding | A column that's rebuilt has the right size, and counts its zeros rightly. | A sound stream is accepted, and gives the encoder's column. |
| Spelling | A block's sorted column and its row give that very block. | |

### Damaged files
Proved: no input makes restoring panic, so long as memory lasts. Decoding a block always ends, and
either refuses the stream or gives as many bytes as its frame says. The proof starts at
`archive.decompress`, so opening the files and printing a message are only tested.

Checked on every run: a block is written only after a checksum has matched, which covers the bytes
so far and their number. So about one damaged block in four billion that decodes could still pass,
and so could a file that's forged on purpose.

Only tested: damaged and cut-off files are refused. test/damage.sh has blocks that are large enough
for crews and for several teams of arcs.

### The rest
Checked on every run: the encoder stops if its sort gives more or fewer rows than the circle has
bits.

Only tested:
- Compressing and reporting never panic.
- A block's stream is the one that a plain encoder writes, byte for byte, with or without crews.
- From any stream, the trees read the same counts as reading one at a time does.
- However a report is grouped, its totals are the same, and its rows add up exactly to the size of
  the real file.
- A new file from a private input is private, and so is any part of it that a kill, a power cut or a
  failing disk leaves.
