# cse

A compressor that works by substring enumeration (Dubé and Beaudoin, 2010). It describes a block by
how often each bit pattern occurs in it, from short patterns to long, until only one block fits.

    stet build -o cse
    ./cse compress SPEC.md -o spec.cse
    ./cse decompress spec.cse | cmp - SPEC.md
    ./cse list spec.cse
    ./cse report SPEC.md --group-after 16

With no file, a command reads standard input, and with no `-o` it writes standard output.
`--block-size` sets the bytes in a block, from 1 to 128M, and is 1M by default. The exit code is 1
for damaged input, and 2 for a wrong command line or a file that can't be read or written.

If their input and output are the same regular file, by any name or standard stream, `compress` and
`decompress` write nothing, say "the output would replace the input", and exit with 2. A terminal or
/dev/null can be both standard input and standard output.

With `--phases`, `compress` and `report` count the bits at each place in a byte apart. A file
records how it was made, so `decompress` restores either kind, and refuses that option.

A new output file from a private input has mode 0600, less the umask, from its first byte. An input
is private if it's a named regular file, or a link to one, whose mode doesn't let both its group and
others read it. From standard input or a pipe, a new file gets the usual permissions. An output file
that already exists keeps its permissions, even if the input is private, and so does one that the
shell makes for `>`. The hidden partial file for an existing output has that output's permissions
too, as they were when the run began. So if others could read the output, they can read what an
interrupted run leaves beside it.

The finished file loses any permission that the output lacks just before it's replaced, even if that
output first appeared during the run, and it gains none. So `chmod 600` on an output works while the
program runs. If the output has gone by then, a private input gives at most 0600.

A report adds up the lengths past 256 in ranges that double: 257-512, 513-1024 and so on.
`--group-after` sets another length in place of 256, and `--group-after never` turns that off.

`list` shows each block of a compressed file, and ends with the line that its report ends with:

    $ printf banana | ./cse compress -b 4 | ./cse list
    block                   bytes      stored    bits a byte
    1                           4          22         44.000
    2                           2          20         80.000

    6 bytes in 2 blocks became 58 bytes, or 77.333 bits a byte.

`bytes` is a block's original size, and `stored` is what it takes in the file, with its own header.
The whole file is 16 bytes more than that column's sum. If it was made with phases, the last line
says so. Listing checks every block, so it refuses a damaged file as `decompress` does, and takes
about as much time and memory.

A damaged file is refused, and the message is for its first damage. Standard output gets every sound
block before that and nothing after it, and `list` prints those blocks' rows, but no last line. An
output file is left as it was. If a block's header is damaged so that its stream would run past the
end of the file, the message is "the input is cut short", since the two look the same.

## How it works
The block is a circle of bits, so each occurrence of a pattern w has a bit before it and a bit after
it. Once the counts of 0w, 1w, w0 and w1 are known, the count of 0w0 can only be

    from max(0, count(0w) - count(w1)) to min(count(0w), count(w0))

and it gives the counts of 0w1, 1w0 and 1w1. Unless all four of the shorter patterns occur, that
range holds one value, and nothing is written. Otherwise an adaptive range coder writes the count.

The block's sorted rotations show which patterns can go on with either bit. There are fewer of those
than the block has bits, and only they are visited. The decoder rebuilds the last column of the
sorted rotations from the counts, and one more number says which rotation is the block. A block
that repeats one pattern is sent as a single copy, and its period.

    $ printf A | ./cse report
    length                visited     written           bits
    1                           0           1           2.81
    2                           1           1           1.00
    3                           1           1           2.00
    4                           2           1           1.00
    5                           2           2           2.00
    6                           1           1           0.26
    period                                              2.00
    rotation                                            3.00
    framing                                           249.93
    total                       7           7         264.00

    1 byte in 1 block became 33 bytes, or 264.000 bits a byte.

A is 01000001. Six of its bits are zeros, so 00 occurs from 4 to 6 times, and the row for length 2
is the cost of saying 4. `visited` is the patterns w that were looked at for a length, and `written`
is how many of their counts had to be written. Framing is headers, checksums and the coder's last
bytes.

### With phases
A bit's *phase* is its place in its byte, from 0 for the highest to 7. With `--phases`, a pattern
has a separate count for each phase at which it can start. The bounds are the same, where 0w and 0w0
start one phase before w does, and phase 7 comes before phase 0. The circle is the shortest run of
whole bytes that repeats to make the block, and the rotation is one of those bytes.

    $ printf AB | ./cse report --phases
    length                visited     written           bits
    1                           0           8          12.68
    2                           2           1           1.00
    3-7                         5           0           0.00
    8                           1           1           2.58
    period                                              1.00
    rotation                                            1.00
    framing                                           253.74
    total                       8          10         272.00

    2 bytes in 1 block became 34 bytes, or 136.000 bits a byte, with phases.

AB is 01000001 01000010. Length 1 says how many zeros each phase has, out of 2: they're 2, 0, 2, 2,
2, 2, 1 and 1. Only phases 6 and 7 have both bits, so the empty pattern is visited at those two. The
bit before phase 6 is always 0, which forces that count. But 00 could start at phase 6 once or
never, and the row for length 2 is the cost of saying never. A row adds up all eight phases, and a
circle of m bytes has 8 × (m − 1) visits.

### The code
To read the code, start with src/counts.stet, and go on to enumerate.stet and block.stet. The file
format is at the top of archive.stet, and reference.tests has a plain, slow encoder for a block.
src/proofs/ and levels.stet are only for the proofs, and levels.stet says why the method works.
For phases, read phases.stet, strands.stet and links.stet.

## Where the speed comes from
- Only about one rotation in 13 is sorted, and the order of the rest follows (transform.stet). If
  comparing them takes too long, a sort in linear time takes over (phrases.stet).
- Patterns are visited sixteen at a time, with vectors (forks.stet).
- The coder's questions are laid out as trees, which it follows with few branches (trees.stet).
- The decoder spells a block from many places at once (spell.stet).
- Blocks are worked on side by side, and idle cores help with a large one (crew.stet).

Phases share the vectors, the trees and the crews. They sort a rotation for each byte, in linear
time on one core (rotations.stet), and spell a block four bytes at a time (links.stet).

## How it compares
Compressed bytes, for 1 MiB of each kind of data:

| Data | cse | cse --phases | gzip -9 | bzip2 -9 | xz -9 |
|-|-:|-:|-:|-:|-:|
| Manuals in Markdown | 262,143 | 257,739 | 381,412 | 290,579 | 312,388 |
| Python source | 189,754 | 184,361 | 244,124 | 202,181 | 197,680 |
| An x86-64 program | 565,639 | 509,226 | 554,384 | 536,486 | 469,460 |
| Random bytes | 1,061,176 | 1,061,131 | 1,048,754 | 1,053,414 | 1,048,688 |

Phases saved 2% to 3% on each of eight samples of source code, and 8% to 12% on 13 of 14 samples of
x86-64 programs. The other was the first MiB of a very large one, which is symbol tables and not
machine code, and saved 4%.

Times and peak memory, on four cores of an EPYC with AVX-512. Without AVX-512, times are about 1.6
times as long. A large block's times depend on how busy the machine's memory is, and have been from
0.6 to 2 times those below.

| Data | Compress | Restore | Report | Memory |
|-|-:|-:|-:|-:|
| 30 MB of source code | 0.33 s | 0.34 s | 0.34 s | 70 MB |
| ... with phases | 0.52 s | 0.55 s | 0.50 s | 114 MB |
| 16 MB of executables | 0.23 s | 0.24 s | 0.23 s | 61 MB |
| ... with phases | 0.31 s | 0.30 s | 0.31 s | 113 MB |
| 5 MB of random bytes | 0.17 s | 0.20 s | 0.17 s | 143 MB |
| ... with phases | 0.21 s | 0.25 s | 0.21 s | 151 MB |
| 16 MB of prose | 0.19 s | 0.17 s | 0.19 s | 62 MB |
| ... with phases | 0.27 s | 0.26 s | 0.26 s | 116 MB |
| The same, as one block | 0.88 s | 0.98 s | 0.98 s | 141 MB |
| ... with phases | 1.86 s | 1.94 s | 2.09 s | 362 MB |

A large block of text needs about 8 times its size in memory, and a block of random bytes about 30
times. A single 128 MiB block of random bytes took 12 s to compress and 15 s to restore.

A block that nearly repeats itself costs more. Compressing one that's mostly the byte 0x55 needs
about 110 times its size, which is 14 GB for the largest. A 16 MiB Thue-Morse word, as one block,
took 13 s to compress and 37 s to restore.

**Beware of near copies in a large block,** since nothing limits memory or time. As one block, 32
copies of 1 MiB of random bytes, with one bit flipped, took 49 s to compress and 76 s to restore.
Plain random bytes took under 4 s.

With phases, a large block of text needs about 22 times its size, and takes up to four times as long
as without them. The 128 MiB of random bytes took 26 s and 22 s, and 4.1 GB. The same amount of
mostly 0x55 took 20 s each way, and 2.1 GB. The Thue-Morse word took 13 s each way, and one of
128 MiB took 117 s and 92 s.

With `--group-after never`, a report keeps a total for each length, and a run has a length for each
of its bits. So a nearly blank block then needs about 200 times its size in memory, and prints 450
times its size.

## What's proved, and what's tested
`stet prove` checks the proofs. They hold for every input, and are about the fast code that really
runs. Each line below applies both with phases and without them, unless it says otherwise. No proof
limits time or memory, which are only measured.

The *column* is the last bit of each of a block's sorted rotations, and the block's *row* is its own
place among them. *Trees* code many counts at once, and *crews* share a large block among cores.

### Counts
Proved:
- The bounds on the count of 0w0 are exactly the values that leave none of the four longer patterns
  with a count below zero.
- Whatever a stream holds, each count that's decoded lies within its bounds.
- Each count that the encoder reads off its column lies within its bounds, and the answers that it
  writes lead to that count.
- A count is only put to the coder if its bounds hold more than one value. The period, the numbers
  of zeros and the rotation are coded another way, which writes nothing for a forced value.
- Fewer patterns are visited than the block has bits, in compressing and in restoring any stream.
- With phases, a circle of m bytes has at most 8 × (m − 1) visits.

Only tested:
- Each count is how often its pattern really occurs in the block. The proofs take the counts from
  the column, and the tests compare them with a plain version that counts substrings.
- With phases, each count is how often its pattern starts at its phase, and never mixes bits from
  different places in a byte. A circle of m bytes has exactly 8 × (m − 1) visits.

### Getting a block back
That every block comes back exactly, at its own rotation, is only tested as a whole. The tests have
generated blocks, every repeated pattern of up to 8 bits, and files of several megabytes, and
slow/largest.sh has the largest block. Some of its steps are proved:

| Step | Proved | Only tested |
|-|-|-|
| Period | The circle is the shortest pattern that gives the block. With phases, it's the shortest of whole bytes. | |
| Sort | | The column and the row are the right ones. With phases there are eight columns, one for each. |
| Column | It keeps the bits that it's made from, and counts its zeros rightly. | With phases, it's made from the right bit of each byte. |
| Range coder | Asked one question at a time, at the same chances, the decoder reads every answer back. | The same holds in the trees' faster loop, which most counts go through. The two sides ask the same questions at the same chances. |
| Rebuilding | A column that's rebuilt has the right size, and counts its zeros rightly. | A sound stream is accepted, and gives the encoder's column. |
| Spelling | A block's sorted column, or its eight, and its row give that very block. | A column whose rows make more than one circle is refused. |

### Damaged files
Proved: no input makes restoring panic, so long as memory lasts. Decoding a block always ends, and
either refuses the stream or gives as many bytes as its frame says. The proof starts at
`archive.decompress`, so opening the files and printing a message are only tested.

Checked on every run: a block is written or listed only after a checksum has matched. It covers the
restored bytes so far, and their number. These can still pass:
- About one in four billion of the damaged blocks that decode to wrong bytes.
- A file that's forged on purpose.
- Damage in a run of zeros or of ones, in an old file that begins with CSE1. Its checksum leaves out
  the number of bytes, so it can lose a whole block without warning.

Only tested:
- A block has just one stream, so a changed stream never gives the same bytes.
- Other damaged and cut-off files are refused, and so are those whose record of phases has been
  changed. test/damage.sh tries blocks that are large enough to be shared among cores.
- Exactly the blocks before the first damage are written or listed, and the message is for that
  damage.

### Lists
Proved:
- Listing makes and changes no file.
- The last line is only made once the file has passed the check that `decompress` makes.
- No input makes the reading and decoding for a list panic.

Only tested:
- That check reads the whole file, and refuses damage with the message that `decompress` gives.
- The rows are right, and the last line is exactly the report's.
- Adding up the totals doesn't panic. They would overflow at 64 PiB.

### Outputs
Proved: the mode that's worked out for a finished file has no permission that its partial file or
the output lacks. It has all the others, if the two have the same group and ACL. If the input is
private and the output has gone, it's at most 0600.

Only tested:
- The output is looked at just before it's replaced, and the finished file gets that mode. Looking
  and replacing are two steps, so a change in the instant between them is still lost.
- Compressing and restoring never change their input (test/input.sh).
- A new file from a private input is private, and so is any part of it that a kill, a power cut or a
  failing disk leaves.

### The rest
Checked on every run: the encoder stops if its sort gives more or fewer rows than the circle has
bits, or with phases, bytes.

Only tested:
- Compressing and reporting never panic.
- A block's stream is the one that a plain encoder writes, byte for byte, with or without crews.
- From any stream, the trees read the same counts as reading one at a time does.
- However a report is grouped, its totals are the same, and its rows add up exactly to the size of
  the real file.
- Phases make an x86-64 program at least 5% smaller, and source code no larger (test/run.sh).
