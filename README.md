# cse

cse is a compressor for people who study compression. It's a working example of substring
enumeration (Dubé and Beaudoin, 2010), to compare with the usual methods. It describes a block of
data by how often each bit pattern occurs in it, from short patterns to long, until only one block
fits. It can also report how many bits it spends at each length.

## Using it
These commands build the program, compress a file, and check that it comes back:

    stet build -o cse
    ./cse compress SPEC.md -o spec.cse
    ./cse decompress spec.cse | cmp - SPEC.md

With no file, a command reads standard input, and with no `-o` it writes standard output. The exit
code is 1 for damaged input, and 2 for a wrong command line or a file that can't be read or written.

Both `compress` and `report` take two options. `-b` or `--block-size` sets the bytes in a block,
from 1 to 128M, and is 1M by default. K and M are powers of 1,024. `--phases` counts the bits at
each place in a byte apart, which usually makes a smaller file but takes longer. A file records how
it was made, so `decompress` restores either kind, and refuses that option.

**Large blocks can take minutes and many gigabytes.** Read [Time and memory](#time-and-memory)
before you raise the block size.

`report` shows where the bits go, added up over all the blocks:

    $ printf A | ./cse report
    length                visited     written           bits
    1                           0           1           2.81
    2                           1           1           1.00
    3                           1           1           2.00
    4                           2           1           1.00
    5                           2           2           2.00
    6                           1           1           0.26
    period                                              2.00
    rotation                                            3.00
    framing                                           249.93
    total                       7           7         264.00

    1 byte in 1 block became 33 bytes, or 264.000 bits a byte.

A is 01000001. Six of its bits are zeros, so 00 occurs from 4 to 6 times, and the row for length 2
is the cost of saying 4. `visited` is how many patterns were looked at for a length, and `written`
is how many of their counts had to be written. The period is the size of the shortest pattern that
repeats to make the block, and the rotation says where in it the block starts. Framing is headers,
checksums and the coder's last bytes.

Neighboring lengths at which nothing was written share a row. Lengths past 256 are added up in
ranges that double: 257-512, 513-1024 and so on. `--group-after` sets another length in place of
256, and `--group-after never` turns that off.

`list` checks a compressed file and shows its blocks. It ends with the same line as the report:

    $ printf banana | ./cse compress -b 4 | ./cse list
    block                   bytes      stored    bits a byte
    1                           4          22         44.000
    2                           2          20         80.000

    6 bytes in 2 blocks became 58 bytes, or 77.333 bits a byte.

`bytes` is a block's original size, and `stored` is what it takes in the file, with its own header.
The whole file is 16 bytes more than that column's sum. Listing decodes every block, so it takes
about as much time and memory as restoring.

## What's proved, and what's only tested
`stet prove` checks the proofs. They hold for every input, with phases and without, and are about
the fast code that really runs. None limits time or memory. Below, the *column* is the last bit of
each of a block's sorted rotations, and the block's *row* is its own place among them.

### Counts
It's proved that:
- The bounds on a count are exactly the values that keep it, and the three counts that follow from
  it, from going below zero.
- Each count that's encoded, or decoded from any stream, lies within its bounds. The answers that
  the encoder writes lead to its count.
- A count is only put to the coder if its bounds hold more than one value. The period, the numbers
  of zeros and the rotation are coded another way, which writes nothing for a forced value.
- Fewer patterns are visited than the block has bits. With phases, a circle of m bytes has at most
  8 × (m − 1) visits.

The proofs take the counts from the column. It's only tested that each is how often its pattern
really occurs, at its own phase if it has one, and that with phases there are exactly 8 × (m − 1)
visits.

### Getting a block back
That every block comes back exactly, at its own rotation, is only tested as a whole, up to the
largest block. Some of its steps are proved:

| Step | Proved | Only tested |
|-|-|-|
| Period | The circle is the shortest pattern that gives the block, in whole bytes with phases. | |
| Sort | | The column and the row are right. Every run checks the number of rows. |
| Column | It keeps the bits that it's made from, and counts its zeros rightly. | With phases, it's made from the right bit of each byte. |
| Range coder | Asked one question at a time, at the same chances, the decoder reads every answer back. | The faster loop that most counts go through does too, and both sides ask the same questions. |
| Rebuilding | A rebuilt column has the right size, and counts its zeros rightly. | A sound stream gives the encoder's column. |
| Spelling | A block's sorted columns and its row give that very block. | A column whose rows make several circles is refused. |

It's also only tested that compressing never panics, and writes the stream that a plain encoder
does, on one core or several.

### Damaged files
It's proved that no input makes the reading and decoding of a file panic, so long as memory lasts.
Decoding a block always ends, and either refuses it or gives as many bytes as its header says.

Every run checks a checksum before it writes or lists a block. About one damaged block in four
billion can still pass, and so can a forgery. So can damage in a run of zeros or of ones in an old
file that begins with CSE1, which can lose a whole block without warning.

It's only tested that a block has just one stream, that damaged files are refused with the right
message, and that exactly the blocks before the damage are written or listed.

### Reports, lists and outputs
It's proved that:
- Listing makes and changes no file, and only makes its last line once the file has passed the check
  that `decompress` makes.
- The mode that's worked out for a finished file has no permission that its partial file or the
  output lacks. It has all the others, if the two have the same group and ACL. If the input is
  private and the output has gone, it's at most 0600.

It's only tested that:
- However a report is grouped, its totals are the same, and its rows add up to the real file's size.
- A list's rows are right, and its last line is the report's.
- Opening files, reporting and adding up totals don't panic. Totals would overflow at 64 PiB.
- Compressing and restoring never change their input.
- The finished file gets the mode that was worked out. A new file from a private input is private,
  and so is any part of it that a kill, a power cut or a failing disk leaves.

## Time and memory
Nothing limits time or memory, so no block is refused for what it needs. These times and peaks were
measured on four cores of an EPYC with AVX-512. Without AVX-512, times are about 1.6 times as long.
A large block's times depend on how busy the machine's memory is, and have been from 0.6 to 2 times
those below.

| Data | Compress | Restore | Memory |
|-|-:|-:|-:|
| 30 MB of source code | 0.33 s | 0.34 s | 70 MB |
| ... with phases | 0.52 s | 0.55 s | 114 MB |
| 5 MB of random bytes | 0.17 s | 0.20 s | 143 MB |
| ... with phases | 0.21 s | 0.25 s | 151 MB |
| 16 MB of prose, as one block | 0.88 s | 0.98 s | 141 MB |
| ... with phases | 1.86 s | 1.94 s | 362 MB |

- **A large block needs many times its size in memory.** Text needs about 8 times its size, and
  random bytes about 30 times. A 128 MiB block of random bytes took 12 s to compress and 15 s to
  restore.
- **A block that nearly repeats itself costs more.** Compressing one that's mostly the byte 0x55
  needs about 110 times its size, which is 14 GB for the largest. A 16 MiB Thue-Morse word took 13 s
  to compress and 37 s to restore.
- **Beware of near copies in a large block.** As one block, 32 copies of 1 MiB of random bytes, with
  one bit flipped, took 49 s to compress and 76 s to restore. Plain random bytes took under 4 s.
- **With phases, a large block of text needs about 22 times its size,** and takes up to four times
  as long. At 128 MiB, random bytes took 26 s to compress, 22 s to restore and 4.1 GB. Mostly 0x55
  took 20 s each way and 2.1 GB, and a Thue-Morse word took 117 s and 92 s.
- **`--group-after never` keeps a total for each length,** and a run has a length for each of its
  bits. So a nearly blank block then needs about 200 times its size, and prints 450 times its size.

## How it compares
This table gives the compressed bytes for 1 MiB of each kind of data:

| Data | cse | cse --phases | gzip -9 | bzip2 -9 | xz -9 |
|-|-:|-:|-:|-:|-:|
| Manuals in Markdown | 262,143 | 257,739 | 381,412 | 290,579 | 312,388 |
| Python source | 189,754 | 184,361 | 244,124 | 202,181 | 197,680 |
| An x86-64 program | 565,639 | 509,226 | 554,384 | 536,486 | 469,460 |
| Random bytes | 1,061,176 | 1,061,131 | 1,048,754 | 1,053,414 | 1,048,688 |

Phases saved 2% to 3% on each of eight samples of source code, and 8% to 12% on 13 of 14 samples of
x86-64 programs. A test checks that they cost nothing on source code, and save 5% of a program.

## How it works
The block is a circle of bits, so each occurrence of a pattern w has a bit before it and a bit after
it. Once the counts of 0w, 1w, w0 and w1 are known, the count of 0w0 can only be

    from max(0, count(0w) - count(w1)) to min(count(0w), count(w0))

and it gives the counts of 0w1, 1w0 and 1w1. Unless all four of the shorter patterns occur, that
range holds one value, and nothing is written. Otherwise an adaptive range coder writes the count.

The block's sorted rotations show which patterns can go on with either bit. There are fewer of those
than the block has bits, and only they are visited. The decoder rebuilds the last column of the
sorted rotations from the counts, and one more number says which rotation is the block. A block
that repeats one pattern is sent as a single copy, and its period.

A bit's *phase* is its place in its byte, from 0 for the highest to 7. With `--phases`, a pattern
has a separate count for each phase at which it can start. The bounds are the same, where 0w and 0w0
start one phase before w does, and phase 7 comes before phase 0. The circle is the shortest run of
whole bytes that repeats to make the block, and the rotation is one of those bytes. A report's rows
add up all eight phases, and its last line ends with ", with phases."

## Rare cases
**A damaged file is refused,** and the message is for its first damage. Standard output gets every
sound block before that and nothing after it. `list` refuses just the same files in the same way,
and prints those blocks' rows but no last line. If a header is damaged so that its stream would run
past the end of the file, the message is "the input is cut short", since the two look the same.

**An output file is replaced whole or not at all.** Until it's finished, it's a hidden partial file,
which an interrupted run leaves behind.

**The input is never the output.** If they're the same regular file, by any name or standard stream,
`compress` and `decompress` write nothing, say "the output would replace the input", and exit with
code 2. A terminal or /dev/null can be both standard input and standard output.

**A new file from a private input has mode 0600,** less the umask, from its first byte. An input is
private if it's a named regular file, or a link to one, whose mode doesn't let both its group and
others read it. From standard input or a pipe, a new file gets the usual permissions.

**An output that already exists keeps its permissions,** even if the input is private, and so does
one that the shell makes for `>`. Its partial file has the permissions that it had when the run
began. So if others could read the output, they can read what an interrupted run leaves beside it.

**`chmod 600` on an output works while the program runs.** The finished file loses any permission
that the output lacks just before it's replaced, even if that output first appeared during the run,
and it gains none. If the output has gone by then, a private input gives at most 0600. A change
in the instant between that look and the replacing is still lost.

NOTES.md has the rules that must always hold, and the cases that are rarer still.

## The code
Start with src/counts.stet, and go on to enumerate.stet and block.stet.

| Job | Files in src/ |
|-|-|
| Read the command line | main.stet |
| Save an output safely | saving.stet, which asks overlap.stet and privacy.stet |
| Lay out, write and read a compressed file | archive.stet, writer.stet and reader.stet |
| Cut the input into blocks for the cores | batches.stet |
| Print a report or a list | report.stet and listing.stet, which share tables.stet |
| Encode and decode one block | block.stet |
| Sort about one rotation in 13, from which the rest follow | transform.stet and anchors.stet, or phrases.stet if comparing takes too long |
| Go through the patterns, from length to length | enumerate.stet and advance.stet |
| Visit sixteen patterns at once, and share them among cores | forks.stet and crew.stet |
| Code the counts, with few branches | model.stet, trees.stet and coder.stet |
| Spell a block back, from many places at once | spell.stet |
| Sort, go through the patterns and spell with phases | phases.stet, rotations.stet, strands.stet and links.stet |
| Prove that it works | levels.stet, which says why, and proofs/ |

`stet test` runs the tests beside those files. plain.tests and reference.tests are slow, plain
versions that the others compare with. `stet test --thorough --scripts` also runs the scripts in
test/, which try the built program.
