#!/bin/sh
# Sends real amounts of data through the built program, $PROGRAM, and back.
set -eu

# Checks that a file comes back through pipes, and that it compresses to at most so many bytes.
round_trip() {
  file=$1 most=$2
  shift 2
  cat "$file" | "$PROGRAM" compress "$@" > packed
  cat packed | "$PROGRAM" decompress > unpacked
  cmp "$file" unpacked
  size=$(wc -c < packed)
  [ "$size" -le "$most" ] || { echo "$file took $size bytes, and the limit is $most"; exit 1; }
}

seq 1 400000 > numbers
round_trip numbers 100000

# This pins the format where the counts are large.
[ "$(cksum < packed)" = "619285210 92302" ] || { echo "the format has changed"; exit 1; }
"$PROGRAM" report numbers | grep -q "became 92302 bytes"

round_trip numbers 150000 --block-size 4M
round_trip numbers 1200000 --block-size 4K

head -c 1500000 /dev/urandom > noise
round_trip noise 1530000

yes abcdefg | head -c 3145728 > repeated
round_trip repeated 100

# These two have patterns millions of bits long, so work that isn't near linear would never end.
{ head -c 1000000 /dev/zero; printf x; } > nearly_blank
round_trip nearly_blank 200
{ head -c 500000 noise; printf x; head -c 500000 noise; } > twice
round_trip twice 620000

# A nearly blank block has a count at each of millions of lengths, but its report is short.
"$PROGRAM" report nearly_blank > report
"$PROGRAM" report nearly_blank --group-after 256 | cmp - report
[ "$(wc -l < report)" -le 300 ] || { echo "the report is too long"; exit 1; }

# More than one batch of blocks.
{ head -c 40000000 /dev/zero; cat numbers; } > two_batches
round_trip two_batches 110000
"$PROGRAM" report two_batches --group-after 8 | grep -q "in 41 blocks became $size bytes"

# Blocks whose forks are shared among cores give the same bytes on one core.
"$PROGRAM" compress numbers --block-size 4M > packed
[ "$(cksum < packed)" = "2943949877 136988" ] || { echo "the format has changed"; exit 1; }
STET_CORES=1 "$PROGRAM" compress numbers --block-size 4M | cmp - packed

# The same with phases.
round_trip numbers 100000 --phases
[ "$(cksum < packed)" = "84921366 92241" ] || { echo "the format has changed"; exit 1; }
"$PROGRAM" report numbers --phases | grep -q "became 92241 bytes.*, with phases.$"
round_trip numbers 400000 --phases --block-size 4K
round_trip noise 1530000 --phases
round_trip repeated 120 --phases
round_trip nearly_blank 200 --phases
round_trip twice 620000 --phases
round_trip two_batches 110000 --phases
"$PROGRAM" report two_batches --phases --group-after 8 | grep -q "in 41 blocks became $size bytes"

{ yes ba | tr -d '\n' | head -c 700000; printf c; yes ba | tr -d '\n' | head -c 300000; } > near
round_trip near 200 --phases

round_trip numbers 150000 --phases --block-size 4M
[ "$(cksum < packed)" = "551682755 136715" ] || { echo "the format has changed"; exit 1; }
STET_CORES=1 "$PROGRAM" compress numbers --phases --block-size 4M | cmp - packed

# Checks the list of a file's blocks against its size, its compressed size and its report.
check_list() {
  "$PROGRAM" compress "$@" > packed
  cat packed | "$PROGRAM" list > list
  [ "$(tail -n 1 list)" = "$("$PROGRAM" report "$@" | tail -n 1)" ] \
    || { echo "$*: the list and the report end differently"; exit 1; }
  sums=$(awk '$1 == NR - 1 && NF == 4 { bytes += $2; stored += $3 } END { print bytes, stored + 16 }' list)
  [ "$sums" = "$(wc -c < "$1") $(wc -c < packed)" ] || { echo "$*: the rows add up to $sums"; exit 1; }
}

check_list numbers --phases
head -c 70000 noise > many_blocks
check_list many_blocks --block-size 1

# Phases cost nothing on source code, and save at least 5% of an x86-64 program.
cat "$(dirname "$0")"/../src/*.stet > source
round_trip source "$("$PROGRAM" compress source | wc -c)" --phases
if [ "$(uname -m)" = x86_64 ]; then
  head -c 1048576 "$PROGRAM" > program
  round_trip program $(($("$PROGRAM" compress program | wc -c) * 95 / 100)) --phases
fi
