#!/bin/sh
# Damages the files of blocks that are large enough for crews, and for several teams of arcs.
# $PROGRAM has to refuse each one, and write only the blocks before the damage.
set -eu

# Checks that the file `damaged` is refused with a message. It has to give the bytes of a file that's
# named third, or else none.
refused() {
  code=0
  "$PROGRAM" decompress damaged > output 2> errors || code=$?
  if [ "$code" != 1 ] || ! cmp -s output "${3:-/dev/null}" || [ "$(cat errors)" != "cse: $2" ]; then
    echo "$1: it exited with $code, and said: $(cat errors)"
    exit 1
  fi
}

# Flips some bits of the byte at a position, in a copy of `packed`.
flip() {
  cp packed damaged
  byte=$(od -An -tu1 -j "$1" -N1 packed)
  printf "\\$(printf %o $((byte ^ $2)))" | dd of=damaged bs=1 seek="$1" conv=notrunc status=none
}

seq 1 400000 > numbers
awk 'BEGIN { for (i = 0; i < 330000; i++) printf "%05x", x = (x * 69069 + 1) % 4294967296 }' \
  | head -c 1700000 > digits

# Takes a file and the options to compress it with.
damage() {
  file=$*
  "$PROGRAM" compress --block-size 4M "$@" -o packed
  "$PROGRAM" decompress packed | cmp - "$1"

  # The block's size is at 4, its checksum at 12, and its stream from 16 to 12 before the end.
  end=$(($(wc -c < packed) - 12))
  for at in 4 5 6 12 16 17 20 $(seq 100 $((end / 12)) $((end - 1))) $(seq $((end - 8)) $((end - 1))); do
    flip "$at" $((1 << at % 8))
    refused "$file, with byte $at changed" "block 1 is damaged"
  done

  { head -c $((end / 2)) packed; head -c $((end - end / 2)) /dev/zero; tail -c 12 packed; } > damaged
  refused "$file, with its second half blank" "block 1 is damaged"
  head -c $((end - 1)) packed > damaged
  refused "$file, cut short" "the input is cut short"
}

damage numbers
damage digits
damage digits --phases

# That file has phases, and this makes it say that it hasn't.
flip 3 $((0x50 ^ 0x32))
refused "digits, with its record of phases changed" "the start of the input is damaged"

# This makes CSE2 say CSE1, where the first block fills a batch by itself.
head -c 40M /dev/zero | "$PROGRAM" compress --block-size 32M -o packed
flip 3 3
refused "zeros, with the wrong version" "the start of the input is damaged"

seq 1 4000000 > many
"$PROGRAM" compress many -o packed
head -c -1 packed > damaged
refused "30 blocks, without the last byte" "the input is cut short" many
flip $(($(wc -c < packed) - 13)) 1
head -c $((29 << 20)) many > sound
refused "30 blocks, with the last one changed" "block 30 is damaged" sound

# Standard output gets every sound block by any of its names, and so does a named pipe.
seq 1 20000 > few
"$PROGRAM" compress few --block-size 10K | head -c -1 > damaged
ln -s /dev/stdout link
for name in - /dev/stdout /proc/self/fd/1 link; do
  "$PROGRAM" decompress damaged -o "$name" 2> errors | cmp - few
  code=0
  "$PROGRAM" decompress damaged -o "$name" > output 2> errors || code=$?
  [ "$code" = 1 ]
  cmp output few
done
mkfifo pipe
"$PROGRAM" decompress damaged -o pipe 2> errors &
cmp pipe few
wait $! || [ $? = 1 ]
