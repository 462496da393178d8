#!/bin/sh
# Sends the largest block through $PROGRAM and back. It takes about 150 seconds, and 4 GB of memory.
set -eu

folder=$(mktemp -d)
trap 'rm -r "$folder"' EXIT

# Noise has the most patterns at one length, and a nearly blank block has the most lengths.
head -c 134217728 /dev/urandom > "$folder/noise"
{ head -c 134217727 /dev/zero; printf x; } > "$folder/nearly_blank"
for file in "$folder/noise" "$folder/nearly_blank"; do
  for phases in "" --phases; do
    "$PROGRAM" compress --block-size 128M $phases "$file" -o "$folder/packed"
    "$PROGRAM" decompress "$folder/packed" | cmp - "$file"
  done
done
