#!/bin/sh
# Sends the largest block through $PROGRAM and back, and lists it. It takes up to eight minutes, and
# 4 GB of memory.
set -eu

folder=$(mktemp -d)
trap 'rm -r "$folder"' EXIT

# Noise has the most patterns at one length, and a nearly blank block has the most lengths.
head -c 134217728 /dev/urandom > "$folder/noise"
{ head -c 134217727 /dev/zero; printf x; } > "$folder/nearly_blank"
for file in "$folder/noise" "$folder/nearly_blank"; do
  for phases in "" --phases; do
    "$PROGRAM" compress --block-size 128M $phases "$file" -o "$folder/packed"
    "$PROGRAM" decompress "$folder/packed" | cmp - "$file"
    stored=$(($(wc -c < "$folder/packed") - 16))
    "$PROGRAM" list "$folder/packed" > "$folder/list"
    grep -q "^1  *134217728  *$stored " "$folder/list"
  done
done
