#!/bin/sh
# Checks that $PROGRAM never changes its input. A simulated machine has no redirected streams.
set -eu

seq 1 1000 | "$PROGRAM" compress > original

# Runs a line of shell on a fresh file, `f`, and checks its exit code and message, and that f is as
# it was. Either command can take f as its input.
check() {
  cat original > f
  code=0
  (eval "$3") 2> errors || code=$?
  if [ "$code" != "$1" ] || [ "$(cat errors)" != "$2" ] || ! cmp -s f original; then
    echo "$3: it exited with $code, and said: $(cat errors)"
    exit 1
  fi
}

refused() { check 2 "cse: the output would replace the input" "$1"; }

refused '"$PROGRAM" compress -o f < f'
refused '"$PROGRAM" compress f >> f'
refused '"$PROGRAM" decompress f >> f'
