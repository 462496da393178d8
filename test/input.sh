#!/bin/sh
# Checks that $PROGRAM never changes its input. A simulated machine has no redirected streams.
set -eu

seq 1 1000 | "$PROGRAM" compress > original

# Runs a line of shell on a fresh file, `f`, and checks its exit code and message, and that f is as
# it was. Either command can take f as its input.
check() {
  cat original > f
  code=0
  (eval "$3") 2> errors || code=$?
  if [ "$code" != "$1" ] || [ "$(cat errors)" != "$2" ] || ! cmp -s f original; then
    echo "$3: it exited with $code, and said: $(cat errors)"
    exit 1
  fi
}

refused() { check 2 "cse: the output would replace the input" "$1"; }

touch f
ln f hard
ln -s f soft
ln -s /dev/stdout to_stdout

for command in compress decompress; do
  run="\"\$PROGRAM\" $command"
  for input in f ./hard soft '< f' '- < hard' '<> f' '/dev/stdin < f' '/dev/fd/4 4< f'; do
    for output in '-o f' '-o hard' '-o soft' '>> f' '1<> hard' '-o - >> f' '-o /dev/stdout >> f' \
      '-o to_stdout >> f' '-o /dev/fd/3 3>> f'; do
      refused "$run $input $output"
    done

    # The message would change the input too.
    check 2 "" "$run $input >> f 2>&1"
    check 2 "" "$run $input -o /dev/stderr 2>> f"
    check 2 "" "$run $input -o no/folder 2>> f"
  done

  refused "{ head -c 1 > /dev/null; $run -o f; } < f"

  # None of these writes to its input.
  check 0 "" "$run f -o other >> f 2>&1"
  check 0 "" "$run < f > other"

  # A save clears away the partial file that an earlier run left.
  mkfifo pipe
  "$PROGRAM" compress -o out < pipe &
  { head -c 2M /dev/zero; kill -9 $!; } > pipe
  wait $! 2> /dev/null || true
  partial=$(echo .out.*)
  for input in "$partial" "< $partial"; do
    cat original > "$partial"
    check 0 "" "$run $input -o out"
    cmp "$partial" original
  done
  rm pipe "$partial"
done

check 0 "" '"$PROGRAM" compress < /dev/null > /dev/null'
check 0 "" '"$PROGRAM" compress -o /dev/null < /dev/null'
check 1 "cse: the input wasn't compressed by cse" '"$PROGRAM" decompress < /dev/null > /dev/null'

# A terminal can be both. Ctrl-D ends its input.
if command -v python3 > /dev/null; then
  python3 -c '
import os, subprocess, sys
keyboard, terminal = os.openpty()
os.write(keyboard, b"hello\n\4\4\4")
sys.exit(subprocess.call([sys.argv[1], "compress"], stdin=terminal, stdout=terminal, timeout=60))
' "$PROGRAM"
else
  echo "the check with a terminal needs python3" > "$SKIP_FILE"
fi
