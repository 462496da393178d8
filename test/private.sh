#!/bin/sh
# Checks the modes of the files that $PROGRAM makes, with a real umask, pipes, kills and ACLs.
set -eu

# Checks a file's mode, and removes the file.
has_mode() {
  mode=$(stat -c %a "$1")
  [ "$mode" = "$2" ] || { echo "$1 has mode $mode, and should have $2"; exit 1; }
  rm "$1"
}

umask 022
seq 1 1000 > diary
chmod 600 diary

(umask 0; "$PROGRAM" compress diary -o no_umask)
has_mode no_umask 600
(umask 277; "$PROGRAM" compress diary -o strict_umask)
has_mode strict_umask 400

# Only a named regular file is private.
"$PROGRAM" compress -o redirected < diary
has_mode redirected 644
mkfifo -m 600 pipe
cat diary > pipe &
"$PROGRAM" compress pipe -o piped
has_mode piped 644

# A pipe is written, and not replaced.
"$PROGRAM" compress diary -o pipe &
"$PROGRAM" decompress < pipe | cmp - diary
wait $!
[ -p pipe ]

# Compresses a pipe to `out`, and runs a command while that waits for its input.
meanwhile() {
  "$PROGRAM" compress -o out < pipe &
  {
    # A pipe holds less than this, so the program has made its partial file and begun to read.
    head -c 2M /dev/zero
    "$@"
  } > pipe
  wait $!
}

# Nothing that's taken from the output during a run comes back.
touch out
meanwhile chmod 600 out
has_mode out 600
meanwhile install -m 440 diary out
has_mode out 440
(umask 077; touch out)
meanwhile chmod 666 out
has_mode out 600
meanwhile ln -s diary out
has_mode out 600

# This input is all holes, and is far too long to finish before the kill.
truncate -s 100G endless
chmod 600 endless
mkdir killed
"$PROGRAM" compress endless -o killed/output &
for _ in $(seq 600); do
  [ -z "$(ls -A killed)" ] || break
  sleep 0.05
done
kill -9 $!
wait $! 2> /dev/null || true
rm endless
has_mode "killed/$(ls -A killed)" 600

# A folder's default ACL overrides the umask. This one gives every right to everyone.
mkdir shared
if python3 -c '
import os, struct
entries = b"".join(struct.pack("<HHi", tag, 7, -1) for tag in (0x01, 0x04, 0x20))
os.setxattr("shared", "system.posix_acl_default", struct.pack("<I", 2) + entries)
'; then
  "$PROGRAM" compress diary -o shared/private
  has_mode shared/private 600
  "$PROGRAM" compress -o shared/usual < diary
  has_mode shared/usual 666

  # Gives `out` mode 0640, and an ACL that also lets one user read it.
  let_read() {
    python3 -c '
import os, struct, sys
acl = [(0x01, 6, -1), (0x02, 4, int(sys.argv[1])), (0x04, 0, -1), (0x10, 4, -1), (0x20, 0, -1)]
entries = b"".join(struct.pack("<HHi", *entry) for entry in acl)
os.setxattr("out", "system.posix_acl_access", struct.pack("<I", 2) + entries)
' "$1"
  }

  touch out
  let_read 1001
  meanwhile true
  has_mode out 640
  touch out
  let_read 1001
  meanwhile let_read 1002
  has_mode out 600
else
  echo "the check with an ACL needs python3, and a disk that has ACLs" > "$SKIP_FILE"
fi
