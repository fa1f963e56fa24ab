#!/bin/sh
# Tests the output and exit codes of the built program, $PROGRAM. It runs in an empty folder.
set -eu

# Runs a command, saves what it prints in the files out and err, and checks its exit code.
expect_exit() {
  expected_code=$1
  shift
  code=0
  "$@" > out 2> err || code=$?
  if [ "$code" != "$expected_code" ]; then
    echo "$*: expected exit code $expected_code, but got $code: $(cat err)"
    exit 1
  fi
}

expect_text() {
  grep -qF -- "$2" "$1" || { echo "expected '$2' in $1, but got: $(cat "$1")"; exit 1; }
}

cat > in <<'END'
Figure 1
+------
| 2 1 .
| 3 4 .
5 at 2
END
printf '%s\n' '(;FF[4]GM[1]CA[UTF-8]SZ[19]' ';B[ba]C[Figure 1]' ';W[aa]' ';B[ab]' ';W[bb]' \
  ';B[aa])' > expected
expect_exit 0 "$PROGRAM" in
diff expected out

echo '6 at 1' >> in
expect_exit 1 "$PROGRAM" < in
expect_text err 'White 6 at B19 is on an occupied point'

printf 'caf\351\n' >> in
expect_exit 2 "$PROGRAM" in
expect_text err "isn't UTF-8"

expect_exit 2 "$PROGRAM" missing
expect_text err 'no such file or folder'

expect_exit 0 "$PROGRAM" --help
expect_text out usage
