#!/bin/sh
# Tests the output and exit codes of the built program, $PROGRAM. It runs in an empty folder.
set -eu

# Runs a command, saves what it prints in the files out and err, and checks its exit code.
expect_exit() {
  expected_code=$1
  shift
  code=0
  "$@" > out 2> err || code=$?
  if [ "$code" != "$expected_code" ]; then
    echo "$*: expected exit code $expected_code, but got $code: $(cat err)"
    exit 1
  fi
}

expect_text() {
  grep -qF -- "$2" "$1" || { echo "expected '$2' in $1, but got: $(cat "$1")"; exit 1; }
}

cat > script <<'END'
laptops ann bob
ann: state lemma: L
bob: state theorem: T
sync
ann: prove lemma by p from theorem
bob: prove theorem by q from lemma
crash bob
restart bob
sync
show bob
END
cat > expected <<'END'
== bob's laptop ==
Not established:
  ? lemma: L
  ? theorem: T
Circular arguments:
  1. lemma by ann/p uses theorem, which leads back to lemma
     theorem by bob/q uses lemma, which leads back to theorem

END
expect_exit 0 "$PROGRAM" run script
sed -n '/^==/,$p' out | diff expected -

echo 'crash cat' >> script
expect_exit 1 "$PROGRAM" run script
expect_text err 'line 11'

# The output is far more than a pipe holds, so the run can't get far until the new script is saved.
awk 'BEGIN {
  print "laptops ann"
  for (i = 1; i <= 30000; i++) print "ann: assume ax: old\nshow ann"
}' > script
sed 's/old/new/' script > saved
"$PROGRAM" run script | { read -r _; cat saved 1<> script; cat; } > out
found=$(grep -c 'ax: old' out)
[ "$found" = 30000 ] || { echo "only $found of 30000 wordings came from the old script"; exit 1; }

# A named pipe runs a line at a time, so a mistake ends the run while the pipe is still open.
mkfifo pipe
{
  printf 'laptops ann\nshow bob\n' >&3
  expect_exit 1 timeout 30 "$PROGRAM" run pipe
} 3<> pipe
expect_text err 'line 2'

expect_exit 2 "$PROGRAM" run missing
expect_text err 'no such file or folder'

expect_exit 0 "$PROGRAM" --help
expect_text out usage
