#!/bin/sh
# Runs papers far larger than real ones through the built program, $PROGRAM.
set -eu

# Prints a script with results r1 to r$1, each proved from the one before. r1 is proved from $2.
chain() {
  awk -v last="$1" -v start="$2" 'BEGIN {
    print "laptops ann bob"
    print "ann: assume axiom: A"
    for (i = 1; i <= last; i++) print "ann: state r" i ": Statement " i
    print "ann: prove r1 by forward from " start
    for (i = 2; i <= last; i++) print "ann: prove r" i " by forward from r" (i - 1)
  }'
}

# Runs the script on standard input, and saves in the file out what Bob sees after a crash.
show_bob() {
  { cat; printf 'sync\ncrash bob\nrestart bob\nshow bob\n'; } | "$PROGRAM" run > out
}

expect_lines() {
  found=$(grep -cF -- "$2" out || true)
  [ "$found" = "$1" ] || { echo "expected $1 lines with '$2', but got $found"; exit 1; }
}

chain 100000 axiom | show_bob
expect_lines 100001 '✓'

chain 100000 r100000 | show_bob
expect_lines 1 '✓'
expect_lines 100000 'leads back'

# Ann retracts every proof, while Bob rechecks each.
{
  chain 100000 axiom
  awk 'BEGIN {
    print "sync"
    for (i = 1; i <= 100000; i++) print "ann: retract r" i " by forward"
    for (i = 1; i <= 100000; i++) print "bob: recheck r" i " by ann/forward"
  }'
} | show_bob
expect_lines 1 '✓'
expect_lines 100000 'ann retracted it'
expect_lines 100000 'bob kept it, from'

# The slowest shape: established results that all lead to each other.
{
  chain 1000 axiom
  awk 'BEGIN { for (i = 1; i < 1000; i++) print "ann: prove r" i " by backward from r" (i + 1) }'
} | show_bob
expect_lines 1001 '✓'
expect_lines 999 'by ann/backward uses'

# Runs the script on standard input, and saves in the file out what Bob is told about $1.
explain_to_bob() {
  { cat; printf 'sync\nexplain bob %s\n' "$1"; } | "$PROGRAM" run > out
}

# Checks how many names there are in the list that has the heading $2.
expect_names() {
  found=$(sed -n "s/^$2: //p" out | wc -w)
  [ "$found" -eq "$1" ] || { echo "expected $1 names after '$2', but got $found"; exit 1; }
}

chain 100000 axiom | explain_to_bob r2000
expect_lines 2001 '✓'
expect_names 2000 "Can't do without"
expect_names 98000 'Rewording it would unsettle'

# The whole chain is first proved from a theorem, so a proof of that from the chain needs a way
# around. That starts from a lemma which `show` has last, so every result has to move.
{
  chain 100000 axiom
  cat <<'END'
ann: assume theorem: T
ann: state zeta: Z
ann: prove zeta by direct from axiom
ann: prove r1 by forward from theorem
ann: prove r1 by other from zeta
ann: prove theorem by back from r2000
END
} | explain_to_bob 'theorem by ann/back'
expect_lines 2003 '✓'
expect_lines 0 'from theorem'
expect_lines 1 'by ann/back from r2000'

# Every proof needs a recheck, and running the plan brings back every checkmark.
{
  chain 2000 axiom
  awk 'BEGIN { for (i = 1; i <= 2000; i++) print "ann: state r" i ": Reworded " i }'
  echo sync
} > script
explain_to_bob r2000 < script
expect_lines 2000 'bob: recheck'
grep 'bob: recheck' out >> script
show_bob < script
expect_lines 2001 '✓'

# One recheck brings back 100,000 results.
{ chain 100000 axiom; echo 'ann: assume axiom: B'; } | explain_to_bob r100000
expect_lines 99999 'waits for'
expect_lines 1 'bob: recheck'

# The most laptops, with the most delay, and every message repeated.
awk 'BEGIN {
  print "network loss 0 repeat 100 delay 100"
  for (i = 1; i <= 50; i++) print "laptops a" i "\na" i ": assume r" i ": Statement " i
  print "tick 100\nsync\nshow a1"
}' | "$PROGRAM" run > out
expect_lines 50 '✓'

"$PROGRAM" improvise --laptops 50 --steps 300 > script
"$PROGRAM" run script > out
expect_lines 50 "'s laptop =="
