#!/bin/sh
# Tests that on a network that loses nearly everything, `sync` in the built program, $PROGRAM, costs
# about what its ticks do.
set -eu

# Prints a script in which 50 laptops sync, are split as in $1, and each of $2 makes 20 edits.
apart() {
  for i in $(seq 50); do echo "laptops a$i"; echo "a$i: assume r$i: R"; done
  printf 'sync\nsplit %s\nnetwork loss 99 repeat 0 delay 3\n' "$1"
  for author in $2; do
    for i in $(seq 20); do echo "$author: assume $author.$i: N"; done
  done
}

# Runs the file script and then the command $1, and saves the output in the file out. Prints the
# milliseconds of processor time that it took, which a busy machine affects less than the clock's.
cost_with() {
  { cat script; echo "$1"; } > whole
  ("$PROGRAM" run whole > out; times > spent)
  awk -F '[ms]' 'NR == 2 { printf "%d", ($1 * 60 + $2) * 1000 }' spent
}

# Ends the script on standard input with a sync, which has to print $1.
check_sync() {
  cat > script
  syncing=$(cost_with sync)
  grep -qxF "$1" out || { echo "expected '$1', but got: $(cat out)"; exit 1; }

  ticks=$(awk '/^Synced/ { start = end; end = $4 } END { print end - start }' out)
  ticking=$(cost_with "tick $ticks")
  if [ "$syncing" -gt $((3 * ticking)) ]; then
    echo "after '$(grep split script)', sync took $syncing ms, but its ticks only $ticking ms"
    exit 1
  fi
}

apart 'a49 a50' a49 |
  check_sync 'Synced at tick 8450. Messages so far: 19093145 sent, 18874128 lost, 2888 repeated.'
apart 'a1 a2' a1 |
  check_sync 'Synced at tick 11345. Messages so far: 25630052 sent, 25346171 lost, 2888 repeated.'
apart 'a49 a50' 'a49 a50' |
  check_sync 'Synced at tick 9770. Messages so far: 22073756 sent, 21824837 lost, 2888 repeated.'
apart 'a25 a50' a50 |
  check_sync 'Synced at tick 4215. Messages so far: 9530440 sent, 9406878 lost, 2888 repeated.'
{ apart 'a48 a49 a50' a50; echo 'crash a1'; echo 'crash a48'; } |
  check_sync 'Synced at tick 5010. Messages so far: 10635559 sent, 10501031 lost, 2888 repeated.'
