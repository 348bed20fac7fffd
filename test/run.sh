#!/bin/sh
# Tests the built program, $PROGRAM, with real drivers and signals. It runs in an empty folder.
set -eu

# wait_for TEST...: waits up to twenty seconds for the test to pass.
wait_for() {
  for _ in $(seq 200); do
    if "$@"; then return; fi
    sleep 0.1
  done
  echo "still not true: $*"
  exit 1
}

status_has() { "$PROGRAM" status 2> /dev/null | tr -s ' ' | grep -q "$1"; }
has_ended() { ! grep -qs '^State:.[^Z]' "/proc/$1/status"; }

# This driver leaves a helper running, and is stuck for as long as there's a file named stuck.
cat > driver <<'END'
echo $$ > driver.pid
setsid sleep 60 &
echo $! > helper.pid
echo ready
while read -r number changes; do
  echo "$changes" >> received
  while [ -e stuck ]; do sleep 0.05; done
  echo "ok $number"
done
END
echo '{"signs": [{"name": "base", "command": "sh driver"}]}' > signs.json

# A feed that ends is delivered before the program exits.
printf 'a open 5\na closed\na open 7\n' | "$PROGRAM" run signs.json
printf 'a closed\na open 7\n' | diff - received
has_ended "$(cat helper.pid)"
rm received

mkfifo feed
"$PROGRAM" run signs.json < feed 2> log &
relay=$!
trap 'kill $relay 2> /dev/null || true' EXIT
exec 3> feed
echo 'a open 5; b open 1' >&3
wait_for test -e received
wait_for status_has 'base up to date'

code=0
"$PROGRAM" run signs.json < /dev/null 2> /dev/null || code=$?
test $code = 2

# The driver is killed while it has a closure in hand, and the lift has already reopened.
touch stuck
echo 'a closed' >&3
wait_for grep -q closed received
printf 'a open 9\nb wait 2\nb wait 3\n' >&3
wait_for status_has 'base b open 1 open 3'
status_has 'base a open 5 closed, then open 9'
helper=$(cat helper.pid)
kill -KILL "$(cat driver.pid)"
wait_for status_has 'base loading'
has_ended "$helper"
rm stuck
wait_for status_has 'base up to date - 0 1'
printf 'a open 5; b open 1\na closed\na closed\na open 9; b open 3\n' | diff - received

# An idle driver is replaced too, without waiting for the next change.
kill -KILL "$(cat driver.pid)"
wait_for status_has 'base up to date - 0 2'
test "$(tail -n +5 received)" = 'a open 9; b open 3'

kill -TERM $relay
code=0
wait $relay || code=$?
trap - EXIT
test $code = 143 # This is how the shell reports SIGTERM.
has_ended "$(cat driver.pid)"
has_ended "$(cat helper.pid)"

# A sign is repainted while the feed is silent, which also finds a driver that has hung. The next
# driver gets the closure ahead of the picture.
exec 3>&-
rm received
echo '{"signs": [{"name": "base", "command": "sh driver", "timeout_seconds": 3,
  "repaint_seconds": 0.2}]}' > repainted.json
has_three_messages() { test -e received && test "$(wc -l < received)" -ge 3; }
"$PROGRAM" run repainted.json < feed 2> log &
relay=$!
trap 'kill $relay 2> /dev/null || true' EXIT
exec 3> feed
echo 'a open 5; b closed' >&3
wait_for has_three_messages
touch stuck
wait_for grep -q "didn't answer within 3s" log
rm stuck
exec 3>&-
wait $relay
trap - EXIT
uniq received > distinct
printf 'b closed; a open 5\nb closed\nb closed; a open 5\n' | diff - distinct

# A driver that ignores SIGTERM and never reads is still ended, even with a message too big for a pipe.
echo '{"signs": [{"name": "deaf", "timeout_seconds": 0.5,
  "command": "trap \"\" TERM; echo ready; exec sleep 60"}]}' > deaf.json
code=0
seq -f 'lift%.0f closed' 20000 | "$PROGRAM" run deaf.json 2> log || code=$?
test $code = 1
grep -q "didn't answer within" log
grep -q 'giving up' log

# A second copy is kept out even if the socket's file is gone, and the first carries on.
rm received
"$PROGRAM" run signs.json < feed 2> log &
relay=$!
trap 'kill $relay 2> /dev/null || true' EXIT
exec 3> feed
echo 'a open 5' >&3
wait_for test -e received
first_driver=$(cat driver.pid)
rm slowsigns.sock
code=0
"$PROGRAM" run signs.json < /dev/null 2> refusal || code=$?
test $code = 2
grep -q 'another copy is running' refusal
echo 'a closed' >&3
wait_for grep -q 'a closed' received
test "$(cat driver.pid)" = "$first_driver"

# A copy with its own config and socket can run beside it, and one that was killed keeps nobody out.
echo '{"signs": [{"name": "other", "command": "echo ready; cat"}]}' > other.json
"$PROGRAM" run other.json --socket other.sock < /dev/null
kill -KILL $relay
wait $relay || true
trap - EXIT
echo 'a open 6' | "$PROGRAM" run signs.json
printf 'a open 5\na closed\na open 6\n' | diff - received
