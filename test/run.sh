#!/bin/sh
# Tests the built program, $PROGRAM, with real drivers and signals. Each scene has its own folder.
set -eu

# wait_for TEST...: waits up to twenty seconds for the test to pass.
wait_for() {
  for _ in $(seq 200); do
    if "$@"; then return; fi
    sleep 0.1
  done
  echo "still not true: $*"
  exit 1
}

# exits_with CODE COMMAND...
exits_with() {
  expected=$1 code=0
  shift
  "$@" || code=$?
  test $code = "$expected"
}

status_has() { "$PROGRAM" status 2> /dev/null | tr -s ' ' | grep -q "$1"; }
has_ended() { ! grep -qs '^State:.[^Z]' "/proc/$1/status"; }
has_messages() { test -e received && test "$(wc -l < received)" -ge "$1"; }

# Starts the program as $relay, with its feed on descriptor 3. It doesn't outlive the scene.
start_relay() {
  mkfifo feed
  "$PROGRAM" run signs.json < feed 2> log &
  relay=$!
  trap 'kill $relay 2> /dev/null || true' EXIT
  exec 3> feed
}

# relay_exits_with CODE: waits for the program. The shell reports a signal as 128 plus its number.
relay_exits_with() {
  exits_with "$1" wait $relay
  trap - EXIT
}

# play SCENE: runs it in a new folder, which has a driver and a signs.json that the scene may replace.
play() (
  echo "$1"
  mkdir "$1"
  cd "$1"
  echo '{"signs": [{"name": "base", "command": "sh driver"}]}' > signs.json

  # This driver leaves a helper running, and is stuck for as long as there's a file named stuck.
  cat > driver <<'END'
echo $$ > driver.pid
setsid sleep 60 &
echo $! > helper.pid
echo ready
while read -r number changes; do
  echo "$changes" >> received
  while [ -e stuck ]; do sleep 0.05; done
  echo "ok $number"
done
END
  "$1"
)

a_feed_that_ends_is_delivered_before_the_exit() {
  printf 'a open 5\na closed\na open 7\n' | "$PROGRAM" run signs.json
  printf 'a closed\na open 7\n' | diff - received
  has_ended "$(cat helper.pid)"
}

killed_drivers_are_replaced_and_a_signal_ends_the_last() {
  start_relay
  echo 'a open 5; b open 1' >&3
  wait_for has_messages 1
  wait_for status_has 'base up to date'

  # A second copy is refused, and disturbs none of what follows.
  exits_with 2 "$PROGRAM" run signs.json < /dev/null 2> /dev/null

  # The driver is killed while it has a closure in hand, and the lift has already reopened.
  touch stuck
  echo 'a closed' >&3
  wait_for grep -q closed received
  printf 'a open 9\nb wait 2\nb wait 3\n' >&3
  wait_for status_has 'base b open 1 open 3'
  status_has 'base a open 5 closed, then open 9'
  helper=$(cat helper.pid)
  kill -KILL "$(cat driver.pid)"
  wait_for status_has 'base loading'
  has_ended "$helper"
  rm stuck
  wait_for status_has 'base up to date - 0 1'
  printf 'a open 5; b open 1\na closed\na closed\na open 9; b open 3\n' | diff - received

  # An idle driver is replaced too, without waiting for the next change.
  kill -KILL "$(cat driver.pid)"
  wait_for status_has 'base up to date - 0 2'
  test "$(tail -n +5 received)" = 'a open 9; b open 3'

  kill -TERM $relay
  relay_exits_with 143
  has_ended "$(cat driver.pid)"
  has_ended "$(cat helper.pid)"
}

a_repaint_finds_a_driver_that_has_hung() {
  echo '{"signs": [{"name": "base", "command": "sh driver", "timeout_seconds": 3,
    "repaint_seconds": 0.2}]}' > signs.json
  start_relay
  echo 'a open 5; b closed' >&3
  wait_for has_messages 3
  touch stuck
  wait_for grep -q "didn't answer within 3s" log
  rm stuck
  exec 3>&-
  relay_exits_with 0

  # The next driver got the closure ahead of the picture.
  uniq received > distinct
  printf 'b closed; a open 5\nb closed\nb closed; a open 5\n' | diff - distinct
}

# Its message is too big for a pipe.
a_driver_that_ignores_sigterm_and_never_reads_is_ended() {
  echo '{"signs": [{"name": "deaf", "timeout_seconds": 0.5,
    "command": "trap \"\" TERM; echo ready; exec sleep 60"}]}' > signs.json
  seq -f 'lift%.0f closed' 20000 | exits_with 1 "$PROGRAM" run signs.json 2> log
  grep -q "didn't answer within" log
  grep -q 'giving up' log
}

only_a_live_copy_on_the_same_socket_keeps_another_out() {
  start_relay
  echo 'a open 5' >&3
  wait_for has_messages 1
  first_driver=$(cat driver.pid)

  # A second copy is kept out even if the socket's file is gone, and the first carries on.
  rm slowsigns.sock
  exits_with 2 "$PROGRAM" run signs.json < /dev/null 2> refusal
  grep -q 'another copy is running' refusal
  echo 'a closed' >&3
  wait_for grep -q 'a closed' received
  test "$(cat driver.pid)" = "$first_driver"

  # A copy with its own config and socket can run beside it, and one that was killed keeps nobody out.
  echo '{"signs": [{"name": "other", "command": "echo ready; cat"}]}' > other.json
  "$PROGRAM" run other.json --socket other.sock < /dev/null
  kill -KILL $relay
  relay_exits_with 137
  echo 'a open 6' | "$PROGRAM" run signs.json
  printf 'a open 5\na closed\na open 6\n' | diff - received
}

an_ordinary_file_is_not_replaced_by_the_socket() {
  cp signs.json before.json
  exits_with 2 "$PROGRAM" run signs.json --socket signs.json < /dev/null 2> /dev/null
  test ! -e driver.pid
  cmp before.json signs.json
}

play a_feed_that_ends_is_delivered_before_the_exit
play killed_drivers_are_replaced_and_a_signal_ends_the_last
play a_repaint_finds_a_driver_that_has_hung
play a_driver_that_ignores_sigterm_and_never_reads_is_ended
play only_a_live_copy_on_the_same_socket_keeps_another_out
play an_ordinary_file_is_not_replaced_by_the_socket
