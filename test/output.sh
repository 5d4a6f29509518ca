#!/bin/sh
# Tries the daemon with its output in a pipe that nobody is reading, as under `| less`.
set -eu

# start_desk RUN: the pipe is on descriptor 3.
start_desk() {
  mkfifo "$1.pipe"
  "$PROGRAM" serve "$1" top bottom --since 2023-11-14T22:13:20Z --delay 1h > "$1.pipe" 2> "$1.log" &
  desk=$!
  exec 3< "$1.pipe"
}

# These make 20,000 coincidences, which is far more than a pipe holds.
send_hits() {
  for name in top bottom; do
    seq 1700000000 1700020000 | timeout 30 "$PROGRAM" send "$1" $name --retry-for 20s
  done
}

trap 'kill -KILL $desk 2> /dev/null || true' EXIT

# The readers aren't held up, and a signal still stops the desk.
start_desk unread
send_hits unread
kill -TERM $desk
wait $desk
test ! -e unread/socket
"$PROGRAM" report unread | grep -q '^Coincidences  *20000,'

# Once someone reads on, every line is there, in order.
start_desk resumed
send_hits resumed
seq -f '#%.0f' 20000 > expected
timeout 30 head -n 20000 <&3 | cut -d ' ' -f 1 | cmp expected -
kill -TERM $desk
wait $desk
