#!/bin/sh
# Runs the built program, $PROGRAM, with real sockets and signals. It starts in an empty folder.
set -eu

# Waits up to twenty seconds for a command to succeed.
wait_for() {
  for _ in $(seq 200); do
    if "$@"; then return; fi
    sleep 0.1
  done
  echo "still not true: $*"
  exit 1
}

"$PROGRAM" serve run top bottom > listed 2> log &
desk=$!
trap 'kill -KILL $desk 2> /dev/null || true' EXIT
wait_for test -S run/socket

# A second daemon is refused, and leaves the first one's socket alone.
if "$PROGRAM" serve run top bottom; then exit 1; fi
test -S run/socket

kill -TERM $desk
wait $desk
test ! -e run/socket
