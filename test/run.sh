#!/bin/sh
# Runs the built program, $PROGRAM, with real sockets and signals. It starts in an empty folder.
set -eu

# Waits up to thirty seconds for a command to succeed.
wait_for() {
  for _ in $(seq 300); do
    if "$@"; then return; fi
    sleep 0.1
  done
  echo "still not true: $*"
  exit 1
}

start_desk() {
  : > log
  "$PROGRAM" serve run top bottom --delay 4s >> listed 2> log &
  desk=$!
  wait_for grep -q listening log
}

# start_reader COUNTER OPTION...: keeps a copy of what the fake counter prints.
start_reader() {
  "$PROGRAM" fake "$@" --rays 5 --for 15s | tee "$1.hits" | "$PROGRAM" send run "$1" --retry-for 20s &
}

trap 'kill -KILL $desk 2> /dev/null || true' EXIT
start_desk
start_reader top
top=$!
start_reader bottom --lag 500ms
bottom=$!

# A second daemon is refused, and leaves the first one's socket alone.
if "$PROGRAM" serve run top bottom; then exit 1; fi
test -S run/socket

# The desk is frozen for longer than the delay, and later killed. The readers still exit with 0, so
# none of their reports was late.
wait_for grep -q '^#1 ' listed
kill -STOP $desk
sleep 6
kill -CONT $desk
sleep 2
kill -KILL $desk
wait $desk || true
start_desk
wait $top
wait $bottom

# With the readers gone, the delay runs out, and so the last of their hits are judged.
wait_for grep -q '"top" is silent' log
wait_for grep -q '"bottom" is silent' log

kill -TERM $desk
wait $desk
test ! -e run/socket

# The coincidences are those that a plain search of the counters' own output finds.
mkdir photos
python3 - > expected <<'END'
import os

def times(path):
    lines = open(path).read().replace(".", "").splitlines()
    hits = [int(line) for line in lines if line.isdigit()]
    return int(lines[0].split()[1]), int(lines[-1].split()[1]), hits

(from_a, to_a, top), (from_b, to_b, bottom) = times("top.hits"), times("bottom.hits")
top, bottom = ([t for t in hits if max(from_a, from_b) <= t < min(to_a, to_b)] for hits in (top, bottom))
found = []
for a in top:
    b = next((b for b in bottom if abs(a - b) <= 1_000_000), None)
    if b is not None:
        bottom.remove(b)
        found.append(min(a, b))

for at in found:
    print(f"{at // 10**9 % 60:02}.{at // 1000 % 10**6:06}")

open("photos/track.jpg", "w").close()
os.utime("photos/track.jpg", ns=(found[2] + 2000, found[2] + 2000))
END
"$PROGRAM" report run --photos photos > report
sed -n 's/.*:\([0-9][0-9]\.[0-9]\{6\}\)  top+bottom.*/\1/p' report | diff expected -
grep -q '^track.jpg  *2 µs after #3 ' report
