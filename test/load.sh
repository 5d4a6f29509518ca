#!/bin/sh
# Loads a day's recordings of three counters at 10 hits a second, one after the other, and reports
# on them with 20,000 photographs. Then judges them again, cuts them into stretches, finds their
# timing, and tries readers that talk to the socket themselves.
set -eu

python3 - <<'END'
import os

start = 1_700_000_000
for name, own_offset in [("top", 10), ("bottom", 30), ("side", 50)]:
    with open(name, "w") as out:
        print("alive", start, file=out)
        for second in range(start, start + 86_400):
            # The first hit of each second is on all the counters.
            out.write(f"{second}.0\n" + "".join(f"{second}.{n}{own_offset}\n" for n in range(1, 10)))
        print("alive", start + 86_400, file=out)

os.mkdir("photos")
os.mkdir("links")
for n in range(20_000):
    open(f"photos/{n}.jpg", "w").close()
    os.utime(f"photos/{n}.jpg", (0, start + 4 * n + 0.25))
    os.symlink(f"../photos/{n}.jpg", f"links/{n}.jpg")
    open(f"links/{n}.xmp", "w").close()

os.symlink("../photos/gone.jpg", "links/broken.jpg")
END

"$PROGRAM" serve run top bottom --optional side --since 2023-11-14T22:13:20Z --delay 1h > listed &
desk=$!
trap 'kill -KILL $desk 2> /dev/null || true' EXIT
for name in top bottom side; do "$PROGRAM" send run $name --retry-for 20s < $name; done

"$PROGRAM" report run --photos photos > report
grep -q '^Live time  *24 h 0 min$' report
grep -q '^Coincidences  *86400, or 60.0 a minute$' report
grep -q '^top  *864000  *10.0  *0  *0 ' report
test "$(grep -c 'top+bottom+side.*jpg' report)" = 86400

# Links to the same photographs give the same report, and the files beside them are counted.
"$PROGRAM" report run --photos links > linked 2> left_out
cmp report linked
{
  seq -f '%.0f.xmp' 0 19999 | LC_ALL=C sort | sed -n "1,10s|.*|desk: left out links/&: it isn't a picture|p"
  echo 'desk: left out the link "links/broken.jpg": no such file or folder'
  echo 'desk: left out 19990 more'
} | cmp - left_out

# Judged again with no change, it's the same. Moved by 20 ms, bottom meets top's other nine hits in
# each second, and no longer the first.
"$PROGRAM" report run --photos photos --window 1ms --ahead top=0s | cmp - report
"$PROGRAM" report run --ahead bottom=20ms --ahead side=40ms > again
test "$(grep -c 'top+bottom+side' again)" = 777600

# Stretches of 9 s are the shortest that fit the table, and the report is otherwise the same.
"$PROGRAM" report run --ahead bottom=20ms --ahead side=40ms --every 9s > cut
sed '/^Stretch from/,/^$/d' cut | cmp - again
test "$(grep -c ' 9 s  *81  *540$' cut)" = 9599
test "$(grep -c ' 8.9 s  *81  *542$' cut)" = 1

# The rows are a time step of 10 ms apart, so three of those hits are too near an end to take part.
"$PROGRAM" timing run > timing
grep -q '^bottom: peak at 20 ms, with 777597 pairs .* Try --ahead bottom=20ms$' timing
grep -q '^side: peak at 40 ms, with 777597 pairs .* Try --ahead side=40ms$' timing

# A wide window makes far too many pairs to try one at a time. Each of the 495,001 hits that take
# part has 9,000 in every row.
timeout 60 "$PROGRAM" timing run --window 15m > timing
test "$(grep -c '  4455009000  4455009000$' timing)" = 41
timeout 60 "$PROGRAM" report run --window 15m > again
grep -q '^Coincidences  *855000,' again

python3 - <<'END'
import socket

def connect():
    client = socket.socket(socket.AF_UNIX)
    client.settimeout(60)
    client.connect("run/socket")
    return client

# A line of the greatest length.
client = connect()
line = "top 1700086400 1700086401 " + " ".join(f"1700086400.{n:06}" for n in range(58_000))
client.sendall(line.ljust(2**20 - 1).encode() + b"\n")
assert client.recv(100) == b"ok\n"

# A reader that never reads its answers is still heard, even if it hangs up at once.
deaf = connect()
deaf.sendall(b"\n" * 200_000 + b"bottom 1700086400 1700086401 1700086400.5\n")
deaf.close()
client.sendall(b"side 1700086400 1700086401\n")
assert client.recv(100) == b"ok\n"
END

for _ in $(seq 300); do
  if "$PROGRAM" report run | grep -q '^bottom  *864001 '; then break; fi
  sleep 0.1
done
"$PROGRAM" report run | grep -q '^bottom  *864001 '
kill -TERM $desk
wait $desk
test "$(wc -l < listed)" = 86400
