#!/bin/sh
# Loads a day's recordings of three counters at 10 hits a second, one after the other, and reports
# on them with 20,000 photographs. Then tries readers that talk to the socket themselves.
set -eu

python3 - <<'END'
import os

start = 1_700_000_000
for name, own_offset in [("top", 10), ("bottom", 30), ("side", 50)]:
    with open(name, "w") as out:
        print("alive", start, file=out)
        for second in range(start, start + 86_400):
            # The first hit of each second is on all the counters.
            out.write(f"{second}.0\n" + "".join(f"{second}.{n}{own_offset}\n" for n in range(1, 10)))
        print("alive", start + 86_400, file=out)

os.mkdir("photos")
os.mkdir("links")
for n in range(20_000):
    open(f"photos/{n}.jpg", "w").close()
    os.utime(f"photos/{n}.jpg", (0, start + 4 * n + 0.25))
    os.symlink(f"../photos/{n}.jpg", f"links/{n}.jpg")

os.symlink("../photos/gone.jpg", "links/broken.jpg")
END

"$PROGRAM" serve run top bottom --optional side --since 2023-11-14T22:13:20Z --delay 1h > listed &
desk=$!
trap 'kill -KILL $desk 2> /dev/null || true' EXIT
for name in top bottom side; do "$PROGRAM" send run $name --retry-for 20s < $name; done

"$PROGRAM" report run --photos photos > report
grep -q '^Live time  *24 h 0 min$' report
grep -q '^Coincidences  *86400, or 60.0 a minute$' report
grep -q '^top  *864000  *10.0  *0  *0 ' report
test "$(grep -c 'top+bottom+side.*jpg' report)" = 86400

# Links to the same photographs give the same report.
"$PROGRAM" report run --photos links > linked 2> left_out
cmp report linked
echo 'desk: left out the link "links/broken.jpg": no such file or folder' | cmp - left_out

python3 - <<'END'
import socket

def connect():
    client = socket.socket(socket.AF_UNIX)
    client.settimeout(60)
    client.connect("run/socket")
    return client

# A line of the greatest length.
client = connect()
line = "top 1700086400 1700086401 " + " ".join(f"1700086400.{n:06}" for n in range(58_000))
client.sendall(line.ljust(2**20 - 1).encode() + b"\n")
assert client.recv(100) == b"ok\n"

# A reader that never reads its answers is still heard, even if it hangs up at once.
deaf = connect()
deaf.sendall(b"\n" * 200_000 + b"bottom 1700086400 1700086401 1700086400.5\n")
deaf.close()
client.sendall(b"side 1700086400 1700086401\n")
assert client.recv(100) == b"ok\n"
END

for _ in $(seq 300); do
  if "$PROGRAM" report run | grep -q '^bottom  *864001 '; then break; fi
  sleep 0.1
done
"$PROGRAM" report run | grep -q '^bottom  *864001 '
kill -TERM $desk
wait $desk
test "$(wc -l < listed)" = 86400
