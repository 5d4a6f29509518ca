# Cosmic Ray Coincidence Desk

A daemon that merges delayed reports from the particle counters around a cloud chamber, and finds
the moments when they fired together. It lists those coincidences, the photograph nearest to each,
and how many matches chance alone would explain.

## Try it

Build it, and run it for half a minute with three made-up counters, one of which lags, and empty
files for photographs:

    stet release -o out/desk

    out/desk serve run top bottom --optional side --delay 5s &
    out/desk fake top --for 30s | out/desk send run top &
    out/desk fake side --for 30s --rays 0.2 | out/desk send run side &
    out/desk fake bottom --for 30s --lag 2s | out/desk send run bottom &
    mkdir -p photos
    for n in $(seq 11); do sleep 3; touch photos/$n.jpg; done
    out/desk report run --photos photos
    kill %1

`run` is a folder for one session's journal and socket. The same `serve` command carries on with it
later, and `report` works whether or not the daemon is running. Each command has `--help`.

A **coincidence** is a hit on every required counter (here top and bottom) within `--window`, which
is 1 ms unless you set it. Optional counters join it if they fired too. The daemon prints each one
once every counter has reported past it. It waits `--delay` for a counter that stalls, and then
counts that counter as **silent** for the time that it missed.

## Real counters

Pipe a program that reads the counter into `send`. It prints the time of each hit, in seconds since
1970, in order. About once a second it also prints `alive` and the time, so that a quiet counter
isn't taken for a silent one:

    alive 1799216919
    1799216919.402113
    alive 1799216920

The counters have to use the desk's clock, and their times should be much finer than the window.
To load recordings made earlier, begin the run back then, as in `--since 2027-01-05T15:00:00Z`, with
a `--delay` that's long enough to send them all.

A reader can also write to the Unix socket `run/socket` itself. Each line, `NAME FROM TO HIT...`,
says that a counter was listening from FROM until just before TO, and lists all its hits in that
time. The lines, and the hits in a line, may come in any order:

    top 1799216919 1799216920 1799216919.402113

Once a line is on the disk, it's answered:

| Answer | Meaning |
|-|-|
| `ok` | It was used |
| `late` | Some of its time had been judged without it. The rest was used |
| `repeated` | Some of its time had been reported before. The rest was used |
| `early` | All of its time is before the run began |
| `error: …` | It wasn't used, for that reason |

## The report

- **Live time** is when all the required counters were heard. Every rate is measured over it alone.
- **Set aside** counts hits while a required counter was silent. **Late** counts those that arrived
  after their time was judged. Neither is in a coincidence or a rate.
- **Expected by chance** is for counters that fire independently, at steady rates. For two, it's
  about 2 × window × one's rate × the other's × live time, less up to a tenth since no hit is used
  twice. If a required counter fires more than once in 20 windows, it's only an upper limit, and is
  marked "or fewer".
- **Best photographs** were taken within `--track-life` after a coincidence. Those with more
  counters come first, and then those taken sooner. A photograph's time is its file's modification
  time, so copy with `cp -p`, and correct the camera's clock with `--camera-ahead`.

A day of three counters at 10 hits a second takes about 20 MB of disk, and a second to report on.

## What's proved

- No counter's hit is in two coincidences. That hits reach the matching in order, each once, is
  checked for every hit as the program runs.
- Every coincidence has a hit on each required counter, and no two of its hits are further apart
  than the window.
- A moment is judged only once every counter has reported it or its deadline has passed, and a
  deadline is at least the allowed delay behind the clock. A report that meets its deadline is
  never called late, whatever arrived before it.
- Neither a report nor further judging changes a coincidence that has been found. The daemon applies
  a report only after the journal has saved it.
- Judged time is live exactly where every required counter was heard, and silent everywhere else.
- Of the photographs that were found, none is nearer to a time than the one that's chosen for it.

## What's only tested

- That the order of arrival doesn't change the result, that no coincidence is missed, and that hits
  in silent time are left out. Shuffled and repeated reports are compared with a plain model.
- The rates, the figure for chance (also against random noise) and the choice of best photographs.
- Reading lines, finding photographs, the report's text, and how the daemon's loop joins the parts.
- That answered reports outlast kills, power cuts and a failing disk, in simulation. test/run.sh
  also freezes and kills the real daemon, and test/load.sh gives it a day's hits.
