# Cosmic Ray Coincidence Desk

A daemon that merges delayed reports from the particle counters around a cloud chamber, and finds
the moments when they fired together. It lists those coincidences, the photograph nearest to each,
and how many matches chance alone would explain.

## Try it

Build it, and run it for half a minute with three made-up counters, one of which lags, and empty
files for photographs:

    stet release -o out/desk

    out/desk serve run top bottom --optional side --delay 5s &
    sleep 1
    out/desk fake top --for 30s | out/desk send run top &
    out/desk fake side --for 30s --rays 0.2 | out/desk send run side &
    out/desk fake bottom --for 30s --lag 2s | out/desk send run bottom &
    mkdir -p photos
    for n in $(seq 11); do sleep 3; touch photos/$n.jpg; done
    out/desk report run --photos photos
    kill %1

`run` is a folder for one session's journal and socket. The same `serve` command carries on with it
later, and `report` works whether or not the daemon is running. Each command has `--help`.

A **coincidence** is a hit on every required counter (here top and bottom) within `--window`, which
is 1 ms unless you set it. Optional counters join it if they fired too. The daemon prints each one
once every counter has reported past it. It waits `--delay` for a counter that stalls, and then
counts that counter as **silent** for the time that it missed.

## Real counters

Pipe a program that reads the counter into `send`. It prints the time of each hit, in seconds since
1970, in order. About once a second it also prints `alive` and the time, so that a quiet counter
isn't taken for a silent one:

    alive 1799216919
    1799216919.402113
    alive 1799216920

If a line is more than `--max-gap` later than the one before, which is 10 s unless you set it, the
time between them is silent, and `send` logs the line's number and the gap. **So a slow counter with
no `alive` lines has a rate that reads too high,** since its quietest times are left out. If the
input had such a gap and no `alive` line at all, `send` exits with 1.

The counters have to use the desk's clock. Coarse times make more matches by chance, and the report
allows for that if all the required counters round to the same power of ten, such as whole
milliseconds. **It doesn't recognize other kinds of coarseness,** such as steps of 4 ms, or counters
that round differently from each other. Those can make noise look like rays, unless their steps are
much finer than the window.

To load recordings made earlier, begin the run just before them, as in
`--since 2027-01-05T15:00:00Z`, with a `--delay` that's long enough to send them all. The desk waits
that long at the first moment that a recording lacks, and the report shows the hits from there on as
not yet judged. So once they're all sent, stop the desk, and run it again for a few seconds with
`--delay 1s`.

A reader can also write to the Unix socket `run/socket` itself. Each line, `NAME FROM TO HIT...`,
says that a counter was listening from FROM until just before TO, and lists all its hits in that
time. The lines, and the hits in a line, may come in any order:

    top 1799216919 1799216920 1799216919.402113

Once a line is on the disk, it's answered:

| Answer | Meaning |
|-|-|
| `ok` | It was used |
| `late` | Some of its time had been judged without it. The rest was used |
| `repeated` | Some of its time had been reported before. The rest was used |
| `early` | A hit, or all of its time, is before the run began. The rest was used |
| `error: …` | It wasn't used, for that reason |

## The report

- **Live time** is when all the required counters were heard. Every rate is measured over it alone.
- **Set aside** counts hits while a required counter was silent. **Late** counts those that arrived
  after their time was judged. Neither is in a coincidence or a rate.
- **Not yet judged** counts the hits at or after "Judged until", if there are any, and names the
  counters that haven't reported that moment. They're in no other figure until they're judged.
- **Time step** is the largest of 1 s, 100 ms and so on down to 1 ns that divides the times of all
  the required counters' hits in live time. It's shown, and allowed for, once each of them has 20
  such hits, if it's at least a hundredth of the window.
- **Expected by chance** is for counters that fire independently. For two at steady rates, it's
  about 2 × window × one's rate × the other's × live time, less up to a tenth since no hit is used
  twice. If a required counter fires more than once in 20 windows, it's only an upper limit, and is
  marked "or fewer". Just short of that, it's about 1% too high for three or four required counters.
  With a time step, the mark is decided with the step added to the window. An unmarked figure is
  then within 5% of the average for any number of counters, and a marked one can be several times
  the average.
- **Unsteady rates** allows for noise that comes and goes. Chance is also worked out for each minute
  from "Began", from that minute's own hits and live time, with the run's window and time step. If
  those add up to more than the figure for steady rates, both by a tenth and by 1, their sum is
  shown in its place. It's marked "or fewer" if any minute's figure would be. **Changes within a
  minute aren't allowed for,** so shorter bursts of noise can still look like rays. **Nor is a sum
  that's less than a tenth higher shown,** so noise alone can exceed the figure by up to a tenth. A
  day of pure noise that drifted between 6 and 14 hits a second on both counters gave 18,175
  coincidences against 16,958 by chance, with no mark.
- **Best photographs** were taken within `--track-life` after a coincidence. Those with more
  counters come first, and then those taken sooner. A photograph's time is its file's modification
  time, so copy with `cp -p`, and correct the camera's clock with `--camera-ahead`. A symbolic link
  to a regular file counts, with the link's name and that file's time. One that leads to nothing
  that can be examined, or to something else, is left out and named on standard error.
- **The rest of that folder** is named there too, unless it's hidden: subfolders, which aren't
  searched, and then whatever isn't a picture, each in order of name. After ten, it says how many
  more there are. Bad links are all named, apart from those ten.

A day of three counters at 10 hits a second takes about 20 MB of disk, and a second to report on.
That's for recordings. If each hit is sent as it happens, it's about 200 MB and three seconds.

## How the rate changes

To see what tilting the counters or a lead sheet did, `report --every DURATION` cuts the run into
stretches of that length, starting at "Began". It adds a table just after the counters', and changes
nothing else:

    $ out/desk report run --every 1m
    …
    Stretch from               For  Coincidences  A minute
    2027-01-01 00:00:00  1 min 0 s             3      3.00
    2027-01-01 00:01:00  1 min 0 s             0         0
    2027-01-01 00:02:00       30 s             2      4.00

- **A coincidence** is in the stretch that has its first hit. A boundary is in the later stretch.
- **The last stretch** ends at "Judged until", or at the latest "Reported until" if that's earlier.
  If there are no stretches, there's no table.
- **A minute** is measured over the stretch's live time, like every rate, so neither a short stretch
  nor a silent counter looks like a dip. It's `-` if there was no live time. "For" is the whole
  length, silent time included.
- **With `--window` or `--ahead`,** the table is for the run as it's judged again. A coincidence is
  only listed once all of its window has been judged, so a window of seconds or more can make the
  end of the table read low.

The duration is a whole number of seconds, and at least one. For any other, or if the table would
have more than 10,000 rows, `report` exits with 2 and says why.

## Timing, and judging again

A counter whose cable or clock stamps its hits a little late misses its coincidences. `timing` finds
that, and `report` can then judge the run again. Neither changes the run, and both work whether or
not the daemon is running:

    $ out/desk timing run
    Ahead of top  bottom
    -20 ms             0
    …
    4 ms              12
    …
    20 ms              0

    bottom: peak at 4 ms, with 12 pairs against a median of 0. Try --ahead bottom=4ms
    $ out/desk report run --ahead bottom=4ms

Both take `--window DURATION`, and `--ahead NAME=DURATION` once for each counter that needs it. That
takes the duration off the counter's hits and the time when it was heard. It may be negative, and is
at most 24 hours either way.

- **The report** follows the usual rules on the corrected times, and shows the corrections and a
  changed window. "Judged until" moves back by the largest positive correction, but not past
  "Began". Hits that move to before "Began" are set aside, and late hits stay unused. "Not yet
  judged" names the counters that the desk itself is waiting for.
- **The table** pairs each hit of the first required counter with each hit of another, and counts
  the pairs in the row that's nearest to the other's time less the first's. The 41 rows are a window
  apart, rounded up to a multiple of any time step, so use a wider window to look further. A hit of
  the first counter takes part only if all that the rows cover around it is live time, with the
  other counter heard.
- **A peak** is a column's largest count. It's clear if it exceeds the median by at least 10 plus 5
  times the median's square root. With a window of minutes, noise alone can pass that test. The
  suggestion includes any correction that you gave.
- **With a wider window than the run's own,** a peak is too rough to judge by. Its line then ends
  like `Look closer with --ahead bottom=40ms --window 1ms`, with a tenth of your window, or the
  run's own if that's wider. Give those to `timing`, until it says what to try or that no change is
  needed.
- **With a time step,** a required counter's correction has to be a multiple of it. That's the step
  that the report shows with that window and no corrections, or else one that all those counters'
  own times keep to, if the corrections bring enough of their hits into live time to show it.

They exit with 2 and say why if a value is malformed, too large or off the step, or if a counter is
unknown or named twice. That day of three counters takes them about three seconds and up to 350 MB
of memory, whatever the window.

## What's proved

Here a **report** is one line that a reader sends to the desk. Its hits are **taken** unless they're
late, before the run began, or in time that was reported before. The **deadline** is the moment up
to which the desk has given up waiting for reports.

The proofs start once a report has been read from its line, and stop at the numbers and lists that
get printed. They don't rule out a crash. src/promises.stet has the main ones, and src/rule.stet has
the rule for a coincidence.

**Order of arrival**
- Two desks with the same setup, the same reports and the same last deadline have the same
  coincidences, counts and heard time. That holds in any order, with any repeats, and whenever they
  judged on the way. It needs that no report was late, and that no counter contradicts itself.

**Answers to a report**
- It's `late` just when some of the report's time in the run goes unheard. That never happens to a
  report that arrives before the desk has given up waiting for its time.
- It's `ok` only if every hit was taken, and none of its time in the run had been reported before.
- It's `repeated` or `early` only for the reason under "Real counters".

**Coincidences**
- They're just the ones that this rule gives for the hits in live time, in order of time. The
  earliest unused hit opens a window, and each counter puts in its first unused hit in that window.
  If a required counter has none, the opening hit is dropped.
- Each of their hits is one that its counter reported, in live time. No hit is in two.
- Each has a hit on every required counter, and no two of its hits are more than the window apart.
- None is missed once its whole window has been judged. A hit in live time is then only left over
  if some required counter has no left-over hit in live time in the window that it opens.
- One that opens within a window of "Judged until" isn't listed or counted yet, though its judged
  hits and its time are already in the rates.
- Neither a report nor further judging changes one that has been found.

**The delay and the journal**
- A moment is judged only once every counter has reported it, or the deadline has passed it. The
  running daemon only moves the deadline to a time that's at least `--delay` behind its clock.
- The daemon uses and answers a report only after the journal has saved it. What's saved reads back
  unchanged, and none of its reports is skipped. That a save outlasts a power cut is left to Stet's
  server/wal, and only tested here.

**Rates**
- Judged time is live exactly where every required counter was heard, and silent everywhere else.
- A counter's rate is worked out from just its hits in live time, each counted once, and from the
  length of the live time when it was heard. Its other judged hits are counted as set aside. The
  rate of coincidences is from their number and the length of the live time.
- A counter's hits in live time, those set aside and those not yet judged add up to the hits that
  the desk has taken from it. The last are just the ones at or after "Judged until".
- The time step is the largest power of ten, up to 1 s, that divides the times of the required
  counters' hits in live time. It applies just when each of them has at least 20 such hits, and it's
  at least a hundredth of the window.
- Each required counter's hits in live time are counted in their own minute from "Began", and in no
  other. The counts and the live time that are picked out for a minute's chance are just that
  minute's.

**Stretches,** given their length, whether or not the run is judged again
- They follow each other from "Began" to the earlier of "Judged until" and the latest "Reported
  until", and only the last is cut short. They're refused just when there would be more than 10,000.
- Every coincidence has its first hit in exactly one stretch, and each stretch counts just those
  whose first hits it has.
- A stretch's rate is worked out from that count, and from the length of just its live time.

**Judging again**
- "Judged until" moves back by the largest positive correction, but not past the start.
- From "Began" until then, it uses just the heard time and the hits that the desk had judged, each
  corrected. So what's proved above about coincidences, live time and rates holds for the corrected
  times and the new window.
- A counter's hits in live time, those set aside and those not yet judged still add up to the hits
  that were taken from it. The last are just the ones that are corrected to "Judged until" or later.
- A correction that's accepted goes to the counter that was found by its name, and the others get
  none. A required counter's is a multiple of any time step that the uncorrected run has with that
  window.

**Timing,** given two counters' corrected hits, and the live time when both were heard
- A hit of the first counter takes part just when that time covers all 41 rows around it. Each of
  its pairs within the table is counted once, in the nearest row, with a half going to the higher.
- The rows are a window apart, rounded up to a multiple of any time step.
- The peak is the largest count. Of equals, it's the nearest to zero, and then the lower.

**Photographs,** of those that were found, given their times and the coincidences' in microseconds
- None is nearer to a coincidence than the one that's chosen for it.
- The best are just those taken within `--track-life` after a coincidence, each once and with the
  best coincidence that it may show. Those with more counters come first, and then those taken
  sooner.

## What's only tested

- That the counters, the window and the other options are the ones on the command line. Only
  `--delay` is proved to be.
- Finding a counter by its name, in a report or in `--ahead`.
- Reading `--ahead`, which options are refused, and the step that only shows after a correction.
- That judging again with no change gives the plain report, and that looking leaves the journal as
  it was.
- Reading `--every`, which durations are refused, and that it only adds its table to the report.
- That "Reported until" is where a counter's last report ends. It's only proved to be past all the
  time when that counter was heard.
- Choosing the hits and the time that `timing` compares, the median, whether a peak is clear, and
  the suggestion. From a wide window, tests follow its advice all the way to the report.
- The division that makes a rate, and the count of late hits.
- The figure for chance. It's compared with up to six hours of noise on two and three counters just
  short of the "or fewer" mark, and with shorter runs beyond it. With a time step, it's compared
  with up to ten hours of rounded noise, and with the exact average for two to ten counters and
  windows of up to five steps. Adding up the minutes, and when their sum is shown, are tried on
  noise whose rates are drawn afresh each minute.
- Adding up the counters' hits that aren't yet judged, and naming the counters that they wait for.
- That deadlines do come, and that the delay only runs while the desk is listening.
- Reading lines, all of `send` and `fake`, and that each answer goes to the line that it's for.
- Finding photographs and their times, turning a coincidence's time into microseconds to compare
  with them, following links, naming what's left out, cutting the list to `--best`, and all the text
  that's printed.
- That a reopened run is the same as one that never stopped, and that answered reports outlast
  kills, power cuts and a failing disk, in simulation. test/run.sh also freezes and kills the real
  daemon, test/load.sh gives it a day's hits, and test/output.sh leaves its output unread.

Tests also compare the coincidences, from shuffled and repeated reports, the best photographs, runs
that are judged again, the stretches and the table of `timing` with plain models.

## What's checked as it runs

- A report's span isn't empty and holds all of its hits, and its counter is one of the run's,
  whether it comes from the socket or the journal.
