# Cosmic Ray Coincidence Desk

This program helps a cloud chamber club find its best photographs. The club stacks particle counters
around its chamber, since hits on several of them at once suggest that a cosmic ray went through.
The desk is a daemon that collects the counters' hits, even if they arrive late or out of order, and
finds the moments when the counters fired together. It lists those coincidences, the photograph
nearest to each, and how many of them chance alone would explain.

The next four sections are enough for a first session. The fine points follow them, and
[what's proved](#whats-proved) and [what's only tested](#whats-only-tested) come last. In short, the
merging, the choice of coincidences, and the hits and time that go into each rate are proved. The
figure for chance, the reading of input and all the printed text are only tested.

## Try it

These commands build the program, and run it for half a minute with three made-up counters, one of
which lags. Empty files stand in for the photographs.

    stet release -o out/desk

    out/desk serve run top bottom --optional side --delay 5s &
    sleep 1
    out/desk fake top --for 30s | out/desk send run top &
    out/desk fake side --for 30s --rays 0.2 | out/desk send run side &
    out/desk fake bottom --for 30s --lag 2s | out/desk send run bottom &
    mkdir -p photos
    for n in $(seq 11); do sleep 3; touch photos/$n.jpg; done
    out/desk report run --photos photos --best 3
    kill %1

`serve` starts the desk, `send` passes one counter's hits to it, and `report` prints **the report**
on what it has found. `run` is a folder for one session's journal and socket. The same `serve`
command carries on with that run later, and `report` works whether or not the desk is running. Each
command has `--help`.

A **coincidence** is a hit on every required counter (here top and bottom) within `--window`, which
is 1 ms unless you set it. There's no "any two of three", but optional counters join it if they
fired too. The desk **judges** a moment once it has heard from every counter about it, and prints
each coincidence as it finds it. It waits `--delay` for a counter that stalls, and then counts that
counter as **silent** for the time that it missed.

## Reading the report

One try gave this report, whose list is cut short here. Your times and counts will differ. Times are
in the machine's time zone.

    Began               2027-01-07 11:24:53 UTC
    Judged until        2027-01-07 11:25:24 UTC
    Live time           29.9 s
    Silent time         1 s, left out of the rates
    Window              1 ms
    Coincidences        23, or 46.0 a minute
    Expected by chance  6.26

    Counter          Hits  Per second  Set aside  Late  Silent for  Reported until
    top               296        9.87          0     0         1 s  2027-01-07 11:25:24
    bottom            324        10.8          0     0         1 s  2027-01-07 11:25:24
    side (optional)   311        10.4          0     0         1 s  2027-01-07 11:25:24

    Best photographs  Taken            Counters
    4.jpg             933 ms after #8  top+bottom+side
    8.jpg             1 s after #18    top+bottom+side
    9.jpg             1 s after #21    top+bottom+side

    Silent from          For  Missing
    2027-01-07 11:24:53  1 s  top, bottom

     #  Coincidence at              Counters          Spread  Nearest photograph
     1  2027-01-07 11:24:54.427969  top+bottom+side    80 µs  1.jpg, 2.8 s after
     2  2027-01-07 11:24:55.020985  top+bottom+side  10.4 µs  1.jpg, 2.2 s after
     3  2027-01-07 11:24:56.504544  top+bottom       54.9 µs  1.jpg, 807 ms after
    …

A club can conclude three things from it.

- **The counters are seeing rays.** There were 23 coincidences, and chance explains about 6, so
  about 17 were rays. Luck moves a count by about its square root, which is 2.5 for chance here, so
  a count of 8 or 10 would have shown nothing. The desk can't tell which ones were the rays.
- **4.jpg is the photograph to look at first.** It was taken less than a second after all three
  counters fired, so a track may still be visible in it.
- **The counters kept up.** No hit was late or set aside. The only silence is the second before they
  were started, and the rates leave it out.

## Real counters

Pipe a program that reads the counter into `send`, in place of `fake`. That program has to print the
time of each hit, in seconds since 1970 by the desk's clock, and in order. About once a second it
should also print `alive` and the time, so that a quiet counter isn't taken for a silent one:

    alive 1799216919
    1799216919.402113
    alive 1799216920

If a line is more than `--max-gap` later than the one before, which is 10 s unless you set it, the
time between them is silent, and `send` logs the line's number and the gap. If the input had such a
gap and no `alive` line at all, `send` exits with 1.

A photograph's time is its file's modification time, and EXIF isn't read. So copy the photographs
with `cp -p`, and correct the camera's clock with `--camera-ahead`.

If there are no more coincidences than chance explains, one counter may be stamping its hits late.
[`timing`](#timing-and-judging-again) finds that.

## What can mislead you

These can make a rate wrong:

- **A slow counter with no `alive` lines has a rate that reads too high,** since its quietest times
  are left out as silent.
- **A counter that's dead for less than `--max-gap` makes a false dip.** That time stays live, and
  nothing is logged. Putting the clock forward by a few seconds does the same. A shorter `--max-gap`
  catches shorter failures.
- **One time that's a few seconds too late makes a false dip too.** `send` skips the hits that
  follow, until they've caught up with that time. It logs them and exits with 1, but their time
  stays live, and the report shows nothing as silent, late or set aside.

These can make noise look like rays:

- **Only one kind of coarse time is allowed for.** Coarse times make more matches by chance. The
  report allows for that if all the required counters round to the same power of ten, such as whole
  milliseconds, and each has at least 20 hits in live time. It doesn't recognize steps such as 4 ms,
  or counters that round differently from each other. Those are only safe if their steps are much
  finer than the window.
- **Bursts of noise that are shorter than a minute aren't allowed for.** The figure for chance only
  follows changes from one minute to the next.
- **Noise that drifts can exceed the figure for chance by up to a tenth.** The sum of the minutes is
  only shown once it's a tenth higher than the figure for steady rates, and higher by at least 1. A
  day of pure noise that drifted between 6 and 14 hits a second on both counters gave 18,175
  coincidences against 16,958 by chance, with no mark.

## The report in detail

- **Live time** is when all the required counters were heard. Every rate is measured over it alone.
- **Set aside** counts hits while a required counter was silent. **Late** counts those that arrived
  after their time was judged. Neither is in a coincidence or a rate.
- **Not yet judged** counts the hits at or after "Judged until", if there are any, and names the
  counters that haven't reported that moment. They're in no other figure until they're judged.
- **Time step** is the largest of 1 s, 100 ms and so on down to 1 ns that divides the times of all
  the required counters' hits in live time. It's shown, and allowed for, once each of them has 20
  such hits, if it's at least a hundredth of the window.
- **Expected by chance** is for counters that fire independently. For two at steady rates, it's
  about 2 × window × one's rate × the other's × live time, less up to a tenth since no hit is used
  twice. If a required counter fires more than once in 20 windows, it's only an upper limit, and is
  marked "or fewer". Just short of that, it's about 1% too high for three or four required counters.
  With a time step, the mark is decided with the step added to the window. An unmarked figure is
  then within 5% of the average for any number of counters, and a marked one can be several times
  the average.
- **Unsteady rates** allows for noise that comes and goes. Chance is also worked out for each minute
  from "Began", from that minute's own hits and live time, with the run's window and time step. If
  those add up to more than the figure for steady rates, both by a tenth and by 1, their sum is
  shown in its place. It's marked "or fewer" if any minute's figure would be.
- **Best photographs** were taken within `--track-life` after a coincidence. Those with more
  counters come first, and then those taken sooner. A symbolic link to a regular file counts, with
  the link's name and that file's time. One that leads to nothing that can be examined, or to
  something else, is left out and named on standard error.
- **The rest of that folder** is named there too, unless it's hidden: subfolders, which aren't
  searched, and then whatever isn't a picture, each in order of name. After ten, it says how many
  more there are. Bad links are all named, apart from those ten.

A day of three counters at 10 hits a second takes about 20 MB of disk, and a second to report on.
That's for recordings. If each hit is sent as it happens, it's about 200 MB and three seconds.

## How the rate changes

To see what tilting the counters or a lead sheet did, `report --every DURATION` cuts the run into
stretches of that length, starting at "Began". It adds a table just after the counters', and changes
nothing else:

    $ out/desk report run --every 1m
    …
    Stretch from               For  Coincidences  A minute
    2027-01-01 00:00:00  1 min 0 s             3      3.00
    2027-01-01 00:01:00  1 min 0 s             0         0
    2027-01-01 00:02:00       30 s             2      4.00

- **A coincidence** is in the stretch that has its first hit. A boundary is in the later stretch.
- **The last stretch** ends at "Judged until", or at the latest "Reported until" if that's earlier.
  If there are no stretches, there's no table.
- **A minute** is measured over the stretch's live time, like every rate, so neither a short stretch
  nor a silent counter looks like a dip. It's `-` if there was no live time. "For" is the whole
  length, silent time included, so a partly silent row reads higher than its count suggests.
- **With `--window` or `--ahead`,** the table is for the run as it's judged again. A coincidence is
  only listed once all of its window has been judged, so a window of seconds or more can make the
  end of the table read low.

The duration is a whole number of seconds, and at least one. For any other, or if the table would
have more than 10,000 rows, `report` exits with 2 and says why.

## Timing, and judging again

A counter whose cable or clock stamps its hits a little late misses its coincidences. `timing` finds
that, and `report` can then judge the run again. Neither changes the run, and both work whether or
not the desk is running:

    $ out/desk timing run
    Ahead of top  bottom
    -20 ms             0
    …
    4 ms              12
    …
    20 ms              0

    bottom: peak at 4 ms, with 12 pairs against a median of 0. Try --ahead bottom=4ms
    $ out/desk report run --ahead bottom=4ms

Both take `--window DURATION`, and `--ahead NAME=DURATION` once for each counter that needs it. That
takes the duration off the counter's hits and the time when it was heard. It may be negative, and is
at most 24 hours either way.

- **The report** follows the usual rules on the corrected times, and shows the corrections and a
  changed window. "Judged until" moves back by the largest positive correction, but not past
  "Began". Hits that move to before "Began" are set aside, and late hits stay unused. "Not yet
  judged" names the counters that the desk itself is waiting for.
- **The table** pairs each hit of the first required counter with each hit of another, and counts
  the pairs in the row that's nearest to the other's time less the first's. The 41 rows are a window
  apart, rounded up to a multiple of any time step, so use a wider window to look further. A hit of
  the first counter takes part only if all that the rows cover around it is live time, with the
  other counter heard.
- **A peak** is a column's largest count. It's clear if it exceeds the median by at least 10 plus 5
  times the median's square root. With a window of minutes, noise alone can pass that test. The
  suggestion includes any correction that you gave.
- **With a wider window than the run's own,** a peak is too rough to judge by. Its line then ends
  like `Look closer with --ahead bottom=40ms --window 1ms`, with a tenth of your window, or the
  run's own if that's wider. Give those to `timing`, until it says what to try or that no change is
  needed.
- **With a time step,** a required counter's correction has to be a multiple of it. That's the step
  that the report shows with that window and no corrections, or else one that all those counters'
  own times keep to, if the corrections bring enough of their hits into live time to show it.

They exit with 2 and say why if a value is malformed, too large or off the step, or if a counter is
unknown or named twice. That day of three counters takes them about three seconds and up to 350 MB
of memory, whatever the window.

## Loading recordings

To load recordings made earlier, begin the run just before them, as in
`--since 2027-01-05T15:00:00Z`, with a `--delay` that's long enough to send them all. The desk waits
that long at the first moment that a recording lacks, and the report shows the hits from there on as
not yet judged. So once they're all sent, stop the desk, and run it again for a few seconds with
`--delay 1s`.

## Writing your own reader

A **reader** passes a counter's hits to the desk, as `send` does. It writes **messages** to the Unix
socket `run/socket`. (SPEC.md, the code and the logs call those reports.) Each message is a line,
`NAME FROM TO HIT...`, which says that a counter was listening from FROM until just before TO, and
lists all its hits in that time. The messages, and the hits in one, may come in any order:

    top 1799216919 1799216920 1799216919.402113

Once a message is on the disk, the desk answers it:

| Answer | Meaning |
|-|-|
| `ok` | It was used |
| `late` | Some of its time had been judged without it. The rest was used |
| `repeated` | Some of its time had been reported before. The rest was used |
| `early` | A hit, or all of its time, is before the run began. The rest was used |
| `error: …` | It wasn't used, for that reason |

## What's proved

The compiler proves the following for every input. A message's hits are **taken** unless they're
late, before the run began, or in time that was reported before. The **deadline** is the moment up
to which the desk has given up waiting for messages.

The proofs start once a message has been read from its line, and stop at the numbers and lists that
get printed. They don't rule out a crash. src/promises.stet has the main ones, and src/rule.stet has
the rule for a coincidence.

**Order of arrival**
- Two desks with the same setup, the same messages and the same last deadline have the same
  coincidences, counts and heard time. That holds in any order, with any repeats, and whenever they
  judged on the way. It needs that no message was late, and that no counter contradicts itself.

**Answers to a message**
- The answer is `late` just when some of the message's time in the run goes unheard. That never
  happens to a message that arrives before the desk has given up waiting for its time.
- It's `ok` only if every hit was taken, and none of its time in the run had been reported before.
- It's `repeated` or `early` only for the reason under "Writing your own reader".

**Coincidences**
- The coincidences are just the ones that this rule gives for the hits in live time, in order of
  time. The earliest unused hit opens a window, which includes its end, and each counter puts in its
  first unused hit in that window. If a required counter has none, the opening hit is dropped.
- Each of their hits is one that its counter reported, in live time. No hit is in two.
- Each has a hit on every required counter, and no two of its hits are more than the window apart.
- None is missed once its whole window has been judged. A hit in live time is then only left over
  if some required counter has no left-over hit in live time in the window that it opens.
- One that opens within a window of "Judged until" isn't listed or counted yet, though its judged
  hits and its time are already in the rates.
- Neither a message nor further judging changes one that has been found.

**The delay and the journal**
- A moment is judged only once every counter has reported it, or the deadline has passed it. The
  running desk only moves the deadline to a time that's at least `--delay` behind its clock.
- The desk uses and answers a message only after the journal has saved it. What's saved reads back
  unchanged, and none of its messages is skipped. That a save outlasts a power cut is left to Stet's
  server/wal, and only tested here.

**Rates**
- Judged time is live exactly where every required counter was heard, and silent everywhere else.
- A counter's rate is worked out from just its hits in live time, each counted once, and from the
  length of the live time when it was heard. Its other judged hits are counted as set aside. The
  rate of coincidences is from their number and the length of the live time.
- A counter's hits in live time, those set aside and those not yet judged add up to the hits that
  the desk has taken from it. The last are just the ones at or after "Judged until".
- The time step is the largest power of ten, up to 1 s, that divides the times of the required
  counters' hits in live time. It applies just when each of them has at least 20 such hits, and it's
  at least a hundredth of the window.
- Each required counter's hits in live time are counted in their own minute from "Began", and in no
  other. The counts and the live time that are picked out for a minute's chance are just that
  minute's.

**Stretches,** given their length, whether or not the run is judged again
- The stretches follow each other from "Began" to the earlier of "Judged until" and the latest
  "Reported until", and only the last is cut short. They're refused just when there would be more
  than 10,000.
- Every coincidence has its first hit in exactly one stretch, and each stretch counts just those
  whose first hits it has.
- A stretch's rate is worked out from that count, and from the length of just its live time.

**Judging again**
- "Judged until" moves back by the largest positive correction, but not past the start.
- From "Began" until then, judging again uses just the heard time and the hits that the desk had
  judged, each corrected. So what's proved above about coincidences, live time and rates holds for
  the corrected times and the new window.
- A counter's hits in live time, those set aside and those not yet judged still add up to the hits
  that were taken from it. The last are just the ones that are corrected to "Judged until" or later.
- A correction that's accepted goes to the counter that was found by its name, and the others get
  none. A required counter's is a multiple of any time step that the uncorrected run has with that
  window.

**Timing,** given two counters' corrected hits, and the live time when both were heard
- A hit of the first counter takes part just when that time covers all 41 rows around it. Each of
  its pairs within the table is counted once, in the nearest row, with a half going to the higher.
- The rows are a window apart, rounded up to a multiple of any time step.
- The peak is the largest count. Of equals, it's the nearest to zero, and then the lower.

**Photographs,** of those that were found, given their times and the coincidences' in microseconds
- None is nearer to a coincidence than the one that's chosen for it.
- The best are just those taken within `--track-life` after a coincidence, each once and with the
  best coincidence that it may show. Those with more counters come first, and then those taken
  sooner.

## What's only tested

Tests cover the following, and no proof does.

- **The options are only tested** to be the ones on the command line, apart from `--delay`, which is
  proved to be. So are finding a counter by its name, reading `--ahead` and `--every`, which values
  are refused, and the time step that only shows after a correction.
- **Input is only tested.** That covers reading lines, all of `send` and `fake`, and that each
  answer goes to the message that it's for.
- **The passing of time is only tested.** Tests show that deadlines do come, and that the delay only
  runs while the desk is listening.
- **The figure for chance is only tested.** It's compared with up to six hours of noise on two and
  three counters just short of the "or fewer" mark, and with shorter runs beyond it. With a time
  step, it's compared with up to ten hours of rounded noise, and with the exact average for two to
  ten counters and windows of up to five steps. Adding up the minutes, and when their sum is shown,
  are tried on noise whose rates are drawn afresh each minute.
- **All the printed text is only tested,** and so are some of its figures. Those are the division
  that makes a rate, the count of late hits, and the total and the names in "Not yet judged".
  "Reported until" is tested to be where a counter's last message ends, and only proved to be past
  all the time when that counter was heard.
- **That looking changes nothing is only tested.** Judging again with no change gives the plain
  report, `--every` only adds its table, and the journal stays as it was.
- **The advice of `timing` is only tested.** That covers choosing the hits and the time to compare,
  the median, whether a peak is clear, and the suggestion. From a wide window, tests follow the
  advice all the way to the report.
- **Finding the photographs is only tested.** That covers their times, following links, naming
  what's left out, turning a coincidence's time into microseconds to compare with them, and cutting
  the list to `--best`.
- **Recovery is only tested.** In simulation, a reopened run is the same as one that never stopped,
  and answered messages outlast kills, power cuts and a failing disk. test/run.sh also freezes and
  kills the real desk, test/load.sh gives it a day's hits, and test/output.sh leaves its output
  unread. Nobody has tried a real power cut, or a disk that's really full.

Tests also compare the coincidences, from shuffled and repeated messages, the best photographs, runs
that are judged again, the stretches and the table of `timing` with plain models.

## What's checked as it runs

Each message is checked as it's read, whether from the socket or the journal. Its time mustn't be
empty and has to hold all of its hits, and its counter has to be one of the run's.
