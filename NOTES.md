# Notes

As in README.md, a message is a line that a reader sends to the desk, and the report is what
`report` prints. The code calls a message a `Report`.

## What must always hold
1. No hit is counted in two coincidences.
2. Every coincidence has a hit on each required counter, and all its hits are within the window.
3. A moment isn't judged until every counter has reported it, or the allowed delay has run out.
4. If every counter reports within the allowed delay, the order of arrival doesn't change the
   result, unless a counter contradicts itself.
5. Time when a required counter was silent is in no rate, and is shown separately.
6. A message that the desk has answered is never lost, and a listed coincidence never changes.
7. No photograph is nearer to a coincidence than the one that's listed with it.
8. Coarse times alone don't make steady noise look like rays, within the limit that README.md gives.
9. A run that an earlier version saved still opens, with the same coincidences.
10. Every hit that the desk has taken is in exactly one of Hits, Set aside and Not yet judged. A
    late hit isn't taken. That holds when a run is judged again, too.
11. A run that's judged again has exactly the coincidences that a desk with that window would find
    from what was taken, corrected, up to "Judged until".
12. Looking never changes a run. With no corrections and the run's own window, the report is the
    plain one.
13. Every coincidence in the report is counted in exactly one row of the table of stretches.
14. `--every` only adds that table. The rest of the report is the same with it or without it.
15. Noise that's steady within each minute doesn't look like rays, within the limit that README.md
    gives.
16. Nothing in the photographs' folder is left out unmentioned, unless it's hidden.
17. A made-up counter's lag or stall within the delay never changes the result.

## Other rules

### Messages
- The same time given twice for one counter is one hit. If two messages of one counter overlap, the
  first to arrive stands for that time, even if they contradict each other. The reader is told
  `repeated`, unless `late` or `early` applies too. So each counter needs a single reader.
- A message is refused if it ends more than the delay ahead of the desk's clock, if it's over 1 MiB,
  or if its line has no ending. The desk takes 256 connections at once.
- Messages that are far out of order are slow in bulk. Shuffled, a day of one-second messages takes
  2 s to load and to report on, and a week of them from three counters takes up to three minutes.

### `serve`
- A run's counters, window and start can't change. Its delay can. It has to begin between 1970 and
  2255.
- A folder that `serve` creates is private to its user. Whoever can open the socket is trusted.
- The delay only runs while the desk is listening, and deadlines move on about once a second. A
  freeze of the desk uses up 0.2 s of it at most. After a start, every counter gets a whole delay,
  and the time when the desk was off is silent unless readers fill it in within that.
- What's still being waited for at a stop is judged by the next `serve`. Until then the report only
  counts its hits, and shows nothing as provisional.
- If the clock is put back, nothing new is used until it has passed the judged time again. So a
  clock that's a day ahead for longer than the delay makes the next day's messages late, and
  `report` can't bring them back. `send` logs that once, and the desk's own log doesn't show it.
  After a badly wrong clock, begin a new run.
- SIGINT, SIGTERM or SIGHUP stops the desk with 0, or with 101 if a paused terminal has taken only
  part of a line.
- The desk doesn't wait for its output to be read. Coincidences are kept until it is, or until 5 s
  after a signal. If the output is closed or fails, the desk logs that and carries on.
- The desk does wait for its log, on standard error. So an unread pipe that has the log too, as
  under `2>&1 | less`, stops it from answering. A signal can then take 10 s, and may kill it.

### The journal
- If the journal can't be written, `serve` exits with 1 and answers nothing that it hasn't saved.
- A `report` that runs while the desk is writing may show messages that a power cut then loses.
- A journal that has been cut short, even within a record, reads as a run that stopped earlier.
  `serve` logs that, but `report` gives no warning and exits with 0. Damage elsewhere is refused.

### `send` and `fake`
- `send` vouches for the time between two lines, unless they're more than `--max-gap` apart or a
  line between them can't be read. It passes over a line that's blank, unreadable or a repeat, or up
  to `--max-gap` earlier than the one before, and measures the gap to log without it. It starts
  afresh from a line that's earlier still. A gap after a hit that's just 1 ns too long is logged
  though it stays live, since the hit vouches for its own nanosecond.
- `send` also exits with 1 if any of its input wasn't used, or it couldn't reach the desk for
  `--retry-for`. But if a desk took a message and stopped without answering, `send` takes `repeated`
  for that message to mean that it was saved.
- `send` waits for a frozen desk's answer without limit. It reads no input while it waits for a
  desk, so a counter's pipe fills after about 3,000 hits.
- `fake` prints `alive` for every 0.2 s of its own time, even as it catches up. A moment is thus
  reported up to `--lag` plus `--stall` plus 0.2 s after it, and that's what has to be within the
  delay.

### Photographs
- A photograph's name isn't hidden, and has a picture's extension, in either case: jpg, jpeg, png,
  gif, bmp, webp, heic, heif, avif, tif, tiff, pgm, ppm, dng, cr2, cr3, nef, arw, raf, orf, pef or
  rw2.
- A link is only followed, or can only be a bad link, if its own name is a photograph's. It may lead
  anywhere on the machine. Any other is named like a file that isn't a picture, even if it leads to
  a folder.
- What's left out is named in the order of its names' bytes, with bad links after the ten. None of
  it changes the exit code.
- Of two photographs that are equally near, the later is listed.

### Stretches and minutes
- A stretch begins a whole number of lengths after the exact time when the run began, which may be
  partway through the second that's shown. A change of the local clock doesn't move it. The minutes
  for chance begin as stretches of `--every 1m` do.
- The latest "Reported until", which may end the last stretch, is that of any counter, optional ones
  included. If it's no later than "Began", there are no stretches.
- A minute with only a scrap of live time can get the sum of the minutes marked "or fewer", since a
  single hit there is a high rate.

### Corrections and `timing`
- An optional counter's correction moves "Judged until" back, as a required one's does. "Reported
  until" is corrected too, even to before "Began". What a counter reported from before the run began
  wasn't taken, so no correction brings it in.
- The rows of `timing` cover the time from 20.5 widths before a hit until just before 20.5 widths
  after it. The time step that widens them is the one that `report` shows with the same options,
  corrections included.
- Corrections, windows, rows and peaks are shown rounded toward zero, like other lengths of time.
  Only the suggestion is exact, and it's given even if it's a value that `--ahead` would refuse. But
  so that "Look closer" can be pasted, its window is rounded down to a nanosecond, and its
  correction to the nearest multiple of any time step that that window would hold the counter to.
