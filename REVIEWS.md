# Reviews

## 2027-01-07, of b0134d4

One minor bug was found. None lost an answered report, panicked, or gave a wrong coincidence.

### Bug: a live day takes ten times the disk that README.md says
- **Input:** three counters at 10 hits a second, each printing its hits as they happen, and `alive`
  once a second, into `send`. That's the setup under "Real counters".
- **Right answer:** README.md says that such a day "takes about 20 MB of disk, and a second to
  report on", and makes no exception. A club would size its disk by that.
- **What it did:** two minutes of it wrote 278 KB of journal, which is 200 MB a day. A whole day,
  sent faster than life with one hit or `alive` in each report, left a journal of 213 MB, and the
  released build took 2.8 s to report on it.

### For the owner to decide
README.md, NOTES.md or a ticket allows each of these, but each could mislead a club or hold it up.
Times are seconds after `--since`.

1. **A wide window makes a short last stretch look like a dip.** Both counters report 0 to 130, with
   a pair of hits in the middle of each second. `--every 1m --window 5s` reads 60.0, 60.0 and 30.0 a
   minute. The last five pairs are in Hits and in live time, but in no coincidence, and there's no
   "Not yet judged" row. README.md warns of this and the report doesn't. The ticket says that the
   last stretch mustn't look like a dip for being short.
2. **One time that's a few seconds too late makes a dip too.** With such pairs from 0 to 30, change
   top's hit at 11.5 to 19.5. `send` skips the next seven hits, logs them and exits with 1. But
   their time stays live, so `--every 10s` reads 60.0, 12.0 and 60.0, with nothing silent, late or
   set aside. Skipping was settled before there was a table of stretches.
3. **`timing` with a wide window can say that all is well when it isn't.** With bottom 43 ms late on
   300 rays, the plain `timing` finds no peak. Looking further with `--window 100ms`, as README.md
   advises, gives "peak at 0 … No change is needed", yet the plain report has no coincidences.
   `--window 10ms` suggests `--ahead bottom=40ms`, and the report with just that has none either.
   Nothing says to run `timing` again with the correction and the usual window.
4. **Coarse times can still make noise look like rays.** Two minutes of whole-second noise, with 19
   hits on top and 70 on bottom, gave 11 coincidences against 0.0222 by chance, since a step needs
   20 hits. An hour at 10 hits a second in steps of 4 ms gave 1,357 against 1,019.
5. **A partly silent stretch doesn't add up on its face.** It reads `1 min 0 s`, 3 and 6.00, as the
   open question in NOTES.md says.
6. **A journal that's cut short gives a shorter report, with exit code 0 and no warning,** even when
   the cut is in the middle of a record. `serve` does log that. Damage elsewhere is refused.
7. **A shuffled week of one-second lines from three counters took three minutes to load,** and three
   more to report on. Lines that are in order aren't affected.

### What was tried, and held
- 2,000 reports on 250 random runs, against a model written in Python: coincidences, Hits, Set aside
  and the stretches. They had shuffled, overlapping and contradictory lines, gaps, ties, optional
  counters, `--window` and `--ahead`. Each was otherwise the same without `--every`.
- Odd and extreme values of `--every`, `--window`, `--ahead`, `--delay` and `TZ`, and pasting the
  suggestions of `timing`.
- The figure for chance against noise on two and three counters, with unequal rates and with time
  steps. It was within 3%.
- Photographs with odd names, bytes that aren't UTF-8, far-off times, a loop of links and a pipe.
  Runs and folders reached through links, and a very long path.
- Ten kills of the desk while two readers sent 60,000 hits, after which every hit was counted once.
  Reports while the desk was writing, `nohup`, and `report` piped into `send`.
- A journal with a flipped bit, a zeroed block or a missing file, and one replaced while in use.
- 256 lines of nearly 1 MiB at once, 260 connections, 60,000 connections in turn, and a reader that
  sent two million lines and never read an answer.

A wrong or changed system clock wasn't tried, nor a real power cut or a full disk.

## 2027-01-07, of a4741c3

A second look at the same code, where the first didn't go. One more minor bug was found, in the
made-up counter. Nothing lost an answered report or panicked.

### Bug: a quiet `fake` that stalls within the delay is called silent, and loses coincidences
- **Input:** two runs side by side, each `serve RUN top bottom --delay 45s`. Each counter is
  `fake NAME --noise 0 --rays 0.1 --for 125s | send RUN NAME`. In the second run, bottom's `fake`
  also has `--stall 30s`.
- **Right answer:** the same coincidences and live time in both. bottom printed the same hits, and
  each arrived within the delay. SPEC.md says that readers may be made up and may stall, and that
  arrival "never changes the result as long as every counter reports within the allowed delay".
  `--stall` is how a club would try that promise.
- **What it did:** the first run had 13 coincidences, or 6.24 a minute. The second had 11, or 8.25 a
  minute. It showed bottom as silent for 22.2 s of its first stall, and set aside two of top's hits.
  Nothing was late, and every `send` exited with 0.
- **To see it every time,** since the rays depend on the clock, use `--rays 0`. The whole 30 s stall
  is then silent, even with `--delay 1m`. It didn't happen with the default noise.

### For the owner to decide
README.md or NOTES.md allows each of these. They're numbered on from the first review's.

8. **Noise that comes and goes looks like rays.** Two independent counters fired at random once a
   second for 55 minutes, and both 30 times a second for the last 5. The report gave 545
   coincidences against 83.6 by chance, with no mark, though every one was chance. README.md says
   that the figure is for steady rates, and the report doesn't.
9. **A counter that's dead for less than `--max-gap` makes a false dip.** With a pair of hits and an
   `alive` each second, bottom printed nothing from 10 to 19. That time stayed live, so
   `--every 10s` read 60.0, 6.00 and 60.0, and `send` exited with 0. Putting the clock forward by
   8 s likewise added 8 s of live time.
10. **A slow counter that prints no `alive` gives too high a rate.** An hour with 219 rays, and no
    noise, read 219 coincidences and 3.65 a minute with those lines. Without them it read 46 and
    6.06 a minute. The gaps are shown as silent, but `send` says nothing and exits with 0.
11. **A clock that's wrong for a few seconds can end a run.** With `--delay 3s`, it was a day ahead
    for 6 s and then put right. All 40 later hits of each counter were late, and `report` can't
    bring them back. `send` logs that once, and the desk's own log still has both as "reporting".
12. **An unread pipe that has the log too, as under `2>&1 | less`, stops the desk.** After 3,000
    coincidences and a silence, a reader got no answer. SIGTERM then took 10 s, and the desk died of
    the signal, where NOTES.md gives only 0 or 101.
13. **Some photographs are left out without a word:** those in a subfolder, and `.heif` and `.pef`
    files. With three such taken within 0.2 s of a coincidence, the report said that none was taken
    within 2 s, and listed one from 54.5 s later as the nearest.

### What was tried, and held
- The clock that the desk sees, and its readers' times, put forward by three days, back by 5 s, 15 s
  and an hour, and a day ahead for less than the delay. Each did as NOTES.md says.
- A journal that can't grow, by a limit on file size, and then a restart. Every answered report was
  there. Also a journal of 4.4 GB, and one that 2d92a63 saved.
- Standard input, output and error closed or full, and six desks started at once on one folder.
- Other files named `socket` or `journal.0` in the folder, which were left alone, and one run inside
  another. Reports while photographs were being added and removed.
- Odd and extreme values of `--since`, `--camera-ahead`, `--track-life`, `--best`, `--max-gap`,
  `--retry-for` and the options of `fake`. Odd paths, such as `-` and an empty one.
- CRLF, tabs, a byte order mark, overlong and unended lines, odd numbers, and a recording given
  twice. A reader that hung up straight after 20,000 lines.
- README.md's example, and two counters at a million hits a second for 20 s. `timing` and judging
  again, on a day with one hit in each report, kept to three seconds and 350 MB.

A real power cut wasn't tried, nor a disk that's really full.
