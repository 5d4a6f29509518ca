# Reviews

## 2027-01-07, of b0134d4

One minor bug was found. None lost an answered report, panicked, or gave a wrong coincidence.

### Bug: a live day takes ten times the disk that README.md says
- **Input:** three counters at 10 hits a second, each printing its hits as they happen, and `alive`
  once a second, into `send`. That's the setup under "Real counters".
- **Right answer:** README.md says that such a day "takes about 20 MB of disk, and a second to
  report on", and makes no exception. A club would size its disk by that.
- **What it did:** two minutes of it wrote 278 KB of journal, which is 200 MB a day. A whole day,
  sent faster than life with one hit or `alive` in each report, left a journal of 213 MB, and the
  released build took 2.8 s to report on it.

### For the owner to decide
README.md, NOTES.md or a ticket allows each of these, but each could mislead a club or hold it up.
Times are seconds after `--since`.

1. **A wide window makes a short last stretch look like a dip.** Both counters report 0 to 130, with
   a pair of hits in the middle of each second. `--every 1m --window 5s` reads 60.0, 60.0 and 30.0 a
   minute. The last five pairs are in Hits and in live time, but in no coincidence, and there's no
   "Not yet judged" row. README.md warns of this and the report doesn't. The ticket says that the
   last stretch mustn't look like a dip for being short.
2. **One time that's a few seconds too late makes a dip too.** With such pairs from 0 to 30, change
   top's hit at 11.5 to 19.5. `send` skips the next seven hits, logs them and exits with 1. But
   their time stays live, so `--every 10s` reads 60.0, 12.0 and 60.0, with nothing silent, late or
   set aside. Skipping was settled before there was a table of stretches.
3. **`timing` with a wide window can say that all is well when it isn't.** With bottom 43 ms late on
   300 rays, the plain `timing` finds no peak. Looking further with `--window 100ms`, as README.md
   advises, gives "peak at 0 … No change is needed", yet the plain report has no coincidences.
   `--window 10ms` suggests `--ahead bottom=40ms`, and the report with just that has none either.
   Nothing says to run `timing` again with the correction and the usual window.
4. **Coarse times can still make noise look like rays.** Two minutes of whole-second noise, with 19
   hits on top and 70 on bottom, gave 11 coincidences against 0.0222 by chance, since a step needs
   20 hits. An hour at 10 hits a second in steps of 4 ms gave 1,357 against 1,019.
5. **A partly silent stretch doesn't add up on its face.** It reads `1 min 0 s`, 3 and 6.00, as the
   open question in NOTES.md says.
6. **A journal that's cut short gives a shorter report, with exit code 0 and no warning,** even when
   the cut is in the middle of a record. `serve` does log that. Damage elsewhere is refused.
7. **A shuffled week of one-second lines from three counters took three minutes to load,** and three
   more to report on. Lines that are in order aren't affected.

### What was tried, and held
- 2,000 reports on 250 random runs, against a model written in Python: coincidences, Hits, Set aside
  and the stretches. They had shuffled, overlapping and contradictory lines, gaps, ties, optional
  counters, `--window` and `--ahead`. Each was otherwise the same without `--every`.
- Odd and extreme values of `--every`, `--window`, `--ahead`, `--delay` and `TZ`, and pasting the
  suggestions of `timing`.
- The figure for chance against noise on two and three counters, with unequal rates and with time
  steps. It was within 3%.
- Photographs with odd names, bytes that aren't UTF-8, far-off times, a loop of links and a pipe.
  Runs and folders reached through links, and a very long path.
- Ten kills of the desk while two readers sent 60,000 hits, after which every hit was counted once.
  Reports while the desk was writing, `nohup`, and `report` piped into `send`.
- A journal with a flipped bit, a zeroed block or a missing file, and one replaced while in use.
- 256 lines of nearly 1 MiB at once, 260 connections, 60,000 connections in turn, and a reader that
  sent two million lines and never read an answer.

A wrong or changed system clock wasn't tried, nor a real power cut or a full disk.
