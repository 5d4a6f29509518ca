# Notes

## Open questions
- **Which counters make a coincidence?** SPEC.md says "several", and speaks of required counters.
  Here a coincidence needs a hit on every required counter, and optional counters join it if they
  fired too. There's no "any two of three".
- **When was a photograph taken?** Here it's the file's modification time. EXIF isn't read.

## What must always hold
1. No hit is counted in two coincidences.
2. Every coincidence has a hit on each required counter, and all its hits are within the window.
3. A moment isn't judged until every counter has reported it, or the allowed delay has run out.
4. If every counter reports within the allowed delay, the order of arrival doesn't change the result.
5. Time when a required counter was silent is in no rate, and is shown separately.
6. A report that the desk has answered is never lost, and a listed coincidence never changes.
7. No photograph is nearer to a coincidence than the one that's listed with it.
