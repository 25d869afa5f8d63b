# Notes

## Open questions
None.

## Rules that must always hold
1. A product never mixes runs.
2. A member counts only if every hour that the product needs has fully arrived, and it counts once.
3. No product is made from fewer members than its minimum, and nor is its value at any point.
4. At the deadline I get the newest run with enough members, or am plainly told that the product is
   unavailable.
5. A product covers the same hours of real time, whichever run it's made from.
6. A product is issued again only for a newer run or a fuller set. It never goes back to an older
   run or to being unavailable, and a restart doesn't repeat it.
7. An issue appears whole or not at all, never changes, and lists exactly the files it was made from.
8. `latest` always leads to a whole issue, even after a power failure.
9. A total is never issued from a member that's known to have rain in its period that the total leaves
   out.
10. No single file's size or contents can keep the other members, or other products, from being issued.
11. A total has all of its period's rain once, and no other, whichever run it's from and in whatever
    order its files arrive, so long as `file_hours` is right.
12. A sum made from running totals is never negative.
13. A mark never goes into a product as if it were a real value.
14. A product whose files have no marks has the same values as it would without `missing_value`.
15. A member with a needed file of only marks never counts toward a product's minimum.

## Other rules
- A thin new run with enough members replaces a fuller, older one, so a reissue can have fewer members.
- A corrected file alone brings no reissue. The next reissue, if there is one, uses it.
- A cycle that closed while the watcher was down gets no issue. One that's still open is issued late.
- A run that's dated in the future is ignored until its time comes.
- For a product with `hours`, a run from after the cycle has to start at least one step before the first.
- A run that doesn't fit a period, or a sum's `hours`, isn't listed by `status` or in `too_thin`.
- Other names in the inbox are ignored, and symbolic links inside it aren't followed.
- An extra member is a folder, even an empty one, that's spelled as a member's is: m03, and not m3 or m003.
  It's looked for in just the runs that `status` lists, and only if the run's folder can be listed.
- A file between steps is known by its name alone, so an empty file or a link named f009.txt is one, and
  f9.txt isn't. Each is logged and named by `status`, even while its member lacks other files.
- A file for hour 0 holds no rain, so it's never between steps. A period never needs it.
- A running total is 0 at its run's start, so in a period that begins there, a value below 0 is a fall.
- A fall is only looked for in the product's own field, and once both of its files are whole. It keeps
  the member out of just the products that use that pair. A later file is logged once for each field
  that falls, however many products it affects.
- A tolerance with more than six decimal places is rounded up to six.
- `missing_value` is rounded to six decimal places just as a file's values are. `null` is refused.
- Only a value in a file can be a mark. A sum or a mean that comes to `missing_value` is a real value, and
  so is a running total's 0 at its run's start.
- Scattered marks aren't logged, or shown by `status` or in issue.json. Filling in a `nan` is no reason
  for a reissue.
- Like a damaged file, one that's too large or has only marks is only named once its member has all the
  files that are needed. It's too large even if it's unfinished.
- A file of only marks is logged once, however many of its fields are like that. It isn't looked for while
  its member has a file that's too large or between steps.
- One bad value in any field spoils the whole file. That includes NaN and anything beyond ±10⁹, such
  as 9.999e20.
- A file that can't be read keeps its member out, and is tried again in the next pass. It's logged,
  but doesn't change the exit code. One that was found whole goes on counting if it's opened for
  writing, until it changes.
- A file that's still held 1.2 s after it was asked for is left out of the rest of the pass. A pass waits
  3 s in all for the inbox's files, so if new leases keep being taken during it, the last ones get less
  than their second. Before it waits, it checks the files of every product, so that they share the wait.
- A pass waits for the same file at most twice, as when it's replaced by one that's held too.
- A lease on a file that has already been found whole is only noticed when its values are needed, for an
  issue or to compare a running total with a new file's. The other files that are in use are then kept
  open too, so no lease can be taken on them until the pass ends.
- A pass waits 1.2 s in all for issue.json files that are held. One that's still held is a failure, and
  stops only its own product and cycle, until the next pass.
- Values are kept to six decimal places. Forecast hours and deadlines go up to 366 days.
- A percentile is a member's own value (the nearest rank). A member exactly at a chance's limit is
  neither above nor below it.
- A damaged file or a failure is logged once while it lasts. Unfinished files aren't logged.
- A refused configuration names the keys that lead to its mistake, as in `file_hours[1].step`. If it came
  through a pipe, only the last of them may be named.
- A record's `too_thin` lists the newer runs that had some members, but not enough.
- An issue stands even if its sources are removed or its product's settings change. The configuration
  is read only at the start.
- A file that's replaced while it's in use is read again, so an issue can wait for a fast burst of
  corrections to end. If that happens to it twice in a pass, its member is left out of that pass.
- If the outbox is removed or replaced, the watcher locks the new one before its next pass. If another
  copy has got there first, it warns and stands by until that one exits.
- If the inbox is missing or can't be read at a deadline, the product is marked unavailable, and
  `once` exits with 1. `watch` won't start without its inbox.
- The clock is trusted, even when it goes back. The cycles that are open by it are answered, and
  `latest` goes back to them until the clock is right.
- The watcher also looks every 30 s, for network disks and to retry what failed.
- A damaged issue.json stops reissues for that product and cycle until its folder is removed. So does
  anything else in the cycle's folder that's named by a higher number.
- No run or issue is ever deleted. If an open cycle's issues are removed, it's issued afresh.
