# Notes

## Rules that must always hold
1. A product never mixes runs.
2. A member counts only if every file that the product needs has fully arrived, and has more than marks
   in the product's field. It counts once.
3. No product is made from fewer members than its minimum, and nor is its value at any point.
4. At the deadline, the newest run with enough members is used, or the product is plainly marked
   unavailable.
5. A product covers the same hours of real time, whichever run it's made from. A total has all of those
   hours' rain once, and no other, in whatever order its files arrive, so long as `file_hours` is right.
   Even without that, it never uses a member that's known to have rain that it would leave out.
6. A product is issued again only for a newer run or a fuller set. It never goes back to an older
   run or to being unavailable, and a restart doesn't repeat it.
7. An issue appears whole or not at all, never changes, and lists exactly the files it was made from.
   `latest` always leads to a whole issue, even after a power failure.
8. No single file's size or contents can keep the other members, or other products, from being issued.
9. A sum made from running totals is never negative.
10. A mark never goes into a product as if it were a real value.

## Other rules
These are the ones that neither SPEC.md nor README.md gives.

### Issuing
- A corrected file alone brings no reissue, even if it would fill in a `nan`. The next reissue, if there
  is one, uses it.
- A cycle that closed while the watcher was down gets no issue. One that's still open is issued late.
- For a product with `hours`, a run from after the cycle has to start at least one step before the first.
- The clock is trusted, even when it goes back. The cycles that are open by it are answered, and
  `latest` goes back to them until the clock is right.
- If the inbox is missing or can't be read at a deadline, the product is marked unavailable, and
  `once` exits with 1. `watch` won't start without its inbox.
- The watcher also makes a pass every 30 s, for network disks and to retry what failed.

### The inbox
- Other names in the inbox are ignored, and symbolic links inside it aren't followed.
- An extra member is a folder, even an empty one, that's spelled as a member's is: m03, and not m3 or m003.
  It's looked for in just the runs that `status` lists, and only if the run's folder can be listed.
- A file between steps is known by its name alone, so an empty file or a link named f009.txt is one, and
  f9.txt isn't.
- A fall is only looked for in the product's own field, and once both of its files are whole. It keeps
  the member out of just the products that use that pair.
- A file that can't be read keeps its member out, and is tried again in the next pass. It's logged, but
  doesn't change the exit code.
- A file that was found whole goes on counting if it's opened for writing, until it changes.
- A file that's replaced while it's in use is read again, so an issue can wait for a fast burst of
  corrections to end. If that happens to it twice in a pass, its member is left out of that pass.
- A pass waits 1.2 s for a held file, at most twice for the same one, and 3 s in all. So if new leases
  keep being taken, the last ones get less than their second. All products' files share each wait.
- A lease on a file that has already been found whole is only noticed when its values are needed. The
  other files that are in use are then kept open too, until the pass ends.

### The outbox
- An issue stands even if its sources are removed or its product's settings change.
- No run or issue is ever deleted. If an open cycle's issues are removed, it's issued afresh.
- A damaged issue.json stops reissues for that product and cycle until its folder is removed. So does
  anything else in the cycle's folder that's named by a higher number.
- A pass waits 1.2 s in all for issue.json files that are held. One that's still held is a failure, and
  stops only its own product and cycle, until the next pass.
- If the outbox is removed or replaced, the watcher locks the new one before its next pass. If another
  copy has got there first, it warns and stands by until that one exits.

### Numbers
- Values are kept to six decimal places. `missing_value` is rounded just as they are, and a tolerance is
  rounded up. A `missing_value` of `null` is refused.
- Forecast hours and deadlines go up to 366 days.
- Only a value in a file can be a mark. A sum or a mean that comes to `missing_value` is a real value, and
  so is a running total's 0 at its run's start.
- A member that's exactly at a chance's limit is neither above nor below it.

### What's reported
- A warning is logged once while it lasts, however many products it affects. A file gets one for each
  field that falls, but only one however many fields have only marks. Unfinished files aren't logged.
- A file that's damaged, is too large or has only marks is only named once its member has all the files
  that are needed, but one between steps always is. A file is too large even if it's unfinished. Files of
  only marks aren't looked for while their member has one that's too large or between steps.
- A record's `too_thin` lists the newer runs that had some members, but not enough. A run that doesn't
  fit the product isn't listed there or by `status`.
- A refused configuration names the keys that lead to its mistake, as in `file_hours[1].step`. If it came
  through a pipe, only the last of them may be named. It's only read at the start.
