# Reviews

## 2027-01-09, at 7e92a6a

One bug was found. Everything below was seen in the built program.

### Bug: a sum of one file is doubled when it falls back on an older run
**Input.** The model writes every 3 hours up to hour 144, and then every 6, just as the configuration says. It rains 1 mm an hour. The product is the rain in the 3 hours up to hour 144:

    {"members": 3, "grid": {"columns": 1, "rows": 1},
     "file_hours": [{"first": 3, "last": 144, "step": 3}, {"first": 150, "last": 360, "step": 6}],
     "products": [{"name": "p", "field": "rain", "over_hours": "sum", "over_members": "mean",
       "cycles": [0], "hours": {"first": 144, "last": 144, "step": 3}, "deadline": "0s",
       "min_members": 2, "reissue_gain": 1, "max_run_age_hours": 24}]}

The inbox has only the run from 12 hours before the cycle, which is complete. Its files hold 3 up to hour 144, and 6 from hour 150. Run `once`.

**Right answer.** Unavailable, or else a refusal at the start. That run has no file for just those 3 hours, and NOTES.md's rule 5 says that a product covers the same hours of real time whichever run it's from. README.md called that proved for totals. With `"period": {"from": 141, "to": 144}` in place of `hours`, the product is unavailable.

**What it did.** It issued **6**, from f156.txt, which holds six hours of rain. It gave no warning, and exited with 0. From the cycle's own run, the same product is 3. This isn't the accepted limit of trusting `file_hours`, since the model skipped nothing. A span of two files, 141 to 144, was rightly unavailable.

### For the owner to decide
README.md or NOTES.md allows each of these, but each could hurt a user. Worst first:

1. **An issue that's all `nan` replaces a good one.** With `min_members` 2, an older run was issued as `2 4`. Two members of the new run came, one with nothing but marks. Issue 2 was `nan nan`, `available`, and became `latest`. Neither the log, `status` nor issue.json showed that. Correcting that member brought no reissue.
2. **One mark blanks a point whenever a run has just its minimum,** which is usual for a first issue. Members with `1 2` and `1 -9999` at two hours gave `2 nan`, where the ticket's "members that remain" would give `2 4`. With `reissue_gain` 2, it stayed `nan` after a third member came.
3. **A total that's known to be too small stands.** With `hours` 6 to 12 by 6 and 3-hourly files, hours 6 and 12 came first, and 6 was issued for 12 mm. `file_hours` listed hours 3 and 9, but products with `hours` ignore it. Once they came, the log said "between steps", and `latest` stayed.
4. **The limits that README.md gives for totals are silent.** A model that skipped hour 6 gave 12 for a period from 6 to 12, in which 6 mm fell. A running total that restarted at hour 12 gave 6 for a period from 6 to 24, in which 18 mm fell.
5. **A sum whose `hours` begin at 0 uses hour 0's file,** though NOTES.md says that it holds no rain. With marks there, as a model may write for a total that hasn't begun, the sum was `nan`. With 5 there, 2 mm was issued as 7. It needs `max_run_age_hours` 0.
6. **A mark that has been through a 32-bit float can be missed.** With `missing_value` -9999.9, a file's `-9999.900391` went into a mean of -3331.633464. Whole numbers such as -9999 are safe.
7. **One product can make the others late.** Without `max_run_age_hours`, a product whose field is in no file has every old run read, at about 0.7 s for each full-size one. Eight runs held the next product up for over 4 s, so a year's would take some 8 minutes after each start. Also, 20 products from files with 20 fields (20 members, 6 GB) took 37 s, where one of them took 7 s.

### What was tried, and held
- 1,500 random inboxes with three products each, against a new model in exact fractions. They mixed hours, periods, running totals, marks, every statistic, older runs, and files that were missing, cut short or between steps. Runs, members, sources, digests and values all matched, and a second `once` repeated nothing.
- Odd spellings and extremes of values, marks, tolerances, limits and deadlines, and a configuration from a pipe.
- CR LF, a byte-order mark, a file sent twice over or under another's name, pipes, folders and links in place of files, and names that aren't UTF-8.
- While watching: the inbox or outbox removed, replaced or relinked, the outbox inside the inbox, a run renamed in, a file linked in while open, and a hangup under `nohup`.
- Deadlines under floods of file events (at most 0.2 s late), 40 kills while a run filled, a year of run folders, and a full-size ensemble (1.4 s and 130 MB).

Power cuts, full disks, held leases, network disks and running as another user weren't tried here.
