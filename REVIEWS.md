# Reviews

## 2027-01-09, at 7e92a6a

One bug was found. Everything below was seen in the built program.

### Bug: a sum of one file is doubled when it falls back on an older run
**Input.** The model writes every 3 hours up to hour 144, and then every 6, just as the configuration says. It rains 1 mm an hour. The product is the rain in the 3 hours up to hour 144:

    {"members": 3, "grid": {"columns": 1, "rows": 1},
     "file_hours": [{"first": 3, "last": 144, "step": 3}, {"first": 150, "last": 360, "step": 6}],
     "products": [{"name": "p", "field": "rain", "over_hours": "sum", "over_members": "mean",
       "cycles": [0], "hours": {"first": 144, "last": 144, "step": 3}, "deadline": "0s",
       "min_members": 2, "reissue_gain": 1, "max_run_age_hours": 24}]}

The inbox has only the run from 12 hours before the cycle, which is complete. Its files hold 3 up to hour 144, and 6 from hour 150. Run `once`.

**Right answer.** Unavailable, or else a refusal at the start. That run has no file for just those 3 hours, and NOTES.md's rule 5 says that a product covers the same hours of real time whichever run it's from. README.md called that proved for totals. With `"period": {"from": 141, "to": 144}` in place of `hours`, the product is unavailable.

**What it did.** It issued **6**, from f156.txt, which holds six hours of rain. It gave no warning, and exited with 0. From the cycle's own run, the same product is 3. This isn't the accepted limit of trusting `file_hours`, since the model skipped nothing. A span of two files, 141 to 144, was rightly unavailable.

### For the owner to decide
README.md or NOTES.md allows each of these, but each could hurt a user. Worst first:

1. **An issue that's all `nan` replaces a good one.** With `min_members` 2, an older run was issued as `2 4`. Two members of the new run came, one with nothing but marks. Issue 2 was `nan nan`, `available`, and became `latest`. Neither the log, `status` nor issue.json showed that. Correcting that member brought no reissue.
2. **One mark blanks a point whenever a run has just its minimum,** which is usual for a first issue. Members with `1 2` and `1 -9999` at two hours gave `2 nan`, where the ticket's "members that remain" would give `2 4`. With `reissue_gain` 2, it stayed `nan` after a third member came.
3. **A total that's known to be too small stands.** With `hours` 6 to 12 by 6 and 3-hourly files, hours 6 and 12 came first, and 6 was issued for 12 mm. `file_hours` listed hours 3 and 9, but products with `hours` ignore it. Once they came, the log said "between steps", and `latest` stayed.
4. **The limits that README.md gives for totals are silent.** A model that skipped hour 6 gave 12 for a period from 6 to 12, in which 6 mm fell. A running total that restarted at hour 12 gave 6 for a period from 6 to 24, in which 18 mm fell.
5. **A sum whose `hours` begin at 0 uses hour 0's file,** though NOTES.md says that it holds no rain. With marks there, as a model may write for a total that hasn't begun, the sum was `nan`. With 5 there, 2 mm was issued as 7. It needs `max_run_age_hours` 0.
6. **A mark that has been through a 32-bit float can be missed.** With `missing_value` -9999.9, a file's `-9999.900391` went into a mean of -3331.633464. Whole numbers such as -9999 are safe.
7. **One product can make the others late.** Without `max_run_age_hours`, a product whose field is in no file has every old run read, at about 0.7 s for each full-size one. Eight runs held the next product up for over 4 s, so a year's would take some 8 minutes after each start. Also, 20 products from files with 20 fields (20 members, 6 GB) took 37 s, where one of them took 7 s.

### What was tried, and held
- 1,500 random inboxes with three products each, against a new model in exact fractions. They mixed hours, periods, running totals, marks, every statistic, older runs, and files that were missing, cut short or between steps. Runs, members, sources, digests and values all matched, and a second `once` repeated nothing.
- Odd spellings and extremes of values, marks, tolerances, limits and deadlines, and a configuration from a pipe.
- CR LF, a byte-order mark, a file sent twice over or under another's name, pipes, folders and links in place of files, and names that aren't UTF-8.
- While watching: the inbox or outbox removed, replaced or relinked, the outbox inside the inbox, a run renamed in, a file linked in while open, and a hangup under `nohup`.
- Deadlines under floods of file events (at most 0.2 s late), 40 kills while a run filled, a year of run folders, and a full-size ensemble (1.4 s and 130 MB).

Power cuts, full disks, held leases, network disks and running as another user weren't tried here.

## 2027-01-09, a second review, at d5e2cea

This one looked where the first didn't, and found one more bug. The code hasn't changed, so the first review's bug is still open. Everything below was seen in the built program.

### Bug: a held file that's let go at once doesn't count, if its lease is taken again
**Input.** Another program holds a write lease on one file, and lets go whenever it's asked. A little later it takes a new lease, as a file server may for a client that keeps opening the file. The holder, in Python:

    signal.pthread_sigmask(signal.SIG_BLOCK, [signal.SIGIO])
    while True:
        file = os.open(path, os.O_RDONLY)
        while True:
            try: fcntl.fcntl(file, fcntl.F_SETLEASE, fcntl.F_WRLCK); break
            except BlockingIOError: time.sleep(gap)
        signal.sigwait([signal.SIGIO]); time.sleep(delay); os.close(file); time.sleep(gap)

In both cases every file is whole and unchanging, the deadline is `"0s"`, and nothing has been issued. Run `once`.

- **A. Full size, with `delay` 0 and `gap` 1.** The cycle's own run has 51 members, on a grid of 720 by 361. Three products sum `rain` over `hours` 6 to 72 by 6, with `min_members` 51: a mean, a percentile and a chance. The lease is on m50/f072.txt.
- **B. One point, with `delay` 0.005 and `gap` 0.05.** `members` and `min_members` are 2, and the product is the mean of the sum over `hours` 6 to 12 by 6. The cycle's own run has 1 in each file. The run from 12 hours before has 5 in hours 18 and 24. The lease is on the own run's m01/f012.txt.

**Right answer.** In A, all three products from 51 members, as without the holder. In B, 2, from the cycle's own run. README.md says that a held file "counts if it's let go within a second", and so did the ticket that asked for it. NOTES.md only excuses a pass that has used up its 3 s of waiting, or a file that's *replaced* twice. Neither happened here.

**What it did.** Each time, it logged "another program is holding it", and exited with 0.

- In A, the first product was issued, and **the other two were marked unavailable**. The holder was asked three times, and let go within 0.2 ms each time. That happened in 5 tries of 5, with `gap` from 0.3 to 1, and not with 2. `watch` did the same, and then recovered only one product in each pass, so the third came 37 s after it was marked unavailable.
- In B, it issued **10, from the older run**, in 10 tries of 10. The holder was asked about 12 times in each, and let go every time.

### For the owner to decide
Worst first:

1. **A later run can replace a right total with one that's too small, though the configuration is right.** Files come every 3 hours to 144 and every 6 after, and it rains 1 mm an hour. A sum over `hours` 150 to 162 by 6 was rightly issued as 18. Then hours 138, 144 and 150 of the run from 12 hours later came, ahead of its 135 and 141. Issue 2 was 12, with no warning, and stayed `latest` once those two came. This is the first review's item 3, but here `step` matches the cycle's own run.
2. **A maximum of rain means something else in an older run.** With those files and that rain, the chance that the `max` over a `period` from 132 to 144 is above 5 was 0 from the cycle's own run. It was 1 from the run 12 hours older, whose files hold 6 hours each. A `max` whose `hours` begin at 0 also took in 50 mm that fell before the cycle, but only from the older run. A sum like that is refused.
3. **A log that nobody reads stops every product.** With standard error on a pipe that wasn't being read, one run's 1,224 "between steps" warnings filled it. Nothing was issued in the 15 s that followed, not even an unrelated product whose deadline passed.
4. **An outbox restored by `cp -rL` keeps a stale `latest`.** The link becomes a folder, which is never replaced. Issue 2 was published, and `latest` still had issue 1's values. That's logged, and `once` exits with 1, but `status` shows nothing wrong.
5. **Two slips by a sender are never logged.** With members numbered from 1, the last was left out of the mean. With a space before each line, as Fortran writes them, ` end` made every file look unfinished, and the product was unavailable.

### What was tried, and held
- 1,356 runs with one system call made to fail with EIO or ENOSPC, through a first issue and a reissue. Any that fell short said so, and the next run put it right. Also limits on file size and open files, and a log on a full disk.
- 1,500 runs sent SIGINT, SIGTERM or SIGHUP at a random time. None marked a product unavailable or fell back. A stop just after an issue can leave `latest` unmoved.
- A watcher across a real change of cycle, with deadlines 0 s, 7 s and over an hour after their cycles. Each was answered within 0.1 s.
- 120 runs moved out of a watched inbox, with no growth in watches, open files or memory. Folders made while the kernel's event queue overflowed were still watched.
- Eight copies at once on one inbox, each with its own outbox, and a sender that kept reopening a file.
- 6,000 randomly damaged files against an independent reader, and every byte value at five places in a file. None caused a panic or a wrong value.
- Dips just at and over a tolerance, repeated and misspelled keys, a linked run or product folder, and a deadline of 30 days.

Real power cuts, network disks, a real file server and running as another user weren't tried.
