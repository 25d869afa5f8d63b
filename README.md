# Enough Forecast Members

A Linux watcher for a folder that an ensemble forecast arrives in. It issues each product once enough members have arrived, issues it again for a fuller set or a newer run, and lists the files that it used.

## Try it

    stet build
    mkdir -p data/in
    tmp/main watch --config demo/products.json --inbox data/in --out data/out &
    python3 demo/feed.py data/in; sleep 1
    tmp/main status --config demo/products.json --inbox data/in --out data/out
    cat data/out/rain-3day/latest/values.txt
    kill $!

The demo's deadlines have already passed. So rainfall is first marked unavailable, then issued from the previous run, and then from the new run as that fills.

`watch` runs until it's signaled, and logs each issue to standard error. `once` issues what's due and exits, with 1 if part of that failed. `status` changes nothing, and names a file that each absent member is waiting for. It exits with 1 if an issue can't be read. All exit with 2 if they can't run, as when another copy is publishing in the same folder.

**A log that nobody reads holds up every product.** If standard error is a pipe, the program waits once that's full, so keep reading it, or send it to a file.

## When a product is issued

A product is made for each of its daily *cycles*, and covers a fixed span of hours after that cycle. A run from 12 hours earlier supplies hours 18 to 84 in place of 6 to 72. A product may cover a *period* instead, such as hours 96 to 168, with whichever files the run has for that time.

- **Before the deadline,** it's issued as soon as the cycle's own run has enough members. A later run that covers the whole span will do too.
- **At the deadline,** if it's not out yet, the newest run with enough members is used, or else it's marked unavailable.
- **Until the next cycle's deadline,** it's issued again when a newer run has enough members, or the same run has gained `reissue_gain` members or become full. An unavailable product is issued as soon as any run has enough.

## The configuration

demo/products.json is an example. `members` is the size of a full run, which is at most 10000 and numbered from 0, and `grid` is the shape of every field. `max_file_bytes` is optional, and 500000000 if it's left out. A larger file is never loaded: it keeps its member out, is logged as "too large", and is named by `status`. Checking a file, sound or damaged, takes about its own size in memory, and at most twice that. Each core checks one at a time, so set the limit to suit the machine.

Three more keys are optional:

- `missing_value` is the number that the model writes where it has no value, such as `-9999`. It has to be within ±10⁹, and **has to be the number as the files spell it.** If -9999.9 has been through a 32-bit float, that's `-9999.900391`.
- `file_hours` lists the hours that the model writes files for, as spans that each begin after the last one ends: `[{"first": 3, "last": 144, "step": 3}, {"first": 150, "last": 360, "step": 6}]`. A `period` needs it, and a sum with `hours` is checked against it. A minimum or maximum with `hours` ignores it.
- `running_totals` names the fields that hold totals since the run began, each with a tolerance of 0 or more: `{"rain": 0.05}`. Every product of such a field has to be a sum over a `period`. A field that no product uses is refused, since it may be misspelled.

Each product has:

| Key | Meaning |
|-|-|
| `name`, `field` | Its folder, and the field that it's made from |
| `cycles` | Hours of the day, in UTC |
| `hours` | `first`, `last` and `step`, counted from the cycle. `step` is the time between files. A sum begins one step before `first`, so a `first` below `step` is refused unless `max_run_age_hours` is 0. So is a sum that would pass over the cycle's own run |
| `period` | In place of `hours`: `from` and `to`, in whole hours after the cycle. The cycle's own run has to fit it |
| `deadline` | The time after the cycle, such as `"5h30m"` |
| `min_members`, `reissue_gain` | How many members are enough, and how many more justify a reissue |
| `max_run_age_hours` | Optional: how long before the cycle a run may have started. Do set it: otherwise up to a year of runs is searched, and listed by `status`, whenever none has enough members |
| `over_hours` | How each member's hours are combined: `"sum"`, `"min"` or `"max"` |
| `over_members` | How the members then are: `"mean"`, `{"percentile": 90}`, `{"chance_above": 50}` or `{"chance_below": 0}`. A chance is from 0 to 1 |

## The files

Member 3's hour 24, in the run of 2027-01-08 at 00 UTC, is `INBOX/2027010800/m03/f024.txt`. It's text, so GRIB or NetCDF has to be converted on its way in. It has any number of fields, each with a line for every row of the grid. A field that's summed holds what fell since the previous file, unless it's in `running_totals`.

    run 2027010800 member 3 hour 24
    field rain
    0 1.5 0 0
    2 0 0.25 0
    0 0 0 7
    end

**Senders: mark a missing point only with the configuration's `missing_value`.** Any other number is a real value and goes into the product, as 9999 and -9999 do if that key isn't set. `nan`, or a number beyond ±10⁹, spoils the file and keeps the whole member out.

A file has fully arrived when it ends with `end`, its first line matches its path, all its values are there and are numbers, and nobody has it open for writing. Linux tells that last part only on a local disk, to the file's owner or root. Senders can write in place or rename.

**Extra members.** A member's folder that's numbered `members` or above doesn't count. For each run that's considered, the lowest such folder is logged with the words "extra member", and `status` names it.

**Missing points.** A value in any field that equals `missing_value`, to six decimal places, is a *mark*. A member is left out at a point if it has a mark there, in the product's field and in any file that the product needs. It still counts, is used at the other points, and is listed with its files. The mean, percentile or chance at a point is taken over the members that remain. Where fewer than `min_members` do, values.txt has `nan`. A mark in a running total is never a fall.

If a file that a product needs has a mark at every point of the product's field, its member doesn't count toward that product until the file is corrected. The file is logged with the words "only marks", and `status` names it. **Marks that are scattered over files or members can still make an issue all `nan`,** with no warning.

**Periods.** In a run from 12 hours earlier, a period from 96 to 168 is hours 108 to 180. A run fits if the period begins at its start or at one of its file hours, and ends at one of its file hours. One that doesn't is passed over, since nothing is interpolated or shortened. A member needs every file hour after the beginning, up to and including the end. **`file_hours` is trusted:** a sum that isn't from running totals doesn't need the file at its period's beginning. If the model skipped that hour, its next file holds rain from before the period, and the sum is issued and is too large. The issue's record has the period under `product`, and its two ends as `first_valid_at` and `last_valid_at`.

**Sums with `hours`.** The period of one begins a step before the first hour that it needs from a run, or else at the run's start, and ends at the last. Given `file_hours`, a run is passed over unless it fits that period, and its file hours in it are just the ones that the sum needs, apart from hour 0. Without `file_hours`, **`step` is trusted:** a run whose files are further apart gives a sum that's too large.

**Minimums and maximums** are taken over the files as they are. So one of rain depends on how far apart the chosen run's files are: at 1 mm an hour, a maximum is 3 from files that come every 3 hours, and 6 from an older run's that come every 6.

**Running totals.** A member's sum is its value at the period's end, less its value at the beginning. At the run's start that's 0, and needs no file. No other file matters, whether it's missing, damaged or extra. Where the total dips by the tolerance or less, the sum is 0. If it falls by more at any point of the grid, the member doesn't count toward that product until either file is corrected. The later file is logged with the words "total falls", and `status` names it. **A total that restarts between the two files can go unnoticed:** unless it ends more than the tolerance below where it began, at some point, the sum is issued and is too small. A watcher compares a pair of files once, and again when one changes. That takes a few copies of the grid on each core.

**Files between steps.** These matter to any sum that isn't from running totals. A member that has any other file inside the sum's period, whole or not, doesn't count toward the sum, which would leave that rain out. So if files come every 3 hours, `step` and `file_hours` have to say so. Such a file is logged as "between steps", and `status` names it. A file exactly at the period's beginning doesn't matter, nor does one for hour 0, and minimums and maximums ignore them all. A file that hasn't come yet is only known of from `file_hours`. Without that, if hours 6 and 12 arrive before 3 and 9, a total that's too small can still be issued, and it isn't withdrawn.

**Held files.** A file that another program holds a write lease on, as a file server may, is asked for. It counts if it's let go within a second, and is then kept open until the pass ends, so that no new lease can be taken meanwhile. Otherwise it's logged as one that can't be read, keeps its member out, and is tried again in each pass. However many are held, waiting for them delays a deadline's answer by less than 10 s, and usually by just over one. A read is never given up, however slow it is. So one that hangs, as on a dead network disk, still holds up every product until the disk answers. Nor can the program start while its configuration or OUT/.lock is held, which Linux allows for 45 s by default.

**A lease that's retaken within about 10 ms can be missed,** and its file left out. It's looked at every millisecond or two, but less often on a busy machine or if hundreds are held. No more files are kept open than half of the hard limit on open files (`ulimit -Hn`), and beyond that a retaken lease can keep its file out too.

Each issue is a folder, `OUT/PRODUCT/CYCLE/001` and so on, which appears whole and never changes. Its issue.json has `outcome.status`, `available` or `unavailable`. An available one also gives its reason, run and members, and each source's path, size and SHA-256, and has its grid in values.txt. `OUT/PRODUCT/latest` links to the newest issue. Resolve that link once if you read both files.

On four cores, three-day rainfall from 51 members on a global half-degree grid (612 files, 800 MB) takes about 1.5 s and 140 MB. From running totals it takes 0.4 s.

## What's proved

| What's proved | Where the proof stops |
|-|-|
| **Cycles.** Each time the program looks at the inbox, it takes up every open cycle of every product, and no other. Unless something fails, it decides on each, and publishes what it decided. | That the watcher looks when a file arrives or a deadline comes is only tested. |
| **Runs.** No usable run is missed, unless a newer one has enough members. None is used that's too old, is dated in the future or doesn't fit the product's period. Whichever run is used, its files are the ones for the product's real times. | An inbox that can't be read is taken to have no runs. |
| **Totals.** A total over a `period` has each hour of that period's rain once, and no other. So has a total over `hours`, given `file_hours`. Without that, it covers the same hours whichever run it's from. | These trust the configuration. The model has to write just the files in `file_hours`, put no rain in hour 0's, and never restart a running total. Without `file_hours`, each file has to hold just `step` hours of rain. |
| **Running totals.** A member's sum at a point is the later value less the earlier, or 0 if that's negative. No product of such sums is negative. A member is left out for a fall just when its lowest difference is judged to be one. | Judging that difference against the tolerance is only tested. So is logging the fall. |
| **Marks.** A member has no value at just the points that one of its files marks, and those points never make a fall. Other numbers are kept as they are. A point's statistic is over the members that have a value there, and there's none just when they're fewer than `min_members`. | That the mark is the configuration's `missing_value` is only tested. So is writing `nan`. |
| **Members.** They're all of one run, and each counts once. One counts only if each file that's needed was found whole, within `max_file_bytes` and with more than marks in the product's field, and Linux then reported no writer. For a sum that isn't from running totals, no file was seen between its steps. A member is left out only for one of those reasons, for a fall, or for a file that's missing, can't be read, lacks the field, has only marks in it or changed while in use. | Telling whether a file is whole, has the field, and has only marks in it is only tested. So are noticing that it has changed since, that files between steps are looked for after the needed ones, and logging files of only marks and extra members. |
| **Large files.** Checking a file never loads more than `max_file_bytes` of it. | How much memory that takes is only tested. So is all that's said above of held files. |
| **The decision.** It chooses the newest run with enough members, follows the three rules under "When a product is issued", and gives the true reason. A product is only marked unavailable by a look that began once its deadline had come. | A file that comes while the program is looking may wait for its next look. Working out a cycle's deadline is only tested. |
| **Reissues.** An issue never has too few members. Within a cycle, it never repeats the last issue, goes back to an older run or withdraws the product. That holds after a restart too, if the last issue.json is as it was saved. | A member counts here even if its files mark every point between them, so an issue can be all `nan`. The lock is checked before each look, but that it keeps other copies out is only tested. |
| **Sources.** issue.json lists each file that's needed from the chosen members, and no other, with the size and SHA-256 of what was checked. Those files are the ones that are read to compute the values. | That a file still has its SHA-256 is checked each time it's used. How a path is spelled is only tested. So is dropping what was read from a file that's then replaced. |
| **Saving.** An issue is saved and synced as a draft, and then renamed to a name that's free. `latest` only moves after an issue.json has been read. `status` changes no file. | Where `latest` then leads is only tested. So is what a crash or a power cut leaves on the disk. |
| **Arithmetic.** The mean of some values is within half a millionth, and their percentile is the nearest rank. | Chances are only tested. |

The steps that join these into values.txt are only tested: reading and writing numbers, combining a member's hours, handing each point's values to the statistic that the product names, and putting the answer at the right point. The proofs don't rule out a panic or running out of memory.

## What's tested

- The watcher is compared with a plain model of the spec (src/model.tests), on seven products over several cycles. They have hours, periods over unevenly spaced files, marks, files of only marks, and running totals that dip and fall. Files arrive in any order, also between steps, and are cut short, corrected and removed. The watcher is signaled, killed and loses power. After each step, every issue's reason, times, thin runs, members, sources and values have to match, and so does `latest`.
- Kills, power cuts and disk errors are simulated throughout a first issue and a reissue. A signal, a resent or corrected file and a deadline are tried at each file operation of a pass. Several copies are run at once, also after the lock's file or the whole outbox is removed.
- The scripts in test/ try the real kernel, and a full-size ensemble with two sparse files of a terabyte. They make days 5 to 7 at full size, from both kinds of field, and products whose points have anything from no marks to nothing else. They also try a file of 200 million empty lines, files at the default size limit, and a run of 10000 members. Hundreds of real leases are held over many products and runs, some for good, some briefly and some again and again.
- Files that are flooded with lines, words, values or fields are checked under a limit on memory.

Network disks haven't been tried.
