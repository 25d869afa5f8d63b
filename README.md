# Enough Forecast Members

This Linux program watches the folder that an ensemble weather forecast arrives in, a file at a time and in any order. It issues each product, such as three-day rainfall, as soon as enough of the ensemble is there, and issues it again when there's a fuller set or a newer run. Every issue lists the files that it was made from.

## Terms

- A **run** is one start of the weather model, and is named by its date and hour in UTC, as in 2027010800.
- A **member** is one of a run's slightly different simulations. It has a file for each forecast hour, and each file has **fields**, such as rain, with a value for each point of a grid.
- A **product** combines one field over some hours, and then over the members of a single run.
- A **cycle** is a time of day that a product is made for. Its hours and its deadline are counted from then.
- An **issue** is one published version of a product for a cycle.
- The **inbox** is the folder that files arrive in, and the **outbox** is the one that issues go to.
- A **pass** is one look at the inbox, in which the program issues whatever is due.

## Running it

Run these commands in the project's folder. The first few build the program and configure one product. It's the mean rainfall in the 12 hours after midnight, on a grid of two points, from at least two of three members. Its deadline is midnight itself, so it's already due.

```sh
stet build
mkdir -p data/in
cat > data/products.json <<'END'
{
  "members": 3,
  "grid": {"columns": 2, "rows": 1},
  "products": [{
    "name": "rain-12h", "field": "rain", "over_hours": "sum", "over_members": "mean",
    "cycles": [0], "hours": {"first": 6, "last": 12, "step": 6}, "deadline": "0s",
    "min_members": 2, "reissue_gain": 1, "max_run_age_hours": 24
  }]
}
END
```

Next, play the weather model. Two members of today's run arrive whole, and the third has only its first file.

```sh
run=$(date -u +%Y%m%d)00
send() {  # The arguments are a member, an hour and the rain at each point.
  mkdir -p data/in/$run/m0$1
  printf 'run %s member %s hour %s\nfield rain\n%s\nend\n' $run "$@" \
    > data/in/$run/m0$1/f$(printf %03d $2).txt
}
send 0 6 '1 0'; send 0 12 '2 4'
send 1 6 '3 0'; send 1 12 '2 1'
send 2 6 '5 2'
```

Now start the watcher, see what it has issued, and send the last file.

```sh
tmp/main watch --config data/products.json --inbox data/in --out data/out &
sleep 1; cat data/out/rain-12h/latest/values.txt
tmp/main status --config data/products.json --inbox data/in --out data/out
send 2 12 '6 2'
sleep 1; cat data/out/rain-12h/latest/values.txt
kill $!
```

On 8 January 2027, that prints the following. The watcher logs each issue, values.txt has the mean at each point, and `status` says what's still missing.

```text
rain-12h 2027010800: issue 1: 2 members of run 2027010800, since enough members have arrived
4 2.5
rain-12h 2027010800: needs 2 members by 2027-01-08T00:00:00Z
  issue 1: 2 members of run 2027010800, since enough members have arrived
  run 2027010800 has 2 of 3
    2027010800/m02/f012.txt is missing
rain-12h 2027010800: issue 2: 3 members of run 2027010800, since the set is fuller
6.333333 3
```

For a larger example, watch an empty inbox with `--config demo/products.json`, and run `python3 demo/feed.py INBOX`. Its products are first marked unavailable. Rainfall is then issued from the previous run, and then from the new run as that fills.

Before you rely on the program, read its [limits](#limits).

## Commands

Each command takes `--config`, `--inbox` and `--out`.

- `watch` makes a pass whenever a file arrives or a deadline comes, until it's signaled. It logs issues and warnings to standard error.
- `once` makes one pass and exits, with 1 if part of it failed.
- `status` changes nothing, and names a file that each absent member is waiting for. It exits with 1 if an issue can't be read.

They all exit with 2 if they can't run, as when the configuration is refused or another copy is publishing in the same outbox.

## When a product is issued

- **Before the deadline,** a product is issued as soon as its cycle's own run has enough members. A later run that covers all of its hours will do too, but none is used before its own date and hour.
- **At the deadline,** if it's not out yet, the newest run with enough members is used, or else the product is marked unavailable. A run from 12 hours earlier supplies hours 18 to 84 in place of 6 to 72.
- **Until the next cycle's deadline,** it's issued again when a newer run has enough members, even if they're fewer than before, or when the same run has gained `reissue_gain` members or become full. An unavailable product is issued as soon as any run has enough.

## What comes out

Each issue is a folder, `OUT/PRODUCT/CYCLE/001` and so on, which appears whole and never changes. `OUT/PRODUCT/latest` links to the newest one. Resolve that link once if you read both of an issue's files.

- **issue.json** has `outcome.status`, which is `available` or `unavailable`. An available issue also gives its reason, run and members, and each source's path, size and SHA-256. The product's settings are under `product`, and its first and last hours, or its period's ends, are `first_valid_at` and `last_valid_at`.
- **values.txt** has a line for each row of the grid, and is only there if the product is available.

## The configuration

| Key | Meaning |
|-|-|
| `members` | The size of a full run, up to 10000. Members are numbered from 0. |
| `grid` | The `columns` and `rows` of every field. |
| `products` | A list of products, with the keys in the next table. |
| `file_hours` | Optional. The hours that the model writes files for, as spans that each begin after the last one ends: `[{"first": 3, "last": 144, "step": 3}, {"first": 150, "last": 360, "step": 6}]`. |
| `running_totals` | Optional. The fields that hold [totals since the run began](#running-totals), each with a tolerance of 0 or more: `{"rain": 0.05}`. |
| `missing_value` | Optional. The number that the model writes [where it has no value](#missing-points), such as `-9999`. It has to be within ±10⁹. |
| `max_file_bytes` | Optional. A larger file is never loaded. The default is 500000000. |

| A product's key | Meaning |
|-|-|
| `name`, `field` | Its folder in the outbox, and the field that it's made from. |
| `cycles` | Hours of the day, in UTC. |
| `hours` | The `first` and `last` hours after the cycle, and the `step` between files. |
| `period` | In place of `hours`, the time `from` one whole hour after the cycle `to` another. |
| `deadline` | The time after the cycle, such as `"5h30m"`. |
| `min_members`, `reissue_gain` | How many members are enough, and how many more justify a reissue. |
| `max_run_age_hours` | Optional, but do set it. It's how long before the cycle a run may have started. |
| `over_hours` | How each member's hours are combined: `"sum"`, `"min"` or `"max"`. |
| `over_members` | How the members then are: `"mean"`, `{"percentile": 90}`, `{"chance_above": 50}` or `{"chance_below": 0}`. A percentile is the nearest rank, and a chance is from 0 to 1. |

### Hours and periods

A product with a `period` uses whichever files a run has for that time, so it needs `file_hours`. In a run from 12 hours earlier, a period from 96 to 168 is hours 108 to 180. A run *fits* if the period begins at its start or at one of its file hours, and ends at one of its file hours. A member then needs every file hour after the beginning, up to and including the end. A run that doesn't fit is passed over, since nothing is interpolated or shortened. If the cycle's own run doesn't fit, the configuration is refused.

A sum with `hours` covers the period from a step before `first` to `last`. So a `first` below `step` is refused unless `max_run_age_hours` is 0, and then the sum begins at the run's start. Given `file_hours`, a run has to fit that period too, and its file hours in it have to be just the ones that the sum needs, apart from hour 0. The configuration is refused if that rules out the cycle's own run. A minimum or a maximum with `hours` ignores `file_hours`.

### Running totals

A member's sum is its value at the period's end, less its value at the beginning. At the run's start that's 0, and needs no file. No other file matters, whether it's missing, damaged or between steps. Where the total dips by the tolerance or less, the sum is 0. A larger dip is a *fall*.

Every product of such a field has to be a sum over a `period`. A field in `running_totals` that no product uses is refused, since it may be misspelled.

### Missing points

A value that equals `missing_value`, to six decimal places, is a *mark*. A member is left out at a point if it has a mark there, in the product's field and in any file that the product needs. It still counts, is used at the other points, and is listed with its files. The statistic at a point is taken over the members that remain, and where fewer than `min_members` do, values.txt has `nan`. A mark in a running total is never a fall.

## The forecast files

Member 3's hour 24, in the run of 8 January 2027 at 00 UTC, is `INBOX/2027010800/m03/f024.txt`. It's text, so GRIB or NetCDF has to be converted on its way in. It has any number of fields, each with a line for every row of the grid. A field that's summed holds what fell since the previous file, unless it's in `running_totals`.

```text
run 2027010800 member 3 hour 24
field rain
0 1.5 0 0
2 0 0.25 0
0 0 0 7
end
```

A file has fully arrived when it ends with `end`, its first line matches its path, all its values are there and are numbers, and nobody has it open for writing. Senders can write in place or rename.

## Why a member doesn't count

A member counts once each file that the product needs has fully arrived. If something else keeps it out, the log and `status` name the file, with words such as these.

| The words | What they mean |
|-|-|
| bad value | One of the file's fields has a `nan`, a number beyond ±10⁹ or something that isn't a number. That spoils the whole file. |
| too large | The file is over `max_file_bytes`. |
| only marks | The file has a mark at every point of the product's field. The member counts once it's corrected. |
| total falls | A running total falls at some point of the grid. The later file is named, and the member counts once either is corrected. |
| between steps | The member has a file, whole or not, inside a sum's period but not among its hours, so the sum would leave that rain out. If files come every 3 hours, `step` and `file_hours` have to say so. A file for hour 0 or at the period's beginning doesn't matter. Minimums, maximums and running totals ignore such files. |
| extra member | A member's folder is numbered `members` or above. The lowest one is named, for each run that's considered. |
| another program is holding it | The file is *held*: a program such as a file server has a write lease on it, and didn't let go within a second of being asked. It's tried again in each pass. A file that's let go in time counts, and is kept open until the pass ends, so that no new lease can be taken. |

## Limits

### Values that can be wrong, with no warning

- **Only `missing_value` marks a missing point.** Any other number goes into the product, as 9999 and -9999 do if that key isn't set.
- **`missing_value` has to be the number as the files spell it.** If -9999.9 has been through a 32-bit float, that's `-9999.900391`.
- **Scattered marks can make an issue all `nan`.** Neither the log, `status` nor issue.json shows them.
- **`file_hours` is trusted.** A sum that isn't from running totals doesn't need the file at its period's beginning. If the model skipped that hour, its next file holds earlier rain too, and the sum is too large.
- **Without `file_hours`, `step` is trusted.** A run whose files are further apart gives a sum that's too large. And if hours 6 and 12 arrive before 3 and 9, a sum that's too small can be issued, and isn't withdrawn.
- **A running total that restarts between its two files can go unnoticed.** Unless it ends more than the tolerance below where it began, at some point, the sum is issued and is too small.
- **A minimum or a maximum of rain depends on how far apart the run's files are.** At 1 mm an hour, a maximum is 3 from files that come every 3 hours, and 6 from an older run's that come every 6.
- **Linux only tells whether a file is open for writing on a local disk,** and to the file's owner or root. Otherwise its contents alone decide. Network disks haven't been tried.

### Delays

- **A log that nobody reads holds up every product.** If standard error is a pipe, the program waits once that's full. So keep reading it, or send it to a file.
- **A read is never given up.** One that hangs, as on a dead network disk, holds up every product until the disk answers.
- **Without `max_run_age_hours`, up to a year of runs is searched,** and listed by `status`, whenever none has enough members.
- **Held files delay a deadline's answer** by less than 10 s however many there are, and usually by just over one. The program can't start while its configuration or OUT/.lock is held, which Linux allows for 45 s by default.

### Held files that are left out

- **A lease that's retaken within about 10 ms can be missed.** The file is tried every millisecond or two, but less often on a busy machine or if hundreds are held.
- **No more files are kept open than half of the hard limit on open files** (`ulimit -Hn`). Beyond that, a retaken lease can keep its file out too.

### Time and memory

Checking a file, sound or damaged, takes about its own size in memory, and at most twice that. Each core checks one at a time, so set `max_file_bytes` to suit the machine. Comparing a running total's two files takes a few copies of the grid on each core. A watcher does that once, and again when either file changes.

On four cores, three-day rainfall from 51 members on a global half-degree grid (612 files, 800 MB) takes about 1.5 s and 140 MB. From running totals it takes 0.4 s.

## What's proved

`stet prove` checks these rules for every input. It doesn't rule out a panic or running out of memory.

**Choosing a run**

- Each pass takes up every open cycle of every product, and no other. Unless something fails, it decides on each, and publishes what it decided.
- It chooses the newest run with enough members, follows the three rules under "When a product is issued", and gives the true reason.
- No usable run is missed, unless a newer one has enough members. An inbox that can't be read is taken to have no runs.
- No run is used that's too old, is dated in the future or doesn't fit. Whichever is used, its files are the ones for the product's real times.
- A product is only marked unavailable after a search of its runs that began once its deadline had come. A file that comes during a search may wait for the next pass.
- An issue never has too few members, though marks can leave it all `nan`. Within a cycle, it never repeats the last issue, goes back to an older run or withdraws the product. That holds after a restart too, if the last issue.json is as it was saved.

**Counting members**

- A product's members are all of one run, and each counts once.
- A member counts only if each needed file was found whole, within `max_file_bytes` and with more than marks in the product's field, and Linux then reported no writer. For a sum that isn't from running totals, no file was seen between its steps.
- A member is left out only for one of those reasons, for a fall, or for a file that's missing, can't be read, lacks the field or changed while in use. It's left out for a fall just when its lowest difference is judged to be one.
- Checking a file never loads more than `max_file_bytes` of it.

**Values**

- A sum over a `period` has each hour of that period's rain once, and no other. So has a sum over `hours`, given `file_hours`. Without that, it covers the same hours whichever run it's from.
- That trusts the configuration. The model has to write just the files in `file_hours`, put no rain in hour 0's, and never restart a running total. Without `file_hours`, each file has to hold just `step` hours of rain.
- A member's sum from a running total is the later value less the earlier, or 0 if that's negative. No product of such sums is negative.
- A member has no value at just the points that one of its files marks, and those points never make a fall. Other numbers are kept as they are.
- A point's statistic is over the members that have a value there, and there's none just when they're fewer than `min_members`.
- The mean of some values is within half a millionth, and their percentile is the nearest rank.

**Publishing**

- issue.json lists each needed file of the chosen members, and no other, with the size and SHA-256 of what was checked. Those files are the ones that are read to compute the values. That a file still has its SHA-256 is checked each time it's used.
- An issue is saved and synced as a draft, and then renamed to a name that's free. `latest` only moves after an issue.json has been read.
- The outbox's lock is checked before each pass, and `status` changes no file.

## What's only tested

These jobs have tests, and no proofs.

- **Waking up:** that a pass is made when a file arrives or a deadline comes, and working out that deadline.
- **Judging a file:** telling whether it's whole, has the field or has only marks, and how much memory that takes. The same goes for spelling its path, noticing that it has changed, dropping what was read from it if so, and looking for files between steps after the needed ones.
- **Making values.txt:** reading and writing numbers and `nan`, taking the mark from `missing_value`, judging a dip against its tolerance, and combining a member's hours. The same goes for chances, handing each point's values to the statistic that the product names, and putting the answer at the right point.
- **Keeping the outbox:** that the lock keeps other copies out, where `latest` leads, and what a crash or a power cut leaves on the disk.
- **Warnings and held files:** all that this page says of them.

`stet test --thorough --scripts` runs the tests.

- The scenes in src/scenes run the whole program on a simulated machine. They try kills, power cuts and disk errors throughout an issue and a reissue. They try a signal, a resent or corrected file and a deadline at each file operation of a pass, and they run several copies at once.
- One of them compares the watcher with a plain model of the spec (src/model.tests), on seven products over several cycles. Files arrive in any order, and are cut short, corrected and removed, while the watcher is signaled, killed and loses power. After each step, every issue has to match, and so does `latest`.
- Each module's own tests are beside it. Those of the file format flood a file with lines, words, values or fields, under a limit on memory.
- The scripts in test/ try the built program on the real kernel. They use full-size ensembles, a run of 10000 members, sparse files of a terabyte, files at the default size limit, and hundreds of real leases.
