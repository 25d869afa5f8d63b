# Enough Forecast Members

A Linux watcher for a folder that an ensemble forecast arrives in. It issues each product once enough members have arrived, issues it again for a fuller set or a newer run, and lists the files that it used.

## Try it

    stet build
    mkdir -p data/in
    tmp/main watch --config demo/products.json --inbox data/in --out data/out &
    python3 demo/feed.py data/in; sleep 1
    tmp/main status --config demo/products.json --inbox data/in --out data/out
    cat data/out/rain-3day/latest/values.txt
    kill $!

The demo's deadlines have already passed. So rainfall is first marked unavailable, then issued from the previous run, and then from the new run as that fills.

`watch` runs until it's signaled, and logs each issue to standard error. `once` issues what's due and exits, with 1 if part of that failed. `status` changes nothing, and names a file that each absent member is waiting for. All exit with 2 if they can't run, as when another copy is publishing in the same folder.

## When a product is issued

A product is made for each of its daily *cycles*, and covers a fixed span of hours after that cycle. A run from 12 hours earlier supplies hours 18 to 84 in place of 6 to 72.

- **Before the deadline,** it's issued as soon as the cycle's own run has enough members. A later run that covers the whole span will do too.
- **At the deadline,** if it's not out yet, the newest run with enough members is used, or else it's marked unavailable.
- **Until the next cycle's deadline,** it's issued again when a newer run has enough members, or the same run has gained `reissue_gain` members or become full. An unavailable product is issued as soon as any run has enough.

## The configuration

demo/products.json is an example. `members` is the size of a full run, numbered from 0, and `grid` is the shape of every field. Each product has:

| Key | Meaning |
|-|-|
| `name`, `field` | Its folder, and the field that it's made from |
| `cycles` | Hours of the day, in UTC |
| `hours` | `first`, `last` and `step`, counted from the cycle. `step` is the time between files |
| `deadline` | The time after the cycle, such as `"5h30m"` |
| `min_members`, `reissue_gain` | How many members are enough, and how many more justify a reissue |
| `max_run_age_hours` | Optional: how long before the cycle a run may have started |
| `over_hours` | How each member's hours are combined: `"sum"`, `"min"` or `"max"` |
| `over_members` | How the members then are: `"mean"`, `{"percentile": 90}`, `{"chance_above": 50}` or `{"chance_below": 0}`. A chance is from 0 to 1 |

## The files

Member 3's hour 24, in the run of 2027-01-08 at 00 UTC, is `INBOX/2027010800/m03/f024.txt`. It has any number of fields, each with a line for every row of the grid. A field that's summed holds what fell since the previous file, not since the run began.

    run 2027010800 member 3 hour 24
    field rain
    0 1.5 0 0
    2 0 0.25 0
    0 0 0 7
    end

A file has fully arrived when it ends with `end`, its first line matches its path, all its values are there and are numbers, and nobody has it open for writing. Linux tells that last part only on a local disk, to the file's owner or root. Senders can write in place or rename.

Each issue is a folder, `OUT/PRODUCT/CYCLE/001` and so on, which appears whole and never changes. Its issue.json has `outcome.status`, `available` or `unavailable`. An available one also gives its reason, run and members, and each source's path, size and SHA-256, and has its grid in values.txt. `OUT/PRODUCT/latest` links to the newest issue. Resolve that link once if you read both files.

On four cores, three-day rainfall from 51 members on a global half-degree grid (612 files, 800 MB) takes about 1.5 s and 130 MB.

## What's proved

- The members that a product is made from are all of one run. Each counts once, and has a file on record for every hour that was asked of that run.
- The hours worked out for a run stand for the product's real times, with no gap, and the run isn't too old.
- Among the runs that were found, the choice is the newest with enough members, and the decision to issue, reissue or mark unavailable follows the three rules above. Given the last issue, it never repeats it, goes back to an older run or withdraws a product.
- An issue's record names the run and members that were just chosen, and the computation is given the same ones.

The rest is only tested: telling that a file has fully arrived, finding the runs and the open cycles, waking on time, the arithmetic, the list of sources, and saving issues and reading them back. The tests use a plain model of the spec, simulated kills, power cuts and bad disks, and the real kernel. That a source still has the listed SHA-256 is checked each time it's used.
