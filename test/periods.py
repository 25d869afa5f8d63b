#!/usr/bin/env python3
# Days 5 to 7 of a real model's files, from 52 members on a global one-degree grid. Rain comes as what
# fell since the last file, and snow as a running total. Every point is compared with a plain sum.
import random, subprocess, time
from decimal import Decimal
from pathlib import Path
from common import (
    command, configure, deliver, file_path, global_field, global_grid, global_points, latest,
    latest_values, product, span, wait_until,
)

members, age = 52, 12  # The run is from 12 hours before the cycle.
hours = [*range(108, 145, 3), *range(150, 181, 6)]
random.seed(1)
patterns = [[random.randrange(500) for _ in range(global_points)] for _ in range(7)]  # in 0.1 mm
fields = [global_field(pattern) for pattern in patterns]

# The snow dips by up to its tolerance of 0.2 mm. In members 0 and 1, its last point falls further.
later = [before + gain % 50 - 2 for before, gain in zip(patterns[0], patterns[1])]
sound, fallen = global_field(later), global_field(later[:-1] + [patterns[0][-1] - 3])
uses = [0] * len(patterns)
for member in range(members):
    snow = {108: {"snow": fields[0]}, 180: {"snow": fallen if member < 2 else sound}}
    for hour in hours:
        pick = random.randrange(len(patterns))
        deliver(member, hour, age, rain=fields[pick], **snow.get(hour, {}))
        if hour > 108:
            uses[pick] += 1

configure(
    members,
    [product(field, field, min_members=20, period=(96, 168)) for field in ("rain", "snow")],
    grid=global_grid, file_hours=[span(3, 144, 3), span(150, 360)], running_totals={"snow": 0.2},
)
log = Path("log")


def bytes_read():
    return int(Path(f"/proc/{watcher.pid}/io").read_text().split()[1])


# A file between steps is never read, and shows in the log that there has been a pass.
def make_pass(member):
    file_path(member, 147, age).touch()
    wait_until(lambda: f"m{member:02}/f147.txt" in log.read_text(), 60, log.read_text)
    time.sleep(0.3)


time.sleep(2.1)  # A newer file's stamp could miss a change, so one that falls would be checked again.
with log.open("w") as stderr:
    watcher = subprocess.Popen(command("watch"), stderr=stderr)
try:
    wait_until(Path("out/snow/latest").exists, 60, log.read_text)
    totals = [sum(n * tenths for n, tenths in zip(uses, at)) for at in zip(*patterns)]
    assert latest_values("rain") == [round(Decimal(total) / (10 * members), 6) for total in totals]
    assert latest_values("snow") == [Decimal(max(b - a, 0)) / 10 for a, b in zip(patterns[0], later)]
    assert latest("snow")["members"][0] == 2

    before = bytes_read()
    for member in range(10):
        make_pass(member)

    # Each pass reads the issues' records, which are much smaller than any one of the snow's files.
    assert bytes_read() - before < 10 * file_path(0, 180, age).stat().st_size
    assert log.read_text().count("total falls") == 2
finally:
    watcher.kill()
