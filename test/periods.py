#!/usr/bin/env python3
# Days 5 to 7 of a real model's files, from 52 members on a global one-degree grid. Rain comes as what
# fell since the last file, and snow as a running total. Every point is compared with a plain sum.
import json, os, random, subprocess, time
from decimal import Decimal
from pathlib import Path

columns, rows, members = 360, 181, 52
hours = [*range(108, 145, 3), *range(150, 181, 6)]  # The run is from 12 hours before the cycle.
cycle = time.time() - 3600
run = time.strftime("%Y%m%d%H", time.gmtime(cycle - 12 * 3600))

random.seed(1)
patterns = [[random.randrange(500) for _ in range(columns * rows)] for _ in range(7)]  # in 0.1 mm


def body(tenths):
    return "".join(f"{n / 10}" + (" " if (at + 1) % columns else "\n") for at, n in enumerate(tenths))


def send(member, hour, rain, snow=None):
    text = f"run {run} member {member} hour {hour}\nfield rain\n{rain}"
    text += f"field snow\n{snow}end\n" if snow else "end\n"
    Path(f"in/{run}/m{member:02}/f{hour:03}.txt").write_text(text)


# The snow dips by up to its tolerance of 0.2 mm. In members 0 and 1, its last point falls further.
bodies = [body(pattern) for pattern in patterns]
later = [before + gain % 50 - 2 for before, gain in zip(patterns[0], patterns[1])]
sound, fallen = body(later), body(later[:-1] + [patterns[0][-1] - 3])
uses = [0] * len(patterns)
for member in range(members):
    os.makedirs(f"in/{run}/m{member:02}")
    for hour in hours:
        pick = random.randrange(len(patterns))
        snow = {108: bodies[0], 180: fallen if member < 2 else sound}.get(hour)
        send(member, hour, bodies[pick], snow)
        if hour > 108:
            uses[pick] += 1

config = {
    "members": members, "grid": {"columns": columns, "rows": rows}, "running_totals": {"snow": 0.2},
    "file_hours": [{"first": 3, "last": 144, "step": 3}, {"first": 150, "last": 360, "step": 6}],
    "products": [{
        "name": field, "field": field, "over_hours": "sum", "over_members": "mean",
        "cycles": [time.gmtime(cycle).tm_hour], "period": {"from": 96, "to": 168}, "deadline": "0s",
        "min_members": 20, "reissue_gain": 1,
    } for field in ("rain", "snow")],
}
Path("products.json").write_text(json.dumps(config))
command = [os.environ["PROGRAM"], *"watch --config products.json --inbox in --out out".split()]


def wait_until(is_done):
    give_up = time.monotonic() + 60
    while not is_done():
        assert time.monotonic() < give_up, Path("log").read_text()
        time.sleep(0.05)


def values(product):
    return [Decimal(word) for word in Path(f"out/{product}/latest/values.txt").read_text().split()]


def bytes_read():
    return int(Path(f"/proc/{watcher.pid}/io").read_text().split()[1])


# A file between steps is never read, and shows in the log that there has been a pass.
def make_pass(member):
    Path(f"in/{run}/m{member:02}/f147.txt").touch()
    wait_until(lambda: f"m{member:02}/f147.txt" in Path("log").read_text())
    time.sleep(0.3)


time.sleep(2.1)  # A newer file's stamp could miss a change, so one that falls would be checked again.
with open("log", "w") as log:
    watcher = subprocess.Popen(command, stderr=log)
try:
    wait_until(Path("out/snow/latest").exists)
    totals = [sum(n * tenths for n, tenths in zip(uses, at)) for at in zip(*patterns)]
    assert values("rain") == [round(Decimal(total) / (10 * members), 6) for total in totals]
    assert values("snow") == [Decimal(max(b - a, 0)) / 10 for a, b in zip(patterns[0], later)]
    assert json.loads(Path("out/snow/latest/issue.json").read_text())["outcome"]["members"][0] == 2

    before = bytes_read()
    for member in range(10):
        make_pass(member)

    # Each pass reads the issues' records, which are much smaller than any one of the snow's files.
    assert bytes_read() - before < 10 * Path(f"in/{run}/m00/f180.txt").stat().st_size
    assert Path("log").read_text().count("total falls") == 2
finally:
    watcher.kill()
