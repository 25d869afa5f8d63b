#!/usr/bin/env python3
# Three-day rainfall from 52 members on a global one-degree grid, which is 624 files and 40 million
# values. Every point is compared with a plain calculation.
import json, os, random, subprocess, time
from decimal import Decimal
from pathlib import Path

columns, rows, members, hours = 360, 181, 52, range(6, 73, 6)
cycle = time.gmtime(time.time() - 3600)
run = time.strftime("%Y%m%d%H", cycle)

random.seed(1)
patterns = [[random.randrange(500) for _ in range(columns * rows)] for _ in range(7)]  # in 0.1 mm
bodies = [
    "".join(f"{tenths / 10}" + (" " if (at + 1) % columns else "\n") for at, tenths in enumerate(p))
    for p in patterns
]

uses = [0] * len(patterns)
for member in range(members):
    os.makedirs(f"in/{run}/m{member:02}")
    for hour in hours:
        pick = random.randrange(len(patterns))
        text = f"run {run} member {member} hour {hour}\nfield rain\n{bodies[pick]}end\n"
        Path(f"in/{run}/m{member:02}/f{hour:03}.txt").write_text(text)
        if member not in (0, 1):
            uses[pick] += 1

# Member 0 doesn't count, since a sender has made one of its files a sparse terabyte.
os.truncate(f"in/{run}/m00/f036.txt", 1 << 40)

# Nor does member 1, whose sender went on to write the end line after such a hole.
os.truncate(f"in/{run}/m01/f036.txt", 1 << 40)
with open(f"in/{run}/m01/f036.txt", "a") as holed:
    holed.write("\nend\n")

product = {
    "name": "rain", "field": "rain", "over_hours": "sum", "over_members": "mean",
    "cycles": [cycle.tm_hour], "hours": {"first": 6, "last": 72, "step": 6}, "deadline": "0s",
    "min_members": 20, "reissue_gain": 5,
}
config = {"members": members, "grid": {"columns": columns, "rows": rows}, "products": [product]}
config["max_file_bytes"] = 1 << 41  # So it's the holes that keep those two out, and not their size.
Path("products.json").write_text(json.dumps(config))
command = [os.environ["PROGRAM"], *"once --config products.json --inbox in --out out".split()]
subprocess.run(command, check=True, timeout=60)

expected = [Decimal(sum(n * tenths for n, tenths in zip(uses, at))) / 500 for at in zip(*patterns)]
lines = Path("out/rain/latest/values.txt").read_text().splitlines()
assert len(lines) == rows
assert [Decimal(word) for line in lines for word in line.split()] == expected
