#!/usr/bin/env python3
# Three-day rainfall from 52 members on a global one-degree grid, which is 624 files and 40 million
# values. Every point is compared with a plain calculation.
import os, random
from decimal import Decimal
from common import (
    configure, deliver, file_path, global_field, global_grid, global_points, global_rows, latest_text,
    latest_values, product, run, span,
)

members = 52
random.seed(1)
patterns = [[random.randrange(500) for _ in range(global_points)] for _ in range(7)]  # in 0.1 mm
fields = [global_field(pattern) for pattern in patterns]

uses = [0] * len(patterns)
for member in range(members):
    for hour in range(6, 73, 6):
        pick = random.randrange(len(patterns))
        deliver(member, hour, rain=fields[pick])
        if member not in (0, 1):
            uses[pick] += 1

# Member 0 doesn't count, since a sender has made one of its files a sparse terabyte.
os.truncate(file_path(0, 36), 1 << 40)

# Nor does member 1, whose sender went on to write the end line after such a hole.
os.truncate(file_path(1, 36), 1 << 40)
with open(file_path(1, 36), "a") as holed:
    holed.write("\nend\n")

# With this limit, it's the holes that keep those two out, and not their size.
rain = product(min_members=20, reissue_gain=5, hours=span(6, 72))
configure(members, [rain], grid=global_grid, max_file_bytes=1 << 41)
run("once")

expected = [Decimal(sum(n * tenths for n, tenths in zip(uses, at))) / 500 for at in zip(*patterns)]
assert len(latest_text().splitlines()) == global_rows
assert latest_values() == expected
