#!/usr/bin/env python3
# Rain and a running total of snow, from 52 members on a global one-degree grid. Marks get commoner
# from none in the first column to all in the last. Every point is compared with a plain calculation.
import random
from decimal import Decimal
from common import (
    configure, deliver, global_columns, global_field, global_grid, global_points, latest_text, product,
    run, span,
)

members, minimum = 52, 20
random.seed(1)


# In 0.1 mm, with None for a mark. Values rise with the hour, so that no total falls.
def draw(hour):
    chances = [at % global_columns / (global_columns - 1) for at in range(global_points)]
    tenths = [None if random.random() < c else 100 * hour + random.randrange(500) for c in chances]
    return tenths, global_field(tenths)


patterns = {hour: [draw(hour) for _ in range(7)] for hour in (6, 12, 18)}
by_member = [{} for _ in range(members)]
for member in range(members):
    for hour, choices in patterns.items():
        by_member[member][hour], rows = random.choice(choices)
        deliver(member, hour, rain=rows, snow=rows)

configure(
    members,
    [product(field, field, min_members=minimum, period=(6, 18)) for field in ("rain", "snow")],
    grid=global_grid, missing_value=-9999, file_hours=[span(6, 18)], running_totals={"snow": 0},
)
log = run("once")
assert log.count(f"{members} members") == 2 and "warning" not in log, log


def check(name, first_hour, combine):
    words = latest_text(name).split()
    assert len(words) == global_points
    for at, word in enumerate(words):
        pairs = [(hours[first_hour][at], hours[18][at]) for hours in by_member]
        sums = [combine(*pair) for pair in pairs if None not in pair]
        if len(sums) < minimum:
            assert word == "nan", at
        else:
            assert Decimal(word) == round(Decimal(sum(sums)) / (10 * len(sums)), 6), at


check("rain", 12, lambda earlier, later: earlier + later)
check("snow", 6, lambda earlier, later: later - earlier)
