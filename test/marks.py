#!/usr/bin/env python3
# Rain and a running total of snow, from 52 members on a global one-degree grid. Marks get commoner
# from none in the first column to all in the last. Every point is compared with a plain calculation.
import json, os, random, subprocess, time
from decimal import Decimal
from pathlib import Path

columns, rows, members, minimum = 360, 181, 52, 20
cycle = time.gmtime(time.time() - 3600)
run = time.strftime("%Y%m%d%H", cycle)
random.seed(1)


# In 0.1 mm, with None for a mark. Values rise with the hour, so that no total falls.
def draw(hour):
    tenths = [
        None if random.random() < at % columns / (columns - 1) else 100 * hour + random.randrange(500)
        for at in range(columns * rows)
    ]
    words = ["-9999" if n is None else f"{n / 10}" for n in tenths]
    return tenths, "".join(word + (" " if (at + 1) % columns else "\n") for at, word in enumerate(words))


patterns = {hour: [draw(hour) for _ in range(7)] for hour in (6, 12, 18)}
by_member = []
for member in range(members):
    os.makedirs(f"in/{run}/m{member:02}")
    by_member.append({})
    for hour, choices in patterns.items():
        by_member[member][hour], body = random.choice(choices)
        text = f"run {run} member {member} hour {hour}\nfield rain\n{body}field snow\n{body}end\n"
        Path(f"in/{run}/m{member:02}/f{hour:03}.txt").write_text(text)

config = {
    "members": members, "missing_value": -9999, "grid": {"columns": columns, "rows": rows},
    "file_hours": [{"first": 6, "last": 18, "step": 6}], "running_totals": {"snow": 0},
    "products": [{
        "name": field, "field": field, "over_hours": "sum", "over_members": "mean",
        "cycles": [cycle.tm_hour], "period": {"from": 6, "to": 18}, "deadline": "0s",
        "min_members": minimum, "reissue_gain": 1,
    } for field in ("rain", "snow")],
}
Path("products.json").write_text(json.dumps(config))
command = [os.environ["PROGRAM"], *"once --config products.json --inbox in --out out".split()]
log = subprocess.run(command, check=True, timeout=60, stderr=subprocess.PIPE, text=True).stderr
assert log.count(f"{members} members") == 2 and "warning" not in log, log


def check(product, first_hour, combine):
    words = Path(f"out/{product}/latest/values.txt").read_text().split()
    assert len(words) == columns * rows
    for at, word in enumerate(words):
        pairs = [(hours[first_hour][at], hours[18][at]) for hours in by_member]
        sums = [combine(*pair) for pair in pairs if None not in pair]
        if len(sums) < minimum:
            assert word == "nan", at
        else:
            assert Decimal(word) == round(Decimal(sum(sums)) / (10 * len(sums)), 6), at


check("rain", 12, lambda earlier, later: earlier + later)
check("snow", 6, lambda earlier, later: later - earlier)
