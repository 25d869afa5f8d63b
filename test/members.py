#!/usr/bin/env python3
# A run of as many members as are allowed, from a sender that numbers them from 1.
import json, os, subprocess, time
from pathlib import Path

members = 10000
cycle = time.gmtime(time.time() - 3600)
run = time.strftime("%Y%m%d%H", cycle)
for member in range(1, members + 1):
    os.makedirs(f"in/{run}/m{member:02}")
    text = f"run {run} member {member} hour 6\nfield rain\n{member}\nend\n"
    Path(f"in/{run}/m{member:02}/f006.txt").write_text(text)

product = {
    "name": "rain", "field": "rain", "over_hours": "sum", "over_members": "mean",
    "cycles": [cycle.tm_hour], "hours": {"first": 6, "last": 6, "step": 6}, "deadline": "0s",
    "min_members": members - 1, "reissue_gain": 1,
}
config = {"members": members, "grid": {"columns": 1, "rows": 1}, "products": [product]}
Path("products.json").write_text(json.dumps(config))
for command in ("once", "status"):
    arguments = [os.environ["PROGRAM"], command, *"--config products.json --inbox in --out out".split()]
    result = subprocess.run(arguments, check=True, timeout=60, capture_output=True, text=True)
    assert (result.stdout + result.stderr).count("m10000 is an extra member") == 1

assert Path("out/rain/latest/values.txt").read_text() == "5000\n"
