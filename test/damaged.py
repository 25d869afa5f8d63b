#!/usr/bin/env python3
# The third member's file is huge, and the other two are enough.
import json, os, shutil, subprocess, time
from pathlib import Path

cycle = time.gmtime(time.time() - 3600)
run = time.strftime("%Y%m%d%H", cycle)
product = {
    "name": "rain", "field": "rain", "over_hours": "sum", "over_members": "mean",
    "cycles": [cycle.tm_hour], "hours": {"first": 6, "last": 6, "step": 6}, "deadline": "0s",
    "min_members": 2, "reissue_gain": 1,
}
config = {"members": 3, "grid": {"columns": 1, "rows": 1}, "products": [product]}
Path("products.json").write_text(json.dumps(config))
command = [os.environ["PROGRAM"], *"once --config products.json --inbox in --out out".split()]


def deliver(member, row):
    path = Path(f"in/{run}/m{member:02}/f006.txt")
    path.parent.mkdir(parents=True, exist_ok=True)
    path.write_text(f"run {run} member {member} hour 6\nfield rain\n{row}\nend\n")
    return path


def expect_issue(value, warning):
    shutil.rmtree("out", ignore_errors=True)
    log = subprocess.run(command, check=True, timeout=60, stderr=subprocess.PIPE, text=True).stderr
    assert Path("out/rain/latest/values.txt").read_text() == f"{value}\n"
    assert warning in log if warning else "warning" not in log, log


deliver(0, "1")
deliver(1, "2")
deliver(2, "\n" * 200_000_000)
expect_issue(1.5, "should start a new field at line 4")

# The default limit is met exactly, and then passed by a byte.
padding = 500_000_000 - deliver(2, "6").stat().st_size
largest = deliver(2, "6" + " " * padding)
expect_issue(3, None)
os.truncate(largest, 500_000_001)
expect_issue(1.5, "too large")
