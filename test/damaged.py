#!/usr/bin/env python3
# The third member's file is huge, and the other two are enough.
import os, shutil
from common import configure, deliver, latest_text, product, run


def expect_issue(value, warning):
    shutil.rmtree("out", ignore_errors=True)
    log = run("once")
    assert latest_text() == f"{value}\n"
    assert warning in log if warning else "warning" not in log, log


configure(3, [product(min_members=2)])
deliver(0, 6, rain=1)
deliver(1, 6, rain=2)
deliver(2, 6, rain="\n" * 200_000_000)
expect_issue(1.5, "should start a new field at line 4")

# The default limit is met exactly, and then passed by a byte.
padding = 500_000_000 - deliver(2, 6, rain=6).stat().st_size
largest = deliver(2, 6, rain="6" + " " * padding)
expect_issue(3, None)
os.truncate(largest, 500_000_001)
expect_issue(1.5, "too large")
