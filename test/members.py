#!/usr/bin/env python3
# A run of as many members as are allowed, from a sender that numbers them from 1.
from common import configure, deliver, latest_text, product, run

members = 10000
configure(members, [product(min_members=members - 1)])
for member in range(1, members + 1):
    deliver(member, 6, rain=member)

for name in ("once", "status"):
    assert run(name).count("m10000 is an extra member") == 1

assert latest_text() == "5000\n"
