"""Plays a forecast centre that's running late: python3 demo/feed.py INBOX

The previous run arrives at once, and the current one trickles in, out of order, over 12 seconds.
Its snow is a running total.
"""
import random, sys, time
from pathlib import Path


def rows(draw):
    return "".join(" ".join(f"{draw():.1f}" for _ in range(4)) + "\n" for _ in range(3))


def send_run(inbox, start, pause):
    run = time.strftime("%Y%m%d%H", time.gmtime(start))
    hours = [*range(6, 97, 6), *range(108, 193, 12)]
    files = [(member, hour) for member in range(10) for hour in hours]
    for member, hour in sorted(files, key=lambda file: file[0] + random.uniform(0, 3)):
        path = inbox / run / f"m{member:02}" / f"f{hour:03}.txt"
        path.parent.mkdir(parents=True, exist_ok=True)
        path.write_text(
            f"run {run} member {member} hour {hour}\n"
            f"field rain\n{rows(lambda: random.expovariate(0.7))}"
            f"field temperature\n{rows(lambda: random.gauss(3, 3))}"
            f"field snow\n{rows(lambda: (hour + random.uniform(0, 6)) * (member + 1) / 50)}"
            "end\n"
        )
        time.sleep(pause)


half_day = 12 * 3600
cycle = time.time() // half_day * half_day
send_run(Path(sys.argv[1]), cycle - half_day, pause=0)
send_run(Path(sys.argv[1]), cycle, pause=0.05)
