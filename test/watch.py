#!/usr/bin/env python3
# Runs the built watcher against the real kernel: inotify, open files, links, locks and signals.
import json, os, shutil, signal, subprocess, time
from pathlib import Path

# The cycle was an hour or two ago, so the test doesn't depend on the time of day.
cycle = time.gmtime(time.time() - 3600)
run = time.strftime("%Y%m%d%H", cycle)
product = {
    "name": "rain", "field": "rain", "over_hours": "sum", "over_members": "mean",
    "cycles": [cycle.tm_hour], "hours": {"first": 6, "last": 6, "step": 6}, "deadline": "0s",
    "min_members": 1, "reissue_gain": 1,
}
config = {"members": 9, "grid": {"columns": 1, "rows": 1}, "products": [product]}
Path("products.json").write_text(json.dumps(config))
command = [os.environ["PROGRAM"], *"watch --config products.json --inbox in --out out".split()]


def text(member):
    return f"run {run} member {member} hour 6\nfield rain\n{member}\nend\n"


def place(member, top="in"):
    path = Path(f"{top}/{run}/m{member:02}/f006.txt")
    path.parent.mkdir(parents=True, exist_ok=True)
    return path


# Gives up well before the watcher's 30 s rescan, so it's the events that are being tested.
def expect_members(expected):
    give_up = time.monotonic() + 10
    latest, found = Path("out/rain/latest/issue.json"), None
    while found != expected:
        assert time.monotonic() < give_up, f"expected members {expected}, but got {found}"
        time.sleep(0.02)
        if latest.exists():
            found = json.loads(latest.read_text())["outcome"].get("members", [])


assert subprocess.run(command, timeout=10).returncode == 2, "there's no inbox yet"
os.mkdir("in")
watcher = subprocess.Popen(command)
try:
    expect_members([])
    assert subprocess.run(command, timeout=10).returncode == 2, "the folder is locked"
    os.remove("out/.lock")
    assert subprocess.run(command, timeout=10).returncode == 2, "it's locked without that file"

    # A file that's still open doesn't count, even with its end line.
    with open(place(0), "w") as slow:
        slow.write(text(0))
        slow.flush()
        place(1).write_text(text(1))
        expect_members([1])
    expect_members([0, 1])

    # A pipe doesn't hang the watcher, and a symbolic link isn't followed. A hard link counts.
    os.mkfifo(place(2))
    place(3, "spool").write_text(text(3))
    os.symlink(place(3, "spool").resolve(), place(3))
    place(4, "spool").write_text(text(4))
    os.link(place(4, "spool"), place(4))
    expect_members([0, 1, 4])

    # A whole folder is moved in.
    place(5, "spool").write_text(text(5))
    os.rename(f"spool/{run}/m05", f"in/{run}/m05")
    expect_members([0, 1, 4, 5])

    # The inbox itself is replaced, while the watcher is stopped.
    watcher.send_signal(signal.SIGSTOP)
    shutil.rmtree("in")
    for member in range(9):
        place(member).write_text(text(member))
    watcher.send_signal(signal.SIGCONT)
    expect_members(list(range(9)))
    assert Path("out/rain/latest/values.txt").read_text() == "4\n"

    watcher.terminate()
    assert watcher.wait(10) == -signal.SIGTERM
finally:
    watcher.kill()
