#!/usr/bin/env python3
# Runs the built watcher against the real kernel: inotify, open files, links, locks and signals.
import os, shutil, signal, subprocess
from common import (
    command, configure, deliver, file_path, file_text, latest, latest_text, product, wait_until,
)


def send(member, inbox="in"):
    return deliver(member, 6, inbox=inbox, rain=member)


# Makes the member's folder, and returns where its file belongs.
def place(member):
    path = file_path(member, 6)
    path.parent.mkdir(parents=True, exist_ok=True)
    return path


def is_refused():
    return subprocess.run(command("watch"), timeout=10).returncode == 2


# Gives up well before the watcher's 30 s rescan, so it's the events that are being tested.
def expect_members(expected):
    def has_them():
        outcome = latest()
        return outcome and outcome.get("members", []) == expected

    wait_until(has_them, 10, lambda: f"expected members {expected}, but got {latest()}")


configure(9, [product(min_members=1)])
assert is_refused(), "there's no inbox yet"
os.mkdir("in")
watcher = subprocess.Popen(command("watch"))
try:
    expect_members([])
    assert is_refused(), "the folder is locked"
    os.remove("out/.lock")
    assert is_refused(), "it's locked without that file"

    # A file that's still open doesn't count, even with its end line.
    with open(place(0), "w") as slow:
        slow.write(file_text(0, 6, rain=0))
        slow.flush()
        send(1)
        expect_members([1])
    expect_members([0, 1])

    # A pipe doesn't hang the watcher, and a symbolic link isn't followed. A hard link counts.
    os.mkfifo(place(2))
    os.symlink(send(3, "spool").resolve(), place(3))
    os.link(send(4, "spool"), place(4))
    expect_members([0, 1, 4])

    # A whole folder is moved in.
    os.rename(send(5, "spool").parent, file_path(5, 6).parent)
    expect_members([0, 1, 4, 5])

    # The inbox itself is replaced, while the watcher is stopped.
    watcher.send_signal(signal.SIGSTOP)
    shutil.rmtree("in")
    for member in range(9):
        send(member)
    watcher.send_signal(signal.SIGCONT)
    expect_members(list(range(9)))
    assert latest_text() == "4\n"

    watcher.terminate()
    assert watcher.wait(10) == -signal.SIGTERM
finally:
    watcher.kill()
