#!/usr/bin/env python3
# Holds write leases on files, as a file server does. The simulated disk has no leases.
import fcntl, os, random, resource, shutil, signal, subprocess, tempfile, time
from pathlib import Path
import common
from common import (
    configure, global_field, global_grid, global_points, latest, latest_text, run_name, span,
)

hours = (12, 18)
never = float("inf")
signal.signal(signal.SIGIO, signal.SIG_IGN)  # This is the request to give a lease up.


# In this script, hours are counted from the cycle, whatever the run's age.
def path_of(member, hour, age=0):
    return common.file_path(member, hour + age, age)


def deliver(member, value, age=0, hours=hours):
    for hour in hours:
        common.deliver(member, hour + age, age, rain=value)


def product(name, minimum, hours=hours):
    return common.product(name, min_members=minimum, hours=span(hours[0], hours[-1]))


class Scene:
    """A new folder, and the leases that are held in it."""

    def __init__(self, members, products, **settings):
        os.chdir(tempfile.mkdtemp(dir=top))
        os.mkdir("in")
        configure(members, products, **settings)
        self.leases, self.retakes, self.processes = {}, {}, []

    def __enter__(self):
        return self

    def __exit__(self, *_):
        self.release_all()
        for process in self.processes:
            process.kill()
            process.wait()

    # The lease is let go `delay` seconds after it's asked for, or else never. It's taken again `gap`
    # seconds after that, or else never.
    def hold(self, path, delay=never, gap=never):
        file = os.open(path, os.O_RDONLY)
        try:
            fcntl.fcntl(file, fcntl.F_SETLEASE, fcntl.F_WRLCK)
        except BlockingIOError:
            os.close(file)
            raise
        self.leases[file] = ((path, delay, gap), None)

    def retake(self, now):
        for holder, due in list(self.retakes.items()):
            if now >= due:
                try:
                    self.hold(*holder)
                    del self.retakes[holder]
                except BlockingIOError:  # It can't be leased while the program has it open.
                    self.retakes[holder] = now + holder[2]

    def release_all(self):
        self.retakes.clear()
        while self.leases:
            os.close(self.leases.popitem()[0])

    def wait_until(self, is_done):
        give_up = time.monotonic() + 10
        while not is_done():
            now = time.monotonic()
            assert now < give_up, "it's more than 10 s late"
            self.retake(now)
            for file, (holder, due) in list(self.leases.items()):
                _, delay, gap = holder
                if due is None and fcntl.fcntl(file, fcntl.F_GETLEASE) != fcntl.F_WRLCK:
                    self.leases[file] = (holder, now + delay)
                elif due is not None and now >= due:
                    del self.leases[file]
                    os.close(file)
                    self.retakes[holder] = time.monotonic() + gap
            time.sleep(0.002)

    def start(self, command, max_open_files=None):
        def set_limit():
            if max_open_files:
                resource.setrlimit(resource.RLIMIT_NOFILE, (max_open_files, max_open_files))

        with open("log", "w") as log:
            arguments = common.command(command)
            self.processes.append(subprocess.Popen(arguments, stdout=log, stderr=log, preexec_fn=set_limit))
        return self.processes[-1]

    def run(self, command="once", exit_code=0, max_open_files=None):
        process = self.start(command, max_open_files)
        self.wait_until(lambda: process.poll() is not None)
        assert process.returncode == exit_code, Path("log").read_text()
        return Path("log").read_text()


def five_of_ten_are_held():
    with Scene(10, [product("rain", 5)]) as scene:
        for member in range(10):
            deliver(member, 1)
        for member in range(5):
            scene.hold(path_of(member, 18))
        assert scene.run().count("can't be read") == 5
        assert latest()["members"] == [5, 6, 7, 8, 9]


def a_held_file_is_logged_once_and_tried_again():
    with Scene(3, [product("rain", 2)]) as scene:
        for member, value in enumerate([1, 2, 6]):
            deliver(member, value)
        scene.hold(path_of(2, 18))
        assert "m02/f018.txt can't be read" in scene.run("status")
        scene.start("watch")
        scene.wait_until(latest)
        assert latest()["members"] == [0, 1]
        assert latest_text() == "3\n"

        # Any change in the inbox brings a pass, and this one shows in the log.
        deliver(0, "x", hours=[12])
        scene.wait_until(lambda: "bad value" in Path("log").read_text())
        scene.release_all()
        deliver(0, 1, hours=[12])
        scene.wait_until(lambda: latest()["members"] == [0, 1, 2])
        assert Path(f"out/rain/{run_name(0)}/002/values.txt").read_text() == "6\n"
        assert Path("log").read_text().count("m02/f018.txt can't be read") == 1


def a_lease_that_is_soon_retaken_does_not_bring_an_older_run():
    with Scene(2, [product("rain", 2)]) as scene:
        for member in range(2):
            deliver(member, 1)
            deliver(member, 5, age=12)
        scene.hold(path_of(1, 18), delay=0.005, gap=0.05)
        assert "warning" not in scene.run()
        assert latest_text() == "2\n"


# Each product takes long enough for the lease to be retaken before the next.
def a_lease_that_is_retaken_between_products_keeps_no_member_out():
    names, needed = ["first", "second", "third"], range(6, 73, 6)
    products = [product(name, 51, needed) for name in names]
    rows = global_field([15] * global_points)
    with Scene(51, products, grid=global_grid) as scene:
        for member in range(51):
            deliver(member, rows, hours=needed)
        scene.hold(path_of(50, 72), delay=0, gap=0.12)
        assert "warning" not in scene.run()
        assert all(latest(name)["members"] == list(range(51)) for name in names)


# Files that were held are kept open, which mustn't leave too few for the others and the issue.
def more_files_are_held_than_may_be_open():
    with Scene(200, [product("rain", 200)]) as scene:
        for member in range(200):
            deliver(member, 1)
            scene.hold(path_of(member, 18), delay=0.1)
        assert "warning" not in scene.run(max_open_files=64)
        assert latest()["members"] == list(range(200))


def a_watcher_lets_a_lease_be_retaken_after_its_pass():
    with Scene(1, [product("rain", 1)]) as scene:
        deliver(0, 1)
        scene.hold(path_of(0, 18), delay=0, gap=0.1)
        scene.start("watch")
        scene.wait_until(latest)
        scene.wait_until(lambda: scene.leases)


# The earlier files are found whole, and then held. So the leases are only met when a corrected total
# is compared with them.
def the_start_of_a_running_total_is_held():
    totals = common.product(min_members=1, period=(12, 18))
    with Scene(3, [totals], file_hours=[span(6, 18)], running_totals={"rain": 0}) as scene:
        for member in range(3):
            deliver(member, 5, hours=[12])
            deliver(member, 4, hours=[18])
        time.sleep(2.1)  # Until then, files that fall are checked again in each pass.
        scene.start("watch")
        scene.wait_until(latest)
        assert latest()["status"] == "unavailable"

        scene.hold(path_of(0, 12))
        scene.hold(path_of(1, 12), delay=0.7)
        for member in range(3):
            deliver(member, 7, hours=[18])
        scene.wait_until(lambda: latest().get("members") == [1, 2])
        assert latest_text() == "2\n"
        log = Path("log").read_text()
        assert log.count("can't be read") == 1 and "m00/f012.txt can't be read" in log


# A forecaster's file server can hold an issue's record, which is read to decide on a reissue.
def records_are_held():
    names = [f"rain{n}" for n in range(12)]
    with Scene(3, [product(name, 1) for name in names]) as scene:
        deliver(0, 1)
        scene.run()
        deliver(1, 1)
        scene.hold("out/rain0/latest/issue.json", delay=0.7)
        scene.run()
        assert all(latest(name)["members"] == [0, 1] for name in names)

        deliver(2, 1)
        shutil.rmtree("out/rain11")
        for name in names[:11]:
            scene.hold(f"out/{name}/latest/issue.json")
        assert scene.run("status", exit_code=1).count("can't be reissued") == 11
        scene.run(exit_code=1)
        assert latest("rain11")["members"] == [0, 1, 2]

        scene.release_all()
        scene.run()
        assert all(latest(name)["members"] == [0, 1, 2] for name in names)


def a_record_is_held_again_and_again(delay):
    with Scene(2, [product("rain", 1)]) as scene:
        deliver(0, 1)
        scene.run()
        deliver(1, 1)
        scene.hold("out/rain/latest/issue.json", delay, gap=0.03)
        scene.run()
        assert latest()["members"] == [0, 1]


# Twelve pairs of products each have their own files in several runs, and any of those may be held. The
# answer is on time, and is what it would be if just the files that are never let go were missing. A
# running watcher has found the files whole before they're held, and only meets the leases as it uses
# them.
def any_files_are_held(seed, is_watching, is_retaken):
    draw = random.Random(seed)
    spans = {f"rain{n}": (6 + 12 * (n % 12), 12 + 12 * (n % 12)) for n in range(24)}
    ages, members = (0, 6, 12, 18), range(6)
    with Scene(len(members), [product(name, 3, needed) for name, needed in spans.items()]) as scene:
        files = [(m, hour, age) for age in ages for m in members for hour in range(6, 145, 6)]
        early = [file for file in files if file[0] < 2 or not is_watching]
        for member, hour, age in early:
            deliver(member, 1, age, [hour])
        if is_watching:
            watcher = scene.start("watch")
            scene.wait_until(lambda: all(map(latest, spans)))
            time.sleep(0.5)
            while not 1 < time.time() % 30 < 29:  # It's stopped between passes, and not in a rescan.
                time.sleep(0.1)
            watcher.send_signal(signal.SIGSTOP)
            for member, hour, age in set(files) - set(early):
                deliver(member, 1, age, [hour])

        stuck = {file for file in files if draw.random() < 0.35}
        for file in files:
            if file in stuck:
                scene.hold(path_of(*file))
            elif draw.random() < 0.5:
                gap = draw.uniform(0.1, 1) if is_retaken else never
                scene.hold(path_of(*file), draw.uniform(0, 0.7), gap)

        expected = {}
        for name, needed in spans.items():
            for age in reversed(ages):
                free = [m for m in members if not any((m, hour, age) in stuck for hour in needed)]
                if len(free) >= 3:
                    expected[name] = (run_name(age), free)

        if is_watching:
            watcher.send_signal(signal.SIGCONT)
            scene.wait_until(lambda: all("run" in latest(name) for name in expected))
        else:
            scene.run()
        for name in spans:
            outcome = latest(name)
            found = (outcome["run"], outcome["members"]) if "run" in outcome else None
            assert found == expected.get(name), (seed, name, found, expected.get(name))


top = os.getcwd()
five_of_ten_are_held()
a_held_file_is_logged_once_and_tried_again()
a_lease_that_is_soon_retaken_does_not_bring_an_older_run()
a_lease_that_is_retaken_between_products_keeps_no_member_out()
more_files_are_held_than_may_be_open()
a_watcher_lets_a_lease_be_retaken_after_its_pass()
the_start_of_a_running_total_is_held()
records_are_held()
for delay in (0.35, 0.4, 0.45, 0.5):
    a_record_is_held_again_and_again(delay)
for seed in range(10):
    any_files_are_held(seed, is_watching=seed % 2 == 1, is_retaken=seed >= 6)
