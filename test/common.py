# What the scripts in this folder share. Each starts in an empty folder, with the built program's path
# in PROGRAM, and uses products.json, in/ and out/ there.
import json, os, subprocess, time
from decimal import Decimal
from pathlib import Path

# The cycle was an hour or two ago, so that no script depends on the time of day.
cycle = time.time() - 3600

# A global one-degree grid.
global_columns, global_rows = 360, 181
global_points = global_columns * global_rows
global_grid = {"columns": global_columns, "rows": global_rows}


def run_name(age=0):
    """The run that started this many hours before the cycle."""
    return time.strftime("%Y%m%d%H", time.gmtime(cycle - 3600 * age))


def span(first, last, step=6):
    return {"first": first, "last": last, "step": step}


def product(name="rain", field="rain", *, min_members, reissue_gain=1, hours=span(6, 6), period=None):
    """The members' mean total, which is already due. A period is (from, to), in place of hours."""
    coverage = {"period": {"from": period[0], "to": period[1]}} if period else {"hours": hours}
    return coverage | {
        "name": name, "field": field, "over_hours": "sum", "over_members": "mean",
        "cycles": [time.gmtime(cycle).tm_hour], "deadline": "0s",
        "min_members": min_members, "reissue_gain": reissue_gain,
    }


def configure(members, products, **settings):
    """Writes the configuration, whose grid has one point unless the settings give another."""
    config = {"members": members, "grid": {"columns": 1, "rows": 1}, "products": products}
    Path("products.json").write_text(json.dumps(config | settings))


def command(name):
    return [os.environ["PROGRAM"], name, *"--config products.json --inbox in --out out".split()]


def run(name):
    """Runs a command that has to succeed, and returns its output and then its log."""
    result = subprocess.run(command(name), timeout=60, capture_output=True, text=True)
    assert result.returncode == 0, result.stderr
    return result.stdout + result.stderr


def file_path(member, hour, age=0, inbox="in"):
    return Path(f"{inbox}/{run_name(age)}/m{member:02}/f{hour:03}.txt")


def file_text(member, hour, age=0, **fields):
    """Each field is given by name, as its rows or its one value."""
    body = "".join(f"field {name}\n{rows}\n" for name, rows in fields.items())
    return f"run {run_name(age)} member {member} hour {hour}\n{body}end\n"


def deliver(member, hour, age=0, inbox="in", **fields):
    path = file_path(member, hour, age, inbox)
    path.parent.mkdir(parents=True, exist_ok=True)
    path.write_text(file_text(member, hour, age, **fields))
    return path


def global_field(tenths):
    """The rows for these points, which are in 0.1 mm. None is written as the mark -9999."""
    words = ["-9999" if n is None else f"{n / 10}" for n in tenths]
    starts = range(0, global_points, global_columns)
    return "\n".join(" ".join(words[at:at + global_columns]) for at in starts)


def latest(name="rain"):
    """The outcome of the product's newest issue, which is empty if there's none."""
    path = Path(f"out/{name}/latest/issue.json")
    return json.loads(path.read_text())["outcome"] if path.exists() else {}


def latest_text(name="rain"):
    return Path(f"out/{name}/latest/values.txt").read_text()


def latest_values(name="rain"):
    return [Decimal(word) for word in latest_text(name).split()]


def wait_until(is_done, seconds, explain):
    give_up = time.monotonic() + seconds
    while not is_done():
        assert time.monotonic() < give_up, explain()
        time.sleep(0.02)
