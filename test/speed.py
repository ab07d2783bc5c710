#!/usr/bin/env python3
"""Times shots at 3840 x 2160 against twins that should cost about as much. It counts processor
time, and takes the best of a few runs, since other scripts run beside it."""
import hashlib
import random
import resource
from pathlib import Path

from program import render, write_shot


def box(x, y, width, height, feather):
    left, top, right, bottom = x - feather, y - feather, x + width + feather, y + height + feather
    return [[left, top], [right, top], [right, bottom], [left, bottom]]


def shape(x, y, width, height, feather=0, move=(0, 0), **fields):
    """A box that moves by `move` between frames 1 and 24."""
    keys = [
        {"frame": frame, "inner": box(*at, width, height, 0), "outer": box(*at, width, height, feather)}
        for frame, at in [(1, (x, y)), (24, (x + move[0], y + move[1]))]
    ]
    return fields | {"keys": keys}


def time_run(shapes, first, last):
    """Returns the seconds that a run took, its counts of instants and its masks."""
    write_shot(3840, 2160, shapes)
    before = resource.getrusage(resource.RUSAGE_CHILDREN)
    lines = render("masks", first=first, last=last).splitlines()
    after = resource.getrusage(resource.RUSAGE_CHILDREN)
    seconds = after.ru_utime + after.ru_stime - before.ru_utime - before.ru_stime
    masks = [Path("masks", line.split(":")[0]).read_bytes() for line in lines]
    return seconds, [int(line.split()[1]) for line in lines], masks


def race(name, shapes, twin, first, last):
    """Checks that a shot takes at most three times as long as its twin. Returns its counts of
    instants, its masks and its twin's masks."""
    runs, twin_runs = [], []
    for _ in range(3):
        runs.append(time_run(shapes, first, last))
        twin_runs.append(time_run(twin, first, last))
        (seconds, counts, masks), (twin_seconds, _, twin_masks) = min(runs), min(twin_runs)
        if seconds <= 3 * twin_seconds:
            return counts, masks, twin_masks
    raise AssertionError(f"{name} took {seconds:.2f} s, and its twin {twin_seconds:.2f} s")


def check_faded_shapes():
    fade = [{"frame": 1, "value": 1}, {"frame": 2, "value": 0}]
    faded = [shape(100 * i, 580, 1000, 1000, 60, (1400, 0), opacity=fade) for i in range(20)]
    counts, masks, clear = race("twenty faded shapes", faded, [], 2, 5)
    assert counts == [31] * 4 and masks == clear


def check_small_cut(name, bounds, digest):
    """A cut passes twenty still, see-through squares. The digest pins the four masks."""
    still = [shape(150 * i, 580, 1000, 1000, 60, opacity=0.5) for i in range(20)]
    cut, add = (shape(*bounds, move=(3000, 0), mode=mode) for mode in ["cut", "add"])
    counts, masks, _ = race(name, still + [cut], still + [add], 1, 4)
    assert counts == [33, 64, 64, 64]
    assert hashlib.sha256(b"".join(masks)).hexdigest().startswith(digest), name


def check_any_small_cuts(seed):
    """Dots, posts and wires pass through a still set of adds and cuts, from anywhere in its list."""
    draw = random.Random(seed)
    shapes = []
    for _ in range(24):
        bounds = draw.randrange(3000), draw.randrange(1200), 900, 900
        mode, opacity = draw.choice(["add"] * 7 + ["cut"]), draw.choice([1, 0.3, 0.7])
        shapes.append(shape(*bounds, draw.choice([0, 60]), mode=mode, opacity=opacity))

    twin = list(shapes)
    for _ in range(1 + seed % 3):
        x, y = draw.randrange(3000), draw.randrange(2000)
        bounds = draw.choice([(x, y, 20, 20), (x, 0, 20, 2160), (0, y, 3840, 20)])
        move = draw.randrange(1000, 3000), draw.randrange(-1000, 1000)
        small = shape(*bounds, draw.choice([0, 4]), move, opacity=draw.choice([1, 0.5]))
        at = draw.randrange(8, len(shapes) + 1)
        shapes.insert(at, small | {"mode": "cut"})
        twin.insert(at, small)
    race(f"the small cuts of seed {seed}", shapes, twin, 2, 2)


def check_hidden_feather():
    """A wall spares the wide feather that moves behind it, whether or not it moves too."""
    rest = [shape(1500, 1000, 100, 100, 900, (700, 0)), shape(90, 90, 20, 20, 0, (700, 0), mode="cut")]
    still, moving = (shape(-900, 0, 5000, 2160, move=(x, 0)) for x in [0, 700])
    _, masks, twin_masks = race("a feather behind a wall", [still] + rest, [moving] + rest, 2, 2)
    assert masks == twin_masks


check_faded_shapes()
check_hidden_feather()
check_small_cut("a cut that touches nothing", (90, 90, 20, 20), "c829eb2a0b376ac3")
check_small_cut("a cut that crosses the squares", (90, 1070, 20, 20), "fbcb1e29f7456cd5")
check_small_cut("a post", (590, 0, 20, 2160), "b7eb5200bab14f52")
for seed in range(12):
    check_any_small_cuts(seed)
