#!/usr/bin/env python3
"""A shot has to give the files and counts of instants that it always has. Each digest was taken
from the last version of the program before a feature was added, or before it was made faster."""
import hashlib
import json
import os
import random
import subprocess
from pathlib import Path

BEFORE_CUTS = "6b19d036f81a87c051b4aa90daa07d143417af560737048568b1a97be165569c"
BEFORE_HOLDS = "4fed4286310f2f60227a83cdf020cfef48dc136a49c02e65ba7c846b8742be52"
BEFORE_QUICK_CUTS = "d1e6c4918e8023c602216f93d2ad6c475a48b86130c37b2fb4760eddf6cb6edd"
draw = random.Random(1).random


def curve(x, y, reach):
    points = [[x + reach * draw(), y + reach * draw()] for _ in range(4)]
    return [point + [9 * draw() - 4 for _ in range(4)] for point in points]


def key(frame):
    x, y = 130 * draw() - 20, 60 * draw() - 20
    inner = curve(x, y, 40)
    outer = inner if draw() < 0.3 else curve(x - 10, y - 10, 60)
    motion = "ease" if draw() < 0.5 else "linear"
    return {"frame": frame, "motion": motion, "inner": inner, "outer": outer}


def shape():
    keys = [key(frame) for frame in range(6) if draw() < 0.3] or [key(3)]
    return {"falloff": "smooth" if draw() < 0.5 else "linear", "keys": keys}


def varied_shape():
    fade = [{"frame": 1, "value": draw()}, {"frame": 4, "value": draw()}]
    fields = {"mode": "cut", "opacity": fade, "first": 2, "last": 4}
    return shape() | {name: value for name, value in fields.items() if draw() < 0.3}


def still_or_moving_shape():
    keys = [key(0)] if draw() < 0.5 else [key(0), key(2) | {"motion": "hold"}, key(4), key(6)]
    fade = [{"frame": 2, "value": 1}, {"frame": 4, "value": 0}]
    opacity = [1, 1, 1, 0, draw(), fade][int(6 * draw())]
    return {"mode": "cut" if draw() < 0.4 else "add", "opacity": opacity, "keys": keys}


def check(make_shape, expected):
    digest = hashlib.sha256()
    for count in range(12):
        shapes, folder = [make_shape() for _ in range(count)], Path(f"{expected[:8]}-{count}")
        shot = {"width": 130, "height": 50, "shutter_angle": 30 * count, "shapes": shapes}
        Path("shot.json").write_text(json.dumps(shot))
        digest.update(subprocess.check_output([os.environ["PROGRAM"], "shot.json", "-o", folder]))
        for mask in sorted(folder.iterdir()):
            digest.update(mask.read_bytes())
    assert digest.hexdigest() == expected, digest.hexdigest()


check(shape, BEFORE_CUTS)
check(varied_shape, BEFORE_HOLDS)
check(still_or_moving_shape, BEFORE_QUICK_CUTS)
