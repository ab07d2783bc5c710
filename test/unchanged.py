#!/usr/bin/env python3
"""A shot with no mode, opacity, first or last has to give the files that it always has. The digest
was taken from the last version of the program that didn't have those fields."""
import hashlib
import json
import os
import random
import subprocess
from pathlib import Path

DIGEST = "6b19d036f81a87c051b4aa90daa07d143417af560737048568b1a97be165569c"
draw = random.Random(1).random


def curve(x, y, reach):
    points = [[x + reach * draw(), y + reach * draw()] for _ in range(4)]
    return [point + [9 * draw() - 4 for _ in range(4)] for point in points]


def key(frame):
    x, y = 130 * draw() - 20, 60 * draw() - 20
    inner = curve(x, y, 40)
    outer = inner if draw() < 0.3 else curve(x - 10, y - 10, 60)
    motion = "ease" if draw() < 0.5 else "linear"
    return {"frame": frame, "motion": motion, "inner": inner, "outer": outer}


def shape():
    keys = [key(frame) for frame in range(6) if draw() < 0.3] or [key(3)]
    return {"falloff": "smooth" if draw() < 0.5 else "linear", "keys": keys}


digest = hashlib.sha256()
for count in range(12):
    shapes, folder = [shape() for _ in range(count)], Path(f"masks-{count}")
    shot = {"width": 130, "height": 50, "shutter_angle": 30 * count, "shapes": shapes}
    Path("shot.json").write_text(json.dumps(shot))
    digest.update(subprocess.check_output([os.environ["PROGRAM"], "shot.json", "-o", folder]))
    for mask in sorted(folder.iterdir()):
        digest.update(mask.read_bytes())
assert digest.hexdigest() == DIGEST, digest.hexdigest()
