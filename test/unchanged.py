#!/usr/bin/env python3
"""Pins the exact files and counts of instants of three sets of random shots, by their digests.
The sets share one stream of random numbers, so they have to be checked in this order."""
import hashlib
import random
from pathlib import Path

from program import render, write_shot

PLAIN_ADDS = "6b19d036f81a87c051b4aa90daa07d143417af560737048568b1a97be165569c"
CUTS_FADES_AND_LIVES = "4fed4286310f2f60227a83cdf020cfef48dc136a49c02e65ba7c846b8742be52"
STILL_AND_HELD_SHAPES = "d1e6c4918e8023c602216f93d2ad6c475a48b86130c37b2fb4760eddf6cb6edd"
draw = random.Random(1).random


def curve(x, y, reach):
    points = [[x + reach * draw(), y + reach * draw()] for _ in range(4)]
    return [point + [9 * draw() - 4 for _ in range(4)] for point in points]


def key(frame):
    x, y = 130 * draw() - 20, 60 * draw() - 20
    inner = curve(x, y, 40)
    outer = inner if draw() < 0.3 else curve(x - 10, y - 10, 60)
    motion = "ease" if draw() < 0.5 else "linear"
    return {"frame": frame, "motion": motion, "inner": inner, "outer": outer}


def plain_add():
    keys = [key(frame) for frame in range(6) if draw() < 0.3] or [key(3)]
    return {"falloff": "smooth" if draw() < 0.5 else "linear", "keys": keys}


def varied_shape():
    fade = [{"frame": 1, "value": draw()}, {"frame": 4, "value": draw()}]
    fields = {"mode": "cut", "opacity": fade, "first": 2, "last": 4}
    return plain_add() | {name: value for name, value in fields.items() if draw() < 0.3}


def still_or_held_shape():
    keys = [key(0)] if draw() < 0.5 else [key(0), key(2) | {"motion": "hold"}, key(4), key(6)]
    fade = [{"frame": 2, "value": 1}, {"frame": 4, "value": 0}]
    opacity = [1, 1, 1, 0, draw(), fade][int(6 * draw())]
    return {"mode": "cut" if draw() < 0.4 else "add", "opacity": opacity, "keys": keys}


def check(make_shape, expected):
    digest = hashlib.sha256()
    for count in range(12):
        write_shot(130, 50, [make_shape() for _ in range(count)], shutter_angle=30 * count)
        folder = Path(f"{make_shape.__name__}-{count}")
        digest.update(render(folder).encode())
        for mask in sorted(folder.iterdir()):
            digest.update(mask.read_bytes())
    assert digest.hexdigest() == expected, (make_shape.__name__, digest.hexdigest())


check(plain_add, PLAIN_ADDS)
check(varied_shape, CUTS_FADES_AND_LIVES)
check(still_or_held_shape, STILL_AND_HELD_SHAPES)
