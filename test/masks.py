#!/usr/bin/env python3
"""Reads the built program's masks with Python's zlib, and compares them with exact geometry."""
import math
import struct
import zlib

from program import render, write_shot

# Each sample is rounded to 16 bits, and then so is their mean. The rest is for F32 arithmetic.
ROUNDING = 1.05 / 65535


def rows_of(name, width, height, keys, frame):
    """Renders one frame of one shape, and returns the mask's filtered rows."""
    write_shot(width, height, [{"keys": keys}])
    render(name, first=frame, last=frame)
    with open(f"{name}/matte.{frame:04}.png", "rb") as file:
        assert file.read(8) == b"\x89PNG\r\n\x1a\n"
        chunks = {}
        while size := file.read(4):
            chunk = file.read(4 + int.from_bytes(size, "big"))
            assert zlib.crc32(chunk) == int.from_bytes(file.read(4), "big")
            chunks[chunk[:4]] = chunks.get(chunk[:4], b"") + chunk[4:]
    assert list(chunks) == [b"IHDR", b"IDAT", b"IEND"]
    assert struct.unpack(">IIBBBBB", chunks[b"IHDR"]) == (width, height, 16, 0, 0, 0, 0)
    data, stride = zlib.decompress(chunks[b"IDAT"]), 1 + 2 * width
    assert len(data) == stride * height and set(data[::stride]) == {2}
    return [data[at + 1 : at + stride] for at in range(0, len(data), stride)]


def column(rows, x):
    """Undoes the Up filter, and yields a column's opacities from the top."""
    high = low = 0
    for row in rows:
        high, low = (high + row[2 * x]) % 256, (low + row[2 * x + 1]) % 256
        yield (256 * high + low) / 65535


def circle(x, y, radius):
    handle = 4 / 3 * math.tan(math.pi / 16)
    around = [(math.cos(i * math.pi / 4), math.sin(i * math.pi / 4)) for i in range(8)]
    spokes = [(radius * cos, radius * sin) for cos, sin in around]
    return [[x + u, y + v, handle * v, -handle * u, -handle * v, handle * u] for u, v in spokes]


def check_moving_disc():
    """A feathered disc crosses a 4K frame, and moves 40 pixels while the shutter is open."""
    keys = [
        {"frame": frame, "inner": circle(x, 1080, 900), "outer": circle(x, 1080, 960)}
        for frame, x in [(0, 1840), (2, 2000)]
    ]
    rows = rows_of("disc", 3840, 2160, keys, 1)
    centers = [1900 + (i + 0.5) * 0.4 for i in range(100)]
    for x in [0, 950, 1000, 1300, 1920, 2600, 2830, 2890, 3839]:
        for y, opacity in enumerate(column(rows, x)):
            ramps = [(960 - math.hypot(x + 0.5 - c, y + 0.5 - 1080)) / 60 for c in centers]
            expected = sum(min(max(ramp, 0), 1) for ramp in ramps) / len(ramps)
            # This looks only at a pixel's center. Where the ramp ends, that differs from the whole
            # pixel by up to an eighth of a pixel's slope, and flattening adds a sixteenth.
            assert abs(opacity - expected) < (1 / 8 + 1 / 16) / 60, (x, y, opacity, expected)
            if min(ramps) > 1.02 or max(ramps) < -0.02:
                assert opacity == expected, (x, y, opacity)


def check_longest_sides():
    """A ramp runs across the whole range of coordinates, on the widest and the tallest mask."""
    far = 100_000
    inner, outer = [[-far, -far], [-far, far]], [[far, -far], [far, far]]
    wide = rows_of("wide", 65535, 1, [{"frame": 0, "inner": inner, "outer": outer}], 0)
    inner, outer = [[y, x] for x, y in inner], [[y, x] for x, y in outer]
    tall = rows_of("tall", 1, 65535, [{"frame": 0, "inner": inner, "outer": outer}], 9_999_999)
    for line in [[next(column(wide, x)) for x in range(65535)], column(tall, 0)]:
        for at, opacity in enumerate(line):
            assert abs(opacity - (far - at - 0.5) / (2 * far)) < ROUNDING, (at, opacity)


check_moving_disc()
check_longest_sides()
