#!/usr/bin/env python3
"""Renders the largest mask with the most instants, and checks every row of it."""
import zlib

from program import render, write_shot

SIDE = 65535


def key(frame, left):
    """A bar that's 1,024 pixels long, and covers the last five rows."""
    bar = [[left, SIDE - 5], [left + 1024, SIDE - 5], [left + 1024, 100_000], [left, 100_000]]
    return {"frame": frame, "inner": bar, "outer": bar}


write_shot(SIDE, SIDE, [{"keys": [key(0, 0), key(2, 32768)]}])
printed = render("masks", first=1, last=1, max_instants=4096)
assert printed == "matte.0001.png: 4,096 instants\n", printed

# While the shutter is open, the bar covers eight times its length. So its streak is an eighth opaque.
blank = b"\x02" + bytes(2 * SIDE)
inflater, pending, row = zlib.decompressobj(), bytearray(), 0
with open("masks/matte.0001.png", "rb") as file:
    file.seek(33)
    while (header := file.read(8))[4:] == b"IDAT":
        chunk = file.read(int.from_bytes(header[:4], "big"))
        assert zlib.crc32(b"IDAT" + chunk) == int.from_bytes(file.read(4), "big")
        for at in range(0, len(chunk), 256):
            pending += inflater.decompress(chunk[at : at + 256])
            while len(pending) >= len(blank):
                # Each row is stored as its difference from the one above.
                if row == SIDE - 5:
                    assert pending.startswith(b"\x02" + bytes(2 * 12288))
                    assert pending.startswith(b"\x20\x00" * 7168, 1 + 2 * 13312)
                    assert pending.startswith(bytes(2 * (SIDE - 21504)), 1 + 2 * 21504)
                else:
                    assert pending.startswith(blank), row
                del pending[: len(blank)]
                row += 1
assert inflater.eof and row == SIDE and not pending
