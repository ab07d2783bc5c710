#!/usr/bin/env python3
"""Stops the built program in each way, while slow frames are lagging behind quick ones. It has to
have replaced the masks up to some frame, reported them, and touched no others."""
import os
import signal
import subprocess
import time
from pathlib import Path

from program import render, start, write_shot

FRAMES = {"first": 1, "last": 12}
NAMES = [f"matte.{frame:04}.png" for frame in range(1, 13)]


def with_old_masks(name):
    folder = Path(name)
    folder.mkdir()
    for mask in NAMES:
        (folder / mask).write_bytes(b"old")
    return folder


def count_saved(folder, whole):
    """Checks that the new masks come first and match a whole run's, and returns their number."""
    paths = [folder / name for name in NAMES]
    saved = [path.name for path in paths if path.is_file() and path.read_bytes() != b"old"]
    assert saved == NAMES[: len(saved)], (folder, saved)
    assert all((folder / name).read_bytes() == (whole / name).read_bytes() for name in saved)
    return len(saved)


def check_stops(quick):
    """The first `quick` frames are still, the next two are blurred, and the rest are still again."""
    keys = [
        {"frame": frame, "inner": [[x, 30], [x, 60]], "outer": [[160, 0], [160, 90]]}
        for frame, x in [(quick + 1, 0), (quick + 2, 256)]
    ]
    write_shot(160, 90, [{"keys": keys}])
    whole = Path(f"whole-{quick}")
    lines = render(whole, **FRAMES).splitlines(keepends=True)
    assert [line.split(":")[0] for line in lines] == NAMES

    for blocked in [quick, quick + 1, quick + 2]:
        folder = with_old_masks(f"blocked-{quick}-{blocked}")
        (folder / NAMES[blocked]).unlink()
        (folder / NAMES[blocked]).mkdir()
        run = start(folder, stderr=subprocess.DEVNULL, **FRAMES)
        assert run.stdout.readlines() == lines[:blocked] and run.wait() == 3
        assert count_saved(folder, whole) == blocked

    folder = with_old_masks(f"unheard-{quick}")
    reader, writer = os.pipe()
    os.close(reader)
    run = start(folder, stdout=writer, stderr=subprocess.DEVNULL, **FRAMES)
    assert run.wait() == 3 and count_saved(folder, whole) == 1

    for stop in [signal.SIGTERM, signal.SIGKILL]:
        folder = with_old_masks(f"{stop.name}-{quick}")
        run = start(folder, **FRAMES)
        printed = [run.stdout.readline() for _ in range(quick)]
        time.sleep(0.01)
        run.send_signal(stop)
        printed += run.stdout.readlines()
        run.wait()
        assert printed == lines[: len(printed)]
        # The signal can come between saving a mask and printing its line.
        assert count_saved(folder, whole) - len(printed) in [0, 1]


for quick in [0, 1, 4, 9]:
    check_stops(quick)
