"""How the scripts beside this one write a shot and start the built program."""
import json
import os
import subprocess
from pathlib import Path


def write_shot(width, height, shapes, **fields):
    """Writes the shot that `start` and `render` then use."""
    shot = {"width": width, "height": height, **fields, "shapes": shapes}
    Path("shot.json").write_text(json.dumps(shot))


def start(folder, stdout=subprocess.PIPE, stderr=None, **options):
    """Starts a run, and returns its process. `max_instants=8` stands for `--max-instants 8`."""
    command = [os.environ["PROGRAM"], "shot.json", "-o", folder]
    for name, value in options.items():
        command += ["--" + name.replace("_", "-"), str(value)]
    return subprocess.Popen(command, stdout=stdout, stderr=stderr, text=True)


def render(folder, **options):
    """Makes a run that has to succeed, and returns what it printed."""
    run = start(folder, **options)
    printed, _ = run.communicate()
    assert run.returncode == 0, (folder, run.returncode)
    return printed
