#!/usr/bin/env python3
"""A recording gives the same result however it's reached. Only the built program has the limits of
package.stet."""
import os
import subprocess
import tempfile
from pathlib import Path

PROGRAM = os.environ["PROGRAM"]
RESULTS = ["condensed.raw", "condensed.wav", "takes.txt"]
Path("archive").mkdir()
Path("archive/reel7").write_bytes(b"loud")


def condense(links, recording, *options):
    """Runs in a new folder that has these links. Returns how it ended, and the results there."""
    folder = Path(tempfile.mkdtemp(dir="."))
    for name, target in links.items():
        (folder / name).parent.mkdir(exist_ok=True)
        (folder / name).symlink_to(target)
    run = subprocess.run([PROGRAM, recording, ".", *options], cwd=folder, capture_output=True)
    results = {name: (folder / name).read_bytes() for name in RESULTS if (folder / name).exists()}
    return run.returncode, run.stdout, run.stderr, results


ROUTES = [
    ({"reel7": "../archive/reel7"}, "reel7"),
    ({"archive": "../archive"}, "archive/reel7"),
]

for options in [[], ["--wav"], ["--list-only"]]:
    usual = condense({}, "../archive/reel7", *options)
    assert usual[0] == 0, usual
    for links, recording in ROUTES:
        linked = condense(links, recording, *options)
        assert linked == usual, (links, linked)
