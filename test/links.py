#!/usr/bin/env python3
"""A recording gives the same result however it's reached. Only the built program has the limits of
package.stet."""
import os
import tempfile
from pathlib import Path

from program import condense, run

RESULTS = ["condensed.raw", "condensed.wav", "takes.txt"]
Path("archive").mkdir()
Path("archive/reel7").write_bytes(b"loud")


def run_among(links, recording, *options):
    """Runs in a new folder that has these links. Returns how it ended, and the results there."""
    folder = Path(tempfile.mkdtemp(dir="."))
    for name, target in links.items():
        (folder / name).parent.mkdir(exist_ok=True)
        (folder / name).symlink_to(target)
    ended = run(recording, ".", *options, cwd=folder)
    results = {name: (folder / name).read_bytes() for name in RESULTS if (folder / name).exists()}
    return ended.returncode, ended.stdout, ended.stderr, results


ROUTES = [
    ({"reel7": "../archive/reel7"}, "reel7"),
    ({"archive": "../archive"}, "archive/reel7"),
    ({"reel7": Path("archive/reel7").resolve()}, "reel7"),
    ({"reels/7": "../../archive/reel7"}, "reels/7"),
    ({"latest": "reel7", "reel7": "archive/reel7", "archive": "../archive"}, "latest"),
    ({"up": ".."}, "up/archive/reel7"),
    ({"archive": "../archive"}, "archive/../archive/reel7"),
]

for options in [[], ["--wav"], ["--list-only"]]:
    usual = run_among({}, "../archive/reel7", *options)
    assert usual[0] == 0, usual
    for links, recording in ROUTES:
        linked = run_among(links, recording, *options)
        assert linked == usual, (links, linked)

    # Nothing is written through a link.
    for name in RESULTS:
        code, _, _, results = run_among({name: "../archive/reel7"}, name, *options)
        assert (code, results) == (1, {name: b"loud"}), (name, code, results)
        planted = {name + ".partial": "../archive/reel7"}
        assert run_among(planted, "../archive/reel7", *options) == usual, name

assert os.listdir("archive") == ["reel7"] and Path("archive/reel7").read_bytes() == b"loud"

# A link to one of the run's own results is refused, even if it goes by way of another folder.
condense("archive/reel7", "out")
Path("out/near").symlink_to("condensed.raw")
Path("out/far").symlink_to("../back")
Path("back").symlink_to("out/takes.txt")
for recording in ["out/near", "out/far", "back"]:
    for options in [[], ["--wav"], ["--list-only"]]:
        ended = run(recording, "out", "-c", "1", *options)
        assert ended.stderr == "condense: the results would replace the recording\n", ended
        assert ended.returncode == 2
