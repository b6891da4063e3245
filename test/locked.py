#!/usr/bin/env python3
"""A run that may not replace an earlier file names it, and leaves the folder as it was."""
import os
import subprocess
import sys
from pathlib import Path

PROGRAM = os.environ["PROGRAM"]
Path("old").write_bytes(b"loud")
Path("new").write_bytes(b"louder still")

if subprocess.run("chattr +i old && chattr -i old", shell=True).returncode != 0:
    Path(os.environ["SKIP_FILE"]).write_text("chattr can't lock a file here")
    sys.exit(0)


def contents():
    return {path.name: path.read_bytes() for path in Path("out").iterdir()}


def check_locked(flag, locked, named, old_options, options):
    subprocess.run(["rm", "-rf", "out"], check=True)
    subprocess.run([PROGRAM, "old", "out", *old_options], check=True, capture_output=True)
    earlier = contents()
    try:
        subprocess.run(["chattr", "+" + flag, locked], check=True)
        run = subprocess.run([PROGRAM, "new", "out", *options], capture_output=True, text=True)
    finally:
        subprocess.run(["chattr", "-" + flag, locked], check=True)
    assert contents() == earlier, (flag, locked, options, sorted(contents()))
    assert (run.returncode, run.stderr) == (1, f'condense: "{named}": access is denied\n'), run


# With +a, a file can only be added to. A folder takes new files, and lets none be removed.
for flag in "ia":
    for old_options, audio in [([], "out/condensed.raw"), (["--wav"], "out/condensed.wav")]:
        for options in [[], ["--wav"]]:
            check_locked(flag, audio, audio, old_options, options)
            check_locked(flag, "out/takes.txt", "out/takes.txt", old_options, options)
            check_locked(flag, "out", "out/takes.txt", old_options, options)
    for locked in ["out/takes.txt", "out"]:
        check_locked(flag, locked, "out/takes.txt", ["--list-only"], ["--list-only"])
