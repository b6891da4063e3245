#!/usr/bin/env python3
"""A run that may not replace an earlier file names it, and leaves the folder as it was."""
import subprocess
from pathlib import Path

from program import condense, contents, run, skip

Path("old").write_bytes(b"loud")
Path("new").write_bytes(b"louder still")

if subprocess.run("chattr +i old && chattr -i old", shell=True).returncode != 0:
    skip("chattr can't lock a file here")


def check_locked(flag, locked, named, old_options, options):
    subprocess.run(["rm", "-rf", "out"], check=True)
    condense("old", "out", *old_options)
    earlier = contents("out")
    try:
        subprocess.run(["chattr", "+" + flag, locked], check=True)
        ended = run("new", "out", *options)
    finally:
        subprocess.run(["chattr", "-" + flag, locked], check=True)
    assert contents("out") == earlier, (flag, locked, options, sorted(contents("out")))
    assert (ended.returncode, ended.stderr) == (1, f'condense: "{named}": access is denied\n')


# With +a, a file can only be added to. A folder takes new files, and lets none be removed.
for flag in "ia":
    for old_options, audio in [([], "out/condensed.raw"), (["--wav"], "out/condensed.wav")]:
        for options in [[], ["--wav"]]:
            check_locked(flag, audio, audio, old_options, options)
            check_locked(flag, "out/takes.txt", "out/takes.txt", old_options, options)
            check_locked(flag, "out", "out/takes.txt", old_options, options)
    for locked in ["out/takes.txt", "out"]:
        check_locked(flag, locked, "out/takes.txt", ["--list-only"], ["--list-only"])
