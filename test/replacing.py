#!/usr/bin/env python3
"""The built program leaves one whole result, whatever gets in the way of replacing it."""
import os
import resource
import signal
import subprocess
from pathlib import Path

PROGRAM = os.environ["PROGRAM"]
resource.setrlimit(resource.RLIMIT_CORE, (0, 0))
Path("old").write_bytes(b"loud")
Path("new").write_bytes(b"louder still")


def contents(folder):
    return {path.name: path.read_bytes() for path in Path(folder).iterdir()}


def condense(tape, folder, *options):
    subprocess.run([PROGRAM, tape, folder, *options], check=True, stdout=subprocess.DEVNULL)
    return contents(folder)


def has_list(folder, wanted):
    try:
        return Path(folder, "takes.txt").read_bytes() == wanted
    except FileNotFoundError:
        return False


def check_signals(name, old_options, options):
    """Sends the signal over and over, from when the earlier list goes until the run ends."""
    folder = name + "".join(options)
    earlier = condense("old", folder, *old_options)
    child = subprocess.Popen([PROGRAM, "new", folder, *options], stdout=subprocess.DEVNULL)
    while child.poll() is None:
        if not has_list(folder, earlier["takes.txt"]):
            child.send_signal(signal.Signals[name])
    assert child.returncode in (0, -signal.Signals[name]), (folder, child.returncode)
    assert contents(folder) == condense("new", folder + "-unsignaled", *options), folder


for name in ["SIGINT", "SIGTERM", "SIGHUP", "SIGQUIT", "SIGUSR1", "SIGALRM"]:
    check_signals(name, [], [])
    check_signals(name, [], ["--wav"])
    check_signals(name, ["--list-only"], ["--list-only"])
