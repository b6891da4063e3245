#!/usr/bin/env python3
"""A flood of signals while the built program replaces a result still leaves the whole new one."""
import resource
import signal
import subprocess
from pathlib import Path

from program import condense, contents, start

resource.setrlimit(resource.RLIMIT_CORE, (0, 0))
Path("old").write_bytes(b"loud")
Path("new").write_bytes(b"louder still")


def has_list(folder, wanted):
    try:
        return Path(folder, "takes.txt").read_bytes() == wanted
    except FileNotFoundError:
        return False


def check_signals(name, old_options, options):
    """Sends the signal over and over, from when the earlier list goes until the run ends."""
    folder = name + "".join(options)
    condense("old", folder, *old_options)
    earlier = contents(folder)
    child = start("new", folder, *options, stdout=subprocess.DEVNULL)
    while child.poll() is None:
        if not has_list(folder, earlier["takes.txt"]):
            child.send_signal(signal.Signals[name])
    assert child.returncode in (0, -signal.Signals[name]), (folder, child.returncode)
    condense("new", folder + "-unsignaled", *options)
    assert contents(folder) == contents(folder + "-unsignaled"), folder


for name in ["SIGINT", "SIGTERM", "SIGHUP", "SIGQUIT", "SIGUSR1", "SIGALRM"]:
    check_signals(name, [], [])
    check_signals(name, [], ["--wav"])
    check_signals(name, ["--list-only"], ["--list-only"])
