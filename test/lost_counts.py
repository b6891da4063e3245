#!/usr/bin/env python3
"""A run that can't print its counts keeps its result, says so, and can still be stopped."""
import contextlib
import fcntl
import os
import signal
import subprocess
import time
from pathlib import Path

from program import start

Path("tape").write_bytes(b"loud")


def start_printing_to(stdout, folder):
    return start("tape", folder, stdout=stdout, stderr=subprocess.PIPE)


def check_ending(child, folder, code):
    try:
        _, errors = child.communicate(timeout=20)  # The program's own grace period is 30 s.
    finally:
        child.kill()
    assert child.returncode == code, (folder, child.returncode, errors)
    assert errors.startswith("condense: the result is saved, but its counts weren't printed: ")
    assert sorted(os.listdir(folder)) == ["condensed.raw", "takes.txt"]
    assert Path(folder, "condensed.raw").read_bytes() == b"loud"


def check_full_disk():
    with open("/dev/full", "wb") as full:
        check_ending(start_printing_to(full, "full"), "full", 3)


def check_closed_pipe():
    reader, writer = os.pipe()
    os.close(reader)
    check_ending(start_printing_to(writer, "closed"), "closed", 3)


def check_signal_while_nobody_reads():
    _reader, writer = os.pipe()
    os.set_blocking(writer, False)
    with contextlib.suppress(BlockingIOError):
        while True:
            os.write(writer, b"x")
    os.set_blocking(writer, True)

    child = start_printing_to(writer, "unread")
    while not Path("unread/takes.txt").exists():
        assert child.poll() is None
        time.sleep(0.02)

    # It ignores signals until the save is over, and then it unlocks the folder.
    fcntl.flock(os.open("unread", os.O_RDONLY), fcntl.LOCK_EX)
    time.sleep(0.5)  # This lets it reach the print. An earlier signal has the same ending.
    child.terminate()
    check_ending(child, "unread", -signal.SIGTERM)


check_signal_while_nobody_reads()
check_closed_pipe()
if os.path.exists("/dev/full"):
    check_full_disk()
