"""Runs the built program for the scripts, and reads what it leaves."""
import os
import subprocess
import sys
from pathlib import Path


def command(arguments):
    return [os.environ["PROGRAM"], *map(str, arguments)]


def start(*arguments, **popen_options):
    return subprocess.Popen(command(arguments), text=True, **popen_options)


def run(*arguments, cwd=None):
    """Returns how the run ended, with all that it printed."""
    return subprocess.run(command(arguments), cwd=cwd, capture_output=True, text=True)


def condense(*arguments):
    """Returns the printed counts of a run that has to succeed."""
    ended = run(*arguments)
    assert ended.returncode == 0, ended
    return ended.stdout


def contents(folder):
    return {path.name: path.read_bytes() for path in Path(folder).iterdir()}


def skip(reason):
    Path(os.environ["SKIP_FILE"]).write_text(reason)
    sys.exit(0)
