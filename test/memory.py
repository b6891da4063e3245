#!/usr/bin/env python3
"""Checks that the built program's peak memory doesn't grow with the recording or the minimum."""
import os
import struct
import subprocess
import sys

from program import start
from wav_files import chunk, format_body, read_result

MIB = 1 << 20

# Four workers' blocks take 2 MiB. Whatever grew with these recordings would take 30 MiB or more.
ALLOWED_GROWTH = 8 * MIB


def write_tape(piece=b"", copies=0, silent_bytes=0):
    """Writes a piece at a time, since a child's peak starts from the size of this process."""
    with open("tape", "wb") as tape:
        for _ in range(copies):
            tape.write(piece)
        tape.truncate(tape.tell() + silent_bytes)


def write_wav(format_bytes=16, skipped_bytes=0, empty_chunks=0):
    with open("tape", "wb") as tape:
        tape.write(b"RIFF....WAVEfmt " + struct.pack("<I", format_bytes))
        tape.write(format_body("s16", 2, 48_000))
        tape.seek(format_bytes - 16, os.SEEK_CUR)
        tape.write(b"bext" + struct.pack("<I", skipped_bytes))
        tape.seek(skipped_bytes, os.SEEK_CUR)
        tape.write(chunk(b"data", b"loud"))
        for _ in range(empty_chunks):
            tape.write(chunk(b"note", b""))


def peak_bytes(options, takes):
    child = start("tape", "out", "--threads", 4, *options.split(), stdout=subprocess.PIPE)
    printed = child.stdout.read()
    _, status, usage = os.wait4(child.pid, 0)
    assert status == 0 and printed.endswith(f"takes: {takes}\n"), (options, status, printed)
    return usage.ru_maxrss * (1 if sys.platform == "darwin" else 1024)


def check(name, options, takes):
    growth = peak_bytes(options, takes) - baseline
    assert growth <= ALLOWED_GROWTH, f"{name} took {growth // MIB} MiB more than one frame did"


write_tape(b"loud", 1)
baseline = peak_bytes("", takes=1)

write_tape(b"loud" * 16_384, 2048)
check("128 MiB of music", "", takes=1)

write_tape(b"loud", 1, silent_bytes=128 * MIB)
check("a silence of 128 MiB that's cut", "", takes=1)
check("a minimum of nearly that length", "--min-silence 11m", takes=1)
check("a pause of 128 MiB that's kept", "--min-silence 100h", takes=1)

write_tape(b"loud" * 16_384, 128, silent_bytes=8 * MIB)
check("a million blocks", "--block-frames 4", takes=1)

write_wav(skipped_bytes=(1 << 32) - 2)
check("a skipped chunk of 4 GiB", "", takes=1)
write_wav(empty_chunks=1_000_000)
check("a million skipped chunks", "", takes=1)
write_wav(format_bytes=64 * MIB)
check("a fmt chunk of 64 MiB", "", takes=1)

write_tape((b"loud" + bytes(4)) * 1024, 1024)
check("a million takes", "--rate 1 --min-silence 1s --block-frames 1024", takes=1 << 20)
check("a million markers", "--rate 1 --min-silence 1s --block-frames 1024 --wav", takes=1 << 20)
check("a try beside them", "-r 1 -m 1s --block-frames 1024 --list-only", takes=1 << 20)

# This comes last, since it makes this process large.
_, _, markers = read_result("out")
assert markers == 1_000_000
