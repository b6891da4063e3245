#!/usr/bin/env python3
"""Writes a WAV of over 8 GiB, with takes on both sides of the last frame that can be marked."""
import shutil
import struct
from pathlib import Path

from program import condense, run, skip
from wav_files import chunk, format_body, read_result

LAST_MARKED = 4_294_967_295
MINIMUM = 1 << 24
MONO = format_body("s16", 1, 1 << 16)

if shutil.disk_usage(".").free < 20 << 30:
    skip("it needs 20 GiB of free disk")

# Clicks hold the first take together in a sparse file. Two takes of one frame follow it.
clicks = [*range(0, LAST_MARKED, MINIMUM), LAST_MARKED - 1]
clicks += [LAST_MARKED + MINIMUM, LAST_MARKED + 2 * MINIMUM + 1]
frames = clicks[-1] + 1
sizes = chunk(b"ds64", struct.pack("<QQQI", 0, 2 * frames, frames, 0))
header = b"RF64\xff\xff\xff\xffWAVE" + sizes + chunk(b"fmt ", MONO) + b"data\xff\xff\xff\xff"
with open("tape", "wb") as tape:
    tape.write(header)
    for at in clicks:
        tape.seek(len(header) + 2 * at)
        tape.write(b"\x00\x40")
    tape.write(chunk(b"note", b"loud"))

printed = condense("tape", "out", "-m", "256s")
assert printed.startswith(f"read: {frames:,} frames") and printed.endswith("takes: 3\n"), printed
body, (start, size), markers = read_result("out")
assert (body, size, markers) == (MONO, 2 * (LAST_MARKED + 2), 2)
with open("out/condensed.wav", "rb") as result:
    result.seek(start + size - 8)
    assert result.read(8) == bytes(2) + b"\x00\x40" * 3
shutil.rmtree("out")

# The same transfer, by a recorder that let its size wrap.
with open("tape", "r+b") as tape:
    tape.write(b"RIFF")
    tape.seek(len(header) - 4)
    tape.write(struct.pack("<I", 2 * frames % (1 << 32)))
assert run("tape", "out").returncode == 2 and not Path("out").exists()
