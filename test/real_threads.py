#!/usr/bin/env python3
"""Runs the built program on real threads and files, and compares it with a plain version."""
import itertools
import os
import random
import shutil
import struct
from pathlib import Path

from program import condense, contents
from wav_files import chunk, format_body, read_result

rng = random.Random(1)


def run_raw(recording, *options):
    """Returns the printed counts, and the files that the run left."""
    printed = condense(recording, "out", *options)
    return printed, contents("out")


def parse(printed, files):
    """Returns the audio, the (source start, output start, frames) of each take, and the counts."""
    counts = [int(line.split()[1].replace(",", "")) for line in printed.splitlines()]
    rows = [line.split() for line in files["takes.txt"].splitlines()[1:]]
    assert [int(row[0]) for row in rows] == list(range(1, len(rows) + 1))
    takes = [tuple(map(int, row[1:4])) for row in rows]
    return files["condensed.raw"], takes, counts


def encode(level, encoding):
    if encoding == "f32":
        return struct.pack("<f", level)
    bits = int(encoding[1:])
    return int(level * 2 ** (bits - 1)).to_bytes(bits // 8, "little", signed=True)


def random_frame(is_loud, encoding, channels):
    levels = [rng.uniform(-0.0009, 0.0009) for _ in range(channels)]
    if is_loud:
        levels[rng.randrange(channels)] = rng.choice([-1, -0.0011, 0.0011, 0.5])
    return b"".join(encode(level, encoding) for level in levels)


def plain_version(frames, loud, minimum):
    kept, takes = [], []
    for is_loud, group in itertools.groupby(range(len(loud)), loud.__getitem__):
        run = list(group)
        if is_loud or len(run) < minimum:
            kept += run
    for _, group in itertools.groupby(range(len(kept)), lambda i: kept[i] - i):
        run = list(group)
        takes.append((kept[run[0]], run[0], len(run)))
    counts = [len(loud), len(kept), len(loud) - len(kept), len(takes)]
    return b"".join(frames[at] for at in kept), takes, counts


def check_as_wav(recording, options, body, raw_files):
    """The run leaves only a WAV of this format, with a raw run's audio, and that run's list."""
    condense(recording, "out", *options)
    files = contents("out")
    assert sorted(files) == ["condensed.wav", "takes.txt"]
    assert files["takes.txt"] == raw_files["takes.txt"]
    found, (start, size), _ = read_result("out")
    assert found == body and files["condensed.wav"][start:][:size] == raw_files["condensed.raw"]


def check_as_try(recording, options, printed, raw_files):
    """A try prints a full run's counts, and leaves only that run's list."""
    assert condense(recording, "try", "--list-only", *options) == printed
    assert contents("try") == {"takes.txt": raw_files["takes.txt"]}
    shutil.rmtree("try")


def check_random_session(encoding, channels, minimum):
    loud = []
    while len(loud) < 40_000:
        loud += [True] * rng.choice([0, 1, 2, 150])
        loud += [False] * rng.choice([1, minimum - 1, minimum, minimum + 1, 5 * minimum])
    frames = [random_frame(is_loud, encoding, channels) for is_loud in loud]
    samples, body = b"".join(frames), format_body(encoding, channels, 1000)
    chunks = chunk(b"bext", b"loud!") + chunk(b"fmt ", body)
    chunks += chunk(b"data", samples) + chunk(b"LIST", b"INFOloud")
    Path("tape").write_bytes(samples)
    Path("reel").write_bytes(chunk(b"RIFF", b"WAVE" + chunks))
    expected = plain_version(frames, loud, minimum)
    for threads, block_frames in [(1, 50_000), (2, 4096), (4, 1), (4, 97), (16, 13), (64, 3)]:
        options = ["-e", encoding, "-c", channels, "-r", 1000, "-m", f"{minimum}ms"]
        options += ["-j", threads, "--block-frames", block_frames]
        printed, files = run_raw("tape", *options)
        assert parse(printed, files) == expected, options
        check_as_wav("reel", options, body, files)
        check_as_wav("tape", [*options, "--wav"], body, files)
        for recording in ["tape", "reel"]:
            check_as_try(recording, options, printed, files)


def check_hours_of_silence():
    """A sparse file of over 4 GiB, with the default format and blocks."""
    music, pause, hours = b"\x00\x40" * 2 * 1000, 60 * 48_000 - 1, 7 * 3600 * 48_000
    with open("tape", "wb") as tape:
        for silence in [0, pause, hours]:
            tape.seek(4 * silence, os.SEEK_CUR)
            tape.write(music)
    audio, takes, counts = parse(*run_raw("tape", "-m", "1m"))
    assert audio == music + bytes(4 * pause) + music + music
    assert takes == [(0, 0, 2000 + pause), (2000 + pause + hours, 2000 + pause, 1000)]
    assert counts == [3000 + pause + hours, 3000 + pause, hours, 2]


def check_many_syncs():
    """Enough music that it's synced several times while the workers are still writing."""
    music, gap = rng.randbytes(20_000_000) + b"loud", bytes(4 * 96_000)
    frames = len(music) // 4 + 1
    Path("tape").write_bytes((b"loud" + music + gap) * 5)
    for threads in [1, 4]:
        audio, takes, _ = parse(*run_raw("tape", "-j", threads))
        assert audio == (b"loud" + music) * 5
        assert takes == [(i * (frames + 96_000), i * frames, frames) for i in range(5)]


for session in [("s16", 1, 1), ("s16", 2, 300), ("s24", 3, 100), ("s32", 2, 7), ("f32", 5, 200)]:
    check_random_session(*session)
check_hours_of_silence()
check_many_syncs()
