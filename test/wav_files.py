"""Builds WAV files for the scripts, and reads the program's strictly."""
import itertools
import os
import struct
from pathlib import Path


def chunk(name, body):
    return name + struct.pack("<I", len(body)) + body + bytes(len(body) % 2)


def format_body(encoding, channels, rate):
    tag, bits = 3 if encoding == "f32" else 1, int(encoding[1:])
    frame = channels * bits // 8
    return struct.pack("<HHIIHH", tag, channels, rate, rate * frame, frame, bits)


def read_result(folder):
    """Checks each size, pad and marker. Returns the format, the audio's (start, size) and the
    number of markers."""
    path = Path(folder, "condensed.wav")
    total, bodies = path.stat().st_size, {}
    with open(path, "rb") as file:
        magic, size, form = struct.unpack("<4sI4s", file.read(12))
        is_long = total >= 1 << 32
        assert (magic, size) == ((b"RF64", 0xFFFFFFFF) if is_long else (b"RIFF", total - 8))
        assert form == b"WAVE"
        while file.tell() < total:
            name, size = struct.unpack("<4sI", file.read(8))
            assert name not in bodies
            if name == b"data" and is_long:
                assert size == 0xFFFFFFFF
                riff_size, size, frames, table = struct.unpack("<QQQI", bodies[b"ds64"])
                (frame_bytes,) = struct.unpack_from("<H", bodies[b"fmt "], 12)
                assert (riff_size, frames * frame_bytes, table) == (total - 8, size, 0)
            if name == b"data":
                bodies[name] = (file.tell(), size)
                file.seek(size, os.SEEK_CUR)
            else:
                bodies[name] = file.read(size)
                assert len(bodies[name]) == size
            assert file.read(size % 2) == bytes(size % 2)
        assert file.tell() == total

    points, labels = expected_markers(folder)
    names = [b"ds64" if is_long else b"JUNK", b"fmt ", b"data"]
    assert list(bodies) == names + ([b"cue ", b"LIST"] if points else [])
    if points:
        assert bodies[b"cue "] == struct.pack("<I", len(points)) + b"".join(points)
        assert bodies[b"LIST"] == b"adtl" + b"".join(labels)
    return bodies[b"fmt "], bodies[b"data"], len(points)


def expected_markers(folder):
    points, labels = [], []
    with open(Path(folder, "takes.txt")) as takes:
        for line in itertools.islice(takes, 1, 1_000_001):
            number, _, start, _, time, _ = line.split()
            if int(start) <= 4_294_967_295:
                key, at = struct.pack("<I", int(number)), struct.pack("<I", int(start))
                points.append(key + at + b"data" + bytes(8) + at)
                labels.append(chunk(b"labl", key + f"Take {number} at {time}\0".encode()))
    return points, labels
