#!/usr/bin/env python3
"""Runs the built program on unfinished recordings that take many reads, and on a damaged download."""
import pathlib
import struct

from helpers import run, write_demo

UNFINISHED = "drumcode: the WAV file is unfinished, and is read to its end\n"
STOPPED = "drumcode: the WAV file is unfinished, and reading it stopped at a bad sample\n"
OUTSIDE = "drumcode: the tone at byte 342 lies outside the recording, and the stream is read only up to it\n"
NOT_ARRIVED = "drumcode: the tone at byte 342 hasn't arrived, and the stream is read only up to it\n"

write_demo("drums.wav", 5)
correct = pathlib.Path("drums.wav").read_bytes()

# This one's sound begins like a chunk of 2 GB, so only its end shows that it isn't a tag.
like_a_tag = correct[:44] + b"loud~~~~" + correct[52:]

for whole in (correct, like_a_tag):
    stream, report = run("encode - -s 342 -o -", whole)
    assert len(stream) == 342 and "drumcode" not in report
    for stated in (0, 0x7FFFF000, 0xFFFFFFFF):
        unfinished = whole[:40] + struct.pack("<I", stated) + whole[44:] + b"\1"
        assert run("encode - -s 342 -o -", unfinished) == (stream, UNFINISHED + report), stated

# The same sound as floats, and then a card that's been erased.
samples = struct.unpack(f"<{len(like_a_tag) // 2 - 22}h", like_a_tag[44:])
floats = struct.pack(f"<{len(samples)}f", *(sample / 32768 for sample in samples))
for stated in (0, 0x7FFFF000, 0xFFFFFFFF):
    header = correct[:20] + struct.pack("<HHIIHH4sI", 3, 1, 44100, 4 * 44100, 4, 32, b"data", stated)
    assert run("encode - -s 342 -o -", header + floats + b"\xff" * 1_000_001) == (stream, STOPPED + report), stated

for command in ("decode - -o -", "cut - -s 100 -o -", "list -"):
    expected, _ = run(command, stream)
    assert run(command, stream + b"<html>502 Bad Gateway</html>" * 10_000) == (expected, OUTSIDE), command
    assert run(command, stream + stream[12:22] + bytes(110_000)) == (expected, NOT_ARRIVED), command
