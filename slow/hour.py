#!/usr/bin/env python3
"""Encodes and decodes an hour of drumming with the program that $PROGRAM names, whole and as 255 songs.

It takes about two minutes, 1.5 GB of memory and 650 MB of temporary files.
"""
import os
import pathlib
import subprocess
import sys
import tempfile
import wave

DEMO = pathlib.Path(__file__).resolve().parent.parent / "demo" / "drums.py"
PROGRAM = os.path.abspath(os.environ["PROGRAM"])

with tempfile.TemporaryDirectory() as folder:
    os.chdir(folder)
    subprocess.run([sys.executable, DEMO, "drums.wav", "30"], check=True)
    with wave.open("drums.wav") as short, wave.open("hour.wav", "wb") as long:
        long.setparams(short.getparams())
        long.writeframes(short.readframes(short.getnframes()) * 120)

    subprocess.run([PROGRAM, "encode", "hour.wav", "-o", "hour.drum"], check=True)
    subprocess.run([PROGRAM, "decode", "hour.drum", "-o", "played.wav"], check=True)
    assert os.path.getsize("hour.drum") == 12 + 11 * 360_000
    assert os.path.getsize("played.wav") == os.path.getsize("hour.wav")

    pathlib.Path("songs.txt").write_text("".join(f"{14 * k} {14 * k + 14} Song\n" for k in range(255)))
    subprocess.run([PROGRAM, "encode", "hour.wav", "--songs", "songs.txt", "-o", "songs.drum"], check=True)
    subprocess.run([PROGRAM, "decode", "songs.drum", "-o", "played.wav", "--replace"], check=True)
    assert os.path.getsize("songs.drum") == 13 + 255 * 13 + 11 * 255 * 1400
    assert os.path.getsize("played.wav") == os.path.getsize("hour.wav")
