#!/usr/bin/env python3
"""Encodes and decodes an hour of drumming with the program that $PROGRAM names.

It takes about a minute, 1.4 GB of memory and 650 MB of temporary files.
"""
import os
import pathlib
import subprocess
import sys
import tempfile
import wave

DEMO = pathlib.Path(__file__).resolve().parent.parent / "demo" / "drums.py"
PROGRAM = os.path.abspath(os.environ["PROGRAM"])

with tempfile.TemporaryDirectory() as folder:
    os.chdir(folder)
    subprocess.run([sys.executable, DEMO, "drums.wav", "30"], check=True)
    with wave.open("drums.wav") as short, wave.open("hour.wav", "wb") as long:
        long.setparams(short.getparams())
        long.writeframes(short.readframes(short.getnframes()) * 120)

    subprocess.run([PROGRAM, "encode", "hour.wav", "-o", "hour.drum"], check=True)
    subprocess.run([PROGRAM, "decode", "hour.drum", "-o", "played.wav"], check=True)
    assert os.path.getsize("hour.drum") == 12 + 11 * 360_000
    assert os.path.getsize("played.wav") == os.path.getsize("hour.wav")
