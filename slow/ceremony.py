#!/usr/bin/env python3
"""Times the program that $PROGRAM names on a ten-minute ceremony, and checks what it writes.

The checksums are those of the first, untuned program's files.
"""
import hashlib
import os
import pathlib
import subprocess
import tempfile
import time

DEMO = pathlib.Path(__file__).resolve().parent.parent / "demo" / "ceremony.stet"
PROGRAM = os.path.abspath(os.environ["PROGRAM"])
STEPS = [
    ("encode ceremony.wav -o whole.drum", "01ed68a794eb4462"),
    ("cut whole.drum -s 66012 -o tenth.drum", "a5dc222f120b2c00"),
    ("decode whole.drum -o whole.wav", "811f79fab2e0baaf"),
    ("decode tenth.drum -o tenth.wav", "b5a05f74e6956c6f"),
]

with tempfile.TemporaryDirectory() as folder:
    subprocess.run(["stet", "build", DEMO, "-o", f"{folder}/ceremony"], check=True)
    os.chdir(folder)
    with open("ceremony.wav", "wb") as recording:
        subprocess.run(["./ceremony"], stdout=recording, check=True)

    for command, checksum in STEPS:
        words, start = command.split(), time.monotonic()
        _, status, usage = os.wait4(os.posix_spawn(PROGRAM, [PROGRAM, *words], os.environ), 0)
        print(f"{time.monotonic() - start:6.2f} s {usage.ru_maxrss / 1000:5.0f} MB  {command}")
        assert status == 0
        with open(words[-1], "rb") as written:
            assert hashlib.file_digest(written, "sha256").hexdigest().startswith(checksum)
