#!/usr/bin/env python3
"""Checks that a stream doesn't depend on the cores, the vector instructions or the size asked for."""
import os
import pathlib
import subprocess
import sys

ROOT = pathlib.Path(__file__).resolve().parent.parent
PROGRAM = os.environ["PROGRAM"]


def output_of(program, command, **environment):
    words = [program, *command.split(), "-o", "-"]
    return subprocess.run(words, check=True, stdout=subprocess.PIPE, env=os.environ | environment).stdout


# Half a minute is long enough for its rounds to be cut into runs, which then go side by side.
subprocess.run([sys.executable, ROOT / "demo" / "drums.py", "long.wav", "30"], check=True)
whole = output_of(PROGRAM, "encode long.wav -s 4412")
assert len(whole) == 12 + 11 * 400
for cores in "13":
    assert output_of(PROGRAM, "encode long.wav -s 4412", STET_CORES=cores) == whole, cores

pathlib.Path("whole.drum").write_bytes(whole)
for size in (12, 33, 1000):
    smaller = output_of(PROGRAM, f"encode long.wav -s {size}")
    assert smaller == output_of(PROGRAM, f"cut whole.drum -s {size}") == whole[: size - (size - 12) % 11], size

# A development build has no vector instructions.
scalar = os.path.abspath("scalar")
subprocess.run(["stet", "build", ROOT / "src" / "main.stet", "--dev", "-o", scalar], check=True)
subprocess.run([sys.executable, ROOT / "demo" / "drums.py", "short.wav", "3"], check=True)
for command in ("encode short.wav", "decode whole.drum"):
    assert output_of(scalar, command) == output_of(PROGRAM, command), command
