"""What the scripts share. It has no #! line, so it isn't run as one."""
import array
import os
import pathlib
import shlex
import struct
import subprocess
import sys
import wave

ROOT = pathlib.Path(__file__).resolve().parent.parent
PROGRAM = os.environ["PROGRAM"]
RATE = 44100  # The demo's.


def run(command, piped=b"", *, program=PROGRAM, cores=None, exit_code=0, timeout=None):
    """Runs a command of drumcode's, checks how it exits, and returns its output and its messages."""
    environment = os.environ | ({"STET_CORES": str(cores)} if cores else {})
    words = [program, *shlex.split(command)]
    done = subprocess.run(words, input=piped, capture_output=True, env=environment, timeout=timeout)
    assert done.returncode == exit_code, (command, done.returncode, done.stderr)
    return done.stdout, done.stderr.decode()


def output_of(command, piped=b"", **options):
    """What the command would save."""
    output, _ = run(f"{command} -o -", piped, **options)
    return output


def build(name, *flags):
    """Builds drumcode in another way than PROGRAM was, and returns its path."""
    path = os.path.abspath(name)
    subprocess.run(["stet", "build", ROOT / "src" / "main.stet", *flags, "-o", path], check=True)
    return path


def write_demo(path, seconds):
    subprocess.run([sys.executable, ROOT / "demo" / "drums.py", path, str(seconds)], check=True)


def write_wav(path, samples, rate=RATE):
    with wave.open(path, "wb") as file:
        file.setparams((1, 2, rate, 0, "NONE", ""))
        file.writeframes(array.array("h", samples).tobytes())


def samples_in(path):
    with wave.open(path) as file:
        assert file.getparams()[:3] == (1, 2, RATE)
        return array.array("h", file.readframes(file.getnframes()))


def header_bytes(sample_count, songs=()):
    """The header that src/header.stet describes. Each song is its start, its end and its name."""
    if not songs:
        return struct.pack("<4sII", b"GDS1", RATE, sample_count)
    listed = (struct.pack("<IIB", start, end, len(name.encode())) + name.encode() for start, end, name in songs)
    return struct.pack("<4sIIB", b"GDS2", RATE, sample_count, len(songs)) + b"".join(listed)


def tone_bytes(start, *, span=0, pitch=0, phase=0, level=0, attack=0, glide=0, curve=0):
    """The tone that src/stream.stet describes."""
    fields = [(start, 31), (span, 6), (pitch, 14), (phase, 6), (level, 7), (attack, 3), (glide + 1024, 11), (curve + 512, 10)]
    bits = 0
    for value, width in reversed(fields):
        bits = bits << width | value
    return bits.to_bytes(11, "little")
