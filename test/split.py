#!/usr/bin/env python3
"""Splits an hour's stream with the most songs, and tries folders that hold more than plain files."""
import itertools
import os
import pathlib
import re
import struct
import subprocess

PROGRAM = os.environ["PROGRAM"]
RATE = 44100
LENGTH = 14 * RATE


def run(*words):
    return subprocess.run([PROGRAM, *words], capture_output=True, timeout=100)


def tone(start):
    return (start | 32 << 31 | 100 << 57 | 1024 << 67 | 512 << 78).to_bytes(11, "little")


def write_stream(path, names, starts):
    """Each song has a tone at each of these distances from its start."""
    header = struct.pack("<4sIIB", b"GDS2", RATE, LENGTH * len(names), len(names))
    songs = (struct.pack("<IIB", LENGTH * k, LENGTH * (k + 1), len(name.encode())) + name.encode() for k, name in enumerate(names))
    tones = (tone(LENGTH * k + start + k) for start in starts for k in range(len(names)))
    pathlib.Path(path).write_bytes(header + b"".join(songs) + b"".join(tones))


# Stet's paths use the last of these for bytes that aren't UTF-8.
awkward = ["..", "/", "../" * 85, "n" * 255, "N" * 255, "a" + "🥁" * 63, r'\:*?"<>|', "\U0010fe80\U0010feff" * 31]
names = [awkward[k % len(awkward)] for k in range(255)]
files = [f"{k + 1:03} " + re.sub(r'[/\\:*?"<>|]', "_", name.encode()[:100].decode(errors="ignore")) + ".drum" for k, name in enumerate(names)]
starts = range(0, 1400 * 400, 400)
write_stream("hour.drum", names, starts)
os.mkdir("songs")
os.symlink("songs", "linked")
for options, count in [([], 1400), (["--size", "3K"], 271)]:
    done = run("split", "hour.drum", "-o", "linked", *options)
    assert (done.returncode, done.stderr) == (0, b"")
    assert done.stdout.decode().splitlines() == files == sorted(os.listdir("songs"))
    for k, file in enumerate(files):
        expected = struct.pack("<4sII", b"GDS1", RATE, LENGTH) + b"".join(tone(start + k) for start in starts[:count])
        assert pathlib.Path("songs", file).read_bytes() == expected
        if k in (0, 99, 254):
            assert run("cut", "hour.drum", "--song", str(k + 1), "-o", "-", *options).stdout == expected

# A link isn't followed, to another song or out of the folder, and a pipe isn't waited for.
write_stream("day.drum", ["A", "B", "C"], [0])
outside = pathlib.Path("outside")
outside.write_text("left alone")
targets = ["01 A.drum", "02 B.drum", "../outside", "../missing", "../day.drum", "/dev/null", None]
for number, (target, options) in enumerate(itertools.product(targets, [[], ["--replace"]])):
    folder = pathlib.Path(f"odd{number}")
    folder.mkdir()
    if target:
        os.symlink(target, folder / "02 B.drum")
    else:
        os.mkfifo(folder / "02 B.drum")
    stopped = run("split", "day.drum", "-o", folder, *options)
    assert (stopped.returncode, stopped.stdout) == (1, b"01 A.drum\n")
    if target:
        assert stopped.stderr.decode() == f"drumcode: \"{folder}/02 B.drum\": it's a symbolic link, which isn't followed\n"
    assert sorted(os.listdir(folder)) == ["01 A.drum", "02 B.drum"]
    assert (folder / "01 A.drum").read_bytes()[12:] == tone(0)
    assert outside.read_text() == "left alone" and not os.path.exists("missing")

# A file's other names keep their bytes.
os.mkdir("shared")
for file in ["01 A.drum", "02 B.drum"]:
    os.link(outside, f"shared/{file}")
assert run("split", "day.drum", "-o", "shared").returncode == 0
assert [file.read_bytes()[12:] for file in sorted(pathlib.Path("shared").iterdir())] == [tone(0), tone(1), tone(2)]
assert outside.read_text() == "left alone"
