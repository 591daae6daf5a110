#!/usr/bin/env python3
"""Splits an hour's stream with the most songs, and tries folders that hold more than plain files."""
import itertools
import os
import pathlib
import re

from helpers import RATE, header_bytes, output_of, run, tone_bytes

LENGTH = 14 * RATE
TIMEOUT = 100


def tone(start):
    return tone_bytes(start, span=32, level=100)


def write_stream(path, names, starts):
    """Each song has a tone at each of these distances from its start."""
    songs = [(LENGTH * k, LENGTH * (k + 1), name) for k, name in enumerate(names)]
    tones = (tone(LENGTH * k + start + k) for start in starts for k in range(len(names)))
    pathlib.Path(path).write_bytes(header_bytes(LENGTH * len(names), songs) + b"".join(tones))


# Stet's paths use the last of these for bytes that aren't UTF-8.
awkward = ["..", "/", "../" * 85, "n" * 255, "N" * 255, "a" + "🥁" * 63, r'\:*?"<>|', "\U0010fe80\U0010feff" * 31]
names = [awkward[k % len(awkward)] for k in range(255)]
files = [f"{k + 1:03} " + re.sub(r'[/\\:*?"<>|]', "_", name.encode()[:100].decode(errors="ignore")) + ".drum" for k, name in enumerate(names)]
starts = range(0, 1400 * 400, 400)
write_stream("hour.drum", names, starts)
os.mkdir("songs")
os.symlink("songs", "linked")
for options, count in [("", 1400), ("--size 3K", 271)]:
    printed, messages = run(f"split hour.drum -o linked {options}", timeout=TIMEOUT)
    assert messages == ""
    assert printed.decode().splitlines() == files == sorted(os.listdir("songs"))
    for k, file in enumerate(files):
        expected = header_bytes(LENGTH) + b"".join(tone(start + k) for start in starts[:count])
        assert pathlib.Path("songs", file).read_bytes() == expected
        if k in (0, 99, 254):
            assert output_of(f"cut hour.drum --song {k + 1} {options}", timeout=TIMEOUT) == expected

# A link isn't followed, to another song or out of the folder, and a pipe isn't waited for.
write_stream("day.drum", ["A", "B", "C"], [0])
outside = pathlib.Path("outside")
outside.write_text("left alone")
targets = ["01 A.drum", "02 B.drum", "../outside", "../missing", "../day.drum", "/dev/null", None]
for number, (target, options) in enumerate(itertools.product(targets, ["", "--replace"])):
    folder = pathlib.Path(f"odd{number}")
    folder.mkdir()
    if target:
        os.symlink(target, folder / "02 B.drum")
    else:
        os.mkfifo(folder / "02 B.drum")
    printed, messages = run(f"split day.drum -o {folder} {options}", exit_code=1, timeout=TIMEOUT)
    assert printed == b"01 A.drum\n"
    if target:
        assert messages == f"drumcode: \"{folder}/02 B.drum\": it's a symbolic link, which isn't followed\n"
    assert sorted(os.listdir(folder)) == ["01 A.drum", "02 B.drum"]
    assert (folder / "01 A.drum").read_bytes()[12:] == tone(0)
    assert outside.read_text() == "left alone" and not os.path.exists("missing")

# A file's other names keep their bytes.
os.mkdir("shared")
for file in ["01 A.drum", "02 B.drum"]:
    os.link(outside, f"shared/{file}")
run("split day.drum -o shared", timeout=TIMEOUT)
assert [file.read_bytes()[12:] for file in sorted(pathlib.Path("shared").iterdir())] == [tone(0), tone(1), tone(2)]
assert outside.read_text() == "left alone"
