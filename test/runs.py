# Runs the built program for the scripts beside this file, and reads what it saves.
import os
import re
import shutil
import struct
import subprocess
import zlib
from collections import Counter
from pathlib import Path

PAPER_MM = {"a4": (210, 297), "a3": (297, 420), "a2": (420, 594),
            "letter": (215.9, 279.4), "tabloid": (279.4, 431.8)}
SEARCHES = {
    "--seed 1": "seed 1\nscreened 100000: 76258 flew apart, 14777 collapsed to a point, "
                "7148 settled into a loop, 1817 chaotic\n",
    "--seed 7": "seed 7\nscreened 100000: 76329 flew apart, 14694 collapsed to a point, "
                "7118 settled into a loop, 1859 chaotic\n",
    "--seed 1 --candidates 200000": "seed 1\nscreened 200000: 152561 flew apart, "
                                    "29345 collapsed to a point, 14388 settled into a loop, "
                                    "3706 chaotic\n",
    "--seed 1 --candidates 400": "seed 1\nscreened 400: 312 flew apart, 59 collapsed to a point, "
                                 "25 settled into a loop, 4 chaotic\n",
    "--seed 1 --candidates 1": "seed 1\nscreened 1: 1 flew apart, 0 collapsed to a point, "
                               "0 settled into a loop, 0 chaotic\n",
}


def run(folder, *arguments, exit_code=0, error_has="", **options):
    """Returns what the program printed, and the files that it saved."""
    done = subprocess.run([os.environ["PROGRAM"], "--out", folder, *arguments],
                          capture_output=True, text=True, **options)
    assert done.returncode == exit_code and error_has in done.stderr, done
    files = {path.name: path.read_bytes() for path in Path(folder).iterdir()}
    assert sorted(re.findall(r"^(\S+\.png): ", done.stdout, re.M)) == sorted(files), done
    return done.stdout, files


def wrap(arguments, **options):
    """Returns the report, and the files in its order."""
    printed, files = run("paper", *arguments.split(), **options)
    shutil.rmtree("paper")
    return printed, [files[name] for name in re.findall(r"^(\S+\.png): ", printed, re.M)]


def check_refused(arguments, option):
    """A refusal names its option, and comes before any report, file or folder."""
    before = os.listdir()
    command = [os.environ["PROGRAM"], "--seed", "1", "--out", "paper", *arguments.split()]
    done = subprocess.run(command, capture_output=True, text=True)
    assert (done.returncode, done.stdout, os.listdir()) == (2, "", before), done
    assert option in done.stderr, done


def check_sheet(file, paper, most_bare=0.95):
    """Returns its rows of pixels."""
    assert file[:8] == b"\x89PNG\r\n\x1a\n"
    chunks, at = {}, 8
    while at < len(file):
        end = at + 8 + int.from_bytes(file[at:at + 4], "big")
        assert zlib.crc32(file[at + 4:end]) == int.from_bytes(file[end:end + 4], "big")
        chunks[file[at + 4:at + 8]] = file[at + 8:end]
        at = end + 4

    width, height = struct.unpack(">II", chunks[b"IHDR"][:8])
    across, down, _ = struct.unpack(">IIB", chunks[b"pHYs"])
    assert abs(1000 * width / across - PAPER_MM[paper][0]) < 0.1
    assert abs(1000 * height / down - PAPER_MM[paper][1]) < 0.1

    lines, stride = zlib.decompress(chunks[b"IDAT"]), 1 + 3 * width
    assert len(lines) == stride * height and not any(lines[::stride])
    pixels = [lines[y * stride + 1 + 3 * x:y * stride + 4 + 3 * x]
              for y in range(0, height, 23) for x in range(0, width, 23)]
    bare = Counter(pixels).most_common(1)[0][1] / len(pixels)
    assert 0.2 < bare < most_bare, f"{bare:.0%} of the sheet is one color"
    return [lines[at + 1:at + stride] for at in range(0, len(lines), stride)]


def use_one_core():
    os.sched_setaffinity(0, {min(os.sched_getaffinity(0))})


pin = use_one_core if hasattr(os, "sched_setaffinity") else None
