# Runs the built program for the scripts beside this file, and reads what it saves.
import os
import re
import shutil
import signal
import struct
import subprocess
import zlib
from collections import Counter
from pathlib import Path

SIGNALS = (signal.SIGINT, signal.SIGTERM, signal.SIGHUP)
PAPER_MM = {"a4": (210, 297), "a3": (297, 420), "a2": (420, 594),
            "letter": (215.9, 279.4), "tabloid": (279.4, 431.8)}
SEARCHES = {
    "--seed 1": "seed 1\nscreened 100000: 76258 flew apart, 14777 collapsed to a point, "
                "7148 settled into a loop, 1817 chaotic\n",
    "--seed 7": "seed 7\nscreened 100000: 76329 flew apart, 14694 collapsed to a point, "
                "7118 settled into a loop, 1859 chaotic\n",
    "--seed 1 --candidates 200000": "seed 1\nscreened 200000: 152561 flew apart, "
                                    "29345 collapsed to a point, 14388 settled into a loop, "
                                    "3706 chaotic\n",
    "--seed 1 --candidates 400": "seed 1\nscreened 400: 312 flew apart, 59 collapsed to a point, "
                                 "25 settled into a loop, 4 chaotic\n",
    "--seed 1 --candidates 1": "seed 1\nscreened 1: 1 flew apart, 0 collapsed to a point, "
                               "0 settled into a loop, 0 chaotic\n",
}


def start(arguments, out="paper", one_core=False, cwd=None, stdout=subprocess.PIPE):
    """Starts the program, and doesn't wait for it. If `out` is empty, it gets no --out."""
    def prepare():
        for each in SIGNALS:  # Whatever started this script may have had them ignored.
            signal.signal(each, signal.SIG_DFL)
        if one_core and hasattr(os, "sched_setaffinity"):
            os.sched_setaffinity(0, {min(os.sched_getaffinity(0))})

    command = [os.environ["PROGRAM"], *(["--out", out] if out else []), *arguments.split()]
    return subprocess.Popen(command, cwd=cwd, stdout=stdout, stderr=subprocess.PIPE, text=True,
                            preexec_fn=prepare)


def finish(process, exit_code=0, error_has=""):
    """Waits for the program to end, and returns its report. A success has no message."""
    report, errors = process.communicate()
    ending = (process, report, errors)
    assert process.returncode == exit_code and error_has in errors, ending
    assert exit_code != 0 or errors == "", ending
    return report


def run(arguments, exit_code=0, error_has="", out="paper", one_core=False):
    """Returns the report, and the bytes of its files in its order. It may save no others."""
    report = finish(start(arguments, out, one_core), exit_code, error_has)
    names = file_names_in(report)
    assert sorted(names) == sorted(os.listdir(out)), (report, os.listdir(out))
    files = [Path(out, name).read_bytes() for name in names]
    shutil.rmtree(out)
    return report, files


def file_names_in(report):
    return re.findall(r"^(\S+\.png): ", report, re.M)


def maps_in(report):
    """Gives each file's map, in the report's order."""
    return re.findall(r"map (\w{12}),", report)


def check_refused(arguments, error_has):
    """A refusal comes before any report, file or folder."""
    before = os.listdir()
    report = finish(start(f"--seed 1 {arguments}"), 2, error_has)
    assert (report, os.listdir()) == ("", before), (arguments, report)


def is_whole_png(path):
    return path.read_bytes().endswith(b"IEND\xaeB`\x82")


def check_sheet(file, paper, most_bare=0.95):
    """Returns its rows of pixels."""
    assert file[:8] == b"\x89PNG\r\n\x1a\n"
    chunks, at = {}, 8
    while at < len(file):
        end = at + 8 + int.from_bytes(file[at:at + 4], "big")
        assert zlib.crc32(file[at + 4:end]) == int.from_bytes(file[end:end + 4], "big")
        chunks[file[at + 4:at + 8]] = file[at + 8:end]
        at = end + 4

    width, height = struct.unpack(">II", chunks[b"IHDR"][:8])
    across, down, _ = struct.unpack(">IIB", chunks[b"pHYs"])
    assert abs(1000 * width / across - PAPER_MM[paper][0]) < 0.1
    assert abs(1000 * height / down - PAPER_MM[paper][1]) < 0.1

    lines, stride = zlib.decompress(chunks[b"IDAT"]), 1 + 3 * width
    assert len(lines) == stride * height and not any(lines[::stride])
    pixels = [lines[y * stride + 1 + 3 * x:y * stride + 4 + 3 * x]
              for y in range(0, height, 23) for x in range(0, width, 23)]
    bare = Counter(pixels).most_common(1)[0][1] / len(pixels)
    assert 0.2 < bare < most_bare, f"{bare:.0%} of the sheet is one color"
    return [lines[at + 1:at + stride] for at in range(0, len(lines), stride)]
