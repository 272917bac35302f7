#!/usr/bin/env python3
# However a folder is named, and from wherever, the built program saves where the system says that
# name leads, and nowhere else.
import itertools
import os
import subprocess
import tempfile

SHEET = "wrap-1-place1-TUFXIHACDNMM-a4.png"
FOLDERS = ["home/plain", "disk/paper", "elsewhere"]
LINKS = {"home/near": "plain", "home/far": "../disk", "home/chain": "far/paper"}


def check(start, out):
    """Runs in the folder `start` of a new tree. In `out`, {top} stands for that tree's path."""
    with tempfile.TemporaryDirectory(dir=os.getcwd()) as top:
        for folder in FOLDERS:
            os.makedirs(f"{top}/{folder}")
        for link, target in LINKS.items():
            os.symlink(target, f"{top}/{link}")

        out = out.format(top=top)
        command = [os.environ["PROGRAM"], "--seed", "1", "--candidates", "500", "-n", "1"]
        done = subprocess.run(command + (["--out", out] if out else []),
                              cwd=f"{top}/{start}", capture_output=True, text=True)
        assert (done.returncode, done.stderr) == (0, ""), (start, done)

        files = [f"{folder}/{name}" for folder, _, names in os.walk(top) for name in names]
        assert files == [os.path.realpath(os.path.join(top, start, out, SHEET))], (done, files)


for start, path, ending in itertools.product(
    ["home", "elsewhere", "."], ["home", "home/plain", *LINKS], ["", "/", "/new/newer"]
):
    check(start, "{top}/" + path + ending)
    check(start, os.path.relpath(path, start) + ending)

# With no --out, it's the working folder, however that was reached.
for start in ["home", *LINKS]:
    check(start, "")
