#!/usr/bin/env python3
# However a folder is named, and from wherever, the built program saves where the system says that
# name leads, and nowhere else.
import itertools
import os
import tempfile

from runs import finish, start

SHEET = "wrap-1-place1-TUFXIHACDNMM-a4.png"
FOLDERS = ["home/plain", "disk/paper", "elsewhere"]
LINKS = {"home/near": "plain", "home/far": "../disk", "home/chain": "far/paper"}


def check_saved_in(cwd, out):
    """Runs in the folder `cwd` of a new tree. In `out`, {top} stands for that tree's path."""
    with tempfile.TemporaryDirectory(dir=os.getcwd()) as top:
        for folder in FOLDERS:
            os.makedirs(f"{top}/{folder}")
        for link, target in LINKS.items():
            os.symlink(target, f"{top}/{link}")

        out = out.format(top=top)
        finish(start("--seed 1 --candidates 500 -n 1", out, cwd=f"{top}/{cwd}"))

        files = [f"{folder}/{name}" for folder, _, names in os.walk(top) for name in names]
        assert files == [os.path.realpath(os.path.join(top, cwd, out, SHEET))], (cwd, out, files)


for cwd, path, ending in itertools.product(
    ["home", "elsewhere", "."], ["home", "home/plain", *LINKS], ["", "/", "/new/newer"]
):
    check_saved_in(cwd, "{top}/" + path + ending)
    check_saved_in(cwd, os.path.relpath(path, cwd) + ending)

# With no --out, it's the working folder, however that was reached.
for cwd in ["home", *LINKS]:
    check_saved_in(cwd, "")
