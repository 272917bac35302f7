#!/usr/bin/env python3
# However a folder is named, and from wherever, the built program saves where the system says that
# name leads, and nowhere else.
import itertools
import os
import tempfile
from pathlib import Path

from runs import SEARCHES, file_names_in, finish, is_whole_png, start

SHEET = "wrap-1-place1-TUFXIHACDNMM-a4.png"
FOLDERS = ["home/plain", "disk/paper", "elsewhere"]
LINKS = {"home/near": "plain", "home/far": "../disk", "home/chain": "far/paper"}


def check_saved_in(cwd, out):
    """Runs in the folder `cwd` of a new tree. In `out`, {top} stands for that tree's path."""
    with tempfile.TemporaryDirectory(dir=os.getcwd()) as top:
        for folder in FOLDERS:
            os.makedirs(f"{top}/{folder}")
        for link, target in LINKS.items():
            os.symlink(target, f"{top}/{link}")

        out = out.format(top=top)
        finish(start("--seed 1 --candidates 500 -n 1", out, cwd=f"{top}/{cwd}"))

        files = [f"{folder}/{name}" for folder, _, names in os.walk(top) for name in names]
        assert files == [os.path.realpath(os.path.join(top, cwd, out, SHEET))], (cwd, out, files)


for cwd, path, ending in itertools.product(
    ["home", "elsewhere", "."], ["home", "home/plain", *LINKS], ["", "/", "/new/newer"]
):
    check_saved_in(cwd, "{top}/" + path + ending)
    check_saved_in(cwd, os.path.relpath(path, cwd) + ending)

# With no --out, it's the working folder, however that was reached.
for cwd in ["home", *LINKS]:
    check_saved_in(cwd, "")

# A folder is made along with any that are missing above it.
report = finish(start("-s 1 -n 2 -p a2 -o paper/large --check", out=""))
assert report.splitlines() == SEARCHES["--seed 1"].splitlines() + [
    "wrap-1-place1-TWHMLFEVQYCM-a2.png: map TWHMLFEVQYCM, exponent 0.063, sherbet",
    "wrap-1-place2-INSLBPKXPQTN-a2.png: map INSLBPKXPQTN, exponent 0.102, peony",
], report
assert sorted(os.listdir("paper/large")) == file_names_in(report)

# A file in the folder's way is left alone, and nothing is reported.
Path("list.txt").write_text("socks\n")
assert finish(start("--seed 1", "list.txt"), 3, "list.txt") == ""
assert Path("list.txt").read_text() == "socks\n"

# So is a folder in a page's way. Only the page before it is saved and reported.
saved, blocked = (f"wrap-1-place1-TWHMLFEVQYCM-a4-198x129x20-r1c{column}.png" for column in (1, 2))
os.makedirs(f"blocked/{blocked}")
Path("blocked", blocked, "list.txt").write_text("socks\n")
report = finish(start("--seed 1 --box 198x129x20 --box 50x50x50", "", cwd="blocked"), 3, blocked)
assert report.splitlines() == SEARCHES["--seed 1"].splitlines() + [
    "box 198x129x20: cut 328 x 248 mm, pages 2 across by 1 down, repeat 4 in",
    f"{saved}: map TWHMLFEVQYCM, exponent 0.063, sherbet",
], report
assert sorted(os.listdir("blocked")) == [saved, blocked] and is_whole_png(Path("blocked", saved))
assert Path("blocked", blocked, "list.txt").read_text() == "socks\n"
