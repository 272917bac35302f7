#!/usr/bin/env python3
# Runs the built program again and again in one folder. No run may change an earlier one's files.
import hashlib
import random
import shutil
import signal
from pathlib import Path

from runs import finish, start


def digests(folder):
    return {path.name: hashlib.sha256(path.read_bytes()).digest()
            for path in Path(folder).glob("*")}


# These are the ways to stop a run, which may have finished just before.
def close_pipe(process):
    for _ in range(4):
        process.stdout.readline()
    process.stdout.close()
    assert process.wait() in (141, 0), process


def interrupt(process):
    for _ in range(4):
        process.stdout.readline()
    process.send_signal(signal.SIGINT)
    process.communicate()
    assert process.returncode in (-signal.SIGINT, 0), process


def rerun(folder, arguments, end=finish):
    """Returns how many files the folder then holds."""
    before = digests(folder)
    end(start(arguments, folder))
    after = digests(folder)
    changed = sorted(name for name in before if after.get(name) != before[name])
    assert not changed, f"`{arguments}` changed {changed}"
    return len(after)


# A present keeps its pages if its map is printed in another place, however that run ends.
assert rerun("presents", "--seed 1 --box 198x129x20 --box 330x200x120") == 10
for end in [close_pipe, interrupt, finish]:
    count = rerun("presents", "--seed 1 --box 330x200x120 --map INSLBPKXPQTN", end)
assert count == 18

# A favorite or a longer search moves maps to other places, and those sheets go beside the old ones.
assert rerun("sheets", "--seed 1") == 6
assert rerun("sheets", "--seed 1 --map PGTKKKYKCBPK") == 12
assert rerun("sheets", "--seed 1 --candidates 200000") == 15

# A file with the old kind of name is left alone, and one with the same name is replaced.
Path("sheets/wrap-1-TWHMLFEVQYCM-a4.png").write_bytes(b"an older sheet")
whole = digests("sheets")
Path("sheets/wrap-1-place1-TWHMLFEVQYCM-a4.png").write_bytes(b"a damaged sheet")
finish(start("--seed 1", "sheets"))
assert digests("sheets") == whole


def draw_run(rng):
    """There are few choices of each option, so that runs often have some in common."""
    places = rng.randint(1, 3)
    presents = rng.choices(["49x49x35", "50x50x50", "198x129x20"], k=places)
    maps = rng.sample(["EEPHMOTLCTEE", "TUFXIHACDNMM", "PGTKKKYKCBPK"], rng.randint(0, places))
    return " ".join([
        f"--seed {rng.choice([1, 1, 11])} --paper {rng.choice(['a4', 'a4', 'letter'])}",
        f"--candidates {rng.choice([1000, 3000])}",
        rng.choice([f"--sheets {places}", " ".join(f"--box {each}" for each in presents)]),
        *(f"--map {name}" for name in maps),
    ])


# Whichever runs give two files the same name, they give them the same bytes.
rng, known, repeats = random.Random(1), {}, 0
drawn = [draw_run(rng) for _ in range(48)]
for arguments in drawn:
    finish(start(arguments, "alone"))
    for name, digest in digests("alone").items():
        repeats += name in known
        assert known.setdefault(name, digest) == digest, f"`{arguments}` has another {name}"
    shutil.rmtree("alone")
assert repeats >= 20, "too few names came up again to show much"

# So runs can share a folder, even at the same time, and even if some of them are stopped.
saved = {}
for first in range(0, 24, 4):
    processes = [start(arguments, "shared") for arguments in drawn[first:first + 4]]
    for process, end in zip(processes, [close_pipe, interrupt, finish, finish]):
        end(process)
    before, saved = saved, digests("shared")
    assert before.items() <= saved.items() <= known.items(), drawn[first:first + 4]
