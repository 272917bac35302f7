#!/usr/bin/env python3
# Runs the built program again and again in one folder. No run may change an earlier one's files.
import hashlib
import os
import signal
import subprocess
from pathlib import Path


def digests(folder):
    return {path.name: hashlib.sha256(path.read_bytes()).digest()
            for path in Path(folder).glob("*")}


def start(folder, arguments):
    return subprocess.Popen([os.environ["PROGRAM"], "--out", folder, *arguments.split()],
                            stdout=subprocess.PIPE, text=True,
                            preexec_fn=lambda: signal.signal(signal.SIGINT, signal.SIG_DFL))


# These are the ways for a run to end. One that's stopped may have finished just before.
def finish(run):
    printed = run.communicate()[0]
    assert run.returncode == 0, run
    return printed


def close_pipe(run):
    for _ in range(4):
        run.stdout.readline()
    run.stdout.close()
    assert run.wait() in (141, 0), run


def interrupt(run):
    for _ in range(4):
        run.stdout.readline()
    run.send_signal(signal.SIGINT)
    run.communicate()
    assert run.returncode in (-signal.SIGINT, 0), run


def rerun(folder, arguments, end=finish):
    """Returns how many files the folder then holds."""
    before = digests(folder)
    end(start(folder, arguments))
    after = digests(folder)
    changed = sorted(name for name in before if after.get(name) != before[name])
    assert not changed, f"`{arguments}` changed {changed}"
    return len(after)


# A present keeps its pages if its map is printed in another place, however that run ends.
assert rerun("presents", "--seed 1 --box 198x129x20 --box 330x200x120") == 10
for end in [close_pipe, interrupt, finish]:
    count = rerun("presents", "--seed 1 --box 330x200x120 --map INSLBPKXPQTN", end)
assert count == 18

# A favorite or a longer search moves maps to other places, and those sheets go beside the old ones.
assert rerun("sheets", "--seed 1") == 6
assert rerun("sheets", "--seed 1 --map PGTKKKYKCBPK") == 12
assert rerun("sheets", "--seed 1 --candidates 200000") == 15
