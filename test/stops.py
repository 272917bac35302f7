#!/usr/bin/env python3
# Stops the built program in the middle of a long run, and looks at what it leaves in its folder.
import os
import shutil
import signal
import time
from itertools import product
from pathlib import Path

from runs import SIGNALS, file_names_in, is_whole_png, start

SHEETS, PRESENTS = "-n 200", "--box 2000x500x230 " * 3


def stop_run(sent, wanted, sheets_first, delay):
    """Returns the names in the folder that the run did not report."""
    with start(f"--seed 1 {wanted}") as process:
        printed = process.stdout.readline() + process.stdout.readline()
        while len(file_names_in(printed)) < sheets_first:
            printed += next(process.stdout)
        time.sleep(delay)
        process.send_signal(sent)
        printed += process.stdout.read()
        assert (process.stderr.read(), process.wait()) == ("", -sent), (sent, process.returncode)

    reported = file_names_in(printed)
    assert sheets_first <= len(reported) < (200 if wanted is SHEETS else 192)
    names = set(os.listdir("paper"))
    assert names >= set(reported)
    for name in names:
        if name.endswith(".png"):
            assert is_whole_png(Path("paper", name)), name

    shutil.rmtree("paper")
    return names - set(reported)


# These leave only whole sheets. The last may have got its name too late to be reported.
for sent, wanted in product(SIGNALS, (SHEETS, PRESENTS)):
    for attempt in range(8):
        others = stop_run(sent, wanted, attempt % 4, attempt * 0.003)
        assert len(others) <= 1 and all(name.startswith("wrap-1-") for name in others), others

# No program can clean up after a kill. It leaves at most a hidden file for each of three savers.
for attempt, wanted in product(range(4), (SHEETS, PRESENTS)):
    others = stop_run(signal.SIGKILL, wanted, 1, attempt * 0.003)
    assert len(others) <= 3 and all(name.startswith(("wrap-1-", ".")) for name in others), others

# If the reader of the report goes away, the run stops quietly, and leaves no unfinished file.
with start("--seed 1 -n 100") as process:
    for _ in range(3):
        process.stdout.readline()
    process.stdout.close()
    assert (process.stderr.read(), process.wait()) == ("", 141)
assert all(name.startswith("wrap-1-") for name in os.listdir("paper")), os.listdir("paper")
