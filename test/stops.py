#!/usr/bin/env python3
# Stops the built program in the middle of a long run, and looks at what it leaves in its folder.
import os
import re
import shutil
import signal
import subprocess
import time
from itertools import product
from pathlib import Path

SHEETS, PRESENTS = ["-n", "200"], ["--box", "2000x500x230"] * 3


def stop_run(sent, wanted, sheets_first, delay):
    """Returns the names in the folder that the run did not report."""
    command = [os.environ["PROGRAM"], "--out", "paper", "--seed", "1", *wanted]
    with subprocess.Popen(command, stdout=subprocess.PIPE, stderr=subprocess.PIPE, text=True,
                          preexec_fn=heed_signals) as run:
        printed = run.stdout.readline() + run.stdout.readline()
        while printed.count(".png: ") < sheets_first:
            printed += next(run.stdout)
        time.sleep(delay)
        run.send_signal(sent)
        printed += run.stdout.read()
        assert (run.stderr.read(), run.wait()) == ("", -sent), (sent, run.returncode)

    reported = re.findall(r"^(\S+\.png): ", printed, re.M)
    assert sheets_first <= len(reported) < (200 if wanted is SHEETS else 192)
    names = set(os.listdir("paper"))
    assert names >= set(reported)
    for name in names:
        if name.endswith(".png"):
            assert Path("paper", name).read_bytes().endswith(b"IEND\xaeB`\x82"), name

    shutil.rmtree("paper")
    return names - set(reported)


def heed_signals():
    """Whatever started this script may have had them ignored."""
    for each in (signal.SIGINT, signal.SIGTERM, signal.SIGHUP):
        signal.signal(each, signal.SIG_DFL)


# These leave only whole sheets. The last may have got its name too late to be reported.
for sent, wanted in product((signal.SIGINT, signal.SIGTERM, signal.SIGHUP), (SHEETS, PRESENTS)):
    for attempt in range(8):
        others = stop_run(sent, wanted, attempt % 4, attempt * 0.003)
        assert len(others) <= 1 and all(name.startswith("wrap-1-") for name in others), others

# No program can clean up after a kill. It leaves at most a hidden file for each of three savers.
for attempt, wanted in product(range(4), (SHEETS, PRESENTS)):
    others = stop_run(signal.SIGKILL, wanted, 1, attempt * 0.003)
    assert len(others) <= 3 and all(name.startswith(("wrap-1-", ".")) for name in others), others
