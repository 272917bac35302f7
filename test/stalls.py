#!/usr/bin/env python3
# Wherever the report is held up, a signal still ends the built program quietly, with whole sheets.
# A run that didn't stop by itself would say on standard error that its grace period ran out.
import contextlib
import itertools
import os
import select
import shutil
import signal
import termios
import time
from pathlib import Path

from runs import SIGNALS, file_names_in, is_whole_png, start


def fill_pipe(writer):
    """Leaves it as a pager that isn't scrolled does. The program's own end of it still blocks."""
    other = os.open(f"/proc/self/fd/{writer}", os.O_WRONLY | os.O_NONBLOCK)
    with contextlib.suppress(BlockingIOError):
        while True:
            os.write(other, b"\n")
    os.close(other)


def pause_terminal(writer):
    """This is what Ctrl-S does."""
    termios.tcflow(writer, termios.TCOOFF)


def names():
    return set(os.listdir("paper")) if os.path.isdir("paper") else set()


def wait_for_standstill():
    before = None
    while before != names():
        before = names()
        time.sleep(0.5)


def check_stalled_run(connect, hold_up, lines_first, sent, wanted="-n 200"):
    reader, writer = connect()
    if lines_first == 0:
        hold_up(writer)

    with start(f"--seed 1 {wanted}", stdout=writer) as process:
        printed = b""
        while printed.count(b"\n") < lines_first:
            printed += os.read(reader, 4096)
        hold_up(writer)
        wait_for_standstill()
        process.send_signal(sent)
        ending = (process.stderr.read(), process.wait())
        assert ending == ("", -sent), (hold_up.__name__, lines_first, sent, ending)

    while select.select([reader], [], [], 0)[0]:
        printed += os.read(reader, 1 << 16)
    reported = set(file_names_in(printed.decode()))
    assert reported <= names() and len(names() - reported) <= 1, (reported, names())
    for name in names():
        assert name.startswith("wrap-1-"), name
        assert is_whole_png(Path("paper", name)), name

    shutil.rmtree("paper", ignore_errors=True)
    os.close(reader)
    os.close(writer)


outputs = [(os.openpty, pause_terminal)]
if os.path.isdir("/proc/self/fd"):
    outputs.append((os.pipe, fill_pipe))

# It's held up before anything is printed, around the search's line, and among the sheets.
for (connect, hold_up), lines_first, sent in itertools.product(outputs, [0, 1, 2, 4], SIGNALS):
    check_stalled_run(connect, hold_up, lines_first, sent)

# The same goes for a present's pages.
for (connect, hold_up), lines_first in itertools.product(outputs, [2, 4]):
    check_stalled_run(connect, hold_up, lines_first, signal.SIGINT, "--box 2000x500x230 " * 3)
