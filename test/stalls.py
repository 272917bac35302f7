#!/usr/bin/env python3
# Stops the built program while nobody is reading its report.
import os
import signal
import subprocess
import termios
import time

screen, terminal = os.openpty()
with subprocess.Popen([os.environ["PROGRAM"], "--out", "paper", "--seed", "1", "-n", "200"],
                      stdout=terminal, stderr=subprocess.PIPE) as run:
    printed = b""
    while b".png: " not in printed:
        printed += os.read(screen, 4096)
    termios.tcflow(terminal, termios.TCOOFF)  # This is what Ctrl-S does.
    time.sleep(1)
    run.send_signal(signal.SIGTERM)
    errors = run.stderr.read()
    assert (errors, run.wait()) == (b"", -signal.SIGTERM), errors
