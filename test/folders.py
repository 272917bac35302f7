#!/usr/bin/env python3
# Checks that the built program saves in the folder that it's given.
import os
import subprocess

os.mkdir("home")
os.mkdir("disk")
os.symlink("../disk", "home/pictures")
done = subprocess.run([os.environ["PROGRAM"], "--seed", "1", "-n", "1", "--out", "pictures"],
                      cwd="home", capture_output=True, text=True)
assert (done.returncode, done.stderr) == (0, ""), done
assert os.listdir("disk") == ["wrap-1-TWHMLFEVQYCM-a4.png"]
