#!/usr/bin/env python3
# Plays the built program, $PROGRAM, on a real terminal, where Ctrl-D can end the map and the input
# still go on. The simulated terminal doesn't do that.
import os
import pty
import signal
import subprocess

signal.alarm(30)
keyboard, terminal = pty.openpty()
game = subprocess.Popen(
    [os.environ["PROGRAM"], "play", "--as", "cutter"],
    stdin=terminal,
    stdout=subprocess.PIPE,
    text=True,
)
os.write(keyboard, b"Ash - Birch\n\x041\n")
output, _ = game.communicate()
assert game.returncode == 0 and output.endswith("Ash is cut off. You win!\n"), output
