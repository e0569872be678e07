#!/usr/bin/env python3
# Runs the built program, $PROGRAM, with a real terminal as its input.
import os
import pty
import subprocess


def run(arguments, typed=b""):
    keyboard, terminal = pty.openpty()
    os.write(keyboard, typed)
    return subprocess.run(
        [os.environ["PROGRAM"], *arguments],
        stdin=terminal,
        capture_output=True,
        text=True,
        timeout=30,
    )


# Ctrl-D can end the map and the input still go on. The simulated terminal doesn't do that.
game = run(["play", "--as", "cutter"], b"Ash - Birch\n\x041\n")
assert game.returncode == 0 and game.stdout.endswith("Ash is cut off. You win!\n"), game

# Done ends a typed map at once, though the input is still open.
typed = run(["check"], b"Ash - Birch\ndone\n")
assert typed.returncode == 0 and typed.stdout.startswith("2 villages, 1 link\n"), typed

# A file's bad line can't be retyped, so it stops the command.
with open("map.txt", "w") as file:
    file.write("Ash - Birch - Ash\nBirch Cedar\n")
bad = run(["check", "map.txt"])
assert bad.returncode == 1 and bad.stdout == "", bad
assert bad.stderr.startswith("village: line 2: write a link as"), bad
