#!/usr/bin/env python3
# Runs the built program, $PROGRAM, with a real terminal as its input.
import os
import pty
import subprocess


def run(arguments, typed=b""):
    keyboard, terminal = pty.openpty()
    os.write(keyboard, typed)
    return subprocess.run(
        [os.environ["PROGRAM"], *arguments],
        stdin=terminal,
        capture_output=True,
        text=True,
        timeout=30,
    )


# Ctrl-D can end the map and the input still go on. The simulated terminal doesn't do that.
game = run(["play", "--as", "cutter"], b"Ash - Birch\n\x041\n")
assert game.returncode == 0 and game.stdout.endswith("Ash is cut off. You win!\n"), game

# Done ends a typed map at once, though the input is still open.
typed = run(["check"], b"Ash - Birch\ndone\n")
assert typed.returncode == 0 and typed.stdout.startswith("2 villages, 1 link\n"), typed

# A real terminal keeps only the first 4,095 bytes of a line.
chain = " - ".join(f"Upper Village {number % 50:03}" for number in range(251)).encode()
pasted = run(["check"], chain + b"\nAsh - Birch\ndone\n")
assert len(chain) == 5017
assert pasted.returncode == 0 and pasted.stdout.startswith("2 villages, 1 link\n"), pasted
assert pasted.stderr.endswith(
    "That line was left out: a typed line can have at most 4,000 bytes, so split it or use a file.\n"
), pasted

# A line's ending doesn't count. Ctrl-V keeps a CR as it is, and Ctrl-D twice ends a line with nothing.
for ending in [b"\n", b"\x16\r\n", b"\x04\x04"]:
    for size, counts in [(4000, "3 villages, 2 links\n"), (4001, "2 villages, 1 link\n")]:
        edge = run(["check"], b"Ash - Birch\n" + b"Ash - Tor".ljust(size) + ending + b"done\n")
        assert edge.returncode == 0 and edge.stdout.startswith(counts), edge

# A file's bad line can't be retyped, so it stops the command.
with open("map.txt", "w") as file:
    file.write("Ash - Birch - Ash\nBirch Cedar\n")
bad = run(["check", "map.txt"])
assert bad.returncode == 1 and bad.stdout == "", bad
assert bad.stderr.startswith("village: line 2: write a link as"), bad
