#!/usr/bin/env python3
# Plays the first game in README.md with the built program, $PROGRAM, which has to print just what's
# shown there.
import os
import pathlib
import re
import subprocess
import textwrap

project = pathlib.Path(__file__).resolve().parent.parent
readme = (project / "README.md").read_text(encoding="utf-8")
example = re.search(r"^    \$ tmp/main (play .*)\n((?:    .*\n|\n)+)\n", readme, re.MULTILINE)
shown = textwrap.dedent(example[2])

# A terminal echoes each line that's typed, after its prompt. A pipe doesn't.
typed_line = re.compile(r"(?<=^Which link will you secure\? ).*\n", re.MULTILINE)
game = subprocess.run(
    [os.path.abspath(os.environ["PROGRAM"]), *example[1].split()],
    cwd=project,
    input="".join(typed_line.findall(shown)),
    capture_output=True,
    encoding="utf-8",
    timeout=30,
)
assert game.returncode == 0 and game.stdout == typed_line.sub("", shown), game
assert game.stdout.endswith("You win!\n"), game
