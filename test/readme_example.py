#!/usr/bin/env python3
# Runs README.md's example on the built program, and checks that it prints the list that's shown.
import os
import pathlib
import re
import subprocess
import textwrap

PROJECT = pathlib.Path(__file__).resolve().parent.parent
readme = (PROJECT / "README.md").read_text()

command, shown = re.search(r"    (python3 .*)\n\nIt prints this list:\n\n((?:    .*\n|\n)+)", readme).groups()
words = [os.environ["PROGRAM"] if word == "tmp/main" else word for word in command.split()]
printed = subprocess.check_output(words, cwd=PROJECT, text=True)
assert printed == textwrap.dedent(shown).rstrip() + "\n", printed
