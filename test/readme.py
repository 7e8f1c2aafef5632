#!/usr/bin/env python3
"""Runs each of README.md's examples, and expects it to print just what's shown."""
import os
import re
import shlex
import subprocess
import textwrap
from pathlib import Path

project = Path(__file__).resolve().parent.parent
readme = (project / "README.md").read_text(encoding="utf-8")

# An example is an indented command, and the indented or blank lines after it.
examples = re.findall(r"^    \$ (.*)\n((?:(?:    .*)?\n)*)", readme, re.MULTILINE)
assert examples, "README.md has no examples"
for command, shown in examples:
    words = [os.environ["PROGRAM"] if word == "tmp/main" else word for word in shlex.split(command)]
    ran = subprocess.run(words, cwd=project, capture_output=True, encoding="utf-8")
    assert (ran.stdout, ran.stderr) == (textwrap.dedent(shown).rstrip("\n") + "\n", ""), ran
