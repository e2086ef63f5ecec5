#!/usr/bin/env python3
"""Checks that each command that README.md shows after a $ prints just what's shown below it."""
import os
import pathlib
import re
import subprocess
import textwrap

PROJECT = pathlib.Path(__file__).resolve().parent.parent

readme = (PROJECT / "README.md").read_text()
examples = re.findall(r"^    \$ dutylog (.*)\n((?:\n?    .*\n)+)", readme, re.MULTILINE)
assert examples and len(examples) == readme.count("$ dutylog")

for arguments, shown in examples:
    command = [os.environ["PROGRAM"], *arguments.split()]
    result = subprocess.run(command, cwd=PROJECT, capture_output=True, text=True)
    assert result.returncode == 0, result.stderr
    assert result.stdout == textwrap.dedent(shown), f"dutylog {arguments}\n{result.stdout}"
