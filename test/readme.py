#!/usr/bin/env python3
"""Runs each command that README.md shows after a $, and expects it to print just what's shown below it."""
import pathlib
import re
import subprocess

top = pathlib.Path(__file__).parent.parent
examples = re.findall(r"^    \$ (.*)\n((?:\n*    (?!\$ ).*\n)*)", (top / "README.md").read_text(), re.MULTILINE)
assert len(examples) >= 4
for command, shown in examples:
    built = command.replace("out/reqfields", '"$PROGRAM"')
    result = subprocess.run(built, shell=True, cwd=top, capture_output=True, text=True)
    expected = re.sub("^    ", "", shown, flags=re.MULTILINE)
    assert (result.stdout, result.stderr) == (expected, ""), f"{command} printed\n{result.stdout}{result.stderr}"
print(f"{len(examples)} examples ran as shown")
