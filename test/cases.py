#!/usr/bin/env python3
"""Runs the built program on the cases that import Go's standard library.

src/main.tests runs the others, on a simulated machine that has no Go installed. testdata/README.md says
how a case is written.
"""
import os
import pathlib
import re
import subprocess

from judge import write


def transcript_of(command, folder):
    arguments = command.split()[1:]
    result = subprocess.run([os.environ["PROGRAM"], *arguments], cwd=folder, capture_output=True, text=True)
    errors = "".join(f"stderr: {line}" for line in result.stderr.splitlines(keepends=True))
    return f"{result.stdout}{errors}exit {result.returncode}\n"


def check(case):
    commands, *files = re.split(r"\n-- (\S+) --(?=\n)", case.read_text())
    write(case.stem, {name: text[1:] for name, text in zip(files[::2], files[1::2])})
    _about, *runs = commands.split("\n$ ")
    assert runs, f"{case.name} has no command"
    for run in runs:
        command, expected = run.split("\n", 1)
        printed = transcript_of(command, case.stem)
        assert printed == expected, f"{case.name}: expected\n{expected}but {command} gave\n{printed}"


cases = sorted(pathlib.Path(__file__).parent.parent.glob("testdata/stdlib_cases/*.txt"))
assert cases
for case in cases:
    check(case)
print(f"{len(cases)} cases passed")
