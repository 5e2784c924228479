#!/usr/bin/env python3
"""Checks random //reqfields:ignore comments against a plain model of the rule. The model starts from
what's reported for the same code with those comments misspelled."""
import os
import random
import re
import subprocess

FILES, LINES = 200, 30
rng = random.Random(1)

TYPES = """package p
type Limits struct{ n int }
type C struct { m map[int]int; mm func(); p *int; limits Limits; s []int }
type D struct { m *int; p func() }
func (c *C) Run() { c.m[*c.p] = 1 / c.limits.n; c.mm() }
func (d *D) Run() { *d.m = 1; d.p() }
"""
VALUES = {
    "C": ["m: map[int]int{}", "mm: func() {}", "p: new(int)", "limits: Limits{1}"],
    "D": ["m: new(int)", "p: func() {}"],
}
NAMES = ["m", "mm", "p", "limits.n", "limits", "n", "s", "M"]
ORDINARY = ["// reqfields:ignore m", "//reqfields:ignore", "//reqfields:ignore  m", "/*reqfields:ignore m */"]


def site():
    owner = rng.choice("CCD")
    return f"(&{owner}{{{', '.join(each for each in VALUES[owner] if rng.random() < 0.5)}}}).Run()"


# Each has the comment's file, line and column, the line that it covers, and one name.
excuses = []
files = {"types.go": TYPES}
for number in range(FILES):
    name, lines = f"f{number}.go", ["package p", f"func run{number}() {{"]
    for _ in range(LINES):
        code = "; ".join(site() for _ in range(rng.randrange(3)))
        line, at = f"\t{code} ", len(lines) + 1
        if rng.random() < 0.5:
            names = rng.choices(NAMES, k=rng.randint(1, 4))
            excuses += [(name, at, len(line) + 1, at if code else at + 1, each) for each in names]
            line += "//reqfields:ignore " + ",".join(names) + rng.choice(["", " ", " m,p is why"])
        elif rng.random() < 0.3:
            line += rng.choice(ORDINARY)
        lines.append(line)
    files[name] = rng.choice(["\n", "\r\n"]).join([*lines, "}"])

for folder, marker in ("with", "//reqfields"), ("without", "//Reqfields"):
    os.makedirs(folder)
    for name, text in files.items():
        with open(f"{folder}/{name}", "w", newline="") as file:
            file.write(text.replace("//reqfields", marker))


def output(folder, *options):
    result = subprocess.run([os.environ["PROGRAM"], *options], cwd=folder, capture_output=True, text=True)
    assert (result.returncode, result.stderr) == (0 if "--requirements" in options else 1, ""), result.stderr
    return result.stdout


def reports(*options):
    """Returns the position, the field and the text of each report on the code without comments."""
    found = re.findall(r"((\S+):(\d+):(\d+): \w is built without (\S+)\n(?: .*\n)*)", output("without", *options))
    return [((file, int(line), int(column)), field, text) for text, file, line, column, field in found]


named = {(file, covered, field) for file, _, _, covered, field in excuses}
needed = {(file, line, field) for (file, line, _), field, _ in reports("--pointers")}
unneeded = [
    ((file, line, column), f"{file}:{line}:{column}: ignoring {field} isn't needed\n")
    for file, line, column, covered, field in excuses if (file, covered, field) not in needed
]
print(f"{len(excuses)} names, of which {len(unneeded)} aren't needed")
assert min(len(unneeded), len(excuses) - len(unneeded)) > 1000

for options in [], ["--pointers"]:
    kept = [(at, text) for at, field, text in reports(*options) if (at[0], at[1], field) not in named]
    expected = "".join(text for _, text in sorted(kept + unneeded, key=lambda entry: entry[0]))
    printed = output("with", *options)
    for line, expected_line in zip(printed.splitlines(), expected.splitlines()):
        assert line == expected_line, f"{options}: expected {expected_line!r}, but got {line!r}"
    assert printed == expected
    assert output("with", "--requirements", *options) == output("without", "--requirements", *options)
