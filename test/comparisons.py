#!/usr/bin/env python3
"""Compares --requirements with a slow model of the rule for comparisons, on random methods.

Real Go can't judge this rule, since it trusts code that may crash. The model runs a method with its
field empty, for every outcome of its comparisons and its other conditions. A use counts if it can
be reached whichever way the comparisons go. The methods have no loops. Each has either a flag in
its struct, or a local one and helpers, since the search doesn't know how two values go together.

To search further by hand, pass a seed and a number of methods. About one in 20,000 then gets a note
for having more than max_ways, in place of an answer.
"""
import itertools
import os
import random
import re
import subprocess
import sys

MAX_OF_EACH = 4  # comparisons, and other conditions
NOTE = r"reqfields: note: C.M(\d+) without n has too many paths to follow them all"


def every(count):
    return itertools.product([False, True], repeat=count)


class Method:
    """A tree of tuples, each of which begins with its kind."""

    def __init__(self, number, rng):
        self.number, self.rng = number, rng
        self.counts = {"compare": 0, "flip": 0, "use": 0}
        self.helpers, self.flag = [], rng.choice(["ok", "c.on"])
        body = self.block(2, 2, 4)
        last = self.numbered("use")
        self.body = body + [rng.choice([last, ("if", self.condition(1), [last], [])])]

    def numbered(self, kind):
        self.counts[kind] += 1
        return (kind, self.counts[kind] - 1)

    def condition(self, depth):
        kinds = 4 * ["compare"] + ["flip", "variable", "variable"] + depth * ["!", "&&", "||"]
        kinds += depth * (self.flag == "ok") * ["call"]
        kind = self.rng.choice(kinds)
        if kind in self.counts and self.counts[kind] < MAX_OF_EACH:
            return self.numbered(kind)
        if kind == "call":
            body = self.block(1, 1, 2, may_nest=False) + [("return", self.condition(0))]
            self.helpers.append(body)
            return ("call", len(self.helpers) - 1)
        if kind in ["!", "&&", "||"]:
            return (kind, *(self.condition(0) for _ in kind))
        return ("variable", self.flag)

    def block(self, depth, least, most, may_nest=True):
        return [self.statement(depth, may_nest) for _ in range(self.rng.randint(least, most))]

    def statement(self, depth, may_nest):
        kinds = ["use", "set", "set"] + (6 * ["if"] if depth else []) + (["fill", "return"] if depth < 2 else [])
        kind = self.rng.choice(kinds)
        constant = ("constant", self.rng.random() < 0.5)
        if kind == "if":
            test = self.condition(int(may_nest))
            return (kind, test, *(self.block(depth - 1, 0, most, may_nest) for most in [2, 1]))
        if kind == "set":
            value = constant if self.rng.random() < 0.4 else self.condition(int(may_nest))
            return (kind, self.flag, value)
        return self.numbered(kind) if kind == "use" else (kind, constant)

    def text(self, node):
        if isinstance(node, list):
            return "\n".join(map(self.text, node))
        kind, *parts = node
        form = {
            "compare": "x+{} < c.n", "flip": "flip({})", "variable": "{}", "constant": "{}",
            "!": "!({})", "&&": "({} && {})", "||": "({} || {})", "call": f"h{self.number}_{{}}(c, x)",
            "use": "_ = {} / c.n", "fill": "c.n = 1", "return": "return {}", "set": "{} = {}",
            "if": "if {} {{\n{}\n}} else {{\n{}\n}}",
        }[kind]
        return form.format(*(self.text(p) if isinstance(p, (list, tuple)) else str(p).lower() for p in parts))

    def source(self):
        heads = [f"h{self.number}_{at}(c *C, x int)" for at in range(len(self.helpers))]
        return "".join(
            f"func {head} bool {{\nvar ok bool\n_ = ok\n{self.text(body)}\nreturn false\n}}\n"
            for head, body in zip(heads + [f"(c *C) M{self.number}(x int)"], self.helpers + [self.body])
        )

    def uses_reached(self, outcomes, flips):
        """Returns the uses that the empty field gets to. The last flip is what c.on starts as."""
        fields, reached = {"c.n": False, "c.on": flips[-1]}, set()

        def holds(node, names):
            kind, first, *rest = node
            if kind in ["&&", "||"]:
                return holds(rest[0], names) if holds(first, names) == (kind == "&&") else kind == "||"
            return {
                "compare": lambda: outcomes[first],
                "flip": lambda: flips[first],
                "variable": lambda: {**names, **fields}.get(first, False),
                "constant": lambda: first,
                "!": lambda: not holds(first, names),
                "call": lambda: run(self.helpers[first], {}),
            }[kind]()

        def run(block, names):
            for kind, *parts in block:
                if kind == "use" and not fields["c.n"]:
                    reached.add(parts[0])
                elif kind == "fill":
                    fields["c.n"] = True
                elif kind == "set":
                    value = holds(parts[1], names)
                    (fields if parts[0] in fields else names)[parts[0]] = value
                elif kind == "return":
                    return holds(parts[0], names)
                elif kind == "if":
                    if (result := run(parts[1 if holds(parts[0], names) else 2], names)) is not None:
                        return result

        run(self.body, {})
        return reached

    def uses_that_count(self):
        return set.intersection(*(
            set.union(*(self.uses_reached(outcomes, flips) for flips in every(self.counts["flip"] + 1)))
            for outcomes in every(self.counts["compare"])
        ))

    def is_sure_to_require(self):
        """In `ok := x < c.n; if flip() { ok = !ok }; if ok { use }`, the flip has to suit the outcome.
        README.md says that such a use is trusted, so it needn't be listed."""
        return any(
            set.intersection(*(self.uses_reached(outcomes, flips) for outcomes in every(self.counts["compare"])))
            for flips in every(self.counts["flip"] + 1)
        )

    def allows(self, use, is_cut_short):
        return use in self.uses_that_count() if use is not None else is_cut_short or not self.is_sure_to_require()


def main():
    seed, count = map(int, sys.argv[1:]) if len(sys.argv) > 1 else (1, 2000)
    rng = random.Random(seed)
    methods = [Method(number, rng) for number in range(count)]
    with open("methods.go", "w") as file:
        file.write("package p\ntype C struct{ n int; on bool }\nvar flips []bool\n")
        file.write("func flip(at int) bool { return flips[at] }\n")
        file.writelines(method.source() for method in methods)

    checked = subprocess.run([os.environ["PROGRAM"], "--requirements"], capture_output=True, text=True)
    listed = {int(number): int(use) for number, use in re.findall(r"C.M(\d+) requires n, or (\d+)", checked.stdout)}
    notes = [re.fullmatch(NOTE, line) for line in checked.stderr.splitlines()]
    assert checked.returncode == 0 and all(notes) and len(notes) <= 5 + count // 5000, checked.stderr
    cut_short = {int(note[1]) for note in notes}
    wrong = [each for each in methods if not each.allows(listed.get(each.number), each.number in cut_short)]
    for each in sorted(wrong, key=lambda each: len(each.source()))[:3]:
        print(f"listed use {listed.get(each.number)}, expected {each.uses_that_count()}:\n{each.source()}")
    print(f"{len(listed)} of {count} methods require the field, and {len(wrong)} were judged wrongly")
    assert not wrong and count / 10 < len(listed) < count * 9 / 10


main()
