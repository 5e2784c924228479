#!/usr/bin/env python3
"""Compares the built program with what Go itself does, on random programs.

Each case builds structs, passes them around or wraps them, checks them, fills them in and uses them.
Its choices come from flip(), and the harness runs it on every sequence of flips. Every field that's
seen to crash has to be reported, and nothing else, with an operation that really crashed.

To search further by hand, pass a seed and a number of cases. If a reported line didn't crash, try a
larger maxFlips in judge.py first, since the way to it may need more.
"""
from judge import TYPES, WITH_POINTERS, Field, crashes_in, draws, misjudged, reports

HELPERS = 3

# Comparisons with a variable, by the field's type. The first holds just when the field is filled
# in. The others may go either way, so nothing but note() depends on them.
COMPARISONS = {
    "int": ["zero < {}.f", "{}.f == either()", "either() >= {}.f-1"],
    "Runner": ["{}.f != nobody", "{}.f == someone()", "*{0} != *{0}"],
    "*Cell": ["{}.f != nowhere", "{}.f == somewhere()", "*{0} != *{0}"],
}

# The cases call nothing out of sight, but by way of these.
HARNESS = """package main

import "trial"

type user interface{ Use() }
type idler interface{ Idle() }
type Store interface {
	user
	idler
	Fill()
}

var picked bool
var zero int
var nobody Runner
var nowhere *Cell

func flip() bool       { return trial.Flip() }
func note()            {}
func either() int      { return trial.FlipsUsed() % 4 }
func someone() Runner  { return []Runner{nil, Idle{}}[trial.FlipsUsed()%2] }
func somewhere() *Cell { return []*Cell{nil, {}}[trial.FlipsUsed()%2] }

// lacks picks at most one value in a run to be incomplete, so that no other's crash hides its own.
func lacks() bool {
	if picked || !flip() {
		return false
	}
	picked = true
	return true
}

func main() {
	for omission, run := range cases {
		trial.Try(func() { picked = false; trial.Catch(omission, run) })
	}
}
""" + TYPES


class Case:
    """One struct type and its functions. Only the site in old() leaves the field out."""

    def __init__(self, number, rng):
        self.number, self.rng = number, rng
        self.field = Field("f", rng, Field.OWN_KINDS)
        self.omission = f"t{number} is built without f"

    def block(self, names, depth, helper):
        count = self.rng.randint(1, 3)
        return "\n".join(self.statement(names, depth, helper) for _ in range(count))

    def comparison(self, x):
        """Returns a statement that compares x's field with a variable, and can't crash."""
        use, fill = self.field.plain_use(x), self.field.fill(x)
        is_filled, *others = (each.format(x) for each in COMPARISONS[self.field.type])
        idle = self.rng.choice(others)
        return self.rng.choice([
            f"if {idle} {{ note() }}",
            f"if {idle} && {is_filled} {{ note() }} else {{ note() }}",
            f"if {is_filled} {{ {use} }}",
            f"if !({is_filled}) {{ {fill} }}",
            f"{{ ok := {is_filled}; note(); if ok {{ {use} }} }}",
            f"if {x}.compared() {{ {use} }}",
            f"func() {{ if !{x}.compared() {{ return }}; {use} }}()",
            f"for i := 0; i < 2 && {is_filled}; i++ {{ {use} }}",
            f"for i := 0; ; i++ {{ if !({is_filled}) {{ break }}; {use}; if i > 1 {{ break }} }}",
        ])

    def asserted(self, x):
        """Returns an expression for the same value as x, which may go through interfaces."""
        t, i = f"*t{self.number}", f"i{self.number}"
        return self.rng.choice(4 * [x] + [f"any({x}).({t})", f"{i}({x}).({t})", f"any({x}).({i}).({t})"])

    def assertion(self, x, first, second):
        """Returns a statement that runs just one of two blocks, by x's type."""
        t, i = f"*t{self.number}", f"i{self.number}"
        right = self.rng.choice([t, i, "interface{ ready() bool }", "any"])
        wrong = self.rng.choice([t[1:], "Runner", "*Idle", "interface{ ready() int }"])
        asked = self.rng.choice([right, wrong])
        arms = [f"case {right}:\n{x} = any(v).({t})\n{first}", f"case {wrong}, nil:\n{second}"]
        self.rng.shuffle(arms)
        return self.rng.choice([
            f"if _, ok := any({x}).({asked}); ok {{\n{first}\n}} else {{\n{second}\n}}",
            f"switch any({x}).(type) {{\ncase {asked}:\n{first}\ndefault:\n{second}\n}}",
            f"switch v := any({x}).(type) {{\n{arms[0]}\n{arms[1]}\n}}",
        ])

    def statement(self, names, depth, helper):
        """`helper` is the one that's being written, which may only call later ones for certain."""
        rng, n = self.rng, self.number
        x, y = rng.choice(names), rng.choice(names)
        use, fill = self.field.plain_use(self.asserted(x)), self.field.fill(self.asserted(x))
        callee = rng.randrange(HELPERS)
        call = rng.choice([
            f"{x}.h{callee}({y})",
            f"i{n}({x}).h{callee}({y})",
            f"any({x}).(i{n}).h{callee}({self.asserted(y)})",
            f"{{ m := {x}.h{callee}; m({y}) }}",
            f"{x} = {y}.h{callee}({x})",
        ])
        choices = [
            use,
            fill,
            fill,
            self.field.read(x),
            f"{x} = {y}",
            f"{{ v := *{y}; {x} = &v }}",
            f"{x}.fillCopy()",
            f"{{ v := any(*{y}).(t{n}); {x} = &v }}",
            f"{x}.f, _ = any({y}.f).({self.field.type})",
            f"if {self.field.test(x, '!=')} {{ {use} }}",
            f"if {self.field.test(x, '==')} {{ {fill} }}",
            f"if {x}.ready() {{ {use} }}",
            "if flip() { return a }",
        ] + 3 * [call if callee > helper else f"if flip() {{ {call} }}"]
        if self.field.type in COMPARISONS:
            choices += [self.comparison(x) for _ in range(4)]
        if depth > 0:
            first, second = (self.block(names, depth - 1, helper) for _ in range(2))
            choices += [
                f"if flip() {{\n{first}\n}}",
                f"if flip() {{\n{first}\n}} else {{\n{second}\n}}",
                f"for flip() {{\n{first}\nif flip() {{ break }}\n{second}\n}}",
                f"switch {{\ncase flip():\n{first}\nfallthrough\ncase flip():\n{second}\n}}",
                f"{{ c := {x}; func() *t{n} {{ a := c; _ = a\n{self.block(['a'], 0, helper)}\nreturn a }}() }}",
                self.assertion(x, first, second),
            ]
        return rng.choice(choices)

    def source(self):
        n = self.number
        t = f"*t{n}"
        methods = "; ".join(f"h{h}({t}) {t}" for h in range(HELPERS))
        parts = [
            f"type t{n} struct{{ f {self.field.type} }}",
            f"type i{n} interface{{ {methods} }}",
            f"func (a t{n}) ready() bool {{ return {self.field.test('a', '!=')} }}",
            f"func (a t{n}) fillCopy() {{ {self.field.fill('a')} }}",
            f"func old{n}() {t} {{\nif lacks() {{ return &t{n}{{}} }}\nreturn &t{n}{{f: {self.field.filled}}}\n}}",
        ]
        if self.field.type in COMPARISONS:
            parts.append(f"func (a {t}) compared() bool {{ return {COMPARISONS[self.field.type][0].format('a')} }}")
        for h in range(HELPERS):
            body = self.block(["a", "b"], 1, h)
            parts.append(f"func (a {t}) h{h}(b {t}) {t} {{\n{body}\nreturn b\n}}")
        second = self.rng.choice([f"old{n}()", "a", f"&t{n}{{f: {self.field.filled}}}"])
        body = self.block(["a", "b"], 2, -1)
        parts.append(f"func run{n}() {t} {{\na := old{n}()\nb := {second}\n_ = b\n{body}\nreturn a\n}}")
        return "\n".join(parts) + "\n"


class WrappedCase:
    """A value inside wrappers, each of which embeds a Store that holds the one before. The site of
    one of them leaves out the value's field, a wrapper's Store or a wrapper's own map."""

    def __init__(self, number, rng):
        self.number, self.rng = number, rng
        self.field = Field("f", rng, Field.OWN_KINDS)
        self.layers = rng.randint(1, 3)
        self.lacking = rng.choice(["f", "f", "Store", "Own"])
        self.lacking_layer = 0 if self.lacking == "f" else rng.randint(1, self.layers)
        self.has_setter = rng.random() < 0.5
        self.declarations, self.types = [], []

    def core(self):
        """Declares the innermost struct, and returns an expression that builds it."""
        t, star = f"t{self.number}", self.rng.choice(["*", "*", ""])
        fill = self.field.fill("a") if self.has_setter and star else ""
        self.types.append(star + t)
        self.declarations += [
            f"type {t} struct{{ f {self.field.type} }}",
            f"func (a {star}{t}) Use() {{ {self.field.plain_use('a')} }}",
            f"func (a {star}{t}) Fill() {{ {fill} }}",
            f"func (a {star}{t}) Idle() {{}}",
        ]
        if self.lacking == "f":
            self.omission = f"{t} is built without f"
        return star.replace("*", "&") + t + ("{}" if self.lacking == "f" else f"{{{self.field.filled}}}")

    def wrapper(self, layer):
        """The same for a wrapper, whose Store may be in a struct that it embeds, and so on."""
        rng, lacking = self.rng, self.lacking if layer == self.lacking_layer else None
        embedded, value = "Store", f"v{layer - 1}"
        for depth in reversed(range(rng.randint(1, 3))):
            name, star = f"{rng.choice('Ww')}{self.number}_{layer}_{depth}", rng.choice(["*", ""])
            given = {embedded.lstrip("*"): value, "Own": "map[int]int{}"}
            if lacking == embedded or lacking == "Own" and depth == 0:
                self.omission = f"{name} is built without {lacking}"
                del given[lacking]
            self.declarations.append(f"type {name} struct{{ {embedded}; Own map[int]int }}")
            for method in ["Use", "Fill"]:
                if rng.random() < 0.1:
                    body = rng.choice(["", f"a.Store.{method}()"])
                    self.declarations.append(f"func (a {star}{name}) {method}() {{ {body} }}")
            fields = ", ".join(f"{field}: {each}" for field, each in given.items())
            embedded, value = star + name, f"{star.replace('*', '&')}{name}{{{fields}}}"
        self.types.append(embedded)
        return value

    def call(self, layer, method):
        x = f"v{layer}"
        through = self.rng.choice([
            x,
            f"Store({x})",
            f"interface{{ {method}() }}({x})",
            f"any({x}).(Store)",
            f"idler({x}).(interface{{ {method}() }})",
            f"wrap{self.number}({x})",
        ])
        return self.rng.choice(3 * [f"{through}.{method}()"] + [
            f"func(s Store) {{ s.{method}() }}({x})",
            f"func() {{ defer {through}.{method}() }}()",
            f"{{ m := {through}.{method}; m() }}",
            f"Store.{method}({x})",
            f"({self.types[layer]}).{method}({x})",
        ])

    def statement(self):
        rng = self.rng
        layer, outer = rng.randint(0, self.layers), rng.randint(1, self.layers)
        choices = [self.call(layer, method) for method in ["Use", "Use", "Fill", "Idle"]]
        choices.append(f"v{outer}.Own[0] = 1")
        if self.lacking == "Store":
            choices.append(f"v{outer}.Store = v0")
        elif self.lacking == "Own":
            choices.append(f"go idler(v{layer}).Idle()")
        elif not self.has_setter:
            # Out of sight, a value is only followed for a field that nothing fills in.
            choices += [f"go idler(v{layer}).Idle()", f"_ = []idler{{v{layer}}}"]
        return rng.choice(["%s", "%s", "if flip() { %s }"]) % rng.choice(choices)

    def source(self):
        n = self.number
        values = [self.core()] + [self.wrapper(layer + 1) for layer in range(self.layers)]
        return "\n".join([
            *self.declarations,
            f"func wrap{n}(s Store) Store {{ return &struct{{ Store }}{{s}} }}",
            f"func run{n}() {{",
            *(f"v{layer} := {value}; _ = v{layer}" for layer, value in enumerate(values)),
            *(self.statement() for _ in range(self.rng.randint(1, 4))),
            "}\n",
        ])


def main():
    rng, count = draws(2000)
    sources, omissions = {}, {}
    for kind, numbers in (Case, range(count)), (WrappedCase, range(count, count + count // 4)):
        for number in numbers:
            case = kind(number, rng)
            source = case.source()
            sources[case.omission] = source
            omissions.setdefault(kind, []).append(case.omission)
    runs = ", ".join(f'"{omission}": func() {{ run{number}() }}' for number, omission in enumerate(sources))
    cases = f"package main\n{''.join(sources.values())}var cases = map[string]func(){{{runs}}}\n"

    crashes = crashes_in({"main.go": HARNESS, "cases.go": cases})
    listed = reports(False, *["--pointers"] * WITH_POINTERS)
    wrong = misjudged(crashes, [(heading.split(": ")[1], at) for heading, at in listed])
    for omission in wrong[:3]:
        print(sources.get(omission))
    assert not wrong, f"{len(wrong)} were judged wrongly"
    for kind, drawn in omissions.items():
        crashing = sum(each in crashes for each in drawn)
        print(f"{kind.__name__}: {crashing} of {len(drawn)} crash")
        assert 0.1 < crashing / len(drawn) < 0.9


main()
