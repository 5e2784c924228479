#!/usr/bin/env python3
"""Compares the built program with what Go does, where a new value is stored in a holder.

The holder is passed down through some functions, the last of which stores the value. Each of them goes
on to use it, check it or fill it in, and the site has to be reported just if that can crash. In half of
the cases, they also do that through other pointers to the holder. To search further by hand, pass a seed and a number of cases.
"""
from judge import Field, draws, judge

# In each piece of Go, t# is the value's struct, h# is its holder's, and # stands for the case's number.
# A holder has these fields, is built with a value $, and keeps it in this place, which has this type.
HOLDERS = [
    ("c *t#", "c: &$", "m.c", "*t#"),
    ("c t#", "c: $", "m.c", "t#"),
    ("c i#", "c: &$", "m.c", "i#"),
    ("*t#", "t#: &$", "m.t#", "*t#"),
    ("in *w#", "in: &w#{&$}", "m.in.c", "*t#"),
    ("in w#", "in: w#{&$}", "m.in.c", "*t#"),
    ("*w#", "w#: &w#{&$}", "m.c", "*t#"),
]

# A function's heading, and a call of it. @ stands for its name.
CALLS = [
    ("func (m *h#) @()", "m.@()"),
    ("func (m *h#) @()", "{ f := m.@; f() }"),
    ("func (m *h#) @()", "(*h#).@(m)"),
    ("func (m *h#) @()", "func() { m.@() }()"),
    ("func (m *h#) @()", "func() { defer m.@() }()"),
    ("func @(_ int, m *h#)", "@(1, m)"),
    ("func @(boxed any)", "@(m)"),
    ("func @(given struct{ m *h# })", "@(struct{ m *h# }{m})"),
]

# Ways to keep another pointer to the holder, and to run a statement $ on it, as m.
ALIASES = [
    ("kept# = m", "{ m := kept#; $ }"),
    ("kept# = m", "if m := kept#; m != nil { $ }"),
    ("m.keep()", "{ m := kept#; $ }"),
    ("keepAny#(m)", "{ m := keptAny#.(*h#); $ }"),
    ("all# = []*h#{m}", "for _, m := range all# { $ }"),
    ("m.link()", "{ m := m.back.m; $ }"),
    ("m.back = newBack#(m)", "{ m := m.back.m; $ }"),
]
KEEPERS = """var kept# *h#; var keptAny# any; var all# []*h#; type back# struct{ m *h# }
func (m *h#) keep() { kept# = m }; func keepAny#(v any) { keptAny# = v }
func (m *h#) link() { m.back = &back#{m} }; func newBack#(m *h#) *back# { return &back#{m} }"""

# Declarations that put a statement $ somewhere else, and ways to run it there.
DETOURS = [
    ("func @(m *h#) { $ }", "@(m)"),
    ("func @(m *h#, n int) { if n > 0 { @(m, n-1) } else { $ } }", "@(m, 2)"),
    ("var @ = func(m *h#) { $ }", "@(m)"),
    ("type @ struct{}; func (@) do@(m *h#) { $ }; var any@ interface{ do@(*h#) } = @{}", "any@.do@(m)"),
    ("func @() { m := kept#; $ }", "@()"),
    ("func @() { m := kept#; $ }", "trial.Call(@)"),
    ("func @(done chan bool) { m := kept#; $; close(done) }", "{ done := make(chan bool); go @(done); <-done }"),
]


class Case:
    def __init__(self, rng):
        self.rng, self.field = rng, Field("f", rng)
        self.fields, self.start, self.place, self.type = rng.choice(HOLDERS)
        self.full = f"t#{{f: {self.field.filled}⟦, Tag: &trial.Tag{{}}⟧}}"
        self.address = "" if self.type == "t#" else "&"
        self.declarations = {KEEPERS: None}
        self.keep, self.alias = rng.choice(ALIASES) if rng.random() < 0.5 else ("", None)

    def declared(self, declaration, use):
        self.declarations[declaration] = None
        return use

    def store(self):
        place, new = self.place, 't#{⟦Tag: trial.Site("t# is built without ")⟧}'
        value = self.address + new
        choices = [
            (f"{place} = {value}", ""),
            (f"{{ c := {value}; {place} = c }}", ""),
            (f"{{ same := m; same{place[1:]} = {value} }}", ""),
            (f"m.on, {place} = true, {value}", ""),
            (f"func() {{ {place} = {value} }}()", ""),
            (f"{place} = new#()", f"func new#() {self.type} {{ return {value} }}"),
            (f"m.set({value})", f"func (m *h#) set(c {self.type}) {{ {place} = c }}"),
            (f"put#(&{place})", f"func put#(to *{self.type}) {{ *to = {value} }}"),
        ]
        if self.type == "*t#":
            choices += [(f"*{place} = {new}", ""), (f"{place}.wipe()", f"func (c *t#) wipe() {{ *c = {new} }}")]
        statement, declaration = self.rng.choice(choices)
        return self.declared(declaration, statement)

    def aliased_fill(self):
        """Returns a statement that fills the field in, or replaces the value, through another pointer."""
        rng, place = self.rng, self.place
        choices = [f"{place}.Fill()", f"{place} = {self.address}{self.full}"]
        if self.type != "i#":
            choices += [self.field.fill(place), f"{{ p := &{place}.f; *p = {self.field.filled} }}"]
        if self.type == "*t#":
            choices.append(f"*{place} = {self.full}")
        fill = rng.choice(choices)
        detour, call = (each.replace("@", f"detour#_{len(self.declarations)}") for each in rng.choice(DETOURS))
        is_global = "kept#" in detour
        if rng.random() < 0.3 or is_global and "kept#" not in self.alias:
            return self.alias.replace("$", fill)
        return self.declared(detour.replace("$", fill if is_global else self.alias.replace("$", fill)), call)

    def step(self):
        if self.alias and self.rng.random() < 0.3:
            return self.aliased_fill()
        rng, place = self.rng, self.place
        choices = 3 * [f"{place}.Use()"] + [
            f"{place}.Fill()",
            f"{place} = {self.address}{self.full}",
            f"{{ other := &{self.full}; other.Fill() }}",
            "spare#()",
            "m.lock.Lock(); m.lock.Unlock()",
        ]

        # A fill through another pointer counts even if a path gets round it, so Go can't judge that.
        choices += [] if self.alias else ["if trial.Flip() { return }"]

        # A call of a function value that isn't known may run any other case's, which may fill the field in.
        choices += [] if self.field.type == "func()" else [f"{place}.Checked()"]
        if self.type != "i#":
            choices += [self.field.use(place), self.field.read(place), self.field.fill(place)]
        statement = rng.choice(choices)
        if "return" not in statement and rng.random() < 0.3:
            name = f"step{len(self.declarations)}"
            statement = self.declared(f"func (m *h#) {name}() {{ {statement} }}", f"m.{name}()")
        return rng.choice(["%s", "%s", "if trial.Flip() { %s }"]) % statement

    def body(self, middle):
        before, after = ([self.step() for _ in range(self.rng.randint(0, most))] for most in [1, 2])
        return "\n".join([*before, middle, *after])

    def source(self, number):
        middle = self.store()
        for level in range(self.rng.randint(1, 3)):
            heading, call = (each.replace("@", f"level#_{level}") for each in self.rng.choice(CALLS))
            start = "m := given.m" if "given" in heading else "m := boxed.(*h#)" if "boxed" in heading else ""
            middle = self.declared(f"{heading} {{ {start}\n{self.body(middle)}\n}}", call)
        body = self.body(middle)
        return "\n".join([
            f"type t# struct{{ f {self.field.type}⟦; Tag *trial.Tag⟧ }}",
            f"type h# struct{{ {self.fields}; on bool; back *back#; lock sync.Mutex }}",
            "type w# struct{ c *t# }; type i# interface{ Use(); Fill(); Checked() }",
            f"func (a *t#) Use() {{ {self.field.use('a')} }}",
            f"func (a *t#) Fill() {{ {self.field.fill('a')} }}",
            f"func (a *t#) Checked() {{ if {self.field.test('a', '!=')} {{ a.Use() }} }}",
            f"func spare#() {{ other := &{self.full}; other.Fill() }}",
            *self.declarations,
            f"func run#() {{\nm := &h#{{{self.start.replace('$', self.full)}}}\n{self.keep}\n{body}\n}}",
            "⟦func init() { trial.Try(run#) }⟧\n",
        ]).replace("#", str(number))


def main():
    rng, count = draws(1500)
    top = 'package main\nimport ("sync"; "trial")\nfunc main() {}\n'
    cases = "".join(Case(rng).source(number) for number in range(count))
    judge({"main.go": top + cases}, at_least=count // 4, has_requirements=False)


main()
