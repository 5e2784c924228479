#!/usr/bin/env python3
"""Compares the built program with what Go does, where a value or a closure goes out of sight.

Whoever is handed the value calls its method, so every report has to be a real crash. Every crash has to
be reported too, except as README.md says: after the value has gone out of sight, if some code fills in
its field. To search further by hand, pass a seed and a number of cases.
"""
from judge import Field, draws, judge

# Ways to run a statement out of sight, and to send p there.
CLOSURES = [
    "trial.Call(func() { %s })",
    "sort.Search(1, func(int) bool { %s; return true })",
    "[]func(){func() { %s }}[0]()",
    "{ all := map[int]func(){}; all[0] = func() { %s }; all[0]() }",
    "trial.Call(func() { func() { %s }() })",
]
ESCAPES = [
    "trial.Register(p)",
    "trial.Register(struct{ trial.Runner }{p})",
    "trial.Call(p.Run)",
    "append([]trial.Runner{}, p)[0].Run()",
    "map[int]trial.Runner{0: p}[0].Run()",
    "{ queue := make(chan trial.Runner, 1); queue <- p; (<-queue).Run() }",
] + 3 * ["trial.Keep(p)", "kept = p"]


def case(n, rng):
    t, field = f"t{n}", Field("f", rng)
    tag = f'Tag: trial.Site("{t} is built without ")'
    full = f"{t}{{f: {field.filled}⟦, Tag: &trial.Tag{{}}⟧}}"
    fill = rng.choice([field.fill("x"), field.fill("p"), f"x = {full}", f"*p = {full}", "p.fill()"] + 4 * [None])

    # Replacing another variable of the type mustn't count as filling in this one.
    change = fill or f"other = {full}"
    excuse = "x.Tag.IsExcused = true; " if fill else ""

    def escaping(statement):
        return f"⟦{excuse}trial.IsOutOfSight = true; ⟧{statement}⟦; trial.IsOutOfSight = false⟧"

    def hidden(statement):
        return escaping(rng.choice(CLOSURES) % statement)

    def statement():
        return rng.choice(["%s", "if trial.Flip() { %s }"]) % rng.choice([
            field.use("x"),
            "p.Run()",
            escaping(rng.choice(ESCAPES)),
            hidden(field.use(rng.choice("xp"))),
            hidden(field.read("x")),
            hidden(f"if {field.test('p', '!=')} {{ p.Run() }}"),
        ])

    body = [statement() for _ in range(rng.randint(1, 3))]
    body.insert(rng.randint(0, len(body)), rng.choice(2 * [hidden(change)] + [f"func() {{ {change} }}()"]))
    start = rng.choice([
        f"var x {t}⟦ = {t}{{{tag}}}⟧",
        f"x := {t}{{⟦{tag}⟧}}",
        f"x := new{n}()",
    ])
    return "\n".join([
        f"type {t} struct{{ f {field.type}⟦; Tag *trial.Tag⟧ }}",
        f"func new{n}() {t} {{ return {t}{{⟦{tag}⟧}} }}" if "new" in start else "",
        f"func (a *{t}) Run() {{ {field.use('a')} }}",
        f"func (a *{t}) fill() {{ {field.fill('a')} }}" if fill == "p.fill()" else "",
        f"func run{n}() {{\n{start}\np, other := &x, {full}\n_, _ = p, other",
        *body,
        "}",
        f'⟦func init() {{ trial.Try(run{n}); (&{t}{{Tag: trial.Receiver("{t}.Run requires ")}}).Run() }}⟧\n',
    ])


def main():
    rng, count = draws(1000)
    top = 'package main\nimport ("sort"; "trial")\nvar kept any\nfunc main() {}\n'
    judge({"main.go": top + "".join(case(n, rng) for n in range(count))}, at_least=count // 4)


main()
