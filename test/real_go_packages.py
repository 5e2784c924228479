#!/usr/bin/env python3
"""Compares the sites and --requirements with what Go does, on random programs in three packages.

In each case a struct holds another by value, and any of their four fields may be empty at once. Their
methods call each other, recursively too. To search further by hand, pass a seed and a number of cases.
"""
from judge import Field, draws, judge

METHODS = 3


class Struct:
    def __init__(self, package, name, fields, rng, inner=None):
        self.package, self.name, self.rng, self.inner = package, name, rng, inner
        self.type, self.fields = f"{package}.{name}", [Field(each, rng) for each in fields]
        self.holder = inner and rng.choice(["In", inner.name])

    def literal(self, given, tag, inner=""):
        values = "".join(f"{field.name}: {field.filled}, " for field in given)
        return f"{self.type}{{{values}{inner}⟦Tag: {tag}⟧}}"

    def full(self):
        inner = f"{self.holder}: {self.inner.full()}, " if self.inner else ""
        return self.literal(self.fields, "&trial.Tag{}", inner)

    def site(self, chance=0.4):
        """Returns a literal that has each field with this chance."""
        words, inner = f"{self.name} is built without ", ""
        if self.inner and self.rng.random() < chance:
            inner = f"{self.holder}: {self.rng.choice([self.inner.site(), f'*{self.inner.type}New()'])}, "
        elif self.inner:
            inner = f'⟦{self.holder}: {self.inner.type}{{Tag: trial.Site("{words}{self.holder}.")}}, ⟧'
        given = [field for field in self.fields if self.rng.random() < chance]
        return self.literal(given, f'trial.Site("{words}")', inner)

    def declared(self, x):
        """Returns a statement that points x at a new value."""
        zero = unmarked(self.site(0))
        return self.rng.choice([
            f"{x} := &{self.site()}",
            f"{x} := {self.type}New()",
            self.rng.choice([
                f"{x} := func() *{self.type} {{ return &{self.site()} }}()",
                f"{x}0 := func() ({self.type}, bool) {{ return {self.site()}, true }}; {x}1, _ := {x}0(); {x} := &{x}1",
                f"{x}0 := {self.type}New; {x} := {x}0()",
                f"{x} := interface{{ New() *{self.type} }}({self.rng.choice(['', '&'])}{self.type}Maker{{}}).New()",
                f"{x}0 := struct{{ {self.type}Maker }}{{}}.New; {x} := {x}0()",
            ]),
            f"{x} := new({self.type})⟦; *{x} = {zero}⟧",
            f"var {x}0 {self.type}⟦ = {zero}⟧; {x} := &{x}0",
            f"{x} := &{self.site()}; {x}.{self.holder} = *{self.inner.type}New()",
        ])

    def receiver(self, words, given):
        inner = f"{self.holder}: {self.inner.receiver(f'{words}{self.holder}.', given)}, " if self.inner else ""
        return unmarked(self.literal([self.fields[at] for at in given], f'trial.Receiver("{words}")', inner))

    def block(self, names, depth, method):
        return "\n".join(self.statement(names, depth, method) for _ in range(self.rng.randint(1, 3)))

    def statement(self, names, depth, method):
        """`method` is the one that's being written, which may only call later ones for certain."""
        rng = self.rng
        x, y, callee = rng.choice(names), rng.choice(names), rng.randrange(METHODS)
        field, other = rng.sample(self.fields, 2)
        call = rng.choice([
            f"{x}.M{callee}()",
            f"interface{{ M{callee}() }}({x}).M{callee}()",
            f"{self.type}With({x}, func(c *{self.type}) {{ c.M{callee}() }})",
            f"{{ m := (*{self.type}).M{callee}; if trial.Flip() {{ m = func(*{self.type}) {{}} }}; m({x}) }}",
        ])
        choices = 2 * [field.use(x), field.fill(x)] + [
            field.read(x),
            f"if {field.test(x, '!=')} {{ {field.use(x)} }}",
            f"if {field.test(x, '==')} {{ {rng.choice([field.fill(x), field.use(x)])} }}",
            f"if {other.test(x, rng.choice(['==', '!=']))} {{ {field.use(x)} }}",
            f"*{x} = {rng.choice([f'*{y}', self.full()])}",
            "if trial.Flip() { return }",
        ] + 3 * [call if callee > method else f"if trial.Flip() {{ {call} }}"]
        if self.inner:
            held = [f"(&{name}.{self.holder})" for name in names]
            choices += [f"{x} = {y}"] + [self.inner.statement(held, 0, -1) for _ in range(6)]
        if depth > 0:
            first, second = (self.block(names, depth - 1, method) for _ in range(2))
            choices += 2 * [f"if trial.Flip() {{\n{first}\n}} else {{\n{second}\n}}"]
            choices.append(f"for trial.Flip() {{\n{first}\n}}")
        return rng.choice(choices)

    def source(self):
        fields = "".join(f"{field.name} {field.type}; " for field in self.fields)
        if self.inner:
            fields += f"{'In ' if self.holder == 'In' else ''}{self.inner.type}; "
        lines = [
            f"type {self.name} struct{{ {fields}⟦Tag *trial.Tag⟧ }}",
            f"func {self.name}New() *{self.name} {{ return &{self.site()} }}",
            f"type {self.name}Maker struct{{}}; func ({self.name}Maker) New() *{self.name} {{ return &{self.site()} }}",
            f"func {self.name}With(a *{self.name}, work func(*{self.name})) {{ work(a) }}",
        ]
        for method in range(METHODS):
            receiver, start = self.rng.choice(3 * [("a *", "")] + [("v ", "a := &v; _ = a")])
            lines.append(f"func ({receiver}{self.name}) M{method}() {{ {start}\n{self.block(['a'], 1, method)}\n}}")
        return "\n".join(lines).replace(f"{self.package}.", "") + "\n"

    def trials(self):
        """Calls each method with each field empty, whether or not the one beside it is. It also calls
        the constructors, whose values would otherwise count as returned to code out of sight."""
        calls = [
            f"⟦trial.Try(func() {{ (&{self.receiver(f'{self.name}.M{method} requires ', given)}).M{method}() }})⟧\n"
            for method in range(METHODS)
            for given in [[], [0], [1]]
        ]
        return f"func init() {{\n{self.type}New()\n{self.type}Maker{{}}.New()\n{''.join(calls)}}}\n"


def unmarked(code):
    return code.replace("⟦", "").replace("⟧", "")


def main():
    rng, count = draws(500)
    parts = 'package parts\nimport "trial"\n'
    model = 'package model\nimport ("trial"; "cases/parts")\n'
    top = 'package main\nimport ("trial"; "cases/parts"; "cases/model")\nfunc main() {}\n'
    for n in range(count):
        inner = Struct("parts", f"Part{n}", "AB", rng)
        outer = Struct("model", f"Whole{n}", "CD", rng, inner)
        parts += inner.source()
        model += outer.source()
        body = [outer.declared("a"), outer.declared("b"), "_, _ = a, b"]
        body += [outer.block(["a", "b"], 1, -1) for _ in range(2)]
        top += "func run%d() {\n%s\n}\n" % (n, "\n".join(body))
        top += f"⟦func init() {{ trial.Try(run{n}) }}⟧\n{inner.trials()}{outer.trials()}"
    judge({"parts/parts.go": parts, "model/model.go": model, "main.go": top}, at_least=count // 2)


main()
