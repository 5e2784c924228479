#!/usr/bin/env python3
"""Compares the built program with what Go does, on the many ways that Go has to say one thing.

Each case is a method that's called with its field empty. The site has to be reported, and the field
required, just if it can crash.
"""
import itertools

from judge import Field, judge

MAP = Field.KINDS[0][0]
WRITE = "a.f[0] = 1"


# Each family yields the field's type, some declarations, and the method's body. The struct is t#, and
# # stands for the case's number.
def names():
    """What code that's in sight does is up to its body, whatever it's called and however it's reached."""
    def calls(name, signature, body, argument):
        method = f"type o# struct{{}}; func (o#) {name}{signature} {{ {body} }}"
        yield method, f"o#{{}}.{name}({argument})"
        yield method, f"interface{{ {name}{signature} }}(o#{{}}).{name}({argument})"
        yield method, f"interface{{ {name}{signature} }}.{name}(o#{{}}, {argument})"
        yield "", f"struct{{ {name} func{signature} }}{{func{signature} {{ {body} }}}}.{name}({argument})"

    arguments = [("", ""), ("int", "1"), ("string", '"a"'), ("error", "io.EOF")]
    for name, (parameter, argument) in itertools.product(["Exit", "Fatal", "Panicf", "FailNow"], arguments):
        for declarations, call in calls(name, f"({parameter})", "", argument):
            yield MAP, declarations, f"{call}; {WRITE}"

    errors = ["nil", 'errors.New("a")', 'fmt.Errorf("%w", error(nil))', "io.EOF"]
    for name, (parameter, argument), error in itertools.product(["LastError", "New", "Wrap", "Errorf"], arguments, errors):
        for declarations, call in calls(name, f"({parameter}) error", f"return {error}", argument):
            yield MAP, declarations, f"if ({call}) == nil {{ {WRITE} }}"

    errors += ['os.NewSyscallError("a", nil)', 'os.NewSyscallError("a", io.EOF)', "csv.NewWriter(nil).Error()"]
    for error in errors:
        yield MAP, "", f"if error({error}) == nil {{ {WRITE} }}"
        yield MAP, f"var last# error = {error}", f"if last# == nil {{ {WRITE} }}"
        yield MAP, f"var ErrA# error = {error}", f"ErrA# = nil; if ErrA# == nil {{ {WRITE} }}"
    yield MAP, "var ErrA# error", f"if ErrA# == nil {{ {WRITE} }}"


def arithmetic():
    """A divisor is to blame if the field makes it zero, and a test of that divisor is a check."""
    operators = ["*", "/", "%", "<<", ">>", "&", "&^", "+", "|", "^", "-"]
    integers = [f"($ {operator} {other})" for operator in operators for other in ["3", "k"]]
    integers += [f"({other} {operator} $)" for operator in ["*", "&", "<<", ">>", "&^", "+"] for other in ["3", "k"]]
    integers += ["(-$)", "(^$)", "min($, 8)", "min($, len(os.Args))", "min($, -1)", "max($, 1)", "int(uint8($))"]
    floats = [("float64", each) for each in ["int(a.f)", "int(a.f * float64(k))", "int(a.f / 100)", "int(a.f + 1)"]]
    units = ["Hours", "Minutes", "Seconds", "Milliseconds", "Microseconds", "Nanoseconds", "Abs"]
    durations = [("time.Duration", f"int(a.f.{unit}())") for unit in units]
    divisors = [("int", each.replace("$", "a.f")) for each in integers] + floats + durations
    divisors += [("int", outer.replace("$", "(a.f * k)")) for outer in integers]
    k = "k := len(os.Args); _ = k"
    for field_type, divisor in divisors:
        yield field_type, "", f"{k}; _ = 7 / {divisor}"
        yield field_type, "", f"{k}; if d := {divisor}; d != 0 {{ _ = 7 % d }}"
    for operator in operators:
        yield "int", "", f"{k}; a.f {operator}= k; _ = 7 / a.f"
    for field_type, divisor in durations:
        yield field_type, "", f"if {divisor} > 0 {{ _ = time.Hour / a.f }}"
    yield "float64", "", "_ = 7 / a.f"


def generics():
    """It makes no difference whether the operation, the check or the field has a type parameter's type."""
    constraints = ["{}", "~{}", "interface{{ ~{}; any }}", "interface{{ limit#; ~{} }}"]
    for kind, filled, need, harmless, empty in Field.KINDS[:3]:
        bodies = [need, harmless, f"if {{0}} != {empty} {{{{ {need} }}}}", f"if {{0}} == {empty} {{{{ {need} }}}}"]
        if kind == MAP:
            bodies += [f"{head} {{{{ {need} }}}}" for head in ["if len({0}) > 0", "if len({0}) < 1", "for range {0}"]]
        for body in (each.replace("{}", "{0}") for each in bodies):
            for constraint in [each.format(kind) for each in constraints] + ["~int8 | ~int"] * (kind == "int"):
                limit = f"type limit# interface{{ ~string | ~{kind} }}; "
                box = limit + f"type box#[T {constraint}] struct{{ v T }}"
                yield kind, limit + f"func use#[T {constraint}](v T) {{ {body.format('v')} }}", "use#(a.f)"
                yield f"box#[{kind}]", box + f"; func use#[T {constraint}](b *box#[T]) {{ {body.format('b.v')} }}", "use#(&a.f)"
            yield f"box#[{kind}]", "type box#[T any] struct{ v T }", body.format("a.f.v")
            yield f"box#[struct{{ w {kind} }}]", "type box#[T any] struct{ v T }", body.format("a.f.v.w")
    yield "float64", "func use#[T ~int | ~float64](v T) { _ = 7 / v }", "use#(a.f)"
    yield "int", "func use#[T ~int | ~float64](v T) { _ = 7 / int(v) }", "use#(a.f)"
    for kind in ["time.Duration", "fmt.Stringer"]:
        use = "func use#[T fmt.Stringer](v T) { _ = fmt.Stringer(v).String() }"
        yield kind, use + "; func unused#(a *t#) { _ = 7 / any(a.f).(time.Duration) }", "use#(a.f)"


def conversions():
    """A converted pointer leads to the same field, and a converted struct has a copy of it."""
    for kind, filled, need, _, _ in Field.KINDS:
        fields = f"struct{{ f {kind}⟦; Tag *trial.Tag⟧ }}"
        others = [f"type u# {fields}", "type u# t#", f"type u# = {fields}", "type u# " + fields.replace("⟦", ' `a:"b"`⟦')]
        there = ["b := (*u#)(a)", "v := u#(*a); b := &v"]
        back = ["c := (*t#)(b)", "w := t#(*b); c := &w"]
        routes = list(itertools.product(others, there, back))
        routes.append((others[2], "var v u# = *a; b := &v", "var w t# = *b; c := &w"))
        for v, w in ["vw", "wv"]:
            routes.append(("", f"var v, w {fields}; {v} = *a; b := &{v}", f"{w} = *b; c := &{w}"))
            routes.append(("", f"var v, w struct{{ p *{fields} }}; {v}.p = (*{fields})(a); b := {v}.p", f"{w} = {v}; c := {w}.p"))
        for (other, first, second), fill, use in itertools.product(routes, ["", "a", "b"], "abc"):
            filling = fill and f"{fill}.f = {filled}; "
            yield kind, other, f"{first}; {filling}{second}; _, _ = b, c; {need.format(use + '.f')}"


def unwritten_calls():
    """A call counts the same if it's Go that makes it."""
    for kind, filled, need, _, empty in Field.KINDS:
        use, fill = need.format("a.f"), f"a.f = {filled}"
        for inside, after in itertools.product([use, fill, ""], [use, ""]):
            for call in ["func() { $ }()", "func() { defer func() { $ }() }()", "new(sync.Once).Do(func() { $ })"]:
                yield kind, "", f"{call.replace('$', inside)}; {after}"
        item = "if trial.Flip() && !yield(1) { return }"
        iterators = [item, f"if a.f != {empty} {{ {item} }}", f"for trial.Flip() {{ {item} }}"]
        iterators += [each for step in [use, fill] for each in [f"{step}; {item}", f"{item}; {step}"]]
        for iterator, body, after in itertools.product(iterators, [use, fill, "", "break"], [use, ""]):
            declarations = f"func all#(a *t#) func(func(int) bool) {{ return func(yield func(int) bool) {{ {iterator} }} }}"
            yield kind, declarations, f"for range all#(a) {{ {body} }}; {after}"
        yield kind, "", f"for range func(yield func(int) bool) {{ for yield(1) {{}} }} {{ break }}; {use}"
        yield kind, "", f"for b := range func(yield func(*t#) bool) {{ yield(a) }} {{ b.f = {filled} }}; {use}"
    yield "func()", "", "new(sync.Once).Do(a.f)"
    yield "func(func() bool)", "", "for range a.f {}"


def assignments():
    """Go finds all the places of an assignment, and all its values, before it assigns to any."""
    pairs = [("p", "q"), ("q", "p"), ("p.f", "q.f"), ("q.f", "p.f"), ("*p", "*q"), ("p.f[0]", "1"), ("*m", "q.f"), ("m", "&q.f")]
    start = "q := &t#{f: map[int]int{}}; p, m := a, &a.f; _, _, _ = p, q, m"
    for (first, second), use in itertools.product(itertools.permutations(pairs, 2), ["", "a", "p", "q"]):
        assignment = f"{first[0]}, {second[0]} = {first[1]}, {second[1]}"
        yield MAP, "", f"{start}; {assignment}; {use and use + '.f[0] = 1'}"


FAMILIES = [names, arithmetic, generics, conversions, unwritten_calls, assignments]

TOP = """package main
import ("encoding/csv"; "errors"; "fmt"; "io"; "os"; "sync"; "time"; "trial")
func main() {}
"""


def case(number, field_type, declarations, body):
    """It's all on one line, which is then that of the operation too."""
    field = "f" + ".v" * ("box" in field_type) + ".w" * ("struct" in field_type)
    return "; ".join(filter(None, [
        f"type t# struct{{ f {field_type}⟦; Tag *trial.Tag⟧ }}",
        declarations,
        f'func (a *t#) Run() {{ ⟦trial.Use(a.Tag, "{field}", func() {{ ⟧{body}⟦ }})⟧ }}',
        'func init() { ⟦trial.Try(func() { ⟧(&t#{⟦Tag: trial.Site("t# is built without ")⟧}).Run()⟦ })'
        '; trial.Try(func() { (&t#{Tag: trial.Receiver("t#.Run requires ")}).Run() })⟧ }\n',
    ])).replace("#", str(number))


cases = [each for family in FAMILIES for each in family()]
judge({"main.go": TOP + "".join(case(n, *each) for n, each in enumerate(cases))}, at_least=len(cases) // 4)
