#!/usr/bin/env python3
"""Compares the built program with what Go does, on the many ways that Go has to say one thing.

Each case is a method that's called with its field empty. The site has to be reported, and the field
required, just if it can crash.
"""
import itertools

from judge import Field, judge, method_case, watched, write

MAP = Field.KINDS[0][0]
WRITE = "a.f[0] = 1"


# Each family yields the field's type, some declarations, and the method's body. The struct is t#, and
# # stands for the case's number.
def names():
    """What code that's in sight does is up to its body, whatever it's called and however it's reached."""
    def calls(name, signature, body, argument):
        method = f"type o# struct{{}}; func (o#) {name}{signature} {{ {body} }}"
        yield method, f"o#{{}}.{name}({argument})"
        yield method, f"interface{{ {name}{signature} }}(o#{{}}).{name}({argument})"
        yield method, f"interface{{ {name}{signature} }}.{name}(o#{{}}, {argument})"
        yield "", f"struct{{ {name} func{signature} }}{{func{signature} {{ {body} }}}}.{name}({argument})"

    arguments = [("", ""), ("int", "1"), ("string", '"a"'), ("error", "io.EOF")]
    for name, (parameter, argument) in itertools.product(["Exit", "Fatal", "Panicf", "FailNow"], arguments):
        for declarations, call in calls(name, f"({parameter})", "", argument):
            yield MAP, declarations, f"{call}; {WRITE}"

    errors = ["nil", 'errors.New("a")', 'fmt.Errorf("%w", error(nil))', "io.EOF"]
    for name, (parameter, argument), error in itertools.product(["LastError", "New", "Wrap", "Errorf"], arguments, errors):
        for declarations, call in calls(name, f"({parameter}) error", f"return {error}", argument):
            yield MAP, declarations, f"if ({call}) == nil {{ {WRITE} }}"

    errors += ['os.NewSyscallError("a", nil)', 'os.NewSyscallError("a", io.EOF)', "csv.NewWriter(nil).Error()"]
    for error in errors:
        yield MAP, "", f"if error({error}) == nil {{ {WRITE} }}"
        yield MAP, f"var last# error = {error}", f"if last# == nil {{ {WRITE} }}"
        yield MAP, f"var ErrA# error = {error}", f"ErrA# = nil; if ErrA# == nil {{ {WRITE} }}"
    yield MAP, "var ErrA# error", f"if ErrA# == nil {{ {WRITE} }}"


def arithmetic():
    """A divisor is to blame if the field makes it zero, and a test of that divisor is a check."""
    operators = ["*", "/", "%", "<<", ">>", "&", "&^", "+", "|", "^", "-"]
    integers = [f"($ {operator} {other})" for operator in operators for other in ["3", "k"]]
    integers += [f"({other} {operator} $)" for operator in ["*", "&", "<<", ">>", "&^", "+"] for other in ["3", "k"]]
    integers += ["(-$)", "(^$)", "min($, 8)", "min($, len(os.Args))", "min($, -1)", "max($, 1)", "int(uint8($))"]
    floats = [("float64", each) for each in ["int(a.f)", "int(a.f * float64(k))", "int(a.f / 100)", "int(a.f + 1)"]]
    units = ["Hours", "Minutes", "Seconds", "Milliseconds", "Microseconds", "Nanoseconds", "Abs"]
    durations = [("time.Duration", f"int(a.f.{unit}())") for unit in units]
    divisors = [("int", each.replace("$", "a.f")) for each in integers] + floats + durations
    divisors += [("int", outer.replace("$", "(a.f * k)")) for outer in integers]
    k = "k := len(os.Args); _ = k"
    for field_type, divisor in divisors:
        yield field_type, "", f"{k}; _ = 7 / {divisor}"
        yield field_type, "", f"{k}; if d := {divisor}; d != 0 {{ _ = 7 % d }}"
    for operator in operators:
        yield "int", "", f"{k}; a.f {operator}= k; _ = 7 / a.f"
    for field_type, divisor in durations:
        yield field_type, "", f"if {divisor} > 0 {{ _ = time.Hour / a.f }}"
    yield "float64", "", "_ = 7 / a.f"


def generics():
    """It makes no difference whether the operation, the check or the field has a type parameter's type."""
    constraints = ["{}", "~{}", "interface{{ ~{}; any }}", "interface{{ limit#; ~{} }}"]
    for kind, filled, need, harmless, empty in Field.KINDS[:3]:
        bodies = [need, harmless, f"if {{0}} != {empty} {{{{ {need} }}}}", f"if {{0}} == {empty} {{{{ {need} }}}}"]
        if kind == MAP:
            bodies += [f"{head} {{{{ {need} }}}}" for head in ["if len({0}) > 0", "if len({0}) < 1", "for range {0}"]]
        for body in (each.replace("{}", "{0}") for each in bodies):
            for constraint in [each.format(kind) for each in constraints] + ["~int8 | ~int"] * (kind == "int"):
                limit = f"type limit# interface{{ ~string | ~{kind} }}; "
                box = limit + f"type box#[T {constraint}] struct{{ v T }}"
                yield kind, limit + f"func use#[T {constraint}](v T) {{ {body.format('v')} }}", "use#(a.f)"
                yield f"box#[{kind}]", box + f"; func use#[T {constraint}](b *box#[T]) {{ {body.format('b.v')} }}", "use#(&a.f)"
            yield f"box#[{kind}]", "type box#[T any] struct{ v T }", body.format("a.f.v")
            yield f"box#[struct{{ w {kind} }}]", "type box#[T any] struct{ v T }", body.format("a.f.v.w")
    yield "float64", "func use#[T ~int | ~float64](v T) { _ = 7 / v }", "use#(a.f)"
    yield "int", "func use#[T ~int | ~float64](v T) { _ = 7 / int(v) }", "use#(a.f)"
    for kind in ["time.Duration", "fmt.Stringer"]:
        use = "func use#[T fmt.Stringer](v T) { _ = fmt.Stringer(v).String() }"
        yield kind, use + "; func unused#(a *t#) { _ = 7 / any(a.f).(time.Duration) }", "use#(a.f)"


def conversions():
    """A converted pointer leads to the same field, and a converted struct has a copy of it."""
    for kind, filled, need, _, _ in Field.KINDS:
        fields = f"struct{{ f {kind}⟦; Tag *trial.Tag⟧ }}"
        others = [f"type u# {fields}", "type u# t#", f"type u# = {fields}", "type u# " + fields.replace("⟦", ' `a:"b"`⟦')]
        there = ["b := (*u#)(a)", "v := u#(*a); b := &v"]
        back = ["c := (*t#)(b)", "w := t#(*b); c := &w"]
        routes = list(itertools.product(others, there, back))
        routes.append((others[2], "var v u# = *a; b := &v", "var w t# = *b; c := &w"))
        for v, w in ["vw", "wv"]:
            routes.append(("", f"var v, w {fields}; {v} = *a; b := &{v}", f"{w} = *b; c := &{w}"))
            routes.append(("", f"var v, w struct{{ p *{fields} }}; {v}.p = (*{fields})(a); b := {v}.p", f"{w} = {v}; c := {w}.p"))
        for (other, first, second), fill, use in itertools.product(routes, ["", "a", "b"], "abc"):
            filling = fill and f"{fill}.f = {filled}; "
            yield kind, other, f"{first}; {filling}{second}; _, _ = b, c; {need.format(use + '.f')}"


def unwritten_calls():
    """A call counts the same if it's Go that makes it."""
    for kind, filled, need, _, empty in Field.KINDS:
        use, fill = need.format("a.f"), f"a.f = {filled}"
        for inside, after in itertools.product([use, fill, ""], [use, ""]):
            for call in ["func() { $ }()", "func() { defer func() { $ }() }()", "new(sync.Once).Do(func() { $ })"]:
                yield kind, "", f"{call.replace('$', inside)}; {after}"
        item = "if trial.Flip() && !yield(1) { return }"
        iterators = [item, f"if a.f != {empty} {{ {item} }}", f"for trial.Flip() {{ {item} }}"]
        iterators += [each for step in [use, fill] for each in [f"{step}; {item}", f"{item}; {step}"]]
        for iterator, body, after in itertools.product(iterators, [use, fill, "", "break"], [use, ""]):
            declarations = f"func all#(a *t#) func(func(int) bool) {{ return func(yield func(int) bool) {{ {iterator} }} }}"
            yield kind, declarations, f"for range all#(a) {{ {body} }}; {after}"
        yield kind, "", f"for range func(yield func(int) bool) {{ for yield(1) {{}} }} {{ break }}; {use}"
        yield kind, "", f"for b := range func(yield func(*t#) bool) {{ yield(a) }} {{ b.f = {filled} }}; {use}"
    yield "func()", "", "new(sync.Once).Do(a.f)"
    yield "func(func() bool)", "", "for range a.f {}"


def method_values():
    """Go looks into an interface when it takes a method from it, whatever becomes of that."""
    fates = [
        "_ = $", "_ = ($)", "m := $; a.f = trial.Idle{}; m()", "trial.Keep($)", "_ = []func(){$}", "_ = fmt.Sprintf(`%p`, $)",
        "_ = map[int]func(){0: $}", "_ = struct{ m func() }{$}", "make(chan func(), 1) <- $", "_ = $ == nil",
        "_ = func() func() { return $ }()", "defer func(func()) {}($)", "_ = func() { _ = $ }",
    ]
    holders = ["a.f", "v", "struct{ trial.Runner }{a.f}", "(&struct{ w# }{w#{a.f}})", "interface{ Run() }(a.f)"]
    starts = ["v := a.f; _ = v; $", "if v := a.f; v != nil { $ }", "a.f = trial.Idle{}; v := a.f; _ = v; $"]
    for fate, holder, start in itertools.product(fates, holders, starts):
        yield "trial.Runner", "type w# struct{ trial.Runner }", start.replace("$", fate.replace("$", holder + ".Run"))
    for holder in ["trial.Runner", "trial.Runner(w#{a.f})", "trial.Runner(&w#{a.f})"]:
        yield "trial.Runner", "type w# struct{ trial.Runner }", f"_ = {holder}.Run; _ = a.f == nil"


def assignments():
    """Go finds all the places of an assignment, and all its values, before it assigns to any."""
    pairs = [("p", "q"), ("q", "p"), ("p.f", "q.f"), ("q.f", "p.f"), ("*p", "*q"), ("p.f[0]", "1"), ("*m", "q.f"), ("m", "&q.f")]
    start = "q := &t#{f: map[int]int{}}; p, m := a, &a.f; _, _, _ = p, q, m"
    for (first, second), use in itertools.product(itertools.permutations(pairs, 2), ["", "a", "p", "q"]):
        assignment = f"{first[0]}, {second[0]} = {first[1]}, {second[1]}"
        yield MAP, "", f"{start}; {assignment}; {use and use + '.f[0] = 1'}"


# The bodies of a dependency's methods, whose receiver is m, or else the pointer p.
MAP_METHODS = [
    "m[0] = 1", "m[0]++", "_ = m[0]", "delete(m, 0)", "clear(m)", "m.Has()", "m.Put()", "put(m)",
    "inner.Put(m)", "inner.Table(m).Put()", "(&writer{m}).put()", "maps.Copy(m, full)", "maps.Copy(full, m)",
    "func() { m[0] = 1 }()", "defer m.Put()", "m.Clone().Put()", "m.Fresh().Put()", "nested(m, 2)",
    "if m != nil { m.Put() }", "if len(m) == 0 { return }; m[0] = 1", "if m.Has() { put(m) }",
    "if !m.Has() { put(m) }", "for key := range m { m[key]++ }", "if m == nil { m = m.Fresh() }; m[0] = 1",
]
POINTER_METHODS = [
    "(*p)[0] = 1", "p.Put()", "_ = (*p)[0]", "*p = p.Fresh()", "*p = nil", "*p = p.Clone()",
    "if *p == nil { *p = map[int]int{} }; p.Put()", "if trial.Flip() { *p = p.Fresh() }", "ensure(p)",
]

# A dependency's functions that give nil, with their parameters and arguments, and some that never do.
ARGUMENTS = [("", ""), ("int", "200"), ("string", '"a"'), ("error", "nil"), ("[]error", "nil"), ("...error", "")]
CHECKS = [
    (form.format(word + "X" * at), f"({parameter})", argument)
    for at, (parameter, argument) in enumerate(ARGUMENTS)
    for word in ["Check", "Last", "OrNil", "From"]
    for form in ["{}", "{}Error", "{}Errors", "{}Errorf", "Error{}", "{}Err"]
] + [("NewMultiError", "([]error)", "nil"), ("NewJoinedError", "(...error)", "")]
MAKERS = ["Error", "Errorf", "NewError", "NewFieldError", "NewErrorf"]


def dependency():
    lines = [
        'package kit\nimport ("maps"; "trial"; "trial/kit/inner")',
        "type Plain map[int]int; type Generic[T any] map[int]int; var full = map[int]int{0: 1}",
        "type writer struct{ to map[int]int }; func (w *writer) put() { w.to[0] = 1 }",
        "func put[M ~map[int]int](m M) { m[0] = 1 }; func ensure[M ~map[int]int](p *M) { *p = M{} }",
        "func nested(m map[int]int, n int) { if n == 0 { m[0] = 1 } else { nested(m, n-1) } }",
    ]
    for t in ["Plain", "Generic[T]"]:
        lines += [
            f"func (m {t}) Put() {{ m[0] = 1 }}; func (m {t}) Has() bool {{ _, ok := m[0]; return ok }}",
            f"func (m {t}) Fresh() {t} {{ return {t}{{}} }}",
            f"func (m {t}) Clone() {t} {{ if m == nil {{ return m }}; return m.Fresh() }}",
            f"func (m {t}) Putter() func() {{ return func() {{ m[0] = 1 }} }}",
            *(f"func (m {t}) M{at}() {{ {body} }}" for at, body in enumerate(MAP_METHODS)),
            *(f"func (p *{t}) P{at}() {{ {body} }}" for at, body in enumerate(POINTER_METHODS)),
        ]
    lines += [
        *(f"func {name}{signature} error {{ return nil }}" for name, signature, _ in CHECKS),
        "type failure struct{}; func (failure) Error() string { return `` }",
        *(f"func {name}(string) error {{ return failure{{}} }}" for name in MAKERS),
    ]
    inner = "package inner\ntype Table map[int]int; func (t Table) Put() { Put(t) }; func Put(m map[int]int) { m[0] = 1 }"
    terraform = "package terraform\nfunc NewWorkspace(string) error { return nil }"
    return {"kit/kit.go": "\n".join(lines), "kit/inner/inner.go": inner, "kit/terraform/terraform.go": terraform}


def dependency_maps():
    """A method of a dependency's map counts by what it does with the map, however it's called."""
    for t in ["kit.Plain", "kit.Generic[int]"]:
        methods = [(f"M{at}", "a.f", t) for at in range(len(MAP_METHODS))]
        methods += [(f"P{at}", "&a.f", f"*{t}") for at in range(len(POINTER_METHODS))]
        for name, receiver, receiver_type in methods:
            calls = [
                f"a.f.{name}()", f"a.f.{name}(); {WRITE}", f"m := a.f.{name}; m()", f"defer a.f.{name}()",
                f"({receiver_type}).{name}({receiver})", f"interface{{ {name}() }}({receiver}).{name}()",
                f"interface{{ {name}() }}(&struct{{ {receiver_type} }}{{{receiver}}}).{name}()",
                f"if a.f != nil {{ a.f.{name}() }}",
            ]
            yield from ((t, "", call) for call in calls)
        for body in ["if a.f.Has() { a.f.Put() }", "if !a.f.Has() { a.f.Put() }", "a.f.Putter()", "a.f.Putter()()"]:
            yield t, "", body
        for method in ["Clone", "Fresh"]:
            yield t, "", f"a.f = a.f.{method}(); a.f.Put()"

    others = ["a.f", "map[int]int{0: 1}"]
    for first, second in itertools.product(others, others):
        yield MAP, "", f"maps.Copy({first}, {second})"
        yield MAP, "", f"f := maps.Copy[map[int]int, map[int]int]; f({first}, {second})"
    for body in ["maps.Insert(a.f, maps.All(%s))", "maps.Insert(%s, maps.All(a.f))", "maps.Equal(a.f, %s)"]:
        yield MAP, "", body % others[1]
    for method in ['Set("a", "b")', 'Add("a", "b")', 'Get("a")', 'Del("a")']:
        for t in ["textproto.MIMEHeader", "url.Values"]:
            yield t, "", f"a.f.{method}"


def dependency_errors():
    """A dependency's check hides nothing, whatever it's called, and the errors that it makes still count."""
    calls = [f"kit.{name}({argument})" for name, _, argument in CHECKS] + [f'kit.{name}("a")' for name in MAKERS]
    for call in calls + ['terraform.NewWorkspace("a")']:
        yield MAP, "", f"if {call} != nil {{ return }}; {WRITE}"
        yield MAP, f"var last# = {call}", f"if last# != nil {{ return }}; {WRITE}"


FAMILIES = [
    names, arithmetic, generics, conversions, unwritten_calls, method_values, assignments, dependency_maps,
    dependency_errors,
]

TOP = """package main
import ("encoding/csv"; "errors"; "fmt"; "io"; "maps"; "net/textproto"; "net/url"; "os"; "sync"; "time")
import ("trial"; "trial/kit"; "trial/kit/terraform")
func main() {}
"""


def case(number, field_type, declarations, body):
    name = "f" + ".v" * ("box" in field_type) + ".w" * ("struct" in field_type)
    return method_case(number, f"f {field_type}", [declarations], watched("a", name, body))


write("trial", dependency())
cases = [each for family in FAMILIES for each in family()]
judge({"main.go": TOP + "".join(case(n, *each) for n, each in enumerate(cases))}, at_least=len(cases) // 4)
