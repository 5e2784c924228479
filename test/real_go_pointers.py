#!/usr/bin/env python3
"""Compares --pointers with what Go does, on the many ways to follow a pointer or to leave it alone.

Each case is a method that's called with its pointer empty. The site has to be reported, and the field
required, just if it can crash.
"""
import itertools

from judge import judge, method_case, watched, write

# What the field points to, unless the case says otherwise. # stands for the case's number.
TARGET = "type p# struct{ n int; in struct{ n int }; all [2]int; m map[int]int; c chan int; next *p#; sync.Mutex }"
FULL = "(&p#{m: map[int]int{}})"
FILL = f"func (a *t#) fill() int {{ a.f = {FULL}; return 1 }}"


# Each family yields the field's declaration, some others, and the body of a method of the struct t#.
def expressions():
    """It's the same through the field and through a copy, and a check or a fill makes any of them safe."""
    bodies = [
        "x = $.n", "$.in.n = 1", "$.n++", "$.n += x", "_ = &$.in", "_ = &*$", "v := *$; x = v.n", "*$ = p#{}",
        "x = (*$).n", "x = $.m[0]", "$.m[0] = 1", "delete($.m, 0)", "x = len($.m)", "x = len($.all)",
        "_ = $.all[:]", "for x = range $.all {}", "for _, x = range $.all {}", "for $.n = range 2 {}",
        "for i := 0; i < $.n; i++ {}", "switch $.n { case 1: x++ }", "select { case <-$.c: default: }",
        "trial.Keep([]int{$.n})", "trial.Keep(map[int]int{$.n: 1})", "_ = make([]int, $.n)", "x = min($.n, 1)",
        "_ = unsafe.Sizeof(*$)", "_ = unsafe.Offsetof($.n)", "defer trial.Keep($.n)", "x, $.n = 1, 2",
        "_ = func() int { return $.n }", "func() { x = $.n }()", "_ = fmt.Sprint($)", "_ = fmt.Sprint($.n)",
        "trial.Keep($)", "_ = $ == nil || $.n > 0", "_ = $ == nil && $.n > 0", "_ = any($).(*p#)",
        "x = any($).(*p#).n", "if any($) != nil { x = $.n }", "switch v := any($).(type) { case *p#: x = v.n }",
        "if v, ok := any($).(*p#); ok && v != nil { x = v.n }", "type q p#; x = (*q)($).n",
        "type q *p#; x = q($).n", "r := &$; x = (*r).n", "for r := $; r != nil; r = r.next { x += r.n }",
        "for r := $; r.next != nil; r = r.next {}", "r := $; r, r.n = &p#{}, 1",
    ]
    starts = [("%s", "a.f"), ("p := a.f; a.fill(); %s", "p"), ("if a.f != nil { %s }", "a.f"), ("a.fill(); %s", "a.f")]
    for body, (start, name) in itertools.product(bodies, starts):
        yield "f *p#", FILL, start % body.replace("$", name)
    for body in ["a.f.n = a.fill()", "a.f.n += a.fill()", "a.f.m[0] = a.fill()", "x, a.f.n = 1, a.fill()"]:
        yield "f *p#", FILL, body


def other_targets():
    """Go needs no array for its length, and a type parameter makes no difference."""
    for array in ["a.f", "(*a.f)"]:
        bodies = ["x = $[1]", "$[x] = 1", "_ = $[:]", "x = len($) + cap($)", "for range $ {}"]
        bodies += [f"for {names} = range $ {{}}" for names in ["x", "x, _", "_, x"]]
        yield from (("f *[2]int", "", body.replace("$", array)) for body in bodies)
    yield "f *struct{}", "", "trial.Keep(*a.f)"
    yield "f **int", "", "x = **a.f"
    yield "f *[]int", "", "*a.f = append(*a.f, 1)"
    yield "f *func()", "", "(*a.f)()"
    yield "f q#", "type q# *int", "*a.f = 1"
    for heading in ["[T any](v *T)", "[T any, P ~*T](v P)"]:
        for body in ["trial.Keep(*v)", "if v != nil { trial.Keep(*v) }", "_ = unsafe.Sizeof(*v)"]:
            yield "f *int", f"func use#{heading} {{ {body} }}", "use#(a.f)"


# A receiver and a body, for a method of a struct @ with the helpers below.
METHODS = [("p @", "")] + [("p *@", body) for body in [
    "", "p.n++", "if p != nil { p.n++ }", "if p == nil { p = &@{} }; p.n++", "p.bump()", "bump@(p)",
    "if !p.isNil() { p.bump() }", "if p.check() == nil { p.n++ }", "p.self().n++", "p.copied()",
    "defer p.bump()", "func() { p.n++ }()", "bumpIn@(&holder@{p})", "(*twin@)(p).bump()", "load@(p)",
]]
HELPERS = "; ".join([
    "func (p *@) bump() { bump@(p) }; func bump@(p *@) { p.n++ }; func (@) copied() {}",
    "func (p *@) isNil() bool { return p == nil }; func (p *@) self() *@ { return p }",
    "func (p *@) check() error { if p == nil { return io.EOF }; return nil }",
    "type holder@ struct{ p *@ }; func bumpIn@(h *holder@) { h.p.n++ }",
    "type twin@ @; func (p *twin@) bump() { p.n++ }; func load@[T any](p *T) T { return *p }",
])


def with_method(name, receiver, body):
    return f"type @ struct{{ n int }}; func ({receiver}) Do() {{ {body} }}; {HELPERS}".replace("@", name)


def calls_of(value, value_type):
    return [each.replace("$", value) for each in [
        "$.Do()", "defer $.Do()", "_ = $.Do", "m := $.Do; m()", f"({value_type}).Do($)", "_ = doer($).Do",
        "if d := doer($); d != nil { d.Do() }", "m := any($).(doer).Do; m()", "doer.Do(&struct{ doer }{$})",
    ]]


def methods():
    """A method counts by its receiver and its body, whoever declares it and however it's reached."""
    for at, method in enumerate(METHODS):
        for name, declarations in [("o#", with_method("o#", *method)), (f"kit.K{at}", "")]:
            yield from ((f"f *{name}", declarations, call) for call in calls_of("a.f", f"*{name}"))
            if at > 3:
                continue
            yield from ((f"*{name}", declarations, call) for call in calls_of("a", "*t#") + calls_of("(*a)", "t#"))
            for embedded in [name, f"*{name}", "doer"]:
                outer = f"{declarations}; type w# struct{{ {embedded} }}".lstrip("; ")
                yield from (("f *w#", outer, call) for call in calls_of("a.f", "*w#"))
                yield from (("*w#", outer, call) for call in calls_of("a", "*t#"))


def standard_library():
    calls = {
        "sync.Mutex": ["Lock()"], "sync.RWMutex": ["RLock()"], "sync.WaitGroup": ["Add(1)", "Wait()"],
        "sync.Once": ["Do(func() {})"], "sync.Map": ["Load(1)"], "atomic.Int64": ["Add(1)"],
        "atomic.Pointer[int]": ["Load()"], "bytes.Buffer": ["String()", "Len()", "WriteByte(1)"],
        "os.File": ["Close()", "Name()", "Stat()", 'WriteString("a")', "Sync()", "Fd()"],
        "time.Duration": ["Seconds()"], "time.Time": ["IsZero()"], "time.Location": ["String()"],
        "time.Timer": ["Stop()"], "big.Int": ["String()", "Sign()"], "log.Logger": ['Printf("a")', "Fatal()"],
    }
    for name, methods in calls.items():
        for call in methods:
            yield f"f *{name}", "", f"a.f.{call}"
            yield f"*{name}", "", f"a.{call}"
    yield "f *p#", "", "a.f.Lock()"
    yield "f *struct{ once sync.Once }", "", "a.f.once.Do(func() {})"
    yield "f *log.Logger", "", "if a.f == nil { a.f = log.New(io.Discard, ``, 0) }; a.f.Print()"


FAMILIES = [expressions, other_targets, methods, standard_library]

TOP = """package main
import ("bytes"; "fmt"; "io"; "log"; "math/big"; "os"; "sync"; "sync/atomic"; "time"; "unsafe")
import ("trial"; "trial/kit")
type doer interface{ Do() }
func main() {}
"""


def case(number, field, declarations, body):
    name = field.split()[0].lstrip("*").split(".")[-1].split("[")[0]
    return method_case(number, field, ["p#" in field and TARGET, declarations], watched("a", name, body), "x int", "0")


kit = ['package kit\nimport "io"', *(with_method(f"K{at}", *method) for at, method in enumerate(METHODS))]
write("trial", {"kit/kit.go": "\n".join(kit)})
cases = [each for family in FAMILIES for each in family()]
source = TOP + "".join(case(number, *each) for number, each in enumerate(cases))
judge({"main.go": source}, at_least=len(cases) // 4, has_pointers=True)
