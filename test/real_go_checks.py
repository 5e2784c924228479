#!/usr/bin/env python3
"""Compares the built program with what Go does, where a check's answer goes a long way round.

Each case checks its empty field, passes the answer through some random steps, acts on what comes out,
and uses the field. The steps are helpers and lists of errors. Some lose the answer, and some endings only log
it. The site has to be reported, and the field required, just if it can crash. To search further by hand, pass
a seed and a number of cases.
"""
from judge import Field, draws, judge, method_case

# All the cases share these.
HELPERS = """
func stop()                          { panic("stopped") }
func must(err error)                 { if err != nil { stop() } }
func warn(err error)                 { if err != nil { trial.Keep(err) } }
func assert(ok bool, _ string)       { if !ok { stop() } }
func insist(err error)               { assert(err == nil, "a") }
func mustGet[T any](v T, err error) T { must(err); return v }
func fail(err error) error           { trial.Keep(err); return err }
func swallow(error) error            { return nil }
func same[T any](v T) T              { return v }
func not(ok bool) bool               { return !ok }
func both(a, b bool) bool            { return a && b }
func isFine(err error) bool          { return err == nil }
func pair(err error) (int, error)    { return 1, err }
func maybe() error                   { if trial.Flip() { return io.EOF }; return nil }
func unless(ok bool) error           { if ok { return nil }; return &problem{} }
func sometimes(err error) error      { if trial.Flip() { return nil }; return err }
func first(a, b error) error         { if a != nil { return a }; return b }
func wrap(err error) error           { if err == nil { return nil }; return fmt.Errorf("a: %w", err) }
func wrapTimes(err error, n int) error { if n == 0 { return err }; return wrapTimes(wrap(err), n-1) }
func annotate(err *error)            { if *err != nil { *err = wrap(*err) } }
func deferred(cause error) (err error) { defer func() { if err != nil { err = wrap(err) } }(); return cause }
func annotated(cause error) (err error) { defer annotate(&err); return cause }
func code(err error) int             { if err != nil { return 2 }; return 0 }
func exitOn(code int)                { if code != 0 { stop() } }
func words(err error) string         { if err != nil { return "bad" }; return "" }
func refuse(words string) error      { if words != "" { return errors.New(words) }; return nil }
func listed(err error) (errs []error) { if err != nil { errs = append(errs, err) }; return }
func add(errs []error, err error) []error { if err == nil { return errs }; return append(errs, err) }
func collect(errs *[]error, err error) { if err != nil { *errs = append(*errs, err) } }
func filtered(errs []error) (out []error) { for _, e := range errs { if e != nil { out = append(out, e) } }; return }
func firstOf(errs ...error) error    { for _, e := range errs { if e == nil { continue }; return e }; return nil }
func head(errs []error) error        { if len(errs) > 0 { return errs[0] }; return nil }
func texts(errs []error) (all []string) { for range errs { all = append(all, "a") }; return }
func mustAll(errs []error)           { if len(errs) != 0 { stop() } }
func count[T any](all []T) int       { return len(all) }

type problems []error
func (p problems) Error() string { return "" }
func (p problems) orNil() error  { if len(p) == 0 { return nil }; return p }

type problem struct{}
func (*problem) Error() string { return "" }

type outcome struct{ err error; ok bool }
func (o outcome) Err() error { return o.err }
func (o outcome) Is() bool   { return o.ok }

type checker struct{ err error }
func (c *checker) note(err error) *checker          { if c.err == nil { c.err = err }; return c }
func (c *checker) want(ok bool, what string) *checker { if !ok { c.err = errors.New(what) }; return c }
func (c *checker) Err() error                       { return c.err }
"""


def row(call, answer):
    """A long row of one helper's calls, each with its own words, around the one that matters."""
    others = [f'{call}(len(os.Args) > 0, "{n}")' for n in range(10)]
    return "; ".join([*others, f'{call}({answer}, "a")', *others])


# By the type of the answer so far, which is $, what can be made of it, and of which type.
STEPS = {
    "error": [
        *(("error", f"{name}($)") for name in [
            "fail", "wrap", "same", "deferred", "annotated", "swallow", "sometimes", "a.fail",
        ]),
        ("error", "first($, maybe())"), ("error", "first(maybe(), $)"), ("error", "wrapTimes($, 3)"),
        ("error", "(outcome{err: $}).Err()"), ("error", "refuse(words($))"),
        ("error", "func(f func(error) error) error { return f($) }(wrap)"),
        ("error", "func(err error) error { return func() error { return err }() }($)"),
        ("error", "interface{ fail(error) error }(a).fail($)"),
        ("bool", "isFine($)"), ("bool", "($ == nil)"),
        ("error", "errors.Join(maybe(), $)"), ("error", "errors.Join($, nil, maybe())"), ("error", "firstOf(nil, $, maybe())"),
        ("list", "listed($)"), ("list", "add(listed(maybe()), $)"), ("list", "add(listed($), maybe())"),
        ("list", "func() (errs []error) { collect(&errs, $); collect(&errs, maybe()); return }()"),
        ("mixed", "[]error{maybe(), $}"), ("mixed", "append(listed(maybe()), $)"), ("mixed", "append([]error{$}, nil, maybe())"),
    ],

    # No item of a list is nil, but one that's mixed may have some that are.
    "list": [
        ("list", "append($, listed(maybe())...)"), ("list", "append(listed(maybe()), $...)"), ("list", "same($)"),
        ("list", "append(make([]error, 0, 2), $...)"), ("list", "append([]error{}, $...)"), ("list", "filtered($)"),
        ("mixed", "append($, maybe())"),
        ("list", "func() (out []error) { for _, e := range $ { out = append(out, e) }; return }()"),
        ("error", "errors.Join($...)"), ("error", "head($)"), ("error", "problems($).orNil()"),
        ("bool", "(len(append(texts(nil), texts($)...)) == 0)"),
    ],
    "mixed": [
        ("mixed", "append($, listed(maybe())...)"), ("mixed", "append([]error{nil}, $...)"), ("list", "filtered($)"),
        ("error", "errors.Join($...)"), ("error", "firstOf($...)"),
    ],
    "bool": [
        ("bool", "not(not($))"), ("bool", "not($)"), ("bool", "same($)"), ("bool", "both($, trial.Flip())"),
        ("bool", "(outcome{ok: $}).Is()"), ("error", "unless($)"),
    ],
}
ENDINGS = {
    "error": [
        "must($)", "insist($)", "warn($)", "mustGet(pair($))", "exitOn(code($))", "a.must($)", "fail($)",
        "if $ != nil { return }", "if $ == nil { return }", "if trial.Flip() { must($) }", "defer must($)",
        "func() { defer must($) }()", "must(new(checker).note($).Err())",
    ],
    "bool": [
        'assert($, "a")', "if !$ { return }", "not($)", row("assert", "$"), row("a.assert", "$"),
        f"v := new(checker); {row('v.want', '$')}; must(v.Err())",
    ],
    "list": [
        "if len($) > 0 { return }", "mustAll($)", "for _, e := range $ { must(e) }", "for _, e := range $ { warn(e) }",
        "if count($) == 30 { return }", "exitOn(len($))", "if len($[:0]) > 0 { return }",
    ],
    "mixed": [
        "must(errors.Join($...))", "for _, e := range $ { if e != nil { return } }", "must(head(append([]error{nil}, $...)))",
        "errs := $; for i := range errs { errs[i] = nil }; must(errors.Join(errs...))",
        "errs := $; clear(errs); must(errors.Join(errs...))",
        "var last error; for _, e := range append($, nil) { last = e }; must(last)",
    ],
}


def case(number, rng):
    field = Field("f", rng)
    kind, answer = rng.choice([("bool", f"({field.test('a', '!=')})"), ("error", "a.validate()")])
    for _ in range(rng.randint(0, 4)):
        kind, step = rng.choice(STEPS[kind])
        answer = step.replace("$", answer)
    made = rng.choice(['errors.New("a")', 'fail(errors.New("a"))', "wrap(io.EOF)", "a.fail(&problem{})", "maybe()"])
    ending = rng.choice(ENDINGS[kind]).replace("$", f"({answer})")
    declarations = [
        f"func (a *t#) validate() error {{ if {field.test('a', '==')} {{ return {made} }}; return nil }}",
        "func (a *t#) fail(err error) error { return fail(err) }; func (a *t#) must(err error) { must(err) }",
        "func (a *t#) assert(ok bool, what string) { assert(ok, what) }",
    ]
    body = f"⟦defer func() {{ recover() }}(); ⟧{ending}; {field.use('a')}"
    return method_case(number, f"f {field.type}", declarations, body)


def main():
    rng, count = draws(2500)
    top = 'package main\nimport ("errors"; "fmt"; "io"; "os"; "trial")\nfunc main() {}' + HELPERS
    judge({"main.go": top + "".join(case(n, rng) for n in range(count))}, at_least=count // 4)


main()
