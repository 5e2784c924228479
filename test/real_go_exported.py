#!/usr/bin/env python3
"""Compares the built program with what Go does, where a struct's field is exported.

Each case runs some code on its value, in sight or out of it, and then uses the field. That code may read
the value, decode something else, or have a dependency fill the field in by reflection. Every case also has
a decoder for its type that's never called. The site has to be reported, and the field required, just if it
can crash. To search further by hand, pass a seed and a number of cases.
"""
from judge import Field, draws, empty_calls, judge, write

DECODER = """package decoder

import ("reflect"; "trial")

type Object interface{ Run() }
type Options struct{ Into any }
type Client interface{ Get(key string, into Object) error }
type client struct{}

func New() Client                                { return client{} }
func (client) Get(_ string, into Object) error   { return Load(into) }
func (o *Options) Apply()                        { Load(o.Into) }
func LoadAll(all ...any)                         { Load(all) }
func Into[T any](to *T)                          { Load(to) }
func Each(all map[int]func())                    { for _, work := range all { work() } }

var Jobs, Done = make(chan func()), make(chan bool)
func init() { go func() { for job := range Jobs { job(); Done <- true } }() }

// Load fills in each field named F that it can get to.
func Load(into any) error { fill(reflect.ValueOf(into)); return nil }

var values = []any{map[int]int{}, func() {}, 3, trial.Idle{}, new(bool), &trial.Cell{}}

func fill(v reflect.Value) {
	switch v.Kind() {
	case reflect.Pointer, reflect.Interface:
		fill(v.Elem())
	case reflect.Slice:
		for i := range v.Len() { fill(v.Index(i)) }
	case reflect.Map:
		for _, key := range v.MapKeys() { fill(v.MapIndex(key)) }
	case reflect.Struct:
		for i := range v.NumField() {
			if field := v.Type().Field(i); field.Name != "F" && field.IsExported() { fill(v.Field(i)) }
		}
		for _, value := range values {
			if f := v.FieldByName("F"); f.CanSet() && reflect.TypeOf(value).AssignableTo(f.Type()) {
				f.Set(reflect.ValueOf(value))
				return
			}
		}
	}
}
"""

TOP = """package main
import ("context"; "encoding/json"; "fmt"; "log/slog"; "net/http"; "reflect"; "slices"; "sort"; "sync")
import ("trial"; "trial/decoder")
func main() {}
var kept any
var client, unmarshal = decoder.New(), decoder.Load
type event struct{ F int; Data any; Items []*event }
func logf(format string, values ...any) { _ = fmt.Sprintf(format, values...) }
func load(into any)                     { decoder.Load(into) }
func loadAs[T any](into *T)             { decoder.Load(into) }
"""

# In each piece of Go, the value is a, its struct is t#, and # stands for the case's number.
DECLARATIONS = """func (a *t#) Run() { _ = a.Name }; func (a *t#) ServeHTTP(http.ResponseWriter, *http.Request) {}
func (a *t#) load() { decoder.Load(a) }; func unused#() { var b t#; decoder.Load(&b) }
type h# struct{ Inner *t#; hidden *t# }; var hook# = func(a *t#, _, _ int) { _ = a.Name }; var current# *t#"""

READS = [
    "a.Run()", "_ = a.Name", "hook#(a, 1, 2)", "current# = a", "kept = a", "_ = []*t#{a}", "_ = []trial.Runner{a}",
    "{ all := map[string]*t#{}; all[a.Name] = a }", "_ = append([]any{}, a)", 'logf("%v", a)',
    "_ = fmt.Sprint(a)", 'slog.Debug("a", slog.Any("a", a))', "json.Marshal(a)", "reflect.DeepEqual(a, a)",
    "slices.Contains([]*t#{a}, nil)", "sort.Slice([]*t#{a}, func(int, int) bool { return true })",
    "context.WithValue(context.TODO(), 1, a)", "new(sync.Map).Store(1, a)", 'http.NewServeMux().Handle("/", a)',
    "trial.Call(a.Run)",
]
OTHER_DECODES = [
    "decoder.Load(&event{})", "{ var all []*t#; decoder.Load(&all) }",
    "{ var m map[string]any; decoder.Load(&m) }", "decoder.Load(&h#{hidden: a})",
]

# README.md says that a decoder may get to any struct through an interface, so F can't be one for these.
OF_SAME_TYPE = ["decoder.Load(*a)", "decoder.Load(&t#{F: FILLED})"]
DECODES = [
    "decoder.Load(a)", "a.load()", "load(a)", "loadAs(a)", "decoder.Into(a)", "decoder.LoadAll(1, a)", "unmarshal(a)",
    'client.Get("a", a)', "decoder.Load(&h#{Inner: a})", "decoder.Load(h#{Inner: a})", "load([]*t#{a})",
    "{ all := []*t#{a}; decoder.Load(&all) }", "decoder.Load(map[int]any{0: a})", "(&decoder.Options{Into: a}).Apply()",
    "{ current# = a; decoder.Load(current#) }", "{ kept = a; load(kept) }", "for _, b := range []*t#{a} { b.load() }",
    "{ var v any = a; decoder.LoadAll([]any{v}...) }", "func() { defer decoder.Load(a) }()", "trial.Call(a.load)",
]

# Ways to run a statement $.
PLACES = [
    "$", "$", "func() { $ }()", "trial.Call(func() { $ })", "sort.Search(1, func(int) bool { $; return true })",
    "{ done := make(chan bool); go func() { $; close(done) }(); <-done }",
    "{ done := make(chan bool); go func(a *t#) { $; close(done) }(a); <-done }",
    "decoder.Each(map[int]func(){0: func() { $ }})", "{ decoder.Jobs <- func() { $ }; <-decoder.Done }",
]

# A goroutine that was started before the value was built, which runs $ on what it's sent.
WORKER = """var jobs#, done# = make(chan *t#), make(chan bool)
func init() { go func() { for a := range jobs# { $; done# <- true } }() }"""


def case(number, rng):
    field, decode, worker = Field("F", rng), rng.choice(DECODES), ""
    others = OTHER_DECODES + OF_SAME_TYPE * (field.type != "trial.Runner")
    steps = [rng.choice(rng.choice([READS, READS, others])) for _ in range(rng.randint(1, 3))]
    if rng.random() < 0.4:
        steps.insert(rng.randint(0, len(steps)), decode)
    body = [rng.choice(PLACES).replace("$", step) for step in steps] + [field.use("a")]
    body.append(rng.choice(["", rng.choice(PLACES).replace("$", decode)]))
    if rng.random() < 0.1:
        worker = WORKER.replace("$", rng.choice(["a.load()", "a.Run()"]))
        body = ["jobs# <- a; <-done#", field.use("a")]
    return "\n".join([
        f"type t# struct{{ Name string; F {field.type}⟦; Tag *trial.Tag⟧ }}",
        DECLARATIONS,
        worker,
        f"func (a *t#) Try() {{ {'; '.join(body)} }}",
        empty_calls("Try"),
    ]).replace("#", str(number)).replace("FILLED", field.filled)


def main():
    rng, count = draws(400)
    write("trial", {"decoder/decoder.go": DECODER})
    judge({"main.go": TOP + "".join(case(n, rng) for n in range(count))}, at_least=count // 4)


main()
