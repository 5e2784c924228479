import ./samples

const controller = `
  type C struct {
    m    map[int]int
    n    int
    on   bool
    mode int
  }
  type Outer struct { C; child *C }
  func (c *C) Put()      { c.m[0] = 1 }
  func (c *C) Get() int  { return c.m[0] }
  func (c *C) Init()     { c.m = map[int]int{} }
  func (c C) Share() int { return 100 / c.n }
  func (c *C) Resize()   { c.n = 2 }
  func (c *C) Lazy()     { if !c.on { c.Init(); c.on = true }; c.Put() }
  func (c *C) Optional() { if c.on { c.Put() } }
  func (c *C) ByMode()   { switch c.mode { case 1: c.Put() } }
  func (o *Outer) Run()  { o.child.Put() }
  `

// Returns each field that's reported, as in "C.m".
fn found(declarations: Str) -> Text {
  code = Code.new(samples.translated("{controller}\n{declarations}"))
  names = find(code).map(finding => {
    expect finding.verdict is :faulty(_)
    "{code.program.structs[code.program.sites[finding.site].owner].name}.{finding.field}"
  })

  names.join(" ")
}

fn found_in(body: Str) -> Text { found("func run(x bool) \{ {body} }") }

test "each way to build a struct is a construction site" {
  expect found_in(
    each(
      `c := &C{n: 1}; c.Put()`,
      `c := C{}; c.Put()`,
      `var c C; c.Put()`,
      `new(C).Put()`,
      `(&C{m: nil}).Put()`,
      `(&C{nil, 1, true, 0}).Put()`,
      `type Alias = C; c := Alias{}; c.m[0] = 1`,
    )
  ) == "C.m"

  expect found(`func run() (c C) { c.Put(); return }`) == "C.m"
}

test "every missing field is reported once" {
  expect found_in(`c := &C{}; c.Share(); c.Put(); c.Put()`) == "C.m C.n"
}

test "a value is followed through assignments" {
  expect found_in(
    each(
      `c := &C{}; d := c; d.Put()`,
      `c := &C{}; c.Get(); c.n = 1; c.Put()`,
      `c := &C{}; c.Put(); c.Init()`,
      `c := &C{}; if x { c.Init() }; c.Put()`,
      `c := C{}; d := c; d.Init(); c.Put()`,
      `c := C{}; d := c; c.Init(); d.Put()`,
      `c := &C{m: map[int]int{}}; if x { c = &C{} }; c.Put()`,
      `var c *C; for { if c != nil { c.Put() }; c = &C{} }`,
      `c := &C{}; c.m = nil; c.Put()`,
    )
  ) == "C.m"
}

test "a value that's completed, replaced or only read isn't reported" {
  expect found_in(
    each(
      `c := &C{m: map[int]int{}}; c.Put()`,
      `c := &C{}; c.Get()`,
      `c := &C{}; c.m = map[int]int{}; c.Put()`,
      `var c C; c.Init(); c.Put()`,
      `c := &C{}; d := c; d.Init(); c.Put()`,
      `var c C; p := &c; c = C{n: 1}; p.Init(); c.Put()`,
      `c := &C{}; c = &C{m: map[int]int{}}; c.Put()`,
      `c := &C{}; if c.m != nil { c.Put() }`,
      `c := &C{}; if x { c.Init() }; if x { c.Put() }`,
      `c := &C{}; return; c.Put()`,
    )
  ) == ""
}

test "the other fields decide whether the operation is reached" {
  expect found_in(each(`(&C{}).Lazy()`, `(&C{}).Optional()`, `(&C{mode: 2}).ByMode()`)) == ""
  expect found_in(each(`(&C{on: true}).Lazy()`, `(&C{on: x}).Optional()`, `(&C{mode: 1}).ByMode()`))
    == "C.m"
}

test "a struct inside another is blamed on the site that left it empty" {
  expect found_in(`o := &Outer{}; o.Put()`) == "Outer.C.m"
  expect found_in(`o := &Outer{C: C{n: 1}}; o.Put()`) == "C.m"
  expect found_in(`o := &Outer{child: &C{}}; o.Init(); o.Run()`) == "C.m"
  expect found_in(`c := &C{}; o := &Outer{}; o.child = c; c.Init(); o.Run()`) == ""
}

const constructors = `
  func Old() *C            { return &C{n: 1} }
  func ByValue() C         { return C{n: 1} }
  func Wrapped() *Outer    { return &Outer{child: Old()} }
  func Completed() *C      { c := Old(); c.Init(); return c }
  func Deep(n int) *C      { if n == 0 { return Old() }; return Deep(n - 1) }
  func Sized(big bool) *C  { c := &C{}; if big { c.Init() }; return c }
  func Kind(kind int) *C   { c := &C{}; if kind == 1 { return c }; c.Init(); return c }
  func With(options ...int) *C { c := &C{}; for range options { c.Init() }; return c }
  func Parse(err error) (C, error) {
    if err != nil { return C{n: 1}, err }
    return C{m: map[int]int{}}, nil
  }
  func Open(x bool) (C, error) {
    if x { return C{}, dep.Check() }
    return C{m: map[int]int{}}, nil
  }
  `

test "a value is followed out of its constructor" {
  body = each(
    `Old().Put()`,
    `c := ByValue(); c.Put()`,
    `Wrapped().Run()`,
    `Deep(3).Put()`,
    `a, b := Old(), Old(); a.Init(); b.Put()`,
    `Sized(false).Put()`,
    `With().Put()`,
    `Kind(1).Put()`,
    `c, _ := Parse(dep.Check()); c.Put()`,
  )

  expect found("{constructors}\nfunc run() \{ {body} }") == "C.m"
}

test "a constructor or its caller can complete the value" {
  body = each(
    `c := Old(); c.Init(); c.Put()`,
    `Completed().Put()`,
    `Sized(true).Put()`,
    `With(1).Put()`,
    `Kind(2).Put()`,
    `if c, err := Parse(dep.Check()); err == nil { c.Put() }`,
    `if c, err := Open(true); err == nil { c.Put() }`,
  )

  expect found("{constructors}\nfunc run() \{ {body} }") == ""
}

test "a value is followed through an interface, to the methods that are called" {
  interfaces = `
    type Store interface { Init(); Put(); Share() int }
    func newStore() Store { return &Outer{C: C{n: 1}} }
    func use(s Store)     { s.Put() }
    `
  (body, expected) = each(
    (`var s Store = &C{}; s.Put()`, "C.m"),
    (`var s Store = &C{}; s.Share()`, "C.n"),
    (`use(&C{})`, "C.m"),
    (`Store(&Outer{}).Put()`, "Outer.C.m"),
    (`newStore().Put()`, "C.m"),
    (`s := newStore(); s.Init(); use(s)`, ""),
    (`c := &C{}; var s Store = c; s.Init(); c.Put()`, ""),
  )

  expect found("{interfaces}\nfunc run() \{ {body} }") == expected
}

test "a value that other code may have filled in isn't reported" {
  body = each(
    `dep.Check(c)`,
    `global = c; global.Init()`,
    `for _, d := range []*C{c} { d.Init() }`,
    `append(all, c)[0].Init()`,
    `byName := map[string]*C{}; byName["a"] = c; byName["a"].Init()`,
    `queue := make(chan *C, 1); queue <- c; (<-queue).Init()`,
    `any(c).(*C).Init()`,
    `switch d := any(c).(type) { case *C: d.Init() }`,
    `outer.child = c; outer.child.Init()`,
    `option(c)`,
    `done := make(chan bool); go func() { c.Init(); close(done) }(); <-done`,
  )

  parameters = "all []*C, outer *Outer, option func(*C)"
  expect found("var global *C\nfunc run({parameters}) \{ c := &C\{}; {body}; c.Put() }") == ""
}

test "goroutines and deferred calls are followed" {
  expect found_in(
    each(
      `c := &C{}; go c.Put()`,
      `c := &C{}; defer c.Put()`,
      `c := &C{}; defer c.Init(); c.Put()`,
      `c := &C{}; defer c.Init(); defer c.Put()`,
    )
  ) == "C.m"

  expect found_in(
    each(
      `c := &C{}; defer c.Put(); c.Init()`,
      `c := &C{}; defer c.Put(); defer c.Init()`,
      `c := &C{}; if x { return }; c.Init(); defer c.Put()`,
    )
  ) == ""

  expect found(
    `func New() (c C) { defer func() { c.Init() }(); return C{} }; func run() { c := New(); c.Put() }`
  ) == ""
}

// Returns what's reported if a new value goes out of sight before it's used.
fn found_after_escape(field: Str, other_code: Str) -> Text {
  found("""
    type D struct \{ {field} }
    func (d *D) share() int \{ return 1 / d.{field.cut(' ').0} }
    func run() \{ d := &D\{}; dep.Check(d); d.share() }
    {other_code}
    """)
}

test found_after_escape {
  "n int", ""                                        => "D.n"
  "n int", `func New() *D { d := &D{}; d.n = 1; return d }` => "D.n"
  "n int", `func (d *D) set() { d.n = 1 }`           => ""
  "n int", `func (d *D) reset() { *d = D{1} }`       => ""
  "n int", `func (d *D) size() *int { return &d.n }` => ""
  "n int", `func set(e *D) { d := &D{1}; d = e; d.n = 1 }` => ""
  "N int", ""                                        => ""
}

// Returns what's reported if the step comes between building a D and using its exported field.
fn found_if_exported(step: Str) -> Text {
  found("""
    type D struct \{ N int; On bool }
    type Event struct \{ Name string }
    func load(into any) \{ dep.Check(into) }
    func loadAs[T any](into *T) \{ dep.Check(into) }
    func (d *D) load() \{ load(d) }
    func (d *D) watch() \{ var e Event; load(&e); loadAs(&e); dep.Print(d) }
    func run(hook func(*D), unknown func(*D, int), decode func(any), x bool) \{
      d := &D\{}; {step}; _ = 1 / d.N
    }
    func main() \{ run(func(*D) \{}, nil, nil, true) }
    """)
}

test found_if_exported {
  `go d.watch()`                           => "D.N"
  `hook(d)`                                => "D.N"
  `_ = []*D{d}; load(&D{N: 1})`            => "D.N"
  `read := func(any) {}; read(d)`          => "D.N"
  `if x { dep.Check(d) }`                  => "D.N"
  `defer d.load()`                         => "D.N"
  `go d.load()`                            => ""
  `go dep.Check(d)`                        => ""
  `go loadAs(d)`                           => ""
  `decode(d)`                              => ""
  `unknown(d, 1)`                          => ""
  `for _, e := range []*D{d} { e.load() }` => ""
}

test "a flag that a decoder may have set hides nothing" {
  load = each(`load(o)`, `go load(o)`, `dep.Every(func() { load(o) })`, `load([]*Options{o}[0])`)
  body = each("{load}; if o.On \{ new(C).Put() }", "c := &C\{}; {load}; if o.On \{ c.Put() }")
  options = `type Options struct{ On bool }; func load(o *Options) { dep.Check(o) }`
  expect found("{options}\nfunc run() \{ o := &Options\{}; {body} }") == "C.m"
}

const worker = `
  type W struct { hook func(); on bool }
  type Runner interface { Run() }
  func (w *W) Run()   { if w.on { w.work() } }
  func (w *W) work()  { w.hook() }
  func (w *W) Name()  {}
  `

test "a value that's handed over is reported if a method that can be called needs the field" {
  code = each(
    `func run() { dep.Register(&W{on: true}) }`,
    `func run() { w := &W{on: true}; go dep.Every(w.work) }`,
    `func run() { w := &W{}; dep.Every(func() { w.work() }) }`,
    `func run(all []Runner) { all = append(all, &W{on: true}) }`,
    `func run(all map[int]W) { all[0] = W{on: true} }`,
    `type Host struct{ w *W }; func (h *Host) Start() { h.w = &W{on: true} }`,
    `var Default = &W{on: true}`,
    `var idle = &W{}; func main() { idle.work() }`,
    `func New() (*W, error) { return &W{on: true}, nil }`,
  )

  expect found("{worker}\n{code}") == "W.hook"
}

test "a value that's handed over isn't reported if the field may be filled in, or isn't needed" {
  code = each(
    `func run() { dep.Register(&W{}) }`,
    `var Default = &W{}`,
    `func run() { w := &W{on: true}; dep.Every(w.Name); dep.Print(w); dep.Check(w) }`,
    `func run() { w := &W{on: true}; dep.Register(w); w.hook = func() {} }`,
    `func (w *W) Set(f func()) { w.hook = f }; var Default = &W{on: true}`,
    `var current = &W{on: true}; func init() { current = &W{} }`,
    `var _ Runner = &W{on: true}`,
    `func New() (*W, error) { return &W{on: true}, dep.Errorf("no") }`,
    `func New() *W { return &W{on: true} }; func run() { New().Name() }`,
  )

  expect found("{worker}\n{code}") == ""
}

test "a use that's seen is reported in place of one that's only possible" {
  source =
    `func New() *W { w := &W{on: true}; dep.Register(w); return w }; func run() { New().Run() }`
  [finding] = find(Code.new(samples.translated("{worker}\n{source}"))) else panic("not one finding")
  expect finding.verdict is :faulty(fault)
    and fault.hops.map(hop => hop.kind) == [:returned, :into_call, :into_call]
}

test "a value that's linked into an endless list is followed only so far, which is said" {
  list = `
    type Node struct { next *Node; seen map[int]int }
    func (n *Node) mark() { n.seen[0] = 1 }
    func grow(n *Node, x int) { if x > 0 { grow(&Node{n, map[int]int{}}, x-1) } }
    `
  body = each(`var n *Node; for range x { n = &Node{next: n} }; _ = n.next`, `grow(&Node{}, x)`)

  results = find(Code.new(samples.translated("{list}\nfunc run(x int) \{ {body} }")))
  expect results.map(finding => (finding.field[..], finding.verdict)) == [("seen", :unfinished)]
  expect found(
    "{list}\nfunc run(x int) \{ var n *Node; for range x \{ n = &Node\{next: n} }; n.next.mark() }"
  ) == "Node.seen"
}

test "a field that's filled in for just the kind of value that needs it isn't reported" {
  choose = `c := &C{}; if x { c.mode = 2 } else if c.Get() > 0 || dep.Check() == nil { c.mode = 1; c.Init() }`
  expect found_in("{choose}; c.ByMode()") == ""
  expect found_in("{choose}; if c.mode == 2 \{ c.Put() }") == "C.m"
}

test "an interface that holds a zero constant isn't nil" {
  level = `
    type Level int
    const Info Level = 0
    func (l Level) Show() {}
    type L struct { level interface{ Show() } }
    `
  expect found(
    level
      + "\n"
      + each(
        `func run() { L{level: Info}.level.Show() }`,
        `func run() { l := L{}; l.level = Info; l.level.Show() }`,
        `func run() { if l := (L{}); l.level == Info { l.level.Show() } }`,
      )
  ) == ""
}

test "a loop that an empty field is sure to skip hides nothing, whatever its body does" {
  head = each(`i := 0; i < c.n; i++`, `i := 1; i <= c.n; i++`, `i := 0; c.n > i; i += 2`)
  body = each(`go c.Get()`, `dep.Check(c)`, `c.Share()`)
  expect found_in("c := &C\{}; for {head} \{ {body} }; c.Share()") == "C.n"
}

test "a loop that an empty field enters may fill it in" {
  head = each(`i := 0; i <= c.n; i++`, `i := c.n; i < c.Get(); i++`, `i := 0; i < c.n+1; i++`)
  expect found_in("c := &C\{}; for {head} \{ dep.Check(c) }; c.Share()") == ""
}

test "a use that both ways reach counts, even if just one keeps a pointer to the value" {
  (branch, expected) = each(
    (`defer c.Get()`, "C.n"),
    (`d = c`, "C.n"),
    (`if c.Get() < c.n { d = c }`, "C.n"),
    (`d = c; c.Resize()`, ""),
  )

  body = "c := &C\{}; var d *C; if c.Get() > c.n \{ {branch} }; c.Share(); println(d)"
  expect found_in(body) == expected
}

const roles = `
  type Putter interface { Put() }
  type Initer interface { Init() }
  type Closer interface { Close() }
  type Alias = *C
  `

// The body has c, which was built without m, and v, which holds c.
fn found_through_interface(body: Str) -> Text {
  found("{roles}\nfunc run() \{ c := &C\{n: 1}; var v any = c; _ = v; {body} }")
}

test "an assertion or a type switch gives back the same value" {
  expect found_through_interface(
    each(
      `v.(*C).Put()`,
      `v.(Alias).m[0] = 1`,
      `v.(Putter).Put()`,
      `v.(Initer).(Putter).(*C).Put()`,
      `var p, ok = v.(Putter); if ok { p.Put() }`,
      `if p, _ := v.(Putter); p != nil { p.Put() }`,
      `switch d := v.(type) { case Closer: case *C: d.Put() }`,
      `switch d := v.(type) { case Putter: func() { d.Put() }() }`,
      `switch d := v.(type) { case *C, *Outer: d.(Putter).Put() }`,
      `switch d := v.(type) { case nil: default: d.(Putter).Put() }`,
      `v = *c; d := v.(C); d.Init(); v.(C).m[0] = 1`,
      `v = c.m; v.(map[int]int)[0] = 1`,
      `v.(*C).Resize(); c.Put()`,
    )
  ) == "C.m"

  expect found_in(`var v any = C{}.n; _ = 1 / v.(int)`) == "C.n"
  expect found_in(`var v any = &Outer{}; v.(interface{ Put() }).Put()`) == "Outer.C.m"
}

test "a field that's filled in through an assertion isn't reported" {
  fill = each(
    `v.(*C).m = map[int]int{}`,
    `if i, ok := v.(Initer); ok { i.Init() }`,
    `switch d := v.(type) { case Closer: case Initer: d.Init() }`,
    `v = &c.m; *v.(*map[int]int) = map[int]int{}`,
  )

  expect found_through_interface("{fill}; c.Put()") == ""
}

test "a branch that the value's type can't take gives no report, and hides nothing" {
  branch = each(
    `if _, ok := v.(Closer); ok { # }`,
    `if _, ok := v.(C); ok { # }`,
    `if _, ok := v.(Putter); !ok { # }`,
    `if _, ok := v.(interface{ Put() int }); ok { # }`,
    `if _, ok := any(*c).(Putter); ok { # }`,
    `if d, _ := v.(*Outer); d != nil { # }`,
    `if c.Get() > 0 { v.(Closer).Close(); # }`,
    `switch v.(type) { case nil, *Outer, int: # }`,
    `switch v.(type) { case Putter: case *C: # }`,
    `switch v.(type) { default: #; case *C: }`,
  )

  expect found_through_interface(branch.replace("#", "c.Put()")) == ""
  expect found_through_interface(branch.replace("#", "c.Init()") + "; c.Put()") == "C.m"
}

test "a value that's handed over after an assertion is treated as if there were none" {
  expect found("{worker}\nfunc run() \{ dep.Register(any(&W\{on: true}).(Runner)) }") == "W.hook"
  expect found("{worker}\nfunc run() \{ dep.Every(any(&W\{on: true}).(*W).Run) }") == "W.hook"
  expect found("{worker}\nfunc run() \{ dep.Check(any(&W\{on: true}).(*W)) }") == ""
}

test "an assertion tells a generic type's instances apart" {
  source = `
    type Box[T any] struct { m map[int]T }
    func (b *Box[T]) Put(item T) { b.m[0] = item }
    func (b *Box[T]) Boxed() any { return b }
    func put[T any](v any, item T) { if b, ok := v.(*Box[T]); ok { b.Put(item) } }
    `
  (body, expected) = each(
    (`if b, ok := v.(*Box[int]); ok { b.Put(1) }`, "Box.m"),
    (`if b, ok := v.(*Box[bool]); ok { b.Put(true) }`, ""),
    (`if b, ok := v.(interface{ Put(bool) }); ok { b.Put(true) }`, ""),
    (`v.(*Box[int]).Boxed().(interface{ Put(int) }).Put(1)`, "Box.m"),
    (`put(v, 1)`, "Box.m"),
  )

  expect found("{source}\nfunc run() \{ var v any = &Box[int]\{}; {body} }") == expected
}

test "an assertion is followed from a type parameter, and to one" {
  source = `
    type Event struct { done func() }
    func put[T any](v T) { if p, ok := any(v).(Putter); ok { p.Put() } }
    func fill[T any](v T) { if i, ok := any(v).(Initer); ok { i.Init() } }
    func finish[T any](v T) { switch e := any(v).(type) { case Event: e.done(); case *Event: } }
    func as[T any](v any) (T, bool) { t, ok := v.(T); return t, ok }
    func must[T any](v any) T { return v.(T) }
    func pointer[T any](v any) *T { return v.(*T) }
    func check[T any](p *T) { _ = any(p).(Putter) }
    `
  (body, expected) = each(
    (`put(&C{})`, "C.m"),
    (`put(C{}); put(&Event{})`, ""),
    (`c := &C{}; fill(c); put(c)`, ""),
    (`c := &C{}; finish(c); c.Put()`, "C.m"),
    (`finish(Event{}); finish(&Event{})`, "Event.done"),
    (`must[*C](&C{}).Put(); must[*Event](nil)`, "C.m"),
    (`pointer[C](&C{}).Put()`, "C.m"),
    (`c := &C{}; check(new(Outer)); c.Put()`, "C.m"),
    (`if p, ok := as[Putter](&C{}); ok { p.Put() }`, "C.m"),
    (`c := &C{}; if _, ok := as[Closer](c); ok { c.Put() }`, ""),
    (`c := &C{}; must[Initer](c).Init(); must[*C](c).Put()`, ""),
  )

  expect found("{roles}\n{source}\nfunc run() \{ {body} }") == expected
}

const wrappers = `
  type Putter interface { Put() }
  type Getter interface { Get() int }
  type Store interface { Putter; Getter; Init() }
  type Wrap struct { Store; Seen map[int]int }
  type Deep struct { Wrap }
  type Far struct { *Wrap }
  type Quiet struct { Wrap }
  func (Quiet) Put() {}
  type Generic[T any] struct { Store }
  func put(p Putter) { p.Put() }
  func wrap(s Store) Store { return &Wrap{Store: s} }
  `

fn found_with_wrappers(body: Str) -> Text { found("{wrappers}\nfunc run(x bool) \{ {body} }") }

test "a call through another interface needs an embedded one" {
  (body, expected) = each(
    (`put(Wrap{})`, "Wrap.Store"),
    (`put(&Deep{})`, "Deep.Wrap.Store"),
    (`put(Far{&Wrap{}})`, "Wrap.Store"),
    (`put(wrap(wrap(&Wrap{})))`, "Wrap.Store"),
    (`put(Generic[int]{})`, "Generic.Store"),
    (`put(struct{ Putter }{})`, "struct.Putter"),
    (`any(&Wrap{}).(Putter).Put()`, "Wrap.Store"),
    (`go Putter(&Wrap{}).Put()`, "Wrap.Store"),
    (`defer Putter(&Wrap{}).Put()`, "Wrap.Store"),
    (`type Host struct{ s Store }; put(wrap(Host{}.s))`, "Host.s"),
    (`w := &Wrap{}; var p Putter = *w; w.Store = Quiet{}; p.Put()`, "Wrap.Store"),
    (`w := &Wrap{}; var p Putter = w; w.Store = Quiet{}; p.Put()`, ""),
    (`w := &Wrap{}; defer Putter(w).Put(); w.Store = Quiet{}`, ""),
    (`if w := (&Wrap{}); w.Store != nil { put(w) }`, ""),
    (`var s Store; if w := (&Wrap{}); w.Store != s { put(w) }`, ""),
    (`put(Quiet{}); put(wrap(&Quiet{}))`, ""),
  )

  expect found_with_wrappers(body) == expected
}

test "a call on a wrapper is a call on what it wraps" {
  wrapped = each(
    `wrap(c)`,
    `wrap(wrap(wrap(c)))`,
    `Store(Wrap{Store: c})`,
    `Store(&Deep{Wrap{Store: c}})`,
    `Far{&Wrap{Store: Wrap{Store: c}}}`,
    `any(Generic[int]{c}).(Store)`,
  )

  (calls, expected) = each(
    (`s.Put()`, "C.m"),
    (`s.Get(); c.Put()`, "C.m"),
    (`s.Get()`, ""),
    (`s.Init(); s.Put(); c.Put()`, ""),
    (`put(Quiet{Wrap{Store: s}})`, ""),
  )

  expect found_with_wrappers("c := &C\{}; s := {wrapped}; {calls}") == expected
}

test "a wrapper's other fields are followed past a call, whatever it wraps" {
  inner = each(`&C{}`, `dep.Check().(Store)`)
  expect found_with_wrappers("w := &Wrap\{Store: {inner}}; Getter(w).Get(); w.Seen[0] = 1")
    == "Wrap.Seen"
}

test "a wrapper that wraps itself is followed only once round" {
  body = `w := &Wrap{}; w.Store = wrap(w); put(w); dep.Check(w)`
  expect found_with_wrappers(body) == ""
}

const handed_wrappers = `
  type Service interface { Runner; Name() }
  type Plain struct { Service }
  type Named struct { Service }
  func (Named) Name() {}
  type Stub struct { Service }
  func (Stub) Run() {}
  type Namer interface { Name() }
  type Mixed struct { dep.Task; Namer }
  type Eager struct { Service }
  func (e *Eager) Run() { Service(e).Name() }
  `

test "a wrapper that's handed over is reported for the methods with code that can be called" {
  (body, expected) = each(
    (`dep.Register(Plain{w})`, "W.hook"),
    (`dep.Register(&Plain{Named{w}})`, "W.hook"),
    (`_ = []Service{&Named{w}}`, "W.hook"),
    (`_ = []*Named{{w}}`, "W.hook"),
    (`_ = []*Plain{{w}}`, "W.hook"),
    (`dep.Check(Plain{w})`, "W.hook"),
    (`dep.Register(struct{ Runner }{dep.Task(w.work)})`, "W.hook"),
    (`_ = []Service{Mixed{Task: w.work}}`, "W.hook"),
    (`dep.Register(&Eager{})`, "Eager.Service"),
    (`dep.Register(Plain{&Eager{}})`, "Eager.Service"),
    (`_ = []interface{ Name() }{Plain{w}}`, ""),
    (`_ = []Service{Stub{w}, Plain{Stub{w}}}`, ""),
    (`dep.Register(Plain{}); dep.Register(&Named{}); dep.Check(&Plain{})`, ""),
    (`_ = []Service{Stub{}, Plain{Stub{}}}; _ = []*Stub{{}}`, ""),
    (`p := &Plain{}; p.Service = p; dep.Register(p)`, ""),
  )

  expect found("{worker}\n{handed_wrappers}\nfunc run() \{ w := &W\{on: true}; _ = w; {body} }")
    == expected
}

test "a method value or a method expression is followed through an interface" {
  (body, expected) = each(
    (`m := wrap(&C{}).Put; m()`, "C.m"),
    (`m := Wrap{Store: &C{}}.Put; m()`, "C.m"),
    (`m := Store(&C{}).Put; m()`, "C.m"),
    (`c := &C{}; m := wrap(c).Init; m(); c.Put()`, ""),
    (`c := &C{}; m := wrap(c).Get; m(); c.Put()`, "C.m"),
    (`m := Putter(&Wrap{}).Put; m()`, "Wrap.Store"),
    (`w := &Wrap{}; m := Putter(w).Put; w.Store = Quiet{}; m()`, ""),
    (`Store.Put(wrap(&C{}))`, "C.m"),
    (`(*Deep).Put(&Deep{})`, "Deep.Wrap.Store"),
    (`type Host struct{ p Putter }; Putter.Put(Host{}.p)`, "Host.p"),
    (`type Host struct{ p Putter }; m := Host{}.p.Put; m()`, "Host.p"),
    (`dep.Every(Putter(&Wrap{}).Put)`, ""),
  )

  expect found_with_wrappers(body) == expected
}

test "a field is followed in and out of a wrapper's method value" {
  source = `
    type Sizes struct { given, kept int }
    type Divider interface { Divide(by int); Kept() int }
    func (s Sizes) Divide(by int) { _ = 1 / by }
    func (s Sizes) Kept() int     { return s.kept }
    type Wrap struct { Divider }
    func run() { s := Sizes{}; w := Wrap{s}; divide, kept := w.Divide, w.Kept; # }
    `
  (body, expected) = each(
    (`divide(s.given); kept()`, "Sizes.given"),
    (`Wrap.Divide(w, s.given); _, _ = divide, kept`, "Sizes.given"),
    (`divide(1); _ = 1 / kept()`, "Sizes.kept"),
  )

  expect found(source.replace("#", body)) == expected
}

test "a goroutine that a wrapper forwards can only fill in what it's given" {
  (body, expected) = each(
    (`w := &Wrap{Store: &C{}}; go Getter(w).Get(); w.Seen[0] = 1`, "Wrap.Seen"),
    (`c := &C{}; go wrap(c).Init(); c.Put()`, ""),
    (`w := &Wrap{Store: &C{}}; go put(w); w.Seen[0] = 1`, "Wrap.Seen C.m"),
  )

  expect found_with_wrappers(body) == expected
}

test "a wrapper that has been out of sight still holds its value, unless some code replaces that" {
  wrapped = each(`&Wrap{w}`, `&Deep{Wrap{w}}`, `&Far{&Wrap{w}}`, `&Wrap{&Wrap{w}}`)
  (other_code, expected) = each(("", "W.hook"), (`func (w *Wrap) Set() { w.Service = nil }`, ""))
  source = """
    type Namer interface \{ Name() }
    type Service interface \{ Runner; Namer }
    type Wrap struct \{ Service }
    type Deep struct \{ Wrap }
    type Far struct \{ *Wrap }
    func run() \{ w := &W\{on: true}; s := {wrapped}; _ = []Namer\{s}; s.Run() }
    """
  expect found("{worker}\n{source}\n{other_code}") == expected
}

test "code out of sight may still fill in an embedded interface, or a field of what it holds" {
  body = each(
    `w := &Wrap{}; dep.Check(w); put(w)`,
    `d := &Deep{}; dep.Check(d); put(d)`,
    `w := &Wrap{Store: &C{}}; dep.Check(w); put(w); w.Seen[0] = 1`,
  )

  expect found_with_wrappers(body) == ""
}

test "a struct type that has no name is the same type wherever it's written" {
  (body, expected) = each(
    (`put(struct{ Store }{Quiet{}}); put(struct{ Store }{&C{}})`, "C.m"),
    (`put(&struct{ Store }{Quiet{}}); any(&struct{ Store }{}).(Putter).Put()`, "struct.Store"),
    (`var w struct{ Store } = struct{ Store }{&C{}}; put(w)`, "C.m"),
    (`put(struct{ *C }{&C{m: map[int]int{}}}); put(struct{ *C }{&C{}})`, "C.m"),
    (`w := &struct{ Store }{}; func(p *struct{ Store }) { p.Store = Quiet{} }(w); put(w)`, ""),
  )

  expect found_with_wrappers(body) == expected
}

test "a value that's wrapped more often than a search can follow is never called fine" {
  body =
    each("var s Store = &C\{n: 1}; {"s = wrap(s); ".repeat(60)}s.Put()", `nest(&C{n: 1}, 5).Put()`)

  nest = `func nest(s Store, n int) Store { if n == 0 { return s }; return nest(wrap(s), n-1) }`
  source = "{controller}\n{wrappers}\n{nest}\nfunc run() \{ {body} }"
  results = find(Code.new(samples.translated(source)))
  expect results.map(finding => (finding.field[..], finding.verdict)) == [("m", :unfinished)]
}

test "a variable that a closure out of sight may replace isn't reported" {
  start = each(`var c C`, `c := func() C { return C{} }()`)
  replacing = each(
    `dep.Every(func() { c = C{m: map[int]int{}} })`,
    `dep.Every(func() { func() { (c), x = C{m: map[int]int{}}, true }() })`,
    `dep.Every(func() { for _, c = range []C{{m: map[int]int{}}} {} })`,
    `all := []func(){func() { c = C{m: map[int]int{}} }}; all[0]()`,
    `done := make(chan bool); go func() { c = C{m: map[int]int{}}; close(done) }(); <-done`,
  )

  // Unlike the other tests' C, this one has no code that assigns to its field.
  expect found_in("type C struct\{ m map[int]int }; {start}; {replacing}; c.m[0] = 1") == ""
}

test "replacing a variable fills in nothing else" {
  (body, expected) = each(
    (`var v, w W; dep.Every(func() { v = full; w.Name() }); v.work(); w.work()`, "W.hook"),
    (`var w W; v := w; dep.Every(func() { w = full }); v.work()`, "W.hook"),
    (`var w W; w.work(); dep.Every(func() { w = full })`, "W.hook"),
    (`var w W; func() { w = W{} }(); w.work()`, "W.hook"),
    (`var w W; w = W{on: true}; dep.Register(&w)`, "W.hook"),
    (`w := W{on: true}; dep.Register(&w); w = full`, ""),
    (`var w W; all := []func(){func() { w.work() }}; w = full; all[0]()`, ""),
  )

  expect found("{worker}\nfunc run(full W) \{ {body} }") == expected
}

// The first two are what test/real_go.py found with the seeds 17 and 3.
test "an empty field is followed when it's copied into a struct that had one" {
  start = `c, a, b := &C{}, &C{m: map[int]int{}}, &C{m: map[int]int{}}; _ = b`
  (body, expected) = each(
    (`d := a; if x { d = b }; d.m = c.m; a.Put()`, "C.m"),
    (`a = func(d *C) *C { return d }(a); a.m = c.m; a.Put()`, "C.m"),
    (`d := a; if x { d = b }; *d = *c; b.Put()`, "C.m"),
    (`d := a; if x { d = b }; d.m = c.m; d.Init(); a.Put()`, ""),
    (`if x { a, b = b, a }; b.m = c.m; a.Put()`, ""),
  )

  expect found_in("{start}; {body}") == expected
}

test "passing a value to one of two known functions doesn't hand it over" {
  (other, expected) = each((`(*W).Name`, ""), (`(*W).Run`, "W.hook"))
  body = "w := &W\{on: true}; work := func(*W) \{}; if x \{ work = {other} }; work(w)"
  expect found("{worker}\nfunc run(x bool) \{ {body} }") == expected
}

test "a call or a global that's only named like a way out hides nothing after it" {
  declarations = `
    type State interface { Exit(); LastError() error }
    type idle struct{}
    func (idle) Exit()            {}
    func (idle) LastError() error { return nil }
    var setupErr error
    `
  step = each(
    `s.Exit()`,
    `State(idle{}).Exit()`,
    `if s.LastError() != nil { return }`,
    `if setupErr != nil { return }`,
  )

  expect found("{declarations}\nfunc run(s State) \{ c := &C\{}; {step}; c.Put() }") == "C.m"
}

test "a value is followed when its struct is converted to another" {
  declarations = `
    type D struct { m map[int]int; n int; on bool; mode int }
    var all []D
    `
  (body, expected) = each(
    (`D(C{}).m[0] = 1`, "C.m"),
    (`(*D)(&C{}).m[0] = 1`, "C.m"),
    (`d := D(C{n: 1}); d.m = map[int]int{}; c := C(d); c.Put()`, ""),
    (`c := &C{}; (*D)(c).m = map[int]int{}; c.Put()`, ""),
  )

  expect found("{declarations}\nfunc run() \{ {body} }") == expected
}

test "a value that's converted no longer has its old type's methods" {
  expect found("{worker}\ntype Copy W; var all = []Copy\{Copy(W\{on: true})}") == ""
}

test "an assignment to several places settles on all of them first" {
  start = `c := &C{}; first, full := c, &C{m: map[int]int{}}`
  expect found_in("{start}; c, c.m = full, full.m; first.Put()") == ""
  expect found_in("{start}; first.m, c.m[0] = full.m, 1") == "C.m"
}

test "a value is followed out of a constructor that's a closure, or is behind an interface" {
  factory =
    `type Maker interface { New() *C }; type maker struct{}; func (maker) New() *C { return &C{} }`
  body = each(
    `func() *C { return &C{} }().Put()`,
    `build := func() C { return C{} }; c := build(); c.m[0] = 1`,
    `var m Maker = maker{}; m.New().Put()`,
  )

  expect found("{factory}\nfunc run() \{ {body} }") == "C.m"
  expect found("{worker}\nfunc run() \{ func() *W \{ return &W\{on: true} }().Name() }") == ""
}

test "a field that's given a nil with a type is left empty" {
  expect found_in(`(&C{m: map[int]int(nil)}).Put()`) == "C.m"
}

test "a field is left empty by just the values that Go compares equal to an empty one" {
  (declared, use, empty) = each(
    (`map[int]int`, `d.f[0] = 1`, `nil`),
    (`func()`, `d.f()`, `nil`),
    (`int`, `_ = 1 / d.f`, `0`),
    (`interface{ Run() }`, `d.f.Run()`, `nil`),
  )

  spelling = each(`#`, `(#)`, `F(#)`, `(F)((#))`, `F(G(#))`).replace("#", empty)
  types = "type F {declared}; type G F; type D struct\{ f F; held interface\{ Run() } }"
  expect found("{types}\nfunc run() \{ d := D\{f: {spelling}}; {use} }") == "D.f"

  // An interface that holds a nil of another type isn't empty.
  held = each(`dep.Task(nil)`, `interface{ Run() }(dep.Task(nil))`)
  expect found("{types}\nfunc run() \{ D\{held: {held}}.held.Run() }") == ""
}

test "variables that are declared together have the same struct type" {
  use = each(`a.m[0] = 1; _ = b`, `b.m[0] = 1; _ = a`, `b.m = map[int]int{}; b = a; b.m[0] = 1`)
  expect found_in("var a, b struct\{ m map[int]int }; {use}") == "struct.m"
}

test "a dependency's body only counts for its map, and only if it's a method of that map" {
  types =
    `type D struct { dep.Set; n int }; type Adder interface{ Add() }; type Wrap struct{ Adder }`
  (body, expected) = each(
    (`d.Add()`, "D.Set"),
    (`d.Add(); dep.Put(d.Set)`, "D.Set"),
    (`dep.Put(d.Set); dep.Set{}.Add()`, ""),
    (`d.Share(d.n)`, ""),
    (`_ = []Adder{d, d.Set, Wrap{d}}; dep.Every(d.Add)`, ""),
    (`d.Each((&W{on: true}).Run)`, "W.hook"),
    (`c := &C{}; d.Each(c.Init); c.Put()`, ""),
  )

  expect found("{worker}\n{types}\nfunc run() \{ d := &D\{}; {body} }") == expected
}

const host = `
  type Host struct { w *W; byValue W; next *Host }
  func (h *Host) Run()   { h.w.Run() }
  func (h *Host) Name()  {}
  func (h *Host) Setup() { h.w = &W{on: true} }
  func (h *Host) Set(w *W) { h.w = w }
  func (h *Host) register() { dep.Register(h) }
  func start(r Runner)   { dep.Register(r) }
  var current *Host
  `

// Returns the steps to the fault for each site, as in "returned Host.Setup".
fn steps_with_host(code: Str) -> List<Text> {
  checked = Code.new(samples.translated("{worker}\n{host}\n{code}"))
  find(checked).map(finding => {
    :faulty(fault) = finding.verdict else panic("an unfinished search")
    fault.hops.map(hop => "{hop.kind.name} {checked.program.functions[hop.function].name}")[0]
  })
}

test "a value counts as handed over where it's stored, if its holder is out of sight" {
  code = each(
    "",
    `func run() { current.Setup() }`,
    `func run(all []*Host) { for _, h := range all { h.Setup() } }`,
    `func run() { h := &Host{}; dep.Register(h); h.Setup() }`,
    `func run() { h := &Host{}; h.register(); h.Setup() }`,
    `func run() { h := &Host{}; start(h); h.Setup() }`,
    `func run() { h := &Host{}; h.Setup(); current = h }`,
    `func run() { h := &Host{}; go h.Setup() }`,
    `func run() { h := &Host{}; h.register(); h.Setup(); dep.Check(); h.w = nil }`,
    `func outer(h *Host) { h.Setup() }`,
    `func outer(h *Host) { for ; h != nil; h = h.next { h.Setup() } }`,
    `func outer(h *Host) { if h.next != nil { outer(h.next) }; h.Setup() }`,
  )

  expect steps_with_host(code) == ["handed_over W.Run"]
}

test "a holder that's handed over is reported for the methods that can be called" {
  (body, expected) = each(
    (`h.Setup(); dep.Register(h)`, "W.hook"),
    (`h.Setup(); start(h)`, "W.hook"),
    (`h.Setup(); _ = []*Host{h}`, "W.hook"),
    (`h.Setup(); dep.Check(h); h.Run()`, "W.hook"),
    (`h.Setup(); h.w = nil; h.Set(&W{on: true}); dep.Register(h)`, "W.hook"),
    (`h.Setup(); dep.Register(h); start(nil); h.Set(&W{hook: func() {}})`, "W.hook"),
    (`h.Setup(); dep.Every(h.Name)`, ""),
    (`h.Setup(); dep.Register(h); h.Set(&W{hook: func() {}})`, ""),
    (`dep.Register(h); h.Setup(); h.Set(&W{hook: func() {}})`, ""),
  )

  expect found("{worker}\n{host}\nfunc run() \{ h := &Host\{}; {body} }") == expected
}

test "a holder that stays in sight isn't handed over" {
  body = each(`h.Setup()`, `h.Name(); h.Setup(); h.Name()`, `outer(h)`)
  outer = `func outer(h *Host) { h.Setup(); if dep.Check() != nil { panic(0) } }`
  expect found("{worker}\n{host}\n{outer}\nfunc run() \{ h := &Host\{}; outer(h); {body} }") == ""
}

test "a parameter that's been followed may still be nil, and fills nothing in if it is" {
  body = each(
    `if o == nil { (&C{}).Put() }`,
    `o.child = nil; if o.child == nil { (&C{}).Put() }`,
    `o.on = false; turnOn(); c := &C{}; if o.on { c.Put() }`,
    `c := &C{}; o.on = false; turnOn(); if o.on { c.Put() }`,
  )

  others = `var global *Outer; func turnOn() { global.on = true }`
  expect found("{others}\nfunc run(o *Outer) \{ {body} }") == "C.m"
  expect found(
    "{worker}\nfunc run(f func()) \{ w := &W\{}; if f == nil \{ w.hook = f; w.work() } }"
  ) == "W.hook"
}

const other_pointers = `
  var global *Outer
  var all []*Outer
  var hook func(int)
  var initer interface{ Init() } = &C{m: map[int]int{}}
  var getter interface{ Get() int } = &C{m: map[int]int{}}
  func init()             { hook = func(int) { initGlobal() } }
  func initGlobal()       { global.child.Init() }
  func initAll()          { for _, o := range all { o.child.Init() } }
  func (o *Outer) both()  { for range all { initGlobal() }; o.child.Get() }
  func (c *C) replaced()  { global.child = &C{m: map[int]int{}} }
  func fresh() *C         { c := &C{m: map[int]int{}}; c.Init(); return c }
  func clearGlobal()      { global.child.m = nil }
  `

// The body comes between storing a value in o and using it.
fn found_in_holder(body: Str) -> Text {
  start = each(`o := p`, `o := &Outer{C: *fresh()}; global = o`)
  run = "func run(p, q *Outer, x bool) \{ {start}; o.child = &C\{}; {body}; o.Run() }"
  found("{other_pointers}\n{run}")
}

test "a field counts as filled in if my code may do that through a pointer that isn't known" {
  body = each(
    `q.child.Init()`,
    `q.child = fresh()`,
    `*q = Outer{C: *fresh(), child: fresh()}`,
    `global.child.m = map[int]int{}`,
    `dep.Check(&global.child.m)`,
    `if global != nil { initGlobal() }`,
    `for _, each := range all { each.child.Init() }`,
    `initAll()`,
    `for range all { o.both() }`,
    `o.child.replaced()`,
    `hook(1)`,
    `initer.Init()`,
    `dep.Every(initGlobal)`,
    `func(work func()) { dep.Every(work) }(initGlobal)`,
    `work := []func(){initGlobal}[0]; dep.Every(work)`,
    `go initGlobal()`,
  )

  expect found_in_holder(body) == ""
}

test "a write that's to something else, or isn't on the way, hides nothing" {
  body = each(
    `fresh()`,
    `other := fresh(); other.Init(); func() { other.Init() }()`,
    `q.child.Resize(); global.on = true`,
    `clearGlobal()`,
    `q.child = o.child`,
    `defer initGlobal()`,
    `if x { initGlobal(); return }`,
    `for range all { o.Run(); initGlobal() }`,
    `hook = func(int) { initGlobal() }`,
    `getter.Get(); dep.Every(func() {}); dep.Print(q)`,
  )

  expect found_in_holder(body) == "C.m"
}

test "a holder that no other code can reach isn't filled in through another pointer" {
  store = each(`o.child = &C{}`, `o.idle(); o.child = &C{}`, `o.setUp()`)
  methods = `func (o *Outer) idle() { o.on = true }; func (o *Outer) setUp() { o.child = &C{} }`
  run = "func run() \{ o := &Outer\{C: *fresh()}; {store}; initGlobal(); o.Run() }"
  expect found("{other_pointers}\n{methods}\n{run}") == "C.m"
}

test "a value that's replaced through another pointer isn't handed over" {
  code = `func run(h *Host) { current = h; h.Setup(); current.Set(&W{hook: func() {}}); h.Run() }`
  expect found("{worker}\n{host}\n{code}") == ""
}

// This is what test/real_go_holders.py found with the seeds 2 and 9.
test "storing a value through one parameter may replace what another was known to hold" {
  store = each(`p.child = &C{}`, `p.setUp()`)
  body = "q.child = &C\{m: map[int]int\{}}; {store}; q.child.Init(); p.Run()"
  set_up = `func (o *Outer) setUp() { o.child = &C{} }`
  expect found("{set_up}\nfunc run(p, q *Outer) \{ {body} }") == ""
}

test "what a caller knows of the holder decides whether the value is stored, and used" {
  methods = `
    func (o *Outer) start()   { o.on = true }
    func (o *Outer) setUp()   { o.child = &C{} }
    func (o *Outer) restart() { o.setUp(); o.start() }
    func (o *Outer) ensure()  { if o.child == nil { o.child = &C{} } }
    func (o *Outer) eager()   { o.child = &C{}; if o.on { o.child.Init() } }
    func (o *Outer) stopped() { o.on = false; o.child = &C{} }
    func (o *Outer) lazy()    { if !o.on { o.child.Init() }; o.Run() }
    `
  (given, body, expected) = each(
    (`on: false`, `o.setUp(); o.lazy()`, ""),
    (`on: true`, `o.setUp(); o.lazy()`, "C.m"),
    (`on: false`, `o.restart(); o.lazy()`, "C.m"),
    (`on: true`, `o.stopped(); o.lazy()`, ""),
    (`on: true`, `o.stopped(); o.Run()`, "C.m"),
    (`on: true`, `o.eager(); o.Run()`, ""),
    (`on: false`, `o.eager(); o.Run()`, "C.m"),
    (`on: false`, `o.ensure(); o.Run()`, "C.m"),
    (`on: false`, `o.ensure(); o.child.Init(); o.ensure(); o.Run()`, ""),
    (`on: false`, `o.child = &o.C; o.ensure(); o.Run()`, ""),
  )

  start = "o := &Outer\{C: C\{m: map[int]int\{}, {given}}}"
  expect found("{methods}\nfunc run() \{ {start}; {body} }") == expected
}

// This is what test/real_go_holders.py found with the seed 8.
test "what a parameter's field points to may be a struct that was stored through another" {
  body = `q.child = &C{m: map[int]int{}}; *p.child = C{}; q.child.Init(); p.Run()`
  expect found("func run(p, q *Outer) \{ {body} }") == ""
}

test "a holder is followed through an assertion, even by a function that walks its own parts" {
  walk = `
    type Tree struct { left, right Outer }
    var last *Outer
    func walk(v any) {
      switch n := v.(type) {
      case *Tree: last = &n.left; walk(&n.left); walk(&n.right)
      case *Outer: n.child = &C{}
      }
    }
    `
  (body, expected) = each((`walk(o); o.Run()`, "C.m"), (`walk(&Tree{}); o.Run()`, ""))
  expect found("{walk}\nfunc run(o *Outer) \{ {body} }") == expected
}

test "a holder is still followed once it's put in a global" {
  (fill, expected) = each(("", "C.m"), ("initGlobal()", ""))
  store = each(`p.child = &C{}; global = p`, `p.setUp(); global = p`)
  set_up = `func (o *Outer) setUp() { o.child = &C{} }`
  expect found("{other_pointers}\n{set_up}\nfunc run(p *Outer) \{ {store}; {fill}; p.Run() }")
    == expected
}
