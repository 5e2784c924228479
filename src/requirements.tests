import ./samples

const controller = `
  type Stats struct { seen map[int]int }
  type Logger interface { Log(int) }
  type C struct {
    m     map[int]int
    n     int
    items []int
    ratio float64
    on    bool
    stats Stats
    hook  func(int)
    log   Logger
    seq   func(func() bool)
  }
  `

// Returns each requirement of these declarations, as in "C.M m".
fn learned(declarations: Str) -> List<Text> {
  code = Code.new(samples.translated("{controller}\n{declarations}"))
  learn(code).map(each => {
    expect each.verdict is :faulty(_)
    "{code.program.functions[each.method].name} {each.field}"
  })
}

// Returns the fields that a method with this body requires.
fn required(body: Str) -> Text {
  all = learned("func (c *C) M(x int) \{\n{body}\n}")
  all.map(each => each.trim_prefix("C.M ")).join(" ")
}

test "writing to a map or dividing requires the field" {
  expect required("c.m[x] = 1") == "m"
  expect required("c.m[x]++") == "m"
  expect required("c.m[0] = x % c.n") == "m n"
  expect required("x /= -c.n * 2") == "n"
  expect required("c.stats.seen[x] = 1") == "stats.seen"
  expect learned("func (c C) M() \{ c.m[0] = 1 }") == ["C.M m"]
  expect learned(
    "type G[K comparable] struct \{ m map[K]K }\nfunc (g *G[K]) M(k K) \{ g.m[k] = k }"
  ) == ["G.M m"]
}

test "a copy of the field or the receiver requires it too" {
  expect required("m := c.m; m[x] = 1") == "m"
  expect required("p := &c.m; (*p)[x] = 1") == "m"
  expect required("d := *c; d.m[x] = 1") == "m"
  expect required("m := c.m; c.m = nil; m, c.m = c.m, m; c.m[x] = 1") == "m"
}

test "reading an empty map or appending to an empty slice requires nothing" {
  expect required("x = c.m[x]") == ""
  expect required("c.items = append(c.items, c.m[x], len(c.m))") == ""
  expect required("delete(c.m, x); clear(c.m)") == ""
  expect required("x = c.n / 2; c.ratio = 1 / c.ratio") == ""
}

test "a field that's filled in first isn't required" {
  expect required("c.m = make(map[int]int); c.m[x] = 1") == ""
  expect required("c.n++; x /= c.n") == ""
  expect required("d := c; d.n = 4; x /= c.n") == ""
  expect required("p := &c.n; *p = x; x /= c.n") == ""
}

test "filling in a field too late, or in a copy, doesn't help" {
  expect required("x /= c.n; c.n = 1") == "n"
  expect required("d := *c; d.n = 4; x /= c.n") == "n"
}

test "a field that's checked first isn't required" {
  expect required(
    each(
      `if c.m != nil { c.m[x] = 1 }`,
      `if nil == c.m { return }; c.m[x] = 1`,
      `if c.m == nil { c.m = make(map[int]int) }; c.m[x] = 1`,
      `if m := c.m; m != nil { c.m[x] = 1 }`,
      `ok := c.m != nil && x > 0; if ok { c.m[x] = 1 }`,
      `if ok := c.m == nil; ok == false { c.m[x] = 1 }`,
      `if !(c.m == nil || c.n == 0) { c.m[x/c.n] = 1 }`,
      `if c.n > 0 { x /= c.n }`,
      `if c.n < 1 { c.n = 1 }; x /= c.n`,
      `if 2 <= c.n { x /= c.n }`,
      `if c.n == 8 { x /= c.n }`,
      `if c.n < x { c.n = x }; x /= c.n`,
      `if x < c.n-1 { x /= c.n }`,
      `_ = c.n != 0 && x/c.n > 1`,
      `if c.on { c.n = 2 }; if c.on { x /= c.n }`,
      `if x > 0 { c.n = 1 } else { c.n = 2 }; x /= c.n`,
    )
  ) == ""
}

test "a check that lets the empty value through doesn't help" {
  expect required(
    each(
      `if c.n == 0 { x /= c.n }`,
      `if c.n == 0 { x = 1 }; x /= c.n`,
      `if c.n >= 0 { x /= c.n }`,
      `if c.n != 8 { x /= c.n }`,
      `if c.n != 0 || c.on { x /= c.n }`,
      `if c.m != nil { x /= c.n }`,
      `if x > 0 { c.n = 1 }; x /= c.n`,
      `x /= c.n; if c.n == 0 { return }`,
      `if x/c.n > x { return }`,
    )
  ) == "n"
}

test "loops, switches and jumps are followed to a use" {
  expect required(
    each(
      `for i := 0; i < x; i++ { x /= c.n }`,
      `for ; x > 0; x /= c.n {}`,
      `for range c.items { c.n = 1 }; x /= c.n`,
      `first := true; for { if !first { x /= c.n }; first = false }`,
      `for { if x > 0 { break }; c.n = 1 }; x /= c.n`,
      `outer: for { for { break outer } }; x /= c.n`,
      `switch x { case 1: c.n = 1; case 2: c.n = 2 }; x /= c.n`,
      `switch { case c.n == 0: fallthrough; case c.n > 0: x /= c.n }`,
      `switch c.n { default: x /= c.n; case 1, 2: }`,
      `switch any(x).(type) { case int: x /= c.n }`,
      `ready := make(chan int); select { case ready <- x / c.n: default: }`,
      `if c.n == 0 { goto use }; return; use: x /= c.n`,
    )
  ) == "n"
}

test "loops, switches and jumps can check or fill in a field" {
  expect required(
    each(
      `for key := range c.m { c.m[key] = 1 }`,
      `for range c.n { x /= c.n }`,
      `for i := 0; i < c.n; i++ { x /= c.n }`,
      `for c.n == 0 { c.n = x }; x /= c.n`,
      `for range c.items { if c.n == 0 { continue }; x /= c.n }`,
      `for range c.items { switch c.n { case 0: continue }; x /= c.n }`,
      `outer: for { for c.n == 0 { continue outer }; x /= c.n }`,
      `for _, c.n = range c.items { x /= c.n }`,
      `switch c.n { case 0: default: x /= c.n }`,
      `switch c.n { case 1, 2: x /= c.n }`,
      `switch { case c.n <= 0: c.n = 1; fallthrough; default: x /= c.n }`,
      `select { case c.n = <-make(chan int): }; x /= c.n`,
      `if c.n == 0 { goto end }; x /= c.n; end:`,
    )
  ) == ""
}

test "uses are found inside conversions, literals and builtins" {
  expect required(
    each(
      `_ = int64(x) / int64(c.n)`,
      `var n = c.n; c.items = make([]int, x/n)`,
      `c.items = append(c.items, x/c.n)`,
      `_ = map[int][]int{1: {x / c.n}}`,
      `d := &C{n: c.n}; x /= d.n`,
      `panic(x / c.n)`,
      `if len(c.items) > 1 { c.n = 1 }; if len(c.items) > 0 { x /= c.n }`,
    )
  ) == "n"
}

test "a length, a lookup or a panic can be the check" {
  expect required(
    each(
      `if len(c.m) > 0 { c.m[x] = 1 }`,
      `if len(c.m) == 0 { c.m = map[int]int{} }; c.m[x] = 1`,
      `if count, ok := c.m[x]; ok { c.m[x] = count + 1 }`,
      `if c.m[x] > 0 { c.m[x]-- }`,
      `for i := 0; i < len(c.m); i++ { c.m[i] = 1 }`,
      `if len(c.m) > x { c.m[x] = 1 }`,
      `if c.m == nil { panic("no map") }; c.m[x] = 1`,
      `if float64(c.n) > 0.5 { x /= c.n }`,
      `x /= max(c.n, 1)`,
      `if len(c.items) > 0 { c.n = 1 }; for range c.items { x /= c.n }`,
      `var problems []int; if c.n == 0 { problems = append(problems, 1) }; if len(problems) < 1 { x /= c.n }`,
      `*c = C{n: 1}; x /= c.n`,
    )
  ) == ""
}

test "a limit on a map's size doesn't check that it's there" {
  expect required(each(`if len(c.m) < x { c.m[x] = 1 }`, `if len(c.m) < 9 { c.m[x] = 1 }`)) == "m"
}

test "what's read from an empty map isn't blamed on the map" {
  expect required(each(`x /= c.m[x]`, `x /= len(c.m)`)) == ""
}

test "requirements pass through helpers" {
  source = `
    func (c *C) Run()           { c.step(1) }
    func (c *C) step(x int)     { put(c.m, x); c.stats.note(share(c, x)) }
    func (s *Stats) note(x int) { s.seen[x]++ }
    func put(m map[int]int, x int) { m[x] = 1 }
    func share[T any](c *C, x T) int { return 100 / c.size() }
    func (c C) size() int       { return c.n }
    type Outer struct{ C }
    func (o *Outer) Start()     { o.n = 1; o.Run() }
    `
  expect learned(source) == [
    "C.Run m",
    "C.Run n",
    "C.Run stats.seen",
    "C.step m",
    "C.step n",
    "C.step stats.seen",
    "Stats.note seen",
    "Outer.Start C.m",
    "Outer.Start C.stats.seen",
  ]
}

test "requirements pass through recursion" {
  source = `
    func (c *C) even(x int) { if x > 0 { c.odd(x - 1) } }
    func (c *C) odd(x int)  { if x > 0 { c.even(x - 1); c.m[x] = 1 } }
    func (c *C) fill(x int) { if x > 0 { c.fill(x - 1); x /= c.n } else { c.n = 1 } }
    func (c *C) never()     { c.never(); c.m[0] = 1 }
    `
  expect learned(source) == ["C.even m", "C.odd m"]
}

test "a long chain of helpers that branch is followed to its end" {
  flags = List.filled_by(60, at => "f{at}").join(", ")
  var source = "type D struct \{ m map[int]int; {flags} bool }\nfunc h60(d *D) \{ d.m[0] = 1 }\n"
  for at in 0..60 {
    source.add("func h{at}(d *D) \{ if d.f{at} \{ h{at + 1}(d) } else \{ h{at + 1}(d) } }\n")
  }

  expect learned(source + "func (d *D) Run() \{ h0(d) }") == ["D.Run m"]
}

const helpers = `
  var ErrNoMap = dep.Errorf("no map")
  func (c *C) ensure()      { if c.m == nil { c.m = map[int]int{} } }
  func (c C) ensureCopy()   { c.m = map[int]int{} }
  func (c C) filled() C     { c.m = map[int]int{}; return c }
  func (c C) isReady() bool { return c.m != nil }
  func (c *C) table() (m map[int]int, ok bool) { m = c.m; ok = m != nil; return }
  func (c *C) validate() error { if c.m == nil { return dep.Errorf("no map") }; return nil }
  func (c *C) check() error { if len(c.m) == 0 { return ErrNoMap }; return nil }
  func ensure(m *map[int]int) { *m = map[int]int{} }
  func die()                { dep.Print("bye"); dep.Fatal() }
  `

fn required_with_helpers(body: Str) -> List<Text> {
  learned("{helpers}\nfunc (c *C) M() \{ {body} }")
}

test "a helper can check or fill in the field" {
  expect required_with_helpers(
    each(
      `c.ensure(); c.m[0] = 1`,
      `d := *c; d.ensure(); d.m[0] = 1`,
      `ensure(&c.m); c.m[0] = 1`,
      `*c = c.filled(); c.m[0] = 1`,
      `if c.isReady() { c.m[0] = 1 }`,
      `if m, ok := c.table(); ok { m[0] = 1 }`,
      `if err := c.validate(); err != nil { return }; c.m[0] = 1`,
      `if c.check() == nil { c.m[0] = 1 }`,
      `if c.m == nil { die() }; c.m[0] = 1`,
    )
  ) == []
}

test "a helper that fills in a copy, or whose answer is ignored, doesn't help" {
  expect required_with_helpers(
    each(
      `c.ensureCopy(); c.m[0] = 1`,
      `c.filled(); c.m[0] = 1`,
      `c.validate(); c.m[0] = 1`,
      `m, _ := c.table(); m[0] = 1`,
      `if c.m == nil { dep.Print("oops") }; c.m[0] = 1`,
    )
  ) == ["C.M m"]
}

test "a check's answer counts by what a helper does with it" {
  source = `
    func must(err error)       { if err != nil { die() } }
    func warn(err error)       { if err != nil { dep.Print(err) } }
    func assert(ok bool)       { if !ok { die() } }
    func wrap(err error) error { if err == nil { return nil }; return dep.Errorf("%w", err) }
    func fail(err error) error { return err }
    func (c *C) refuse() error { if c.m == nil { return fail(dep.Errorf("no m")) }; return nil }
    `
  (check, expected) = each(
    (`must(c.validate())`, ""),
    (`assert(c.m != nil)`, ""),
    (`assert(len(c.m) > 0)`, ""),
    (`if wrap(c.validate()) != nil { return }`, ""),
    (`if c.refuse() != nil { return }`, ""),
    (`warn(c.validate())`, "C.M m"),
    (`assert(c.m != nil || c.on)`, "C.M m"),
    (`c.validate(); must(dep.Check())`, "C.M m"),
  )

  method = "func (c *C) M() \{ {check}; c.m[0] = 1 }"
  expect learned("{helpers}\n{source}\n{method}").join(" ") == expected
}

test "a check counts if its errors are gathered, and the list can't be empty" {
  source = `
    func (c *C) ofMap() (errs []error)  { if c.m == nil { errs = append(errs, ErrNoMap) }; return }
    func (c *C) ofFlag() (errs []error) { if c.on { errs = append(errs, ErrNoMap) }; return }
    func (c *C) ofSize(x int) []error   { if c.n < x { return []error{ErrNoMap} }; return nil }
    `
  (errors, expected) = each(
    (`append(c.ofMap(), c.ofFlag()...)`, ""),
    (`append(c.ofFlag(), c.ofMap()...)`, ""),
    (`append(c.ofFlag(), c.ofFlag()...)`, "C.M m"),
  )

  method = "func (c *C) M() \{ if len({errors}) > 0 \{ return }; c.m[0] = 1 }"
  expect learned("{helpers}\n{source}\n{method}").join(" ") == expected

  compared = `func (c *C) M(x int) { if len(append(c.ofFlag(), c.ofSize(x)...)) == 0 { x /= c.n } }`
  expect learned("{helpers}\n{source}\n{compared}") == []
}

test "a list of errors may have any length" {
  length = each("len(errs) == 2", "len(errs) != 2", "len(errs) > 2", "len(errs) == 1")
  expect required("errs := []error\{dep.Errorf(``), dep.Check()}; if {length} \{ c.m[0] = 1 }")
    == "m"
}

test "helpers that pass on ever more flags don't multiply the runs" {
  var source = "type Flags struct\{ {List.filled_by(40, at => "on{at}").join(", ")} bool }\n"
  for at in 0..40 {
    source.add("func h{at}(f *Flags) \{ g := *f; h{at + 1}(&g); f.on{at} = true; h{at + 1}(f) }\n")
  }

  source.add("func h40(*Flags) \{}\n")
  body = `if c.m == nil { h0(&Flags{on0: true}) }; c.m[0] = 1`
  expect learned(source + "func (c *C) M() \{ {body} }") == ["C.M m"]
}

test "calling a function field requires it, unless it's checked or filled in" {
  expect required(each(`c.hook(x)`, `hook := c.hook; hook(x)`, `(c.hook)(x)`)) == "hook"
  expect required(`for range c.seq {}`) == "seq"
  expect required(
    each(
      `_ = c.hook`,
      `if c.hook != nil { c.hook(x) }`,
      `if c.hook == nil { c.hook = func(int) {} }; c.hook(x)`,
      `c.hook = c.M; c.hook(x)`,
    )
  ) == ""
}

test "a closure or a method value is followed where it's called" {
  expect required_with_helpers(
    each(
      `func() { c.m[0] = 1 }()`,
      `m := c.m; put := func() { m[0] = 1 }; c.ensure(); put()`,
      `c.hook = func(x int) { c.m[x] = 1 }; c.hook(0)`,
      `var down func(int); down = func(x int) { if x > 0 { down(x - 1) } else { c.m[0] = 1 } }; down(9)`,
      `fill := c.ensureCopy; fill(); c.m[0] = 1`,
      `fill := (*C).ensureCopy; fill(c); c.m[0] = 1`,
      `_ = func() { c.ensure() }; c.m[0] = 1`,
    )
  ) == ["C.M m"]

  expect required_with_helpers(
    each(
      `put := func() { c.m[0] = 1 }; c.ensure(); put()`,
      `m := c.m; func() { m = map[int]int{} }(); m[0] = 1`,
      `fill := c.ensure; fill(); c.m[0] = 1`,
      `fill := (*C).ensure; fill(c); c.m[0] = 1`,
      `fill := ensure; fill(&c.m); c.m[0] = 1`,
      `ready := c.isReady; if ready() { c.m[0] = 1 }`,
    )
  ) == []
}

test "calling a method of an interface field requires it, unless it's checked" {
  expect required(each(`c.log.Log(x)`, `var l interface{ Log(int) } = c.log; l.Log(x)`)) == "log"
  expect learned(`type E struct{ Logger }; func (e E) M() { e.Log(1) }`) == ["E.M Logger"]
  expect required(
    each(
      `if c.log != nil { c.log.Log(x) }`,
      `if _, ok := c.log.(error); ok { c.log.Log(x) }`,
      `switch c.log.(type) { case nil: default: c.log.Log(x) }`,
    )
  ) == ""
}

// These compare n with a variable, and none of them requires it.
const comparers = `
  func (c *C) fits(x int) bool { return x < c.n }
  func (c *C) refuse(x int) error { if x >= c.n { return dep.Errorf("too big") }; return nil }
  func (c *C) index(x int) int { if x >= c.n { return -1 }; return x }
  func (c *C) clamp(x int) int { if x > c.n { return c.n }; return x }
  func (c *C) share(x int) int { if x >= c.n { return 0 }; return x / c.n }
  func (c *C) raise(x int) { if c.n < x { c.n = x } }
  func (c *C) insist(x int) { if c.n < x { panic("too small") } }
  func (c *C) start() error {
    for i := 0; i < c.n; i++ { if err := dep.Check(); err != nil { return err } }
    return nil
  }
  func divide(x, by int) int { return x / by }
  `

fn required_with_comparers(body: Str) -> List<Text> {
  learned("{comparers}\nfunc (c *C) M(x, y int) \{\n{body}\n}")
}

test "a comparison with a variable hides nothing once the code goes on either way" {
  comparison = each(
    `if x > c.n { println() }`,
    `if x == c.n { println() } else { y++ }`,
    `if x < c.n-1 { y /= c.n }`,
    `if c.n+1 > 2 { y = divide(y, c.n) }`,
    `if c.n < len(c.items) { println() }`,
    `if x < c.n && y < c.n || c.on { println() }`,
    `if x > c.n { if c.on { return } }`,
    `if x > c.n { x = c.n }`,
    `switch c.n { case x: case y: println() }`,
    `switch { case x < c.n: y = 1; case x > c.n: y = 2 }`,
    `for i := 0; i < c.n; i++ { y /= c.n }`,
    `for i := y; i < c.n; i++ { for j := i; j < c.n; j++ { if c.on { return } } }`,
    `for { if y >= c.n { break }; y++ }`,
    `for c.fits(y) { y++ }`,
    `ok := x < c.n; if ok { y /= c.n }`,
    `ok := x < c.n; if !ok && c.on { return }`,
    `if ok := c.on || x < c.n; !ok { return }`,
    `size := 1; if x < c.n { size = 2 }; if size == 0 { return }`,
    `over := 0; if x > c.n { over++ }; if over > 9 { return }`,
    `c.fits(x); c.refuse(x); c.share(x)`,
    `x = c.clamp(x)`,
    `if c.start() != nil { return }`,
    `m := c.n; c.raise(x); c.n = m`,
  )

  expect required_with_comparers("{comparison}; x /= c.n") == ["C.M n"]
}

test "a comparison with a variable is trusted for the code that it decides about" {
  expect required_with_comparers(
    each(
      `if x < c.n { x /= c.n } else { x %= c.n }`,
      `if x < c.n { divide(x, c.n) }`,
      `if x >= c.n { return }; x /= c.n`,
      `if x >= c.n || y >= c.n { return }; x /= c.n`,
      `if x > c.n { if y > c.n { c.n = y } }; x /= c.n`,
      `if x > c.n { c.raise(x) }; x /= c.n`,
      `if x > c.n { dep.Check(&c.n) }; x /= c.n`,
      `for c.n < x { c.n++ }; x /= c.n`,
      `for _, i := range c.items { if i >= c.n { continue }; x /= c.n; return }`,
      `for { if x < c.n { x /= c.n; break }; x-- }`,
      `c.raise(x); x /= c.n`,
      `c.insist(x); x /= c.n`,
      `p := &y; if c.n < x { p = &c.n }; *p = x; x /= c.n`,
      `fix := func() {}; if c.n < x { fix = func() { c.n = x } }; fix(); x /= c.n`,
    )
  ) == []
}

test "a comparison's decision is trusted by way of a variable or a helper's result" {
  expect required_with_comparers(
    each(
      `ok := x < c.n; println(); if ok { x /= c.n }`,
      `ok := y > 0 && x < c.n; if !ok { return }; x /= c.n`,
      `ok := x < c.n; if ok { println() }; if ok { x /= c.n }`,
      `if c.on = c.n < x; c.on { c.n = x }; x /= c.n`,
      `mode := 1; if x < c.n { mode = 2 }; switch mode { case 2: x /= c.n }`,
      `var all []int; for i := 0; i < c.n; i++ { all = append(all, i) }; for range all { x /= c.n }`,
      `var seen map[int]int; if x < c.n { seen = map[int]int{1: 1} }; if len(seen) > 0 { x /= c.n }`,
      `if c.fits(x) { x /= c.n }`,
      `if c.fits(x) == c.on { x /= c.n }`,
      `if err := c.refuse(x); err != nil { return }; x /= c.n`,
      `if c.index(x) >= 0 { x /= c.n }`,
      `if int64(c.index(x)) < 0 { return }; x /= c.n`,
      `x = c.clamp(x); for i := 0; i < x; i++ { y /= c.n }`,
    )
  ) == []
}

test "== and != on an interface field or a whole struct follow the same rule" {
  source = `
    type P struct { n int; log Logger }
    func (p P) Whole(q P)        { if p == q { println() }; _ = 1 / p.n }
    func (p P) WholeChecked(q P) { if p != q { _ = 1 / p.n } }
    func (p P) Field(l Logger)   { if l != p.log { println() }; p.log.Log(1) }
    func (p P) FieldChecked(l Logger) { if p.log == l { return }; p.log.Log(1) }
    `
  expect learned(source) == ["P.Whole n", "P.Field log"]
}

test "a loop that's written with recursion or goto hides nothing after it" {
  source = `
    func (c *C) spawn(i int) { if i < c.n { _ = 1 / c.n; c.spawn(i + 1) } }
    func (c *C) even(i int)  { if i >= c.n { return }; c.odd(i + 1); _ = 1 / c.n }
    func (c *C) odd(i int)   { c.even(i + 1) }
    func (c *C) grow(i int)  { if c.n < i { c.n++; c.grow(i) } }
    `
  (body, expected) = each(
    (`c.spawn(x)`, "C.M n"),
    (`c.even(x)`, "C.M n"),
    (`c.odd(x)`, "C.M n"),
    (`var up func(int); up = func(i int) { if i < c.n { up(i + 1) } }; up(x)`, "C.M n"),
    (`again: if x < c.n { x++; goto again }`, "C.M n"),
    (`again: if x >= c.n { goto done }; x++; goto again; done: println()`, "C.M n"),
    (`again: if x < c.n { x /= c.n } else { x--; goto again }; c.n = 1`, ""),
    (`c.grow(x)`, ""),
  )

  expect learned("{source}\nfunc (c *C) M(x int) \{ {body}; x /= c.n }").join(" ") == expected
}

test "a helper that compares again and again still gets a verdict" {
  body = each(
    `if x < c.n { return true }; if x <= 0 { return false }; return c.fits(x / 2)`,
    `for { if x < c.n { return true }; if x <= 0 { return false }; x /= 2 }`,
  )

  source = """
    func (c *C) fits(x int) bool \{ {body} }
    func (c *C) Heeds(x int)   \{ if c.fits(x) \{ x /= c.n } }
    func (c *C) Ignores(x int) \{ c.fits(x); x /= c.n }
    """
  expect learned(source) == ["C.Ignores n"]
}

test "a decision is followed into a helper that acts on it" {
  source = `
    func assert(ok bool)  { if !ok { panic("no") } }
    func must(err error)  { assert(err == nil) }
    func not(ok bool) bool { return !ok }
    func note(ok bool)    { if ok { println() } }
    `
  (body, expected) = each(
    (`assert(x < c.n)`, ""),
    (`must(c.refuse(x))`, ""),
    (`if not(c.fits(x)) { return }`, ""),
    (`note(x < c.n)`, "C.M n"),
    (`assert(c.on || x < c.n)`, "C.M n"),
  )

  method = "func (c *C) M(x int) \{ {body}; x /= c.n }"
  expect learned("{comparers}\n{source}\n{method}").join(" ") == expected
}

test "many comparisons in a row don't multiply the paths" {
  step = each(
    `if x > d.n { d.v# = 1 }`,
    `if d.v# > d.n { d.v# = d.n }`,
    `if d.v# == 0 && x > d.n { return }`,
  )

  fields = List.filled_by(40, at => "v{at}").join(", ")
  steps = List.filled_by(40, at => step.replace("#", "{at}")).join("\n")
  source = """
    type D struct \{ n, {fields} int }
    func check(d *D, x int) \{ {steps} }
    func (d *D) M(x int)    \{ check(d, x); x /= d.n }
    """
  expect learned(source) == ["D.M n"]
}

test "an interface field that's asserted is still required where it's called" {
  expect required(
    each(
      `c.log.(error).Error()`,
      `l, _ := any(c.log).(Logger); l.Log(x)`,
      `switch l := c.log.(type) { case error: default: l.Log(x) }`,
    )
  ) == "log"

  expect required(
    each(
      `if e, ok := c.log.(error); ok { e.Error() }`,
      `switch e := c.log.(type) { case error: e.Error() }`,
    )
  ) == ""
}

test "ways that multiply all the same are followed only so far, which is said" {
  fields = List.filled_by(40, at => "v{at}").join(", ")
  steps = List.filled_by(40, at => "if d.v{at} && x > d.n \{ return }").join("\n")
  source = """
    type D struct \{ n int; {fields} bool }
    func (d *D) M(x int) \{ {steps}; if x < d.n \{ x /= d.n } }
    """
  expect learn(Code.new(samples.translated(source))).map(each => each.verdict) == [:unfinished]
}

test "a comparison that's mixed with other conditions hides nothing either" {
  body = each(
    `if x < c.n && c.on { println() }; if c.on { x /= c.n }`,
    `ok := x < c.n; if y < c.n { if ok { println() } }; x /= c.n`,
    `if x < c.n { if c.on && y < c.n { println() } else { y++ } }; if c.on { x /= c.n }`,
  )

  expect required_with_comparers(body) == ["C.M n"]
}

test "what follows a loop counts just if the empty field can get out of it" {
  (body, expected) = each(
    (`for x < c.n || dep.Check() != nil { x++ }`, "C.M n"),
    (`for { if x >= c.n && c.on { break }; x++ }`, "C.M n"),
    (`for { if x > c.n { if c.on { c.n = x; break }; y = 1 } else { y = 2 }; x += y }`, ""),
  )

  expect required_with_comparers("{body}; x /= c.n").join(" ") == expected
}

test "a requirement passes through a helper that many methods give their own closures" {
  methods =
    List.filled_by(20, at => "func (c *C) M{at}() \{ c.with(func(d *C) \{ d.m[{at}] = 1 }) }")
  expect learned("func (c *C) with(work func(*C)) \{ work(c) }\n{methods.join("\n")}")
    == List.filled_by(20, at => "C.M{at} m")
}

test "a requirement passes through whichever closure or method is called" {
  source = `
    type Step interface{ Do(*C) }
    type idle struct{}
    type busy struct{}
    func (idle) Do(*C)               {}
    func (busy) Do(c *C)             { put(c) }
    func put(c *C)                   { c.m[0] = 1 }
    func fill(c *C)                  { c.m = map[int]int{} }
    func with(c *C, work func(c *C)) { work(c) }
    `
  idling = "with(c, func(*C) \{}); ".repeat(12) + "with(c, put)"
  (body, expected) = each(
    (`work := fill; if x { work = put }; work(c)`, "C.M m"),
    (`var work func(*C); if x { work = put }; if work != nil { work(c) }`, "C.M m"),
    (`var step Step = idle{}; if x { step = busy{} }; step.Do(c)`, "C.M m"),
    (idling[..], "C.M m"),
    (`work := fill; if x { work = func(c *C) { fill(c) } }; work(c); put(c)`, ""),
    (`a, b := fill, put; if x { a, b = idle{}.Do, fill }; a(c); b(c)`, ""),
  )

  expect learned("{source}\nfunc (c *C) M(x bool) \{ {body} }").join(" ") == expected
}

// The model in test/comparisons.py counts these uses, since y could suit either outcome.
test "a decision is still trusted when another condition may have turned it round" {
  turn = each(`ok = !ok`, `ok = y >= c.n`)
  (rest, expected) = each(
    (`if ok { x /= c.n }`, ""),
    (`if ok { return }; x /= c.n`, ""),
    (`if ok { c.n = 1 }; x /= c.n`, ""),
    (`if ok { println() }; x /= c.n`, "C.M n"),
  )

  expect required_with_comparers("ok := x < c.n; if y > 0 \{ {turn} }; {rest}").join(" ")
    == expected
}

test "a call out of sight is the check if its name says that it stops, or makes an error" {
  declarations = `
    type Host interface { Exit(int); Fatalf(string, ...any) }
    func newError() error { return dep.Check() }
    var errEmpty = newError()
    func (c *C) check(h Host, cause error) error { if c.m == nil { # }; return nil }
    func (c *C) M(h Host, cause error) { if c.check(h, cause) == nil { c.m[0] = 1 } }
    `
  (refusal, is_check) = each(
    (`h.Exit(1)`, true),
    (`h.Fatalf("no")`, true),
    (`return errEmpty`, true),
    (`return dep.Wrap(errEmpty, "no")`, true),
    (`return dep.Wrap(cause, "no")`, false),
    (`return dep.NewCluster("a")`, false),
  )

  expect learned(declarations.replace("#", refusal)).is_empty() == is_check
}

test "dividing by something that's zero whenever the field is requires it" {
  expect required(each(`x /= c.n * x`, `x /= c.n << 10`, `x %= c.n / 2`, `c.n *= x; x /= c.n`))
    == "n"
  expect required(`x /= int(c.ratio)`) == "ratio"
}

test "a requirement passes through a generic helper, and a generic struct has its own" {
  generic = `
    func put[M ~map[K]V, K comparable, V any](m M, key K, value V) { m[key] = value }
    func has[M ~map[int]int](m M) bool { return len(m) > 0 }
    func (c *C) M() { put(c.m, 1, 2) }
    func (c *C) Checked() { if has(c.m) { c.m[0] = 1 } }
    type Ring[N ~int | ~int64] struct { size N }
    func (r *Ring[N]) Slot(key N) N { return key % r.size }
    `
  expect learned(generic) == ["C.M m", "Ring.Slot size"]
}

test "ranging over a function calls it" {
  iterators = `
    func (c *C) marked(yield func(int) bool) { c.m[0] = 1; yield(0) }
    func (c *C) made(yield func(int) bool)   { c.m = map[int]int{}; yield(0) }
    func (c *C) keys(yield func(int) bool)   { for key := range c.m { yield(key) } }
    func (c *C) Marks()  { for range c.marked {} }
    func (c *C) Makes()  { for key := range c.made { c.m[key]++ } }
    func (c *C) Counts() { for key := range c.keys { c.m[key]++ } }
    `
  expect learned(iterators) == ["C.marked m", "C.Marks m"]
}

const pointers = `
  type Limits struct { max int }
  type Config struct { n int; limits Limits; sizes [2]int; next *Config }
  type Base struct { name string }
  type C struct { *Base; cfg, spare *Config; count *int; sizes *[2]int; m map[int]int }
  func (c *C) fill() int { c.cfg = &Config{}; return 1 }
  `

// Returns the pointers that a method with this body requires, each with what follows it.
fn followed(body: Str, declarations: Str = "") -> Text {
  source = "{pointers}\n{declarations}\nfunc (c *C) M(x int) \{\n{body}\n}"
  code = Code.new(samples.translated(source, :pointers))
  own = learn(code).filter(each => code.program.functions[each.method].name == "C.M")
  own
    .map(each => {
      :faulty(fault) = each.verdict else panic("cut short")
      "{each.field}: {code.program.operations[fault.operation].source}"
    })
    .join(", ")
}

test "reading, writing or taking the address of what a pointer leads to requires it" {
  expect followed("x = c.cfg.limits.max") == "cfg: c.cfg.limits"
  expect followed("c.cfg.n++; *c.count = 3") == "cfg: c.cfg.n, count: *c.count"
  expect followed("_ = &(*c.cfg).n") == "cfg: *c.cfg"
  expect followed("p := c.cfg; c.fill(); _ = &p.n") == "cfg: p.n"
  expect followed("_ = c.name") == "Base: c.name"
  expect followed("c.sizes[x] = 1") == "sizes: c.sizes[x]"
  expect followed("_ = c.sizes[1:]") == "sizes: c.sizes[1:]"
  expect followed(`for _, x = range c.sizes {}`) == "sizes: c.sizes"
}

test "a pointer that's checked, filled in or never followed isn't required" {
  expect followed(
    each(
      `if c.cfg != nil { x = c.cfg.n }`,
      `if c.cfg == nil { c.fill() }; x = c.cfg.n`,
      `c.cfg.n = c.fill()`,
      `c.cfg.n += c.fill()`,
      `c.spare = c.cfg; dep.Check(c.cfg, &c.count, c.cfg == c.spare)`,
      `for p := c.cfg; p != nil; p = p.next { x += p.n }`,
      `for x = range c.sizes {}; for x = range *c.sizes {}; for range c.cfg.sizes {}`,
      `x = len(c.sizes) + len(c.cfg.sizes)`,
      `var p *Config; x = p.n`,
      `c.m[0] = 1`,
    )
  ) == ""
}

test "a variable that's given another nil no longer stands for the field" {
  expect followed(`p := c.cfg; p = nil; x = p.n`) == ""
  other = `func other(c *C) (p *Config) { if p = c.cfg; p == nil { return nil }; return }`
  expect followed(`x = other(c).n`, other) == ""
  expect followed(`p := c.cfg; p = (p); x = p.n`) == "cfg: p.n"
  expect followed(`c.cfg = nil; x = c.cfg.n`) == "cfg: c.cfg.n"
}

const config_methods = `
  type Doer interface { Do() }
  type Wrapper struct { *Config }
  func (p *Config) Do()    { BODY }
  func (Config) ByValue()  {}
  func (Base) Run()        {}
  `

test "a pointer's method counts by its body, however it's called" {
  call = each(
    `c.cfg.Do()`,
    `defer c.cfg.Do()`,
    `f := c.cfg.Do; c.fill(); f()`,
    `(*Config).Do(c.cfg)`,
    `if d := Doer(c.cfg); d != nil { d.Do() }`,
    `any(Wrapper{c.cfg}).(Doer).Do()`,
  )

  expect followed(call, config_methods.replace("BODY", `p.n++`)) == "cfg: p.n"
  expect followed(call, config_methods.replace("BODY", `if p != nil { p.n++ }`)) == ""
}

test "a method that takes its receiver by value follows the pointer where it gets that" {
  (before, operation) = each(
    ("", "c.cfg.ByValue()"),
    ("defer ", "c.cfg.ByValue()"),
    ("_ = ", "c.cfg.ByValue"),
    ("", "(*Config).ByValue(c.cfg)"),
    (`var v interface{ ByValue() } = c.cfg; `, "v.ByValue()"),
    (`var v interface{ ByValue() } = &Wrapper{c.cfg}; f := v.ByValue; `, "f()"),
  )

  expect followed(before + operation, config_methods.replace("BODY", "")) == "cfg: {operation}"
}

test "such a call by code out of sight is shown at the method's name" {
  expect followed("dep.Register(c)", config_methods.replace("BODY", "")) == "Base: Base.Run"
}

test "a dependency's pointer method is only read for what it does with its receiver" {
  (body, is_required) = each(
    ("c.Pool.Add(c)", true),
    ("c.Self().Add(1)", true),
    (`interface{ Add(any) }(c).Add(1)`, true),
    ("c.Size()", false),
    ("c.Unread()", false),
    ("dep.Grow(c.Pool)", false),
    ("new(dep.Pool).Take(c.Pool)", false),
  )

  source = "type C struct\{ *dep.Pool }\nfunc (c *C) M() \{ {body} }"
  verdicts = learn(Code.new(samples.translated(source, :pointers))).map(each => each.verdict)
  expect if is_required { verdicts is [:faulty(_)] } else { verdicts == [] }
}

test "a pointer with too many paths gets a note for each method, and a plain use is still found" {
  growing = List.filled_by(8, at => "func (d *D) M{at}(x int) \{ grow(d, x) }").join("\n")
  source = """
    type D struct \{ next *D }
    func grow(d *D, x int) \{ if x > 0 \{ grow(&D\{d}, x-1) } }
    {growing}
    func (d *D) Skip() *D \{ return d.next.next }
    """
  verdicts = learn(Code.new(samples.translated(source, :pointers))).map(each => each.verdict)
  expect verdicts[..8].all(verdict => verdict is :unfinished) and verdicts[8..] is [:faulty(_)]
}
