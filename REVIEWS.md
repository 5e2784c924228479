# Reviews

## 2027-01-09, at d05a10c
I ran some 250 small programs under Go 1.26 and under reqfields, and compared crashes with reports. They
covered options, validation, goroutines, defers, loops, generics, globals and the standard library's
pointers. I also tried comments in odd places (raw strings, `//line`, a BOM, CRLF, stacked), links,
subfolders, cgo, missing imports, parts of Go's own source, and large generated files. The comments did
what TICKET.md says, and nothing panicked.

Each input below is a main.go, without its package clause and imports. The worst is first.

### 3. A `defer` that's never reached can hide every crash after its function
    type C struct{ m map[string]int }
    func quit()             { os.Exit(0) }
    func prepare(once bool) { if once { defer quit() } }
    func main()             { prepare(false); c := &C{}; c.m["a"]++ }

- **Right:** `C is built without m`, and exit 1, since Go panics (rule 4).
- **Got:** nothing, and exit 0. Without the word `defer`, it's reported.

### 4. A field that's filled in by `for range 3` is reported
    type C struct{ n int }
    func main() { c := &C{}; for range 3 { c.n++ }; println(6 / c.n) }

- **Right:** nothing, since the loop always runs, and Go prints 2 (rule 4).
- **Got:** `C is built without n`, and exit 1. So it is for a range over a `[3]int`. The same loop written
  as `for i := 0; i < 3; i++` isn't reported.

### 5. An app with 200 controllers takes over a minute, for 1,400 lines
    type App struct { c0 *C0 /* and so on, to c199 */ }

    // For each of the 200:
    type C0 struct{ app *App; m0, m1, m2 map[int]int }
    func (c *C0) Init() { c.m0 = map[int]int{}; c.m1 = map[int]int{}; c.m2 = map[int]int{} }
    func (c *C0) Run()  { c.m0[1]++; c.m1[1]++; c.m2[1]++ }

    func main() {
        a := &App{}
        a.c0 = &C0{app: a} // for each
        a.c0.Init()        // then for each
        a.c0.Run()         // then for each
    }

- **Right:** nothing, in seconds. README.md gives 4 to 12 s for 50,000 lines.
- **Got:** nothing, after 70 s on four cores, in a release build. Twice the controllers take about ten
  times as long, since 100 take 7 s.

### For the owner to decide
README.md or NOTES.md allows each of these. I tried them, and they could hurt a user.
- **A run on a subfolder calls needed names unneeded.** If `cmd` builds a struct that `ctl` declares,
  `reqfields cmd` says `ignoring M isn't needed` and exits with 1. Removing the comment then fails the run
  on the whole module. A needed name is also called unneeded if its field's type is from a missing
  import, and the exit code is then 1 in place of 2.
- **One setter that nobody calls hides a crash after logging or sorting.** With an unused `Reset`, a
  crash is missed after `logf("%v", c)`, where `logf` is your own wrapper for `log.Printf`, or after a
  `slices.ContainsFunc` whose closure reads `c`. It's missed after `go c.watch()` too, though README.md
  says that a goroutine is taken to run at once.
- **A global struct that only plain functions use is never reported.** `var g = C{}` and then
  `g.m["a"] = 1` in `main` exits with 0. So does `var g *C; g = &C{}; g.Put()`.
- **A nil that's passed to a constructor is missed.** For `New(nil).Put()`, where `New` returns
  `&C{m: m}`, it exits with 0.
- **`return C{}, check()` isn't a site,** even where `check` returns nil and the value is then used.
- **A recovered panic hides all that follows.** After a call of a function that always panics and
  recovers, no site in the caller is reported.
- **An empty slice that isn't nil hides a crash.** In `if s == nil { return }; if len(s) == 0 { c.m[k]++ }`,
  the write is never reported.
- **A search that's cut short passes CI.** A crash behind 60 wrappers gets a note, and exit 0.

## 2027-01-09, at bacc851
I read the Go half and the search, and had Go 1.26 judge some 280 small programs where the first review
hadn't looked: containers, `select`, method values, error idioms, and a stub of controller-runtime. I also
tried workspaces, vendor/, build tags and forms of go.mod, 13 shapes of large file, and all of Go's source.
With `--pointers`, none of the 1,231 files with a struct in Go's own compiler and type-checker tests made it
panic or hang, and three runs on each of five real folders gave the same output.

The inputs are written as above, and the worst is first. The numbers go on from the first review's, whose
bugs still stand.

### 8. A value that's kept as a map's key is never reported
    type Client struct{ sent map[string]int }
    func (c *Client) Send() { c.sent["a"]++ }
    func main() { all := map[*Client]bool{}; all[&Client{}] = true; for c := range all { c.Send() } }

- **Right:** `Client is built without sent`, and exit 1, since Go panics. README.md says that a value that goes
  into a map is reported if a method needs a field that no code fills in. This is Go's usual way to keep a set.
- **Got:** nothing, and exit 0. So it is for a key in a map's literal. As the item of a `map[int]*Client`, it's
  reported.

### 9. A child in a slice is missed if its parent calls an unexported method on it
    type Node struct{ kids []*Node; seen map[string]int }
    func (n *Node) visit() { n.seen["a"]++ }
    func (n *Node) Walk()  { for _, k := range n.kids { k.visit() } }
    func main()            { (&Node{kids: []*Node{{}}}).Walk() }

- **Right:** `Node is built without seen` for the child, and exit 1, since Go panics. Its holder calls a method
  that needs the field, which is README.md's test.
- **Got:** nothing, and exit 0. Spelled `Visit`, it's reported.

### 10. What comes before `.Do` on a `sync.Once` isn't checked
    type entry struct{ once sync.Once }
    type C struct{ m map[string]*entry }
    func (c *C) get(k string) *entry { if c.m[k] == nil { c.m[k] = &entry{} }; return c.m[k] }
    func (c *C) Load(k string)       { c.get(k).once.Do(func() {}) }
    func main()                      { (&C{}).Load("a") }

- **Right:** `C is built without m`, and exit 1, since Go panics. `Load` requires what `get` does (rule 3).
- **Got:** nothing, and exit 0. `--requirements` lists `C.get` but not `C.Load`. With `e := c.get(k)` and then
  `e.once.Do(…)`, it's reported.

The division in `c.once[k%c.n].Do(f)` is missed too. And if such a call fills a field in, the field is still
reported.

### 11. Your own package is misread if it's named `log` or `sync`
    // In the checked module's package log:
    type Sink interface{ Put(string) }
    type Counter struct{ seen map[string]int }
    func (c *Counter) Put(s string) { c.seen[s]++ }
    func Start(sinks ...Sink)       { for _, s := range sinks { s.Put("start") } }

    func main() { log.Start(&log.Counter{}) }

- **Right:** `Counter is built without seen`, and exit 1, since Go panics. NOTES.md only judges a dependency's
  functions by their names.
- **Got:** nothing, and exit 0. With the package named `logs`, it's reported.

In your own package `sync`, `(&Job{}).Do("a")` is missed in the same way, where `Do` writes to a map field.

### 12. A struct that `errors.As` fills in is reported
    type E struct{ cause error }
    func (e E) Error() string { return e.cause.Error() }
    func main() { var e E; if errors.As(E{io.EOF}, &e) { println(e.Error()) } }

- **Right:** nothing, and exit 0. `errors.As` only says true once it has replaced all of `e`, and Go prints EOF
  (rule 4). It's the usual way to test for an error that's held by value.
- **Got:** `E is built without cause` at `var e`, shown as a sure call on nil, and exit 1.

### 13. A check doesn't count if it's compared with one error, or counts its problems
    type C struct{ m map[string]int }
    func (c *C) check() error { if c.m == nil { return ErrNoMap }; return nil }
    func (c *C) Run()         { if c.check() == ErrNoMap { return }; c.m["a"]++ }
    func main()               { (&C{}).Run() }

- **Right:** nothing, and exit 0, since `Run` never gets to the write without the field (rule 1).
- **Got:** `C is built without m`, and exit 1, where `ErrNoMap` is your own error.

There's the same false report for a check that counts, as in `if c.m == nil { bad++ }; if bad > 0 { return }`.

### 14. A field that's filled in by a `select`'s channel expression is reported
    type C struct{ m map[string]int; done chan int }
    func (c *C) Done() chan int { if c.m == nil { c.m = map[string]int{} }; return c.done }
    func (c *C) Run()           { select { case <-c.Done(): default: c.m["a"]++ } }
    func main()                 { (&C{}).Run() }

- **Right:** nothing, and exit 0. Go calls `c.Done()` before it chooses a case (rule 1).
- **Got:** `C is built without m`, and exit 1.

### More inputs for the first review's bugs
- **As in bug 5, time grows with the cube of a struct's fields.** With 200 maps that each have a lazy `init`
  helper and are used in turn, a run takes 1.6 s. With 600, in 2,400 lines, it takes 35 s and 1.5 GB.

### For the owner to decide
README.md or NOTES.md allows each of these, or an owner might. I tried them, and they could hurt a user.
- **A module that vendors its sibling passes unchecked.** If tools/ has its own go.mod and a vendored copy of
  lib/, a run at the top misses a crash in a `lib.C{}` that tools/ builds, and exits with 0. So it does for a
  struct from your own package in `_gen` or `pkg/vendor`.
- **Files behind a build tag are left out with no note,** even with `GOFLAGS=-tags=enterprise`. So is a `!cgo`
  file with `CGO_ENABLED=0`. README.md names only GOOS and GOARCH.
- **A run in one module of a go.work exits with 2,** since it can't import the others. So does a run on a module
  with Go templates in a folder that go.mod's `ignore` line leaves out.
- **A value that's passed as `any` is never reported.** That misses an `UnmarshalJSON` that writes to a nil map
  under `json.Unmarshal`, and a value from a `sync.Pool`, a `sync.Map` or a context.
- **A struct in a slice, a map or a channel is missed if only plain code uses it,** as in
  `all[k] = &E{}; all[k].m[k]++`, or a table whose rows have a function field.
- **`var errSetup = setup()` is taken never to be nil,** so `if errSetup != nil { return }` hides all that follows.
- **One `sync.Once` for two fills is taken to run both,** which misses the crash on the second field.
- **Merging labels gives a false report.** It's `if c.m == nil && len(more) > 0 { c.m = … }`, and then a loop over
  the map `more` that writes to `c.m`. With `more != nil`, or with a slice, there's none.
- **A global config that `json.Unmarshal` fills in is reported** if its fields have no tags.
- **A dependency's `log.Fatal().Msg("…")` is taken to return,** so a check that ends that way gives a false report.
