# Reviews

## 2027-01-09, at d05a10c
I ran some 250 small programs under Go 1.26 and under reqfields, and compared crashes with reports. They
covered options, validation, goroutines, defers, loops, generics, globals and the standard library's
pointers. I also tried comments in odd places (raw strings, `//line`, a BOM, CRLF, stacked), links,
subfolders, cgo, missing imports, parts of Go's own source, and large generated files. The comments did
what TICKET.md says, and nothing panicked.

Each input below is a main.go, without its package clause and imports. The worst is first.

### 1. A goroutine or a callback that only reads the struct hides a crash on an exported field
    type C struct { Name string; Retries map[string]int }
    func (c *C) watch() { println(c.Name) }
    func (c *C) Run()   { go c.watch(); c.Retries["a"]++ }
    func main()         { (&C{Name: "a"}).Run() }

- **Right:** `C is built without Retries`, and exit 1, since Go panics (rule 4). No code assigns to the
  field or takes its address, and it has no tag. So by NOTES.md it isn't filled in later, and README.md
  says that such a field is still followed out of sight.
- **Got:** nothing, and exit 0. `--requirements` lists nothing either. With `//reqfields:ignore Retries`
  on the site, it says that the name isn't needed. Spelled `retries`, the field is reported.

The crash is also missed with any of these in place of `go c.watch()`:

    sort.Slice(names, func(i, j int) bool { return names[i] == c.Name })
    slices.ContainsFunc(names, func(n string) bool { return n == c.Name })
    slog.Info("start", slog.Any("c", c))

So is a call on an exported `Client` interface after that `sort.Slice`, and with `--pointers`, a use of an
exported pointer after the goroutine. An operator's reconciler usually has just such fields.

### 2. A check doesn't count if its answer goes through a helper such as `must`
    type C struct{ m map[string]int }
    func must(err error)         { if err != nil { log.Fatal(err) } }
    func (c *C) validate() error { if c.m == nil { return errors.New("no m") }; return nil }
    func (c *C) Run()            { must(c.validate()); c.m["a"]++ }
    func main()                  { (&C{}).Run() }

- **Right:** nothing, and exit 0. `Run` checks the field, and never gets to the write without it (SPEC.md,
  and rule 1). All of the check is in sight, and no limit in README.md covers it.
- **Got:** `C is built without m`, and exit 1. `--requirements` says `C.Run requires m`. With
  `if c.validate() != nil { return }` there's no report.

There's the same false report for these, where each helper is in the same file:

    assert(c.m != nil)                                     // exits unless it's true
    if wrap(c.validate()) != nil { return }                // nil for nil, or else fmt.Errorf
    if c.m == nil { return r.fail(errors.New("no m")) }    // returns its error, which the caller checks

### 3. A `defer` that's never reached can hide every crash after its function
    type C struct{ m map[string]int }
    func quit()             { os.Exit(0) }
    func prepare(once bool) { if once { defer quit() } }
    func main()             { prepare(false); c := &C{}; c.m["a"]++ }

- **Right:** `C is built without m`, and exit 1, since Go panics (rule 4).
- **Got:** nothing, and exit 0. Without the word `defer`, it's reported.

### 4. A field that's filled in by `for range 3` is reported
    type C struct{ n int }
    func main() { c := &C{}; for range 3 { c.n++ }; println(6 / c.n) }

- **Right:** nothing, since the loop always runs, and Go prints 2 (rule 4).
- **Got:** `C is built without n`, and exit 1. So it is for a range over a `[3]int`. The same loop written
  as `for i := 0; i < 3; i++` isn't reported.

### 5. An app with 200 controllers takes over a minute, for 1,400 lines
    type App struct { c0 *C0 /* and so on, to c199 */ }

    // For each of the 200:
    type C0 struct{ app *App; m0, m1, m2 map[int]int }
    func (c *C0) Init() { c.m0 = map[int]int{}; c.m1 = map[int]int{}; c.m2 = map[int]int{} }
    func (c *C0) Run()  { c.m0[1]++; c.m1[1]++; c.m2[1]++ }

    func main() {
        a := &App{}
        a.c0 = &C0{app: a} // for each
        a.c0.Init()        // then for each
        a.c0.Run()         // then for each
    }

- **Right:** nothing, in seconds. README.md gives 4 to 12 s for 50,000 lines.
- **Got:** nothing, after 70 s on four cores, in a release build. Twice the controllers take about ten
  times as long, since 100 take 7 s.

### For the owner to decide
README.md or NOTES.md allows each of these. I tried them, and they could hurt a user.
- **A run on a subfolder calls needed names unneeded.** If `cmd` builds a struct that `ctl` declares,
  `reqfields cmd` says `ignoring M isn't needed` and exits with 1. Removing the comment then fails the run
  on the whole module. A needed name is also called unneeded if its field's type is from a missing
  import, and the exit code is then 1 in place of 2.
- **One setter that nobody calls hides a crash after logging or sorting.** With an unused `Reset`, a
  crash is missed after `logf("%v", c)`, where `logf` is your own wrapper for `log.Printf`, or after a
  `slices.ContainsFunc` whose closure reads `c`. It's missed after `go c.watch()` too, though README.md
  says that a goroutine is taken to run at once.
- **A global struct that only plain functions use is never reported.** `var g = C{}` and then
  `g.m["a"] = 1` in `main` exits with 0. So does `var g *C; g = &C{}; g.Put()`.
- **A nil that's passed to a constructor is missed.** For `New(nil).Put()`, where `New` returns
  `&C{m: m}`, it exits with 0.
- **`return C{}, check()` isn't a site,** even where `check` returns nil and the value is then used.
- **`errors.Join` undoes a check.** A `Validate` that collects its errors and returns
  `errors.Join(errs...)` gives a false report, though its caller stops on the error.
- **A recovered panic hides all that follows.** After a call of a function that always panics and
  recovers, no site in the caller is reported.
- **An empty slice that isn't nil hides a crash.** In `if s == nil { return }; if len(s) == 0 { c.m[k]++ }`,
  the write is never reported.
- **A search that's cut short passes CI.** A crash behind 60 wrappers gets a note, and exit 0.
