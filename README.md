# reqfields

reqfields finds the places in Go code that build a struct without a field that it needs.

A struct often gains a field after some of the code that builds it was written. Go lets that older code
leave the field empty, and the program may only crash weeks later. reqfields learns which fields can't be
empty from how your code uses them. It then follows each new value to the first operation that would fail.
It only reads your code, and never changes or runs it.

## Running it
Building it needs Stet, Go 1.23 or later and a C compiler. Keep the files in out/ together.

    stet release -o out/reqfields

Give it the top folder of a Go module, or run it there with no argument. The examples on this page all run
from the top of this repository.

    $ out/reqfields testdata/operator
    testdata/operator/controller/controller.go:27:10: Controller is built without retries
        testdata/operator/main.go:10:46: gets it from ForCanary
        testdata/operator/main.go:13:3: calls Controller.Reconcile
        testdata/operator/controller/controller.go:35:3: calls Controller.retry
        testdata/operator/controller/controller.go:45:2: c.retries[key] writes to a nil map

That's one report. Its first line says where the struct is built, and which field is left out. Its last line
is the operation that would crash, and the lines between show how the value gets there. To mend it, set the
field where the struct is built, or check the field before you use it.

To see which fields each method needs, wherever its struct is built, add `--requirements`.

    $ out/reqfields --requirements testdata/operator
    testdata/operator/controller/controller.go:45:2: Controller.Reconcile requires retries, or c.retries[key] writes to a nil map
    testdata/operator/controller/controller.go:39:53: Controller.Shard requires Shards, or len(key) % c.Shards divides by zero
    testdata/operator/controller/controller.go:45:2: Controller.retry requires retries, or c.retries[key] writes to a nil map

The exit code is 1 if it prints a report. Otherwise it's 2 if some code couldn't be read or type-checked, and
0 if all of it could. A list of requirements doesn't count as a report. A syntax error stops the run. After a
type error or a missing import, it prints the error and checks the rest.

Imports are looked for in GOROOT, the module, vendor/ and the module cache, so run `go mod download` first.

## What it looks for
Three operations fail on an empty field: writing to a map, calling a function or an interface's method, and
dividing by an integer. Each of those is a **use**. A field is **required** where it's used, and nothing has
checked it or filled it in first. Reading an empty map and appending to an empty slice are always fine.

The rest of this page also uses these words.
- A **site** is a place that builds a struct: a literal, `new(T)`, `var x T` or a named result. Its new
  value is followed through assignments, conversions, interfaces, type assertions and helpers, and out to
  the callers of the function that built it.
- **Your code** is the code in the folder that you gave it. Any other package is a **dependency**, even one
  from the standard library.
- A value is **out of sight** once it has gone where it can't be followed, such as into a dependency, a
  global, a slice, a map or a channel.
- A value is **handed over** when it goes out of sight to code that may call its methods, as a reconciler is
  when it's registered with a manager. If one of those methods needs a field that nothing ever fills in, the
  report says "hands it to code that may call" that method.
- A **setter** is any code that may fill a field in after its struct was built, such as a `Reset` method.
- A **holder** is a struct that came in as a receiver or a parameter, and has the new value stored in it. In
  `m.ctrl = &Ctrl{}`, it's `m`.
- A **wrapper** is a struct that embeds an interface, and passes calls on to it.
- A check's **answer** is the error or the flag that says whether a field is empty, as `c.validate()` gives
  in `must(c.validate())`.

## Pointers
With `--pointers`, following a nil pointer is a use too, for sites and for `--requirements`. All else that's
reported stays the same.

    $ cat testdata/pointers/main.go
    package main

    type Config struct{ Workers int }

    type Ctrl struct{ cfg *Config }

    func (c *Ctrl) Run() { println(c.cfg.Workers) }

    func main() {
    	c := &Ctrl{}
    	c.Run()
    }

    $ out/reqfields --pointers testdata/pointers
    testdata/pointers/main.go:10:8: Ctrl is built without cfg
        testdata/pointers/main.go:11:2: calls Ctrl.Run
        testdata/pointers/main.go:7:32: c.cfg.Workers follows a nil pointer

A pointer is needed to read, write or take the address of what it points to, or to call a method that
takes its receiver by value. An embedded one is no different. A method with a pointer receiver counts by
what its body and helpers do, even through an interface, which isn't nil for holding a nil pointer.
Copying, comparing, returning, printing or passing the pointer needs nothing. Only an empty field is
blamed, and never another nil.

## Silencing a report
A comment at a site excuses the fields that it names. This one silences a report on `retries`. It also names
`shards`, which isn't needed, and a name like that gets a report of its own.

    $ grep -n reqfields: testdata/silenced/main.go
    12:	c := &Ctrl{} //reqfields:ignore retries,shards only built for a dry run

    $ out/reqfields testdata/silenced
    testdata/silenced/main.go:12:15: ignoring shards isn't needed

The names follow one space, are separated by commas alone, and are spelled as in the report, such as
`limits.shards`. What follows the next space is your reason. With no name, or written any other way, it's an
ordinary comment.

After code, the comment covers its own line. Alone on a line, it covers the next one. A report is silenced
if its field is named and the position in its first line is on the covered line. It isn't printed, and
doesn't count for the exit code. `--requirements` pays no attention to these comments.

A report that a name isn't needed does count for the exit code. The field may have been filled in since, or
be misspelled, or nothing may be built on that line. A name whose search was cut short isn't reported, and
the note about that search is still printed.

The same comments suit runs with and without `--pointers`, since a name is needed if either would report
its field. So without the option, a pointer's name or an unneeded one costs a second reading of the code.

## What's proved, and what's tested
It isn't proved that every crash is reported, or that every report is a real crash. That's only tested,
and the [limits](#limits) have cases where it fails. What each report says, and their order, are only tested too.

The program has two halves. One is written in Go, reads your source, and is only tested. The other is written in
Stet, whose compiler proves these rules for every input:
- **A run never exits with 0 if your code couldn't be read,** or has a syntax error or a type error. Those
  two don't count inside a dependency. Finding the files, and that the Go half passes its errors on,
  are only tested.
- **Nor does it exit with 0 if it found something to report,** or couldn't write its output. That covers
  a site that no comment excuses, and a name that was found to be unneeded.
- **A comment silences only the fields that it names, on the line that it covers.** There are as many
  reports as faults found, less those. Finding the comments, splitting their names, and telling whether
  they follow code, are only tested.
- **A name that silences a report is never called unneeded.** Two parts of this are proved. A name is
  marked as needed just when a search finds a fault for it or is cut short, and only the unmarked names
  are counted for a report. That every mark gets from the first part to the second is only tested, and so
  is judging a pointer's name without `--pointers`.
- **A search that's cut short says so.** One that has no room for a path is never called harmless, and
  each unfinished result gets a note. The exit code can still be 0. Collecting the results, and noticing
  that there are too many comparisons to follow, are only tested.
- **`--pointers` only adds.** The other fields get a search of their own, which isn't told of the option,
  and each of its reports is kept word for word. That the Go half reads the source alike each time, and
  that the same names are unneeded, are only tested.
- **What a helper requires, its callers require too,** along any chain of the calls that the search
  followed, however long or recursive. That it follows the right calls, a call that a comparison decides
  about, and turning the result into a report, are only tested.

The search works on small steps that the Go half makes from your source. These rules are proved of one
step at a time, and not of a whole search:
- **Assigning to a field fills it in,** if the search knows which struct it's in, and changes nothing
  else. Assigning an empty value doesn't, and a copy of the missing field is missing too.
- **A write through an unknown pointer fills in its field** in each struct that other code can reach,
  unless it writes an empty value. It hides nothing in another struct or field. Finding those writes and
  structs is only tested, and so is leaving out the arguments of a call that's followed.
- **A use fails just when it's given the missing field.** That the use suits the field's type is only
  tested, and so is a call that fails on the way to its receiver, as through a wrapper.
- **An empty field takes only the branches that an empty value would.** A value that isn't known rules
  out no branch. Apart from a call, only a branch or a type assertion can make a step drop a path.
- **Where two paths are merged, a field is still missing just if it's missing on both.** Telling which struct
  on one path is which on the other is only tested.
- **A check only saves searching for a field if it still holds.** The field has to be checked or
  filled in on every way to the use, with nothing copied over it since. Every other use is traced back
  through plain copies. Tracing it through calls, arithmetic, pointers and interfaces is only tested. So
  is what this proof assumes of the Go half, such as that it notices when a variable's address is taken.

Everything else is only tested. That includes all of the Go half, and so the rule that reading a map or
appending is harmless, and what counts as following a pointer. It also includes type assertions, wrappers,
which code a comparison decides about, following a check's answer, what goroutines, decoders and other code
out of sight may do, and following a value into a holder and out to its callers.
- testdata/ has fixed cases with the exact output of each, and test/readme.py runs the examples on this page.
- Three scripts run random programs under Go itself, and expect a report for exactly those that crash.
  test/real_go.py has 2,500 with one empty field. test/real_go_packages.py has 500 in three packages,
  with several empty fields and a struct held by value, and judges `--requirements` too.
  test/real_go_out_of_sight.py has 1,000 that send a value or a closure out of sight, and excuses a
  crash only if the field has a setter.
- test/real_go_holders.py does the same for 1,500 that store a value in a receiver or a parameter. Half
  of them also fill it in through other pointers.
- test/real_go_language.py has Go judge sites and requirements on some 3,000 ways to write a use or a
  check: names, arithmetic, type parameters, conversions, iterators, method values, assignments to several
  places, and a dependency's maps and errors.
- test/real_go_checks.py does that for 2,500 checks whose answers go through random helpers and lists of
  errors, and test/real_go_exported.py for 400 exported fields among readers and real decoders.
- test/real_go_pointers.py does that for some 1,100 ways to follow a pointer or leave it alone, and
  test/real_go_with_pointers.sh runs the six kinds of random programs with pointer fields among the rest.
- test/comparisons.py checks 2,000 random methods against a slow model of the rule for comparisons.
- test/excuses.py checks some 7,000 names in random comments against a plain model.
- src/suspects.tests expects the same verdicts with and without ruling fields out.

What the program may access is listed in package.stet, and checked when it's built. It can't write a file,
start a program or use the network, and its Go half runs in a sandbox and is handed the source.

## Limits
These are grouped by what you would see: [a crash that isn't reported](#a-crash-isnt-reported),
[a report of something that can't happen](#a-report-is-false),
[an exit code that you didn't expect](#the-exit-code-is-a-surprise), or
[a slow run or a note](#its-slow-or-prints-a-note).
All of them apply with `--pointers` too.

### A crash isn't reported
**The code wasn't checked.**
- Tests, and files for other values of GOOS and GOARCH, are left out.
- So are files behind a build tag, with no note, even with `GOFLAGS=-tags=enterprise`. A `!cgo` file is left
  out even with `CGO_ENABLED=0`.
- So are folders named vendor or testdata, names that begin with `.` or `_`, and links to folders.
- Only structs that are declared in your code are reported.
- So if tools/ has its own go.mod and a vendored copy of lib/, a run at the top misses a `lib.C{}` that tools/
  builds. The same goes for a struct from your own package in `_gen` or `pkg/vendor`.

**It doesn't count as a site or a use.**
- `make([]C, n)` and an array of structs aren't sites.
- Nor is the `C{}` in `return C{}, err` or `return C{}, false`. That includes `return C{}, check()`, even where
  `check` returns nil and the value is then used.
- A field that's given a variable counts as filled in. So `New(nil).Put()` is missed, where `New` returns
  `&C{m: m}`.
- Dividing by a length isn't a use, so `i % len(c.backends)` doesn't require `backends`.

**The value went out of sight.**
- After that, it's only followed for fields that have no setter. It's then reported if it was handed over, and
  a method that could be called needs one of those.
- So one setter that nobody calls hides a crash after `go c.watch()`, after your own wrapper for `log.Printf`
  is given `c`, or after a `slices.ContainsFunc` whose closure reads `c`.
- Only its methods are tried, so a struct in a slice, a map or a channel is missed if only plain code uses it.
  That's so for `all[k] = &E{}; all[k].m[k]++`, and for a table whose rows have a function field.
- So is a global struct that only plain functions use, as in `var g = C{}` and then `g.m["a"] = 1`. A value in
  a global that's assigned to isn't handed over at all, as in `var g *C; g = &C{}; g.Put()`.
- Nor is a map's key handed over, as in `all[&Client{}] = true`.
- An unexported method that only its own type calls isn't tried. So a child in a slice is missed if its parent
  calls `k.visit()` on it.
- A value that goes out of sight as `any` is never reported. That misses an `UnmarshalJSON` that writes to a
  nil map under `json.Unmarshal`, and a value from a `sync.Pool`, a `sync.Map` or a context.
- A value is also out of sight if it's stored through a pointer, or passed to a function value, whose target
  isn't known. That may be one from a global or a container, one of several that was chosen before the value
  was built, a function that's a parameter, or one that a helper has only passed back.
- Stubs leave an embedded interface empty on purpose. So when a value is handed over, a method that's only
  promoted from that interface doesn't count. One that's written in your code has to need it.
- A value is followed out to a call through an interface or a function value only if the calling function
  alone shows where that goes. Other such calls count as out of sight, and are missed if the constructor is
  also called by name.
- What's learned of a struct, or stored in it, after it has gone out of sight is trusted from then on, though
  other code may change it. Only the writes and the decoders below are allowed for.

**The value was stored in a holder.** It's followed there, as in `m.ctrl = &Ctrl{}` or `*c = Ctrl{}`, and in
a struct that the holder points to, with these exceptions.
- It isn't followed if the way to it has the same field twice, as in a linked list.
- It goes out of sight when its holder does. If the holder had already, has no caller in sight, or is then put
  in a global that's assigned to, the store itself counts as handing the value over.
- No handover is reported if your code replaces the value before it makes any call out of sight.
- A holder that's only reached through a global or an interface parameter is out of sight. So
  `current.Setup(); current.Run()` is missed if the field has a setter.
- Two parameters aren't known to be the same holder.

**Another pointer might have filled the field in.** Other code may reach a holder that has gone out of sight,
that came in as a receiver or a parameter, or that has a pointer to it which isn't followed.
- If your code on the way to the use may fill in the field, or replace the value, through a pointer whose
  target isn't known, the field counts as filled in. That's so even if it's really another struct that's
  written, or a branch gets round the write. Taking the field's address counts as a write. A setter that only
  exists, or runs after the use, hides nothing in this way.
- Except for a value that it's given, a helper is judged by all its paths. It knows the structs that it builds
  and those that it's passed, but not what their fields point to.
- A call through an interface that isn't known may run any of your methods with that name. A call of a
  function value that isn't known may run any of your functions that takes as many arguments.

**A decoder might have filled an exported field in.** Any dependency that's given the struct is taken to be a
decoder, unless its name says that it only reads. So `manager.Add(c)` can hide a crash.
- That includes one that gets the struct by way of a container, an exported field, your goroutine or your
  callback. A closure counts by what its own code does.
- The readers are fmt (but for `Scan`), log, slog, klog and logr. So are the standard library's bufio,
  container, context, html, io, maps, net/http, os, runtime, slices, sort, sync, text and time, and any call
  that's named `Marshal`, `Encode`, `Equal`, `DeepEqual`, `Diff` or `Any`, or like `Printf`, `Logf` or `Info`.
- A function value or an interface that isn't known may be a dependency's. It's not if it's generic, or
  takes one of your types and you have a function with the same parameters.
- Where it isn't known which struct a decoder gets, it may be any of that type that's out of sight. An
  interface or a type parameter may have any type that your code puts in one, other than to pass it straight
  to a dependency.

**The field was compared with a variable.** A comparison such as `if i < c.n` is trusted for the code that it
decides about, so a crash there isn't reported.
- That code is its branches, its loop's body, and what follows when one branch leaves early or fills the field
  in. Once the code goes on with the field empty whichever way it went, uses count again, after a loop and in
  the caller too.
- The same goes for code that the comparison guards by way of a variable or a helper's result, even if another
  condition flips that result. `==` and `!=` on an interface field or a whole struct are trusted too.
- A branch is taken to fill the field in if it passes the value to code out of sight that could, or if it
  alone returns a pointer to the value and the field has a setter.

**The crash is inside a dependency.**
- A method of a dependency's map type counts by what it and its helpers do with the map, as in
  `c.header.Set(k, v)`. So do `maps.Copy` and `maps.Insert`. The report ends at your call. A helper is a
  function that takes a map, or a struct with one.
- With `--pointers`, a dependency's method also counts by what it does with its receiver, and the report ends
  at your call. Its helpers are the functions that take that type of pointer, or a struct with one. What it
  does by way of an interface or `unsafe` isn't seen.
- A dependency's other functions stay unread, so their use of a field isn't seen. A body that can't be read,
  or has a syntax error, needs nothing.
- So passing a pointer to such a function isn't a use, as in `fmt.Fprint(c.buffer)`, and nor is passing it as
  an argument of a method. But one that's passed as an interface is handed over to code that may call that
  interface's methods, if they're your own.

**The path to the crash was taken never to run.**
- A path ends at a `panic`, without its deferred calls, even if one would recover. So after a call of a
  function that always panics and recovers, no site in the caller is reported.
- A `defer` of a function that exits counts even where it's never reached, as in `if once { defer quit() }`.
  That can hide every crash after its function returns.
- A slice that isn't nil is taken to have an item. So in `if s == nil { return }; if len(s) == 0 { c.m[k]++ }`,
  the write is never reported.
- Your own package-level error is taken never to be nil if it has a value and a name like `errSetup`. So after
  `var errSetup = setup()`, `if errSetup != nil { return }` hides all that follows.
- A dependency's error is taken never to be nil if its function is named like a maker of errors: `Error`,
  `Errorf`, `New…Error…`, or any `New…` in a package such as errors or apierrors. If it's given an error to
  wrap, that mustn't be nil either. So a `NewStatusError(200)` that gives nil hides what follows your test of it.
- Setting an item of a list of errors to nil is only seen through the same variable. So a helper that does
  that in place can hide a crash.

**A call was judged by its name.**
- What comes before `.Do` on a `sync.Once` isn't checked, as in `c.get(k).once.Do(f)` or `c.once[k%c.n].Do(f)`.
- Each `Do` is taken to run its function. So with one `sync.Once` for two fills, a crash on the second field
  is missed.
- Your own package is misread if it's named log or sync. What you pass to the first as `...` arguments is taken
  only to be printed, and a `Do` in the second is taken for that of a `sync.Once`.

**The code is generic, or an iterator.**
- A type parameter only counts as a map, a function or an integer if its constraint allows nothing else, so
  dividing by a `~int | ~float64` isn't a use.
- A field of type `T`, for `T any`, is only followed from a site that says what `T` is. `Box[int]{}` does, and
  a generic constructor doesn't.
- An assertion may not be followed if a type parameter stands for a number, a map, a function, several
  interfaces or another type parameter, or is a generic type's own, or if the interface was made from a `*T`.
  The value then counts as out of sight.
- So does a value whose method is called through a type parameter. With `--pointers`, that misses
  `observe(c.metrics)` for `func observe[T Observer](o T)`.
- An iterator function is followed up to its first item before its loop's body, and in full when the loop
  runs out. So what it does on being stopped, or without asking whether to go on, counts as coming before the
  body. Its items are out of sight.

### A report is false
You can [silence](#silencing-a-report) any of these.

**Something else implies that the field is set.** It then reports a path that never runs. These are the usual
causes with `--pointers`, which adds about 100 reports on Go's own source. Expect most reports on such
well-tried code to be false.
- The use is guarded by the option that the field was built from, or by a flag, a kind, a count or a tree's
  height. A TLS connection only has early data if it has a `quic`.
- The field is tested by reflection.
- An empty struct means "not found", as in `return Reloc{}`, and the caller knows that it will be found.
- The input settles the order, as in a compiler whose `break` only comes inside a loop, which has set
  `breakTo` by then.
- A value is stored that nobody will call, as when `heap[i] = timerWhen{}` clears a slot. That still counts as
  handing it over.
- A store only happens for some holders. That's only ruled out by what the nearest caller knows.
- Labels are merged, by `if c.m == nil && len(more) > 0 { c.m = … }` and then a loop over the map `more` that
  writes to `c.m`. With `more != nil`, or with a slice, there's no report.

**Your check wasn't recognized.** A check's answer is followed through your helpers, as in
`must(c.validate())` or `assert(c.m != nil)`, with these exceptions.
- It has to be an error, a flag, or a list of errors or of texts, in an argument, a captured variable or a
  field of a struct that's passed. Any other type only counts for a helper that tests that very parameter. A
  constant isn't an answer, and nor is an empty field behind a pointer.
- It can be lost in a chain such as `v.want(a).want(b).Err()`, in a helper that's a function value whose
  target isn't known, or once one search has followed answers into 500 different calls.
- A list that `append` makes isn't empty if either part isn't, and `errors.Join` isn't nil if it's given an
  error that isn't. Other ways to gather errors can lose the answer, such as `slices.Concat` or Kubernetes'
  `ToAggregate`.
- A dependency's error may be nil unless its function is named like a maker of errors, as above. So a check
  that returns `dep.Invalid("x")` or `dep.BadErrorf("x")` doesn't count.
- A check doesn't count if its answer is compared with one error, as in `if c.check() == ErrNoMap { return }`.
- Nor does one that counts its problems, as in `if c.m == nil { bad++ }; if bad > 0 { return }`.
- A dependency's `log.Fatal().Msg("…")` is taken to return, so a check that ends that way doesn't count.

**The field is filled in, but that wasn't seen.**
- A goroutine is taken to run at once, even if it waits for the field to be filled in.
- A dependency's call is taken to run just the functions that it's given, and the interfaces that it's known
  to be given. So a fill by an earlier callback isn't seen, and nor is one by a goroutine that started before
  the value was stored. Waiting on a channel isn't taken to run that goroutine.
- A goroutine that started earlier is only taken to decode a struct once you send something on a channel,
  other than a number or the like. It isn't if it gets the struct another way.
- A dependency whose name says that it only reads may write after all.
- Other code may change a struct after it has gone out of sight, though what was known of it is still trusted.
- An iterator is never taken to be sure to have an item, so a fill in its loop's body may not count.
- Nor is a loop such as `for range 3`, or a range over an array, though `for i := 0; i < 3; i++` is.
- `errors.As` isn't known to replace a struct that's held by value, as in `var e E; errors.As(err, &e)`.
- A fill in a `select`'s channel, as in `case <-c.Done():`, doesn't count for the other cases.
- Nor does a fill in what comes before `.Do` on a `sync.Once`.
- A global config that `json.Unmarshal` fills in is reported if its fields have no tags.

**The code has a type error.** A call whose type isn't known can then be reported as a write to a nil map, if
that map got into an interface by way of a type parameter.

### The exit code is a surprise
- A search that's cut short doesn't change the exit code, so a run can pass with a crash that it didn't get to,
  such as one behind 60 wrappers.
- A run on a subfolder can call a needed name unneeded, and exit with 1. That happens if `cmd` builds a struct
  that `ctl` declares, and you check only `cmd`. Removing the comment then fails the run on the whole module.
- A needed name is also called unneeded if its field's type is from a missing import. The exit code is then 1
  in place of 2.
- A run in one module of a go.work exits with 2, since it can't import the others. So does a run on a module
  with Go templates in a folder that go.mod's `ignore` line leaves out.

### It's slow, or prints a note
- If a value has too many paths to follow, as a node of a syntax tree can, its search is cut short. It then
  prints a note on standard error. So it may for a value that's wrapped in a loop, by recursion, or some 48
  times by one helper.
- If `--requirements` has too many paths for a pointer, it tries fewer for that field in the struct's later
  methods. Each that's cut short gets a note.
- `--pointers` takes about twice as long. That's under two minutes for all of Go's own source, and 4 to 12 s
  for net, cmd/go or go, which have 50,000 to 70,000 lines each. With `--requirements` too, go takes 35 s.
- Time grows with about the cube of the number of controllers or fields in one struct. An app that holds 100
  controllers takes 7 s, and one with 200 takes 70 s. A struct with 600 maps that are each made on first use
  takes 35 s and 1.5 GB.

## The code
A run goes through four stages, which src/main.stet puts together. The names below are in src/.

**1. Reading.** sources.stet finds the files, with the help of modules.stet. excuses.stet reads the comments
that silence a report.

**2. Translating.** This half is written in Go. frontend/ parses and type-checks the source, and
frontend/guesses.go has all that's guessed from a dependency's names. golang.go turns the result into the small
language of program.stet. It does that a second time for `--pointers`.

**3. Searching.** findings.stet starts a search at each site, and requirements.stet at each method.

| To see | Read |
|-|-|
| What all the searches share, and the first pass that learns it | code.stet, passes.stet |
| Which fields needn't be searched | suspects.stet, guards.stet |
| When a field is searched again, and how | verdicts.stet |
| How a search takes one missing field from block to block | search.stet |
| What it does at a call, a comparison or a handover | search/calling.stet, search/forks.stet, search/handovers.stet |
| How it follows a value out to the callers | search/outward.stet, callers.stet |
| What it keeps track of, and its budget | the rest of search/ |
| What each instruction does | instructions.stet |
| What's known on a path, and when paths are merged | memory.stet, shapes.stet, liveness.stet |
| Where a call goes, and what it takes in and out | calls.stet |
| How a fault is passed up to the callers | blame.stet, faults.stet |
| A trusted comparison, and the values that it decides | comparisons.stet, decisions.stet |
| A check's answer | checks.stet, frontend/answers.go |
| Type assertions | assertions.stet |
| What code out of sight may do | escapes.stet |
| Holders | holders.stet, stand_ins.stet |
| Writes through other pointers | writes.stet, summaries.stet |
| Exported fields | decoders.stet, frontend/decoders.go, frontend/reflection.go |

**4. Reporting.** report.stet words the results, and puts those for pointers together with the rest.

`stet test` runs the .tests files beside the code, and `stet test --scripts` adds the scripts in test/. Those
that Go judges share test/judge.py. testdata/README.md says how to add a case. Before a change lands,
`stet prove --thorough` and `stet test --thorough --scripts` have to pass. NOTES.md has the rules that it must keep.
