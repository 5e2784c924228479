// These tests run the real main, with the real Go library, on a simulated machine.
import server/scenarios { CommandResult, run_command }

fn with_files(files: [(Str, [u8])], scene: fn()) {
  scenarios.run(main, autostart: false, files: files, scene)
}

fn refusal(message: Str) -> CommandResult {
  CommandResult { exit_code: 2, stderr: "reqfields: {message}\n" }
}

// testdata/README.md says how these are written.
const cases = embed "../testdata/cases/"

fn transcript_of(command: Str) -> Text {
  result = run_command(command.trim_prefix("reqfields").trim())
  errors = result.stderr.lines().map(line => "stderr: {line}\n").join("")
  expect result.stderr.is_empty() or result.stderr.ends_with("\n")
  "{result.stdout}{errors}exit {result.exit_code}\n"
}

fn check_case(text: Str) {
  sections = text.split_text("\n-- ").list()
  files: List<(Str, [u8])> = sections[1..].map(section => {
    (name, contents) = section.cut_text(" --\n")
    (name, (contents else panic("a file's heading ends with --")).bytes)
  })

  runs = sections[0].split_text("\n$ ").list()
  expect runs.size > 1
  with_files(files, () => {
    for run in runs[1..] {
      (command, expected) = run.cut('\n')
      expect transcript_of(command) == expected
    }
  })
}

test "each case in testdata/cases prints just what it says" with scenarios {
  name = each(cases.map(case => case.0))
  (_, contents) = cases.first_where(case => case.0 == name) else panic("it's one of them")
  check_case(contents.utf8() else panic("a case is text"))
}

test "code with nothing wrong passes silently" with scenarios {
  with_files(
    [("app/a.go", "package a\nconst A = B"), ("app/b.go", "package a\nconst B = 1")],
    () => {
      expect run_command(each("", "app", "app/", "./...", "app/...")) == CommandResult {}
    },
  )
}

test "what can't be checked is never called fine" with scenarios {
  files: List<(Str, [u8])> = [
    ("syntax/a.go", "package a\nfunc \{"),
    ("types/deep/a.go", "package a\nvar A = b"),
    ("empty/README", ""),
    ("wording/a.go", "package a\nvar A int = \"invalid type\""),
  ]

  with_files(files, () => {
    expect run_command("syntax") == refusal("syntax/a.go:2:6: expected 'IDENT', found '\{'")
    expect run_command("types") == refusal("types/deep/a.go:2:9: undefined: b")
    expect run_command("wording").exit_code == 2
    expect run_command("empty") == refusal("there are no Go files in empty")
    expect run_command("absent") == refusal("absent: no such file or folder")
  })
}

test "files that go build leaves out are left out" with scenarios {
  name = each("a_test.go", "_a.go", "a_plan9.go", "vendor/a.go", "testdata/a.go", ".git/a.go")
  ignored = "//go:build ignore\n\npackage other"
  with_files([("ok.go", "package a"), ("gen.go", ignored), (name, "not Go")], () => {
    expect run_command("") == CommandResult {}
  })
}

test "imports are found in the module, vendor, the module cache and GOROOT" with scenarios {
  app = `
    package app
    import ("example.com/app/near"; "example.com/vendored"; "example.com/cached"; "unsafe")
    const All = near.A + vendored.B + cached.C + unsafe.Sizeof(0)
    `
  files: List<(Str, [u8])> = [
    ("app/go.mod", "module example.com/app\nrequire example.com/cached v1.0.0"),
    ("app/cmd/app.go", app),
    ("app/near/a.go", "package near\nconst A = 1"),
    ("app/vendor/example.com/vendored/b.go", "package vendored\nconst B = 2"),
    ("mod/example.com/cached@v1.0.0/c.go", "package cached\nimport \"math\"\nconst C = math.C"),
    ("goroot/src/math/math.go", "package math\nconst C = 3\nvar unread = undefined"),
  ]

  with_files(files, () => {
    folder = each("app", "app/cmd")
    expect run_command("GOROOT=goroot GOMODCACHE=mod {folder}") == CommandResult {}

    uncached = run_command("GOROOT=goroot {folder}")
    expect uncached.exit_code == 2
    expect uncached.stderr.contains("could not import example.com/cached")
  })
}

test "an operator is still checked when its dependencies are missing" with scenarios {
  source = `
    package app
    import ("k8s.io/klog/v2"; ctrl "sigs.k8s.io/controller-runtime")
    type Reconciler struct{ Counts, Seen map[string]int }
    func (r *Reconciler) Reconcile(request ctrl.Request) {
      if r.Seen != nil { r.Seen[request.Name]++ }
      r.Counts[request.Name]++
    }
    func (r *Reconciler) SetUp(manager ctrl.Manager) {
      klog.Infof("starting %v", r)
      ctrl.NewControllerManagedBy(manager).Complete(r)
    }
    func Start(manager ctrl.Manager) { (&Reconciler{}).SetUp(manager) }
    `
  stdout = """
    a.go:12:38: Reconciler is built without Counts
        a.go:12:36: calls Reconciler.SetUp
        a.go:10:3: hands it to code that may call Reconciler.Reconcile
        a.go:6:3: r.Counts[request.Name] writes to a nil map

    """
  with_files([("a.go", source)], () => {
    result = run_command("")
    expect (result.exit_code, result.stdout) == (1, stdout)
    expect result.stderr.lines().map(line => line.contains("could not import")) == [true, true]
  })
}

test "a method expression that's called with no receiver is only a type error" with scenarios {
  with_files([("a.go", "package a\ntype I interface\{ M() }\nfunc f() \{ I.M() }")], () => {
    expect run_command("").exit_code == 2
  })
}

test "a file or a folder that can't be read is never called fine" with scenarios {
  files: List<(Str, [u8])> = [
    ("app/go.mod", "module app"),
    ("app/a.go", "package a\nimport _ \"lib\""),
    ("app/deep/b.go", "package b"),
    ("app/vendor/lib/c.go", "package lib"),
  ]

  with_files(files, () => {
    command = each("app", "--requirements app")
    expect run_command(command) == CommandResult {}

    denied = each("app/go.mod", "app/deep", "app/deep/b.go", "app/vendor/lib/c.go")
    scenarios.main_host().edit_disk((edit disk) => disk.denied = [denied])

    // It's the listing of its folder that fails first.
    result = run_command(command)
    expect result.exit_code == 2
    expect result.stderr.ends_with("{denied.cut_last('/').0}: access is denied\n")
  })
}

test "a type that leads back to itself, in any way, is checked or refused" with scenarios {
  (declaration, expected) = each(
    (`type T interface{ M() # }`, 0),
    (`type T interface{ M(#) }`, 0),
    (`type T interface{ U }; type U interface{ M() # }`, 0),
    (`type T interface{ T; M() # }`, 2),
    (`type T interface{ ~int | T; M() # }`, 2),
  )

  inner =
    each(`interface{ T }`, `*interface{ T }`, `map[int]interface{ T }`, `struct{ T }`, `func() T`)
  uses = `func f[P T](p P, v #) { _, _ = any(v).(#); _ = struct{ v #; p P }{}; _ = p.M }`
  source = "package a\n{declaration}\n{uses}".replace("#", inner)
  with_files([("a.go", source)], () => { expect run_command("").exit_code == expected })
}

const tracker = `
  package a
  import "sets"
  type Tracker struct{ sets.Set }
  func add(to interface{ Add(int) }) { to.Add(1 << 3) }
  func run() { add(&Tracker{}) }
  `

fn with_dependency(source: Str, scene: fn()) {
  dependency = "package sets\nimport \"absent\"\ntype Set map[int]int\n{source}"
  with_files([("go.mod", "module a"), ("a.go", tracker), ("vendor/sets/s.go", dependency)], scene)
}

test "a dependency's write is shown at my call, whatever else is wrong there" with scenarios {
  source = each(
    `func (s Set) Add(n int) { s.put(n) }; func (s Set) put(n int) { s[n] = 1 }`,
    `func (s Set) Add(n int) { unused := absent.F(undefined); s[n] = "1" }`,
    `func (s Set) Add(n int) { s[n] = 1 }; func (s Set) Broken() { s[ }`,
  )

  stdout = """
    a.go:5:19: Tracker is built without Set
        a.go:5:14: calls add
        a.go:4:38: to.Add(1 << 3) writes to a nil map

    """
  with_dependency(source, () => {
    expect run_command("") == CommandResult { exit_code: 1, stdout }
  })
}

test "trouble in a dependency's body adds no error" with scenarios {
  body = each("", `{ absent.F(s) }`, `{ _ = s[undefined]; goto nowhere }`, `{ if s[ }`)
  with_dependency("func (s Set) Add(n int) {body}", () => {
    expect run_command(each("", "--requirements")) == CommandResult {}
  })
}

test "a dependency's method is followed through a variable whose type isn't known" with scenarios {
  source = `
    package a
    import "sets"
    func run(t struct{ s sets.Set }) { t = struct{ s sets.Set }{}; var add absent = t.s.Add; add() }
    `
  dependency = `package sets; type Set map[int]int; func (s Set) Add() { s[0] = 1 }`
  with_files([("go.mod", "module a"), ("a.go", source), ("vendor/sets/s.go", dependency)], () => {
    expect run_command("").stdout.ends_with("a.go:3:90: add() writes to a nil map\n")
  })
}

test "an unneeded name is reported in its file's turn, even with no code there" with scenarios {
  files: List<(Str, [u8])> = [
    ("a.go", "package main\n\n\n//reqfields:ignore f"),
    ("b.go", "package main\nfunc b() \{ new(C).f() }\ntype C struct\{ f func() }"),
    ("c.go", "package main //reqfields:ignore f,\u{1b}[0m,f"),
    ("vendor/d/d.go", "package d //reqfields:ignore f"),
    ("e.go", "package main\nimport _ \"d\""),
    ("go.mod", "module m"),
  ]

  stdout = """
    a.go:4:1: ignoring f isn't needed
    b.go:2:12: C is built without f
        b.go:2:12: new(C).f() is a call on nil
    c.go:1:14: ignoring f isn't needed
    c.go:1:14: ignoring \u{fffd}[0m isn't needed
    c.go:1:14: ignoring f isn't needed

    """
  with_files(files, () => {
    expect run_command(each("", "--pointers")) == CommandResult { exit_code: 1, stdout }
  })
}

test "a pointer's name is judged the same with and without --pointers" with scenarios {
  source = `
    package main
    type C struct{ p, spare *int; done func() }
    func (c *C) Run() { println(*c.p); c.done() }
    func needed()  { new(C).Run() } //reqfields:ignore p,done
    func filled()  { (&C{p: new(int)}).Run() } //reqfields:ignore p,done
    func unused()  { new(C).Run() } //reqfields:ignore spare,done
    `
  filled = "main.go:5:44: ignoring p isn't needed\n"
  unused = "main.go:6:33: ignoring spare isn't needed\n"
  unnamed = """
    main.go:6:18: C is built without p
        main.go:6:18: calls C.Run
        main.go:3:29: *c.p follows a nil pointer

    """
  with_files([("main.go", source)], () => {
    expect run_command("") == CommandResult { exit_code: 1, stdout: filled + unused }
    expect run_command("--pointers")
      == CommandResult { exit_code: 1, stdout: filled + unnamed + unused }
    expect run_command("--pointers --requirements").stdout.lines().size == 2
  })
}

test "without --pointers, only a pointer that's named can get a note" with scenarios {
  source = `
    package a
    type Node struct{ next *Node; seen *int }
    func (n *Node) mark() { *n.seen = 1 }
    func (n *Node) grow(x int) { if x > 0 { (&Node{n, new(int)}).grow(x - 1) } }
    func run(x int)   { new(Node).grow(x) } //reqfields:ignore seen
    func other(x int) { new(Node).grow(x) }
    `
  note = "a.go:5:21: Node is built without seen, and has too many paths to follow them all"
  with_files([("a.go", source)], () => {
    expect run_command("") == CommandResult { stderr: "reqfields: note: {note}\n" }
    expect run_command("--pointers").stderr.lines().size == 2
  })
}
