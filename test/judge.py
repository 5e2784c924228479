"""Has Go itself judge both kinds of output, for a module of several packages.

The module is written twice, with the same line numbers. The copy that's checked leaves out all that's
between ⟦ and ⟧. In the one that's run, those parts tag each struct with where it came from, and go on
past a crash, so that one empty field doesn't hide another.
"""
import os
import random
import re
import subprocess
import sys

# real_go_with_pointers.sh sets this, to have the random programs use pointer fields too.
WITH_POINTERS = "WITH_POINTERS" in os.environ

# What the fields hold.
TYPES = """
type Runner interface{ Run() }
type Idle struct{}

func (Idle) Run() {}

type Cell struct{ N int }

func (c *Cell) Run()        { c.N++ }
func (c *Cell) IsSet() bool { return c != nil && c.N > 0 }
func (Cell) Copy()          {}
"""

# A dependency, so its bodies are out of sight.
TRIAL = """package trial

import (
	"fmt"
	"runtime"
	"strings"
)

const maxFlips = 14

var flips []bool
var used int
var printed = map[string]bool{}

func Flip() bool {
	if used == len(flips) && used < maxFlips {
		flips = append(flips, false)
	}
	used++
	return used <= maxFlips && flips[used-1]
}

func FlipsUsed() int { return used }

// Try runs it on every sequence of flips.
func Try(run func()) {
	for flips = nil; ; flips[len(flips)-1] = true {
		used = 0
		run()
		for len(flips) > 0 && flips[len(flips)-1] {
			flips = flips[:len(flips)-1]
		}
		if len(flips) == 0 {
			return
		}
	}
}

// A Tag has how a report on its struct begins, up to the field's name.
type Tag struct {
	heading   string
	crashed   string
	IsExcused bool
}

func Site(words string) *Tag     { return &Tag{heading: callersLine() + ": " + words} }
func Receiver(words string) *Tag { return &Tag{heading: words} }

func callersLine() string {
	_, file, line, _ := runtime.Caller(2)
	return fmt.Sprint(strings.TrimPrefix(file, "cases/"), ":", line)
}

// A crash out of sight leaves room for a later one, since a use that's seen is shown in its place.
var IsOutOfSight bool

// Use prints the first crash on each field of a value. A field's name is one letter.
func Use(tag *Tag, field string, use func()) {
	if !strings.Contains(tag.crashed, field) && panics(use) && !tag.IsExcused {
		if !IsOutOfSight {
			tag.crashed += field
		}
		if line := tag.heading + field + " at " + callersLine(); !printed[line] {
			printed[line] = true
			fmt.Println(line)
		}
	}
}

func panics(use func()) (does bool) {
	defer func() { does = recover() != nil }()
	use()
	return
}

// Catch prints the heading, and the module's line that crashed, if one does. It's for code with no Tags.
func Catch(heading string, run func()) {
	defer func() {
		if recover() == nil {
			return
		}
		for depth := 1; ; depth++ {
			if _, file, line, _ := runtime.Caller(depth); strings.HasPrefix(file, "cases/") {
				fmt.Printf("%s at %s:%d\\n", heading, strings.TrimPrefix(file, "cases/"), line)
				return
			}
		}
	}()
	run()
}

func Register(r Runner) { r.Run() }
func Call(work func())  { work() }
func Keep(any)          {}
""" + TYPES

GO_MOD = "module cases\ngo 1.23\nrequire trial v0.0.0\nreplace trial => ../trial\n"


def watched(x, name, statements):
    """Blames a crash in the statements on x's field with this name."""
    return f'⟦trial.Use({x}.Tag, "{name}", func() {{ ⟧{statements}⟦ }})⟧'


def cell_kinds(*needs):
    return [("*trial.Cell", "&trial.Cell{}", need, "{}.IsSet()", "nil") for need in needs]


class Field:
    # A field's type, a value for it, an operation that needs it, a harmless use, and its empty value.
    PLAIN_KINDS = [
        ("map[int]int", "map[int]int{}", "{}[0] = 1", "_ = {}[0]", "nil"),
        ("func()", "func() {}", "{}()", "_ = {}", "nil"),
        ("int", "3", "_ = 10 / {}", "_ = {} / 10", "0"),
        ("trial.Runner", "trial.Idle{}", "{}.Run()", "_ = {}", "nil"),
    ]
    KINDS = PLAIN_KINDS + WITH_POINTERS * [
        ("*bool", "new(bool)", "*{} = true", "_ = {} == nil", "nil"),
        *cell_kinds("{}.N++", "{}.Run()", "{}.Copy()", "trial.Runner({}).Run()"),
    ]

    # For a module that declares TYPES itself, so that their methods are in sight.
    OWN_KINDS = [
        [part.replace("trial.", "") for part in kind]
        for kind in PLAIN_KINDS + WITH_POINTERS * cell_kinds(
            "{}.N++", "_ = &{}.N", "*{} = Cell{{}}", "{}.Copy()", "interface{{ Copy() }}({}).Copy()",
        )
    ]

    def __init__(self, name, rng, kinds=KINDS):
        self.name = name
        self.type, self.filled, self.need, self.harmless, self.empty = rng.choice(kinds)

    def plain_use(self, x):
        return self.need.format(f"{x}.{self.name}")

    def use(self, x):
        return watched(x, self.name, self.plain_use(x))

    def read(self, x):
        return self.harmless.format(f"{x}.{self.name}")

    def fill(self, x):
        return f"{x}.{self.name} = {self.filled}"

    def test(self, x, operator):
        return f"{x}.{self.name} {operator} {self.empty}"


def empty_calls(method, arguments=""):
    """Calls a method of the struct t# with its fields empty, once as a site and once as a requirement."""
    site = f'(&t#{{⟦Tag: trial.Site("t# is built without ")⟧}}).{method}({arguments})'
    requirement = f'(&t#{{Tag: trial.Receiver("t#.{method} requires ")}}).{method}({arguments})'
    return f"func init() {{ ⟦trial.Try(func() {{ ⟧{site}⟦ }}); trial.Try(func() {{ {requirement} }})⟧ }}\n"


def method_case(number, field, declarations, body, parameters="", arguments=""):
    """Declares a struct t# with this field, whose method Run has this body, and is called with the field empty.

    # stands for the case's number. It's all on one line, which is then that of the operation too.
    """
    return "; ".join(filter(None, [
        f"type t# struct{{ {field}⟦; Tag *trial.Tag⟧ }}",
        *declarations,
        f"func (a *t#) Run({parameters}) {{ {body} }}",
        empty_calls("Run", arguments),
    ])).replace("#", str(number))


def draws(usual_count):
    """Returns the random numbers and how many cases to make. The command line may give a seed and a count."""
    seed, count = map(int, sys.argv[1:]) if len(sys.argv) > 1 else (1, usual_count)
    return random.Random(seed), count


def write(folder, files):
    for name, text in files.items():
        os.makedirs(os.path.dirname(f"{folder}/{name}"), exist_ok=True)
        with open(f"{folder}/{name}", "w") as file:
            file.write(text)


def crashes_in(packages):
    """Writes and runs the module. Returns the lines that crashed, by the heading of their report."""
    files = {"go.mod": GO_MOD, **packages}
    write("trial", {"go.mod": "module trial\ngo 1.23\n", "trial.go": TRIAL})
    write("checked", {name: re.sub("⟦.*?⟧", "", text) for name, text in files.items()})
    write("run", {name: re.sub("[⟦⟧]", "", text) for name, text in files.items()})
    environment = dict(os.environ, GOCACHE=os.path.abspath(".cache"), GOWORK="off")
    build = ["go", "build", "-trimpath", "-buildvcs=false", "-gcflags=cases/...=-N -l", "-o", "../cases"]
    subprocess.run(build, cwd="run", env=environment, check=True)
    crashes = {}
    for line in subprocess.check_output(["./cases"], text=True).splitlines():
        heading, at = line.split(" at ")
        crashes.setdefault(heading, set()).add(at)
    return crashes


def output(code, *arguments):
    result = subprocess.run([os.environ["PROGRAM"], *arguments], cwd="checked", capture_output=True, text=True)
    assert (result.returncode, result.stderr) == (code, ""), result.stderr[:2000]
    return re.sub(r"(\.go:\d+):\d+", r"\1", result.stdout.strip())


def reports(has_requirements, *options):
    """Returns the heading of each report, and the line of its operation."""
    sites = [entry.split("\n    ") for entry in re.split(r"\n(?=\S)", output(1, *options))]
    listed = output(0, "--requirements", *options) if has_requirements else ""
    requirements = [line.split(", or ")[0].split(": ") for line in listed.splitlines()]
    return [(lines[0], lines[-1].split(": ")[0]) for lines in sites] + [(each, at) for at, each in requirements]


def expect_only_added(*options):
    """Expects the same entries without --pointers, in the same order, but for those on pointers."""
    def entries(*more):
        printed = subprocess.run([os.environ["PROGRAM"], *options, *more], cwd="checked", capture_output=True, text=True)
        return re.findall(r"\S.*\n(?: .*\n)*", printed.stdout)

    assert entries() == [each for each in entries("--pointers") if not each.endswith("follows a nil pointer\n")]


def misjudged(crashes, listed):
    """Returns each heading that crashes or is reported, unless its report has a line that did crash."""
    reported = dict(listed)
    assert len(reported) == len(listed), "something is reported twice"
    wrong = [each for each in {**crashes, **reported} if reported.get(each) not in crashes.get(each, [])]
    for each in wrong[:5]:
        print(f"{each}: reported at {reported.get(each)}, crashed at {crashes.get(each)}")
    return wrong


def judge(packages, at_least, has_requirements=True, has_pointers=WITH_POINTERS):
    """Expects a report for just the fields that crash, with a line that really was the first to."""
    crashes = crashes_in(packages)
    wrong = misjudged(crashes, reports(has_requirements, *["--pointers"] * has_pointers))
    sites = sum("is built without" in each for each in crashes)
    print(f"{sites} omissions and {len(crashes) - sites} requirements crash, and {len(wrong)} were judged wrongly")
    assert not wrong and sites >= at_least
    assert len(crashes) - sites >= at_least or not has_requirements
    if has_pointers:
        expect_only_added()
        expect_only_added("--requirements")
