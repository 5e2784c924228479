// Turns the Go source in a test into a Program.
import ./golang { Golang, Package, SourceFile }
import ./program { Program, Subject }

// A stand-in for the packages that aren't checked, which every sample can use as `dep`.
const dependency = `
  package dep
  func Check(values ...any) error
  func Register(runner interface{ Run() })
  func Every(work func())
  type Task func()
  func (Task) Run()
  func Errorf(format string, values ...any) error
  func Wrap(cause error, message string) error
  func NewCluster(name string) error
  func Fatal(values ...any)
  func Print(values ...any)
  type Set map[int]int
  func (s Set) Add()                { Put(s) }
  func (s Set) Each(work func())    { for range s { work() } }
  func (s Set) Share(among int) int { return len(s) / among }
  func Put(s Set)                   { s[0] = 1 }
  type Pool struct{ size int }
  func (p *Pool) Add(value any) { Grow(p) }
  func (p *Pool) Size() int     { if p.isNil() { return 0 }; return p.size }
  func (p *Pool) Take(of *Pool) { Grow(of) }
  func (p *Pool) Self() *Pool   { return p }
  func (p *Pool) isNil() bool   { return p == nil }
  func (p *Pool) Unread()
  func Grow(p *Pool)            { p.size++ }
  `

fn package_of(name: Str, source: Str, is_checked: Bool) -> Package {
  files: List<SourceFile> = [SourceFile { name: "{name}.go", contents: copy source.bytes }]
  Package { folder: name, files, imports: Map.of_pairs([("dep", 1)]), is_checked }
}

// The source is the body of a file named p.go, and has to be valid Go.
pub fn translated(source: Str, subject: Subject = :other_fields) -> Program {
  packages = [
    package_of("p", `package p; import "dep"; var _ = dep.Print; ` + source, is_checked: true),
    package_of("dep", dependency, is_checked: false),
  ]

  result = Golang.translate(packages, subject)
  expect result.type_errors == []
  result
}
