// Turns the Go source in a test into a Program.
import ./golang { Golang, Package, SourceFile }
import ./program { Program }

// A stand-in for the packages whose bodies aren't read, which every sample can use as `dep`.
const dependency = `
  package dep
  func Check(values ...any) error
  func Register(runner interface{ Run() })
  func Every(work func())
  type Task func()
  func (Task) Run()
  func Errorf(format string, values ...any) error
  func Wrap(cause error, message string) error
  func NewCluster(name string) error
  func Fatal(values ...any)
  func Print(values ...any)
  `

fn package_of(name: Str, source: Str, is_checked: Bool) -> Package {
  files: List<SourceFile> = [SourceFile { name: "{name}.go", contents: copy source.bytes }]
  Package { folder: name, files, imports: Map.of_pairs([("dep", 1)]), is_checked }
}

// The source is the body of a file named p.go, and has to be valid Go.
pub fn translated(source: Str) -> Program {
  result = Golang.translate([
    package_of("p", `package p; import "dep"; var _ = dep.Print; ` + source, is_checked: true),
    package_of("dep", dependency, is_checked: false),
  ])

  expect result.type_errors == []
  result
}
