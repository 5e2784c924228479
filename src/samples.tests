// Turns the Go source in a test into a Program.
import ./golang { Golang, Package, SourceFile }
import ./program { Program }

// The source is the body of a file named p.go, and has to be valid Go.
pub fn translated(source: Str) -> Program {
  files: List<SourceFile> = [SourceFile { name: "p.go", contents: concat(["package p; ", source]) }]
  result = Golang.translate([Package { folder: "p", files, imports: Map(), is_checked: true }])
  expect result.type_errors == []
  result
}
