import ./golang { SourceFile }

test names_in {
  "//reqfields:ignore a"              => ["a"]
  "//reqfields:ignore b.c,a"          => ["b.c", "a"]
  "//reqfields:ignore a b,c is why"   => ["a"]
  "//reqfields:ignore a, b"           => ["a"]
  "//reqfields:ignore ,a,,a"          => ["a", "a"]
  "//reqfields:ignore a\tb"           => ["a\tb"]
  "//reqfields:ignore"                => []
  "//reqfields:ignore "               => []
  "//reqfields:ignore ,"              => []
  "//reqfields:ignore  a"             => []
  "//reqfields:ignore\ta"             => []
  "//reqfields:ignored a"             => []
  "//reqfields:Ignore a"              => []
  "// reqfields:ignore a"             => []
  "///reqfields:ignore a"             => []
  "// why //reqfields:ignore a"       => []
  "/*reqfields:ignore a */"           => []
  "/* //reqfields:ignore a is old */" => []
}

fn package_with(source: [u8], is_checked: Bool = true) -> Package {
  files: List<SourceFile> = [SourceFile { name: "a.go", contents: copy source }]
  Package { folder: ".", files, imports: Map(), is_checked }
}

// Returns the line and the column of each excuse, and the line that it covers.
fn positions(source: Str) -> List<(Int, Int, Int)> {
  read([package_with(source)]).map(each => (each.line, each.column, each.omission.line))
}

test positions {
  "x++ //reqfields:ignore a\nx++"                    => [(1, 5, 1)]
  "x++\n\t//reqfields:ignore a\n\nx++"               => [(2, 2, 3)]
  "T\{ //reqfields:ignore a\n} //reqfields:ignore a" => [(1, 4, 1), (2, 3, 2)]
  "//reqfields:ignore a\n//reqfields:ignore b"       => [(1, 1, 2), (2, 1, 3)]
  "x /* y */ //reqfields:ignore a"                   => [(1, 11, 1)]
  "x /* y\n*/ //reqfields:ignore a"                  => [(2, 4, 3)]
  "x = `\r\n\r\n` //reqfields:ignore a"              => [(3, 3, 3)]
  "é //reqfields:ignore a"                           => [(1, 4, 1)]
  "//line b.go:50\nx //reqfields:ignore a"           => [(2, 3, 2)]
  "x = \"//reqfields:ignore a \""                    => []
  "x = `\n//reqfields:ignore a\n`"                   => []
  "/*\n//reqfields:ignore a\n*/"                     => []
}

test "a name ends at the end of its line, however that's written" {
  [excuse] = read([package_with("x //reqfields:ignore a" + each("", "\n", "\r\n", " \r\n"))])
    else panic("expected one excuse")
  expect excuse.omission == Omission { file: "a.go", line: 1, field: "a" }
}

test "a dependency's comments aren't read" {
  expect read([package_with("//reqfields:ignore a", is_checked: false)]) == []
}

test "a file that isn't Go can still be looked through" (rest: List<u8>) {
  source = concat(["//reqfields:ignore a ", rest])
  expect read([package_with(source)])[0].omission.field == "a"
}
