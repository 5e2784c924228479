// Reads Go source with go/parser and go/types. golang.go implements the port.
import ./program { Program, Subject }

pub data SourceFile { name: Text, contents: List<u8> }

pub data Package {
  folder: Text,
  files: List<SourceFile>,
  imports: Map<Text, Size>,  // Each import path that was found, with its package's index.
  is_checked: Bool,          // Otherwise it's a dependency, and few of its bodies are read.
}

// The text begins with // or /*. Code that comes before it only counts if it's on the same line.
pub data Comment { text: Text, line: Int, column: Int, is_after_code: Bool }

// Each message begins with its file, line and column.
pub data SyntaxErrors { messages: List<Text> }

pub port Golang {
  // Returns none if the file's name or its build constraints leave it out on this platform.
  imports_of(file: SourceFile) readonly -> List<Text>?

  comments_of(file: SourceFile) readonly -> List<Comment>

  translate(packages: [Package], subject: Subject) readonly -> Program fails SyntaxErrors
}
