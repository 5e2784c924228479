// Reads the comments that let a site leave a field out, such as //reqfields:ignore retries,limits.n
import ./golang { Comment, Golang, Package }
import ./program { Program, Site }

// A field that the sites on a line may be built without. It's spelled as in a report.
pub data Omission { file: Text, line: Int, field: Text }

pub fn omission_at(program: Program, site: Site, field: Str) -> Omission {
  Omission { file: program.files[site.position.file], line: site.position.line, field }
}

// One of a comment's names. The line and the column are where the comment starts.
pub data Excuse { omission: Omission, line: Int, column: Int }

const marker = "//reqfields:ignore "

fn names_in(comment: Str) -> List<Str> {
  rest = comment.strip_prefix(marker) else return []
  (names, _reason) = rest.cut(' ')
  names.split(',').filter(name => not name.is_empty())
}

fn excuses_in(file: Str, comment: Comment) -> List<Excuse> {
  // It excuses just its names, in its own file, on its own line after code and otherwise on the
  // next.
  claim result.size == names_in(comment.text).size
  claim every at, each in result {
    each.omission.file == file
      and each.omission.field == names_in(comment.text)[at]
      and each.omission.line - comment.line == if comment.is_after_code { 0 } else { 1 }
  }

  covered = if comment.is_after_code { comment.line } else { comment.line + 1 }
  names_in(comment.text).map(field => Excuse {
    omission: Omission { file, line: covered, field },
    line: comment.line,
    column: comment.column,
  })
}

// Returns the excuses in the checked code. Those of one file are in the order written.
pub fn read(packages: [Package]) -> List<Excuse> {
  var excuses = List<Excuse>()
  for package in packages {
    for file in package.files {
      if not package.is_checked or not file.contents.contains(marker) { continue }
      for comment in Golang.comments_of(file) { excuses.append(excuses_in(file.name, comment)) }
    }
  }

  excuses
}
