// Follows each new value from where it's built to the first operation that needs what it lacks.
import ./memory { Address, Part }
import ./program { Program }
import ./search { Code, Fault, Search }

// A field that a site leaves empty.
pub data Omission { site: Size, field: Text }

pub data Finding { omission: Omission, fault: Fault }

// `unfinished` has the omissions that weren't followed everywhere, and had no fault up to there.
pub data Results { findings: List<Finding> = [], unfinished: List<Omission> = [] }

fn sites_in_order(program: Program) -> List<Int> {
  List.filled_by(program.sites.size, at => at).sorted_by(at => {
    position = program.sites[at].position
    (program.files[position.file][..], position.line, position.column)
  })
}

// Returns at most one finding for each field of each site, in the order of the source.
pub fn find(code: Code) -> Results {
  var results = Results {}
  for index in sites_in_order(code.program) {
    site = code.program.sites[index]
    usual = code.usual[site.function][site.block] else continue
    for field in code.program.structs[site.owner].fields {
      if not code.suspects.has(field) or site.given.has(field.path[0]) { continue }
      var memory = copy usual, paths = Search.new(copy site.written_later)
      memory.write(Address { root: site.variable, fields: copy field.path }, [
        Part { value: :missing },
      ])
      omission = Omission { site: index, field: field.name }
      if paths.follow_outward(code, site.function, site.block, memory) is some(fault) {
        results.findings.push(Finding { omission, fault })
      } else if paths.is_cut_short {
        results.unfinished.push(omission)
      }
    }
  }

  results
}
