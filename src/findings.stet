// Follows each new value from where it's built to the first operation that needs what it lacks.
import cores
import ./memory { Address, Part }
import ./program { Field, Program }
import ./search { Code, Fault, Search }

// A field that a site leaves empty.
pub data Omission { site: Size, field: Field }

pub data Finding { omission: Omission, fault: Fault }

// `unfinished` has the omissions that weren't followed everywhere, and had no fault up to there.
pub data Results { findings: List<Finding> = [], unfinished: List<Omission> = [] }

fn sites_in_order(program: Program) -> List<Int> {
  List.filled_by(program.sites.size, at => at).sorted_by(at => {
    position = program.sites[at].position
    (program.files[position.file][..], position.line, position.column)
  })
}

fn omissions(code: Code) -> List<Omission> {
  sites_in_order(code.program).flat_map(index => {
    site = code.program.sites[index]
    code.program.structs[site.owner].fields
      .filter(field => code.suspects.has(field) and not site.given.has(field.path[0]))
      .map(field => Omission { site: index, field })
  })
}

type Verdict = harmless | unfinished | faulty(Fault)

fn follow(code: Code, omission: Omission) -> Verdict {
  site = code.program.sites[omission.site]
  var memory = code.usual[site.function][site.block] else return :harmless
  memory.write(Address { root: site.variable, fields: omission.field.path }, [
    Part { value: :missing },
  ])
  var paths = Search.new(site.written_later)
  if paths.follow_outward(code, site.function, site.block, memory) is some(fault) {
    return :faulty(fault)
  }

  if paths.is_cut_short { :unfinished } else { :harmless }
}

// Returns at most one finding for each field of each site, in the order of the source.
pub fn find(code: Code) -> Results {
  all = omissions(code)
  var results = Results {}
  for at, verdict in cores.map(all, omission => follow(code, omission)) {
    match verdict {
      :harmless => {}
      :unfinished => results.unfinished.push(all[at])
      :faulty(fault) => results.findings.push(Finding { omission: all[at], fault })
    }
  }

  results
}
