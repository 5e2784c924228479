// Words the results, with positions that an editor can jump to.
import printf
import ./excuses { Excuse, Omission }
import ./faults { Fault, Hop }
import ./findings { Finding }
import ./program { Operation, Position, Program }
import ./requirements { Requirement }

// The rank puts entries in order, and is the same in each of the programs that the source makes.
pub data Entry { rank: (Text, List<Int>), text: Text }

// `entries` are for standard output, and `notes` for standard error. Neither ends in a newline.
// `needed` has what's excused and would otherwise be reported, or might if its search had finished.
pub data Report { entries: List<Entry> = [], notes: List<Text> = [], needed: Set<Omission> = Set() }

pub fn Report.add(edit self, other: Report) {
  // No entry is lost or reworded, and none is made up.
  claim every entry in old @entries { @entries.has(entry) }
  claim every entry in other.entries { @entries.has(entry) }
  claim @entries.size == (old @entries).size + other.entries.size
  claim @notes == old @notes + other.notes
  claim every each: Omission {
    @needed.has(each) == ((old @needed).has(each) or other.needed.has(each))
  }

  @entries.extend(other.entries)
  @entries.sort_by(entry => entry.rank)
  @notes.extend(other.notes)
  @needed.add_all(other.needed)
}

pub fn Report.output(self) -> Text { @entries.map(entry => entry.text + "\n").join("") }

fn field_number(program: Program, owner: Size, name: Str) -> Int {
  program.structs[owner].fields.find_where(field => field.name == name) else panic("no such field")
}

fn line(program: Program, at: Position, message: Str) -> Text {
  line_in(program.files[at.file], at.line, at.column, message)
}

fn line_in(file: Str, line_number: Int, column: Int, message: Str) -> Text {
  printf.replace_control_chars("{file}:{line_number}:{column}: {message}")
}

fn failure(operation: Operation) -> Text { "{operation.source} {operation.hazard.failure}" }

// Returns the steps to show, and the operation. A fault in a dependency is shown at the call of it.
fn shown(program: Program, fault: Fault) -> (List<Hop>, Operation) {
  failing = program.operations[fault.operation]
  if fault.hops.last() is some(last) and program.functions[last.function].dependency is not none {
    source = program.call_sources[last.source else panic("a dependency's call has a source")]
    call = Operation { hazard: failing.hazard, position: last.position, source }
    return (copy fault.hops[..fault.hops.size - 1], call)
  }

  (fault.hops, failing)
}

const too_many_paths = "has too many paths to follow them all"

pub fn of_requirements(program: Program, requirements: [Requirement]) -> Report {
  // Each fault has its entry, and each search that was cut short has its note.
  claim result.entries.size == requirements.count(each => each.verdict is :faulty(_))
  claim result.notes.size == requirements.count(each => each.verdict is :unfinished)

  var report = Report {}
  for each in requirements {
    method = program.functions[each.method].name
    match each.verdict {
      :harmless => {}
      :unfinished => report.notes.push("{method} without {each.field} {too_many_paths}")
      :faulty(fault) => {
        (_, operation) = shown(program, fault)
        message = "{method} requires {each.field}, or {failure(operation)}"
        receiver = program.functions[each.method].receiver else panic("a method has a receiver")
        report.entries.push(Entry {
          rank: ("", [each.method, field_number(program, receiver.owner, each.field)]),
          text: line(program, operation.position, message),
        })
      }
    }
  }

  report
}

// It's a fault, and no comment that covers its site's line names its field.
pub spec fn is_reported(program: Program, finding: Finding, excused: Set<Omission>) -> Bool {
  finding.verdict is :faulty(_)
    and program.sites.get(finding.site) is some(site)
    and not any each in excused {
      program.files.get(site.position.file) == each.file
        and site.position.line == each.line
        and finding.field == each.field
    }
}

// Each entry has the site, and below it each step on the way to the operation that fails.
pub fn of_findings(program: Program, findings: [Finding], excused: Set<Omission>) -> Report {
  claim result.entries.size == findings.count(each => is_reported(program, each, excused))
  claim result.notes.size == findings.count(each => each.verdict is :unfinished)

  // A name that silences a report is needed, so taking out one that isn't brings no report back.
  claim every each in findings {
    each.verdict is :harmless
      or not excused.has(excuses.omission_at(program, program.sites[each.site], each.field))
      or result.needed.has(excuses.omission_at(program, program.sites[each.site], each.field))
  }

  // No other name is needed.
  claim every omission in result.needed {
    any each in findings {
      each.verdict is not :harmless
        and omission == excuses.omission_at(program, program.sites[each.site], each.field)
    }
  }

  var report = Report {}
  for each in findings {
    site = program.sites[each.site]
    message = "{program.structs[site.owner].name} is built without {each.field}"
    heading = line(program, site.position, message)
    omission = excuses.omission_at(program, site, each.field)
    is_excused = excused.has(omission)
    if is_excused and each.verdict is not :harmless { report.needed.add(omission) }
    match each.verdict {
      :harmless => {}
      :unfinished => report.notes.push("{heading}, and {too_many_paths}")
      :faulty(fault) => {
        if is_excused { continue }
        (steps, operation) = shown(program, fault)
        hops = steps.map(hop => {
          line(program, hop.position, "{hop.kind.phrase} {program.functions[hop.function].name}")
        })

        last = line(program, operation.position, failure(operation))
        (at, field) = (site.position, field_number(program, site.owner, each.field))
        report.entries.push(Entry {
          rank: (program.files[at.file], [at.line, at.column, field]),
          text: ([heading] + hops + [last]).join("\n    "),
        })
      }
    }
  }

  report
}

pub fn of_unneeded(written: [Excuse], needed: Set<Omission>) -> Report {
  claim result.entries.size == written.count(each => not needed.has(each.omission))
  claim result.notes.is_empty()

  var report = Report {}
  for order, each in written {
    if needed.has(each.omission) { continue }
    Omission { file, field, .. } = each.omission
    report.entries.push(Entry {
      rank: (file, [each.line, each.column, order]),
      text: line_in(file, each.line, each.column, "ignoring {field} isn't needed"),
    })
  }

  report
}
