// Words the results, with positions that an editor can jump to.
import printf
import ./findings { Finding, Omission }
import ./program { Operation, Position, Program }
import ./requirements { Requirement }

fn line(program: Program, at: Position, message: Str) -> Text {
  printf.replace_control_chars("{program.files[at.file]}:{at.line}:{at.column}: {message}") + "\n"
}

fn failure(operation: Operation) -> Text { "{operation.source} {operation.hazard.failure}" }

pub fn of_requirement(program: Program, requirement: Requirement) -> Text {
  method = program.functions[requirement.method].name
  operation = program.operations[requirement.fault.operation]
  message = "{method} requires {requirement.field}, or {failure(operation)}"
  line(program, operation.position, message)
}

fn of_omission(program: Program, omission: Omission, remark: Str = "") -> Text {
  site = program.sites[omission.site]
  owner = program.structs[site.owner].name
  line(program, site.position, "{owner} is built without {omission.field.name}{remark}")
}

pub fn of_unfinished(program: Program, omission: Omission) -> Text {
  of_omission(program, omission, ", and has too many paths to follow them all")
}

// The site, and below it each step on the way to the operation that fails.
pub fn of_finding(program: Program, finding: Finding) -> Text {
  var text = of_omission(program, finding.omission)
  for hop in finding.fault.hops {
    text.add(
      "    "
        + line(program, hop.position, "{hop.kind.phrase} {program.functions[hop.function].name}")
    )
  }

  operation = program.operations[finding.fault.operation]
  text + "    " + line(program, operation.position, failure(operation))
}
