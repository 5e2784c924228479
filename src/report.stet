// Words the results, with positions that an editor can jump to.
import printf
import ./program { Position, Program }
import ./requirements { Requirement }

fn line(program: Program, at: Position, message: Str) -> Text {
  printf.replace_control_chars("{program.files[at.file]}:{at.line}:{at.column}: {message}") + "\n"
}

pub fn of_requirement(program: Program, requirement: Requirement) -> Text {
  method = program.functions[requirement.method].name
  operation = program.operations[requirement.fault.operation]
  failure = "{operation.source} {operation.hazard.failure}"
  line(program, operation.position, "{method} requires {requirement.field}, or {failure}")
}
