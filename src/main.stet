// reqfields [--requirements] [FOLDER]
import cli
import io
import system
import ./findings
import ./golang { Golang, SyntaxErrors }
import ./program { Program }
import ./report
import ./requirements
import ./search { Code }
import ./sources

// Finds the places in Go code that build a struct without a field that it needs.
data Options {
  folder: cli.File?,   // check the packages here and below (default: the current folder)
  requirements: Bool,  // list the fields that each method requires
}

Options is cli.Cli { folder as "FOLDER" }

data NoSources { folder: Text }

const incomplete: u8 = 2

fn exit_code(finding_count: Size, is_complete: Bool) -> u8 {
  if finding_count > 0 { 1 } else if is_complete { 0 } else { incomplete }
}

fn complain(message: Str) { Log.line("reqfields: {system.unquoted_line(message)}") }

fn read_program(options: Options) -> Program {
  // Go's own commands spell "here and below" as ./...
  folder = if options.folder is some(named) { named.text().trim_suffix("...") } else { "." }
  packages = sources.load(if folder == "./" or folder == "" { "." } else { folder })
  if packages.is_empty() { fail NoSources { folder } }
  Golang.translate(packages)
}

fn main() -> u8 {
  options = cli.read<Options>("reqfields") catch e { return cli.report(e) }
  program = read_program(options) catch e {
    match e {
      io.Error(reason) => complain(reason.unquoted())
      NoSources(empty) => complain("there are no Go files in {empty.folder}")
      SyntaxErrors(errors) => for message in errors.messages { complain(message) }
    }

    return incomplete
  }

  for message in program.type_errors { complain(message) }
  code = Code.new(program)
  results = if options.requirements {
    report.of_requirements(code.program, requirements.learn(code))
  } else {
    report.of_findings(code.program, findings.find(code))
  }

  for note in results.notes { complain("note: {note}") }
  io.write_stdout(results.entries.map(entry => entry + "\n").join("")) catch e {
    complain("the output is incomplete: {e.unquoted()}")
    return incomplete
  }

  finding_count = if options.requirements { 0 } else { results.entries.size }
  exit_code(finding_count, is_complete: code.program.type_errors.is_empty())
}
