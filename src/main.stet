// reqfields [--requirements] [--pointers] [FOLDER]
import cli
import io
import system
import ./excuses { Omission }
import ./findings
import ./golang { Golang, Package, SyntaxErrors }
import ./program { Program }
import ./report { Report }
import ./requirements
import ./code { Code }
import ./sources

// Finds the places in Go code that build a struct without a field that it needs.
data Options {
  folder: cli.File?,   // check the packages here and below (default: the current folder)
  requirements: Bool,  // list the fields that each method requires
  pointers: Bool,      // count the pointer fields that are followed as required too
}

Options is cli.Cli { folder as "FOLDER" }

data NoSources { folder: Text }

const incomplete: u8 = 2

fn exit_code(finding_count: Size, is_complete: Bool) -> u8 {
  if finding_count > 0 { 1 } else if is_complete { 0 } else { incomplete }
}

fn complain(message: Str) { Log.line("reqfields: {system.unquoted_line(message)}") }

fn print_note(note: Str) { complain("note: {note}") }

fn read_packages(options: Options) -> List<Package> {
  // Go's own commands spell "here and below" as ./...
  folder = if options.folder is some(named) { named.text().trim_suffix("...") } else { "." }
  packages = sources.load(if folder == "./" or folder == "" { "." } else { folder })
  if packages.is_empty() { fail NoSources { folder } }
  packages
}

fn program_for_pointers(packages: [Package]) -> Program {
  Golang.translate(packages, :pointers) catch _ { panic("the same source has parsed once already") }
}

// The last only searches what's excused, to learn whether that's needed, so it gives no entries.
type Goal = requirements | sites | excuses

fn report_on(take program: Program, goal: Goal, excused: Set<Omission>) -> Report {
  // There's a note for each search that was cut short.
  claim every findings.find(_, _) returned found {
    result.notes.size == found.count(each => each.verdict is :unfinished)
  }

  claim every requirements.learn(_) returned found {
    result.notes.size == found.count(each => each.verdict is :unfinished)
  }

  // Each fault has its entry, unless it's excused.
  claim every findings.find(searched, only) returned found {
    goal != :requirements
      and (goal == :excuses or only is none)
      and result.entries.size
        == found.count(each => report.is_reported(searched.program, each, excused))
  }

  code = Code.new(program)
  match goal {
    :requirements => report.of_requirements(code.program, requirements.learn(code))
    :sites => report.of_findings(code.program, findings.find(code), excused)
    :excuses => report.of_findings(code.program, findings.find(code, only: excused), excused)
  }
}

// Also says whether all of the code could be type-checked.
fn report_on_folder(options: Options) -> (Report, Bool) {
  // Nothing is excused but what the comments name.
  claim before report_on(_, _, excused) {
    every omission in excused {
      any excuses.read(_) returned written { written.any(excuse => excuse.omission == omission) }
    }
  }

  // A name that any search needed is never called unneeded.
  claim before report.of_unneeded(_, needed) {
    every report_on(_, _, _) returned own {
      every omission in own.needed { needed.has(omission) }
    }
  }

  // No search's note is lost.
  claim fails or result.0.notes.size == report_on.calls.sum(call => call.result?.notes.size else 0)
  claim succeeds or report_on never called

  packages = read_packages(options)
  program = Golang.translate(packages, :other_fields)
  for message in program.type_errors { complain(message) }
  is_complete = program.type_errors.is_empty()

  goal: Goal = if options.requirements { :requirements } else { :sites }
  written = if options.requirements { [] } else { excuses.read(packages) }
  excused = Set.of(written.map(excuse => excuse.omission))
  var results = report_on(program, goal, excused)
  left_over = excused.difference(results.needed)
  if options.pointers {
    results.add(report_on(program_for_pointers(packages), goal, excused))
  } else if not left_over.is_empty() {
    // These may be pointers. A report that one isn't needed mustn't go away with --pointers.
    results.add(report_on(program_for_pointers(packages), :excuses, left_over))
  }

  results.add(report.of_unneeded(written, results.needed))
  (results, is_complete)
}

// Returns the exit code.
fn check_folder(options: Options) -> u8 {
  // It's 0 only if all the code that was found was read, parsed and type-checked.
  claim result != 0 or sources.is_all_read()
  claim result != 0 or any sources.load(_) returned loaded {
    any Golang.translate(given, _) returned translated {
      identical(given, loaded[..]) and not loaded.is_empty() and translated.type_errors.is_empty()
    }
  }

  // Nor is it 0 if there's a site or an unneeded name to report, or the output was lost.
  claim result != 0
    or every report_on(_, goal, _) returned own { goal == :requirements or own.entries.is_empty() }

  claim result != 0
    or any report.of_unneeded(_, _) returned unneeded { unneeded.entries.is_empty() }
  claim result != 0 or io.write_stdout returned _

  // A note is printed for each search that was cut short.
  claim print_note.calls.size == report_on.calls.sum(call => call.result?.notes.size else 0)
  claim report_on.calls.size == findings.find.calls.size + requirements.learn.calls.size

  // --pointers only adds. The other fields always get their own report, and all of it is output.
  claim before Report.output(printed) {
    any Golang.translate(_, subject) returned translated {
      subject == :other_fields and any report_on(given, goal, _) returned own {
        identical(given, translated)
          and goal == (if options.requirements { Goal.requirements } else { Goal.sites })
          and every entry in own.entries { printed.entries.has(entry) }
      }
    }
  }

  (results, is_complete) = report_on_folder(options) catch e {
    match e {
      io.Error(reason) => complain(reason.unquoted())
      NoSources(empty) => complain("there are no Go files in {empty.folder}")
      SyntaxErrors(errors) => for message in errors.messages { complain(message) }
    }

    return incomplete
  }

  for note in results.notes { print_note(note) }
  io.write_stdout(results.output()) catch e {
    complain("the output is incomplete: {e.unquoted()}")
    return incomplete
  }

  finding_count = if options.requirements { 0 } else { results.entries.size }
  exit_code(finding_count, is_complete)
}

fn main() -> u8 {
  claim every check_folder(_) returned code { result == code }

  options = cli.read<Options>("reqfields") catch e { return cli.report(e) }
  check_folder(options)
}
