// Follows each new value from where it's built to the first operation that needs what it lacks.
import cores
import ./excuses { Omission }
import ./faults { Verdict }
import ./program { Field, Program, Site }
import ./code { Code }
import ./verdicts

// What comes of a site's leaving a field empty.
pub data Finding { site: Size, field: Text, verdict: Verdict }

fn sites_in_order(program: Program) -> List<Int> {
  List.filled_by(program.sites.size, at => at).sorted_by(at => {
    position = program.sites[at].position
    (program.files[position.file][..], position.line, position.column)
  })
}

// Returns the findings in the order of the source, leaving out those that are known to be harmless.
// If `only` is given, nothing else is searched.
pub fn find(code: Code, only: Set<Omission>? = none) -> List<Finding> {
  find_among(code, (site, field) => {
    code.suspects.has(field)
      and (only?.has(excuses.omission_at(code.program, site, field.name)) else true)
  })
}

pub fn find_among(code: Code, is_searched: fn(Site, Field) -> Bool) -> List<Finding> {
  var omissions = List<(Size, Field)>()
  for index in sites_in_order(code.program) {
    site = code.program.sites[index]
    for field in code.program.structs[site.owner].fields {
      if is_searched(site, field) and not site.given.has(field.path[0]) {
        omissions.push((index, field))
      }
    }
  }

  findings = cores.map(omissions, ((site, field)) => {
    verdict = verdicts.from_site(code, code.program.sites[site], field)
    Finding { site, field: field.name, verdict }
  })

  findings.filter(finding => finding.verdict is not :harmless)
}
