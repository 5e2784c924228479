// Follows each new value from where it's built to the first operation that needs what it lacks.
import ./memory { Address, Part }
import ./program { Site }
import ./search { Code, Fault, Search }

pub data Finding { site: Size, field: Text, fault: Fault }

fn first_fault(code: Code, site: Site, path: [Size]) -> Fault? {
  var memory = try code.usual[site.function][site.block], paths = Search.new(site.written_later)
  memory.write(Address { root: site.variable, fields: path }, [Part { value: :missing }])
  paths.follow_outward(code, site.function, site.block, memory)
}

// Returns at most one finding for each field of each site, in the order of the source.
pub fn find(code: Code) -> List<Finding> {
  var findings = List<Finding>()
  for index, site in code.program.sites {
    for field in code.program.structs[site.owner].fields {
      if not code.suspects.has(field) or site.given.has(field.path[0]) { continue }
      fault = first_fault(code, site, field.path) else continue
      findings.push(Finding { site: index, field: field.name, fault })
    }
  }

  findings.sorted_by(finding => {
    position = code.program.sites[finding.site].position
    (code.program.files[position.file][..], position.line, position.column)
  })
}
