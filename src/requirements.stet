// Learns which fields each method can't do without.
import cores
import ./memory { Address, Memory, Part }
import ./program { Field, Receiver }
import ./code { Code }
import ./verdicts
import ./faults { Verdict }

// What happens if a method is called while one of its receiver's fields is empty.
pub data Requirement { method: Size, field: Text, verdict: Verdict }

// A receiver of which nothing is known, except that the field is empty.
fn receiver_without(field: Field, receiver: Receiver) -> Memory {
  var entry = Memory {}
  address = if receiver.is_pointer { entry.allocate() } else { Address { root: 0 } }
  entry.write(address, [Part { fields: field.path, value: :missing }])
  if receiver.is_pointer { entry.set(0, :pointer(address)) }
  entry
}

// Returns the requirements in the order of the methods, leaving out what's known to be harmless.
pub fn learn(code: Code) -> List<Requirement> {
  learn_among(code, field => code.suspects.has(field))
}

pub fn learn_among(code: Code, is_searched: fn(Field) -> Bool) -> List<Requirement> {
  var methods_by_field = Map<(Size, Field), List<(Size, Memory)>>()
  for method, function in code.program.functions {
    receiver = function.receiver else continue
    for field in code.program.structs[receiver.owner].fields {
      if not is_searched(field) { continue }
      methods_by_field.get_or_insert((receiver.owner, field), [])
        .push((method, receiver_without(field, receiver)))
    }
  }

  by_field = cores.map(methods_by_field.into_list(), (((_, field), methods)) => {
    found = verdicts.from_entries(code, field.hazard, methods)
    List.filled_by(methods.size, at => Requirement {
      method: methods[at].0,
      field: field.name,
      verdict: found[at],
    })
  })

  by_field.flatten().filter(each => each.verdict is not :harmless).sorted_by(each => each.method)
}
