// Learns which fields each method can't do without.
import ./memory { Address, Memory, Part }
import ./program { Field, Receiver }
import ./search { Code, Fault, Search }

pub data Requirement { method: Size, field: Text, fault: Fault }

// A receiver of which nothing is known, except that the field is empty.
fn receiver_without(field: Field, receiver: Receiver) -> Memory {
  var entry = Memory {}
  address = if receiver.is_pointer { entry.allocate() } else { Address { root: 0 } }
  entry.write(address, [Part { fields: field.path, value: :missing }])
  if receiver.is_pointer { entry.set(0, :pointer(address)) }
  entry
}

pub fn learn(code: Code) -> List<Requirement> {
  var requirements = List<Requirement>()
  for method, function in code.program.functions {
    receiver = function.receiver else continue
    for field in code.program.structs[receiver.owner].fields {
      if not code.suspects.has(field) { continue }
      var paths = Search.new()
      fault = paths.follow(code, method, receiver_without(field, receiver)) else continue
      requirements.push(Requirement { method, field: field.name, fault })
    }
  }

  requirements
}
