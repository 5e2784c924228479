// Learns which fields each method can't do without.
import ./instructions
import ./memory { Address, Memory, Part }
import ./program { Field, Program, Receiver }

pub data Requirement { method: Size, field: Text, operation: Size }

// A receiver of which nothing is known, except that the field is empty.
fn receiver_without(field: Field, receiver: Receiver) -> Memory {
  var entry = Memory {}
  address = if receiver.is_pointer { entry.allocate() } else { Address { root: 0 } }
  entry.write(address, [Part { fields: field.path, value: :missing }])
  if receiver.is_pointer { entry.set(0, :pointer(address)) }
  entry
}

pub fn learn(program: Program) -> List<Requirement> {
  var requirements = List<Requirement>()
  for method, function in program.functions {
    receiver = function.receiver else continue
    for field in program.structs[receiver.owner].fields {
      if not field.can_fail { continue }
      var memory = receiver_without(field, receiver)
      for instruction in function.blocks[0].instructions {
        :fault(operation) = instructions.run(instruction, edit memory) else continue
        requirements.push(Requirement { method, field: field.name, operation })
        break
      }
    }
  }

  requirements
}
