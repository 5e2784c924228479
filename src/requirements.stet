// Learns which fields each method can't do without.
import cores
import ./memory { Address, Memory, Part }
import ./program { Field, Receiver }
import ./search { Code }
import ./faults { Verdict }

// What happens if a method is called while one of its receiver's fields is empty.
pub data Requirement { method: Size, field: Text, verdict: Verdict }

// A receiver of which nothing is known, except that the field is empty.
fn receiver_without(field: Field, receiver: Receiver) -> Memory {
  var entry = Memory {}
  address = if receiver.is_pointer { entry.allocate() } else { Address { root: 0 } }
  entry.write(address, [Part { fields: field.path, value: :missing }])
  if receiver.is_pointer { entry.set(0, :pointer(address)) }
  entry
}

// Leaves out the fields that are known to be harmless.
pub fn learn(code: Code) -> List<Requirement> {
  var questions = List<(Size, Receiver, Field)>()
  for method, function in code.program.functions {
    receiver = function.receiver else continue
    for field in code.program.structs[receiver.owner].fields {
      if code.suspects.has(field) { questions.push((method, receiver, field)) }
    }
  }

  answers = cores.map(questions, ((method, receiver, field)) => {
    verdict = search.from_entry(code, method, receiver_without(field, receiver))
    Requirement { method, field: field.name, verdict }
  })

  answers.filter(answer => answer.verdict is not :harmless)
}
