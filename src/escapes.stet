// What happens to a value that code out of sight can reach, as through a global or a dependency.
import ./memory { Address, Memory, Part }
import ./program { Program }

// Returns the addresses that the value's pointers lead to, directly or not.
fn reached_from(memory: Memory, value: [Part]) -> List<Address> {
  var reached = List<Address>(), unexplored = copy value
  while unexplored.pop() is some(part) {
    if part.value is :pointer(target) and not reached.has(target) {
      unexplored.append(memory.parts_at(target))
      reached.push(target)
    }
  }

  reached
}

// An address with no fields is a variable that's on the heap, and any pointer to it can write it.
fn can_change(program: Program, address: Address) -> Bool {
  address.fields.is_empty() or address.fields.any(field => {
    program.written_fields.has(field) or program.exported_fields.has(field)
  })
}

// Forgets all that such code could change. A field that nothing ever writes stays as it was built.
pub fn forget(program: Program, edit memory: Memory, value: [Part]) {
  reached = reached_from(memory, value)
  memory.cells.retain(cell => {
    not (reached.any(area => area.covers(cell.address)) and can_change(program, cell.address))
  })
}
