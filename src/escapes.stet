// What happens to a value that code out of sight can reach, as through a global or a dependency.
import ./memory { Address, Memory, Part }

// Returns the addresses that the value's pointers lead to, directly or not.
fn reached_from(memory: Memory, value: [Part]) -> List<Address> {
  var reached = List<Address>(), unexplored = copy value
  while unexplored.pop() is some(part) {
    if part.value is :pointer(target) and not reached.has(target) {
      unexplored.append(memory.parts_at(target))
      reached.push(target)
    }
  }

  reached
}

// Forgets all that such code could change.
pub fn forget(edit memory: Memory, value: [Part]) {
  reached = reached_from(memory, value)
  memory.cells.retain(cell => not reached.any(area => area.covers(cell.address)))
}
