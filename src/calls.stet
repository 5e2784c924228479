// Moves what's known from a caller to the function that it calls, and back.
import ./memory { Address, Cell, Memory, Part, Value }
import ./program { Function, Variable }
import ./shapes { Shaped }

// Returns what the function knows when it starts, which is all that its arguments reach.
pub fn entry(caller: Memory, arguments: [List<Part>]) -> Shaped {
  var callee = Memory { ..caller, cells: caller.cells.filter(cell => cell.address.root < 0) }
  for parameter, parts in arguments { callee.write(Address { root: parameter }, parts) }
  shapes.shaped(callee, List.filled_by(arguments.size, at => at), pinned: 0)
}

// Removes what the caller knew of all that it passed, since the function may change it.
pub fn give_away(edit caller: Memory, passed: Shaped) {
  for cell in passed.memory.cells {
    :pointer(target) = cell.value else continue
    caller.write(target.moved_to(passed.origins[-1 - target.root]), [])
  }
}

// Adds what the function knows when it returns. Its first objects are the caller's `origins`.
pub fn take_back(
  edit caller: Memory,
  origins: [Int],
  function: Function,
  exit: Memory,
  results: [Variable],
) {
  var roots = copy origins
  while roots.size < exit.object_count { roots.push(caller.allocate().root) }
  for cell in exit.cells {
    root = if cell.address.root < 0 {
      roots[-1 - cell.address.root]
    } else {
      results.get(cell.address.root - function.parameter_count) else continue
    }

    value: Value = if cell.value is :pointer(target) {
      :pointer(target.moved_to(roots[-1 - target.root]))
    } else {
      cell.value
    }

    caller.cells.push(Cell { address: cell.address.moved_to(root), value })
  }
}
