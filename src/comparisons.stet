// There's no telling which way it goes when the missing field is compared with a variable. So both
// ways are followed, but a use only counts after they've met again with the field still missing.
import ./decisions
import ./escapes
import ./memory { Address, Cell, Memory, Part, Value, single }
import ./program { Condition, Function, Program }

// What settles the way that a block takes. A flag may be set by a comparison on some paths only.
pub type Decider = other_code | comparison | both | empty_limit

fn is_trusted_operand(value: Value) -> Bool {
  value is :missing or (value is :decided(decision) and not decision.either_way.has_all_filled)
}

pub fn decider(memory: Memory, condition: Condition) -> Decider {
  if condition.limit is some(limit) and memory.value_of(limit) == :missing { return :empty_limit }
  for place in condition.compared {
    if memory.read(place).any(part => is_trusted_operand(part.value)) { return :comparison }
  }

  tested = condition.tested else return :other_code
  some(:decided(decision)) = memory.value_of(tested) else return :other_code

  // A test by < or the like can tell whether an empty value passes, but not another constant.
  is_known = decision.either_way.has_all_filled or decision.either_way.constants == [0]
  if condition.is_by_order and not is_known { :comparison } else { :both }
}

// Returns what each way starts with, where the tested value may be anything that it can be.
pub fn opened(take memory: Memory, condition: Condition) -> Memory {
  if condition.tested is some(place)
      and memory.locate(place) is some(address)
      and memory.value_at(address) is some(:decided(decision)) {
    memory.write(address, single(decision.possible.value()))
  }

  memory
}

pub fn is_given_decision(entry: Memory) -> Bool {
  entry.cells.any(cell => cell.address.root >= 0 and cell.value is :decided(_))
}

// Where comparisons weren't kept track of, any result that isn't settled may be decided by one.
pub fn doubt_results(edit exit: Memory, function: Function) {
  for result in function.parameter_count..function.parameter_count + function.result_count {
    parts = exit.parts_at(Address { root: result })
    if parts is [] | [Part { fields: [], value: :one_of([_, _, ..]) | :decided(_) }] {
      exit.set(result, decisions.any_decision())
    }
  }
}

// A pointer or a closure that the other way doesn't share can't be followed any further, so the
// field may yet be filled in through it.
fn without_unshared(program: Program, own: Memory, other: Memory) -> Memory {
  var result = copy own
  for cell in own.cells {
    if cell.value is :pointer(_) | :methods(_) and other.value_at(cell.address) != cell.value {
      escapes.let_go(program, edit result, own.parts_at(cell.address), :by_lost_pointer)
      result.write(cell.address, single(if cell.is_link() { none } else { :nonzero }))
    }
  }

  result
}

fn joined_value(a: Value?, b: Value?) -> Value? {
  // A place is still missing just if it's missing both ways.
  claim (result == :missing) == (a == :missing and b == :missing)

  if a == b { a } else { decisions.of_both_ways(a, b) }
}

fn joined_cells(a: Memory, b: Memory) -> List<Cell> {
  addresses = a.cells.map(cell => cell.address)
    + b.cells.map(cell => cell.address).filter(address => a.value_at(address) is none)
  addresses.filter_map(address => {
    Cell { address, value: try joined_value(a.value_at(address), b.value_at(address)) }
  })
}

// Returns what's known where the two ways meet. Both number their common objects alike.
pub fn joined(program: Program, a: Memory, b: Memory) -> Memory {
  (first, second) = (without_unshared(program, a, b), without_unshared(program, b, a))
  Memory {
    cells: joined_cells(first, second),
    object_count: max(a.object_count, b.object_count),
    marks: first.marks + second.marks.filter(marked => not first.marks.has(marked)),
  }
}
