// A write through a pointer that isn't known may go to any object that other code can reach.
import bitset { BitSet }
import ./calls
import ./escapes
import ./memory { Address, Cell, Memory }
import ./program { Body, Call, FieldId, Place, Program, stand_in }
import ./shapes

// The field is `stand_in` if what's written is a whole variable.
pub data Write { field: FieldId, is_empty: Bool }

// The target is none if it isn't known.
pub data Overwrite { target: Address?, write: Write }

fn fields_of(cell: Cell) -> List<FieldId> {
  fields = cell.address.fields.filter(field => field != stand_in)
  if fields.is_empty() { [stand_in] } else { fields }
}

// A stand-in may be any other object. A new one can't be what a parameter itself points to, though.
fn may_be_same(memory: Memory, target: Address?, other: Address) -> Bool {
  known = target else return true
  if known.root == other.root { return false }
  if memory.is_stand_in(known) { return true }
  way = memory.way_to(other) else return false
  memory.is_exposed(known) and (not way.is_empty() or memory.is_out_of_sight(other))
}

fn may_change(memory: Memory, overwrite: Overwrite, cell: Cell) -> Bool {
  fields_of(cell).has(overwrite.write.field)
    and not (overwrite.write.is_empty and cell.value.is_empty())
    and may_be_same(memory, overwrite.target, cell.address)
}

// Forgets what may have been overwritten, except in the `spared` areas. Returns the fields that
// were written if that was the missing field, or a way to it.
pub fn doubt(
  program: Program,
  edit memory: Memory,
  overwrites: [Overwrite],
  spared: [Address] = [],
) -> List<FieldId> {
  // It hides nothing in an object that no other code can reach, or in a field that nothing writes.
  claim every cell in old memory.cells {
    memory.cells.has(cell)
      or ((old memory).is_exposed(cell.address)
        and overwrites.any(each => fields_of(cell).has(each.write.field)))
  }

  // Where other code can reach it, a field that's given a value through any pointer isn't missing.
  claim every cell in memory.cells, each in overwrites {
    if spared.is_empty()
        and each.target is none
        and not each.write.is_empty
        and each.write.field != stand_in
        and cell.address.fields.has(each.write.field)
        and program.written_fields.has(each.write.field)
        and (old memory).is_exposed(cell.address) {
      cell.value is not :missing
    }
  }

  lost = memory.cells.filter(cell => {
    overwrites.any(overwrite => may_change(memory, overwrite, cell))
      and memory.is_exposed(cell.address)
      and (escapes.can_change(cell, field => program.written_fields.has(field))
        or escapes.can_reflect(program, cell, field => program.decoded_fields.has(field)))
      and not spared.any(area => area.covers(cell.address))
  })

  if lost.is_empty() { return [] }
  ways = shapes.ways_to_missing(memory).filter(cell => lost.has(cell))
  cutting = overwrites.filter(overwrite => ways.any(cell => may_change(memory, overwrite, cell)))
  escapes.forget_cells(edit memory, lost)
  cutting.map(overwrite => overwrite.write.field)
}

// What a function or its helpers may write in the struct that a parameter points to, and in any
// other that they didn't build. There are often thousands of the latter, so those go by their
// numbers.
pub data Summary {
  by_parameter: Map<Place, Set<Write>> = Map(),
  elsewhere: BitSet = BitSet(),
  calls_out_of_sight: Bool = false,
}

// There's a summary for each function, and after those for each name and number of arguments that a
// closure or an interface's method has.
pub data Writes {
  summaries: List<Summary> = [],
  dispatches: Map<(Text, Size), Size> = Map(),
  numbers: Map<Write, Size> = Map(),
  goroutines: Set<Size> = Set(),  // the summaries of all that a go statement may start
}

pub fn Writes.summary_for(self, body: Body) -> Size? {
  match body {
    :function(function) | :of_dependency(function) => function
    :forwarded(to) => @dispatches.get((to.name, to.parameter_count))
    :of_pointer(_) | :unread => none
  }
}

// Returns what may run if the call isn't followed. That's any method that it could be, and the
// closures and interfaces that it's given. A function value that isn't known may be any closure.
pub fn Writes.run_unseen(self, program: Program, memory: Memory, call: Call) -> List<Size> {
  var found = List<Size>()
  match call.callee {
    :function(function) => return [function]
    :method(name) => if @dispatches.get((name, call.arguments.size)) is some(any_of_them) {
      found.push(any_of_them)
    }
    :of_pointer(_) | :unknown => {}
  }

  for index, argument_count in call.callbacks {
    if call.arguments.get(index) is some(some(place))
        and memory.value_of(place) is some(:methods(_) | :zero | :missing) {
      continue
    }

    found.push(@dispatches.get(("", argument_count)) else continue)
  }

  given = calls.arguments_of(memory, call).flatten()
  for part in given + escapes.reached_from(memory, given).flat_map(area => memory.parts_at(area)) {
    :methods(list) = part.value else continue
    found.extend(program.method_lists[list].filter_map(method => @summary_for(method.body)))
  }

  found
}

fn Writes.has_elsewhere(self, summary: Size, write: Write) -> Bool {
  @summaries[summary].elsewhere.has(@numbers.get(write) else return false)
}

fn Writes.may_write(self, summary: Size, write: Write) -> Bool {
  @has_elsewhere(summary, write) or @summaries[summary].by_parameter.any((_, all) => all.has(write))
}

// Returns the cells whose fields the function never writes, in any struct that it didn't build.
pub fn Writes.left_alone(self, memory: Memory, function: Size) -> List<Cell> {
  memory.cells.filter(cell => {
    fields_of(cell).all(field => {
      field != stand_in and not writes_to(field).any(write => @may_write(function, write))
    })
  })
}

fn writes_to(field: FieldId) -> List<Write> {
  [false, true].map(is_empty => Write { field, is_empty })
}

// Only these can make a difference to what's known. A decoder may get to what's only now let go.
fn writes_that_matter(program: Program, memory: Memory) -> List<Write> {
  var fields = Set<FieldId>()
  for cell in memory.cells {
    if memory.is_exposed(cell.address) {
      fields.extend(fields_of(cell))
    } else if cell.address.root < 0 {
      for field in cell.address.fields {
        if program.decoded_fields.has(field) { fields.add(field) }
      }
    }
  }

  fields.keys().flat_map(field => writes_to(field))
}

// Returns what a call may write, where what it does with its arguments isn't followed.
pub fn Writes.of_unseen(self, program: Program, memory: Memory, call: Call) -> List<Overwrite> {
  wanted = writes_that_matter(program, memory)
  if wanted.is_empty() { return [] }
  run = @run_unseen(program, memory, call)
  wanted
    .filter(write => run.any(summary => @may_write(summary, write)))
    .map(write => Overwrite { target: none, write })
}

// A field that's assigned to somewhere is forgotten as soon as it's out of sight.
fn is_only_decoded(program: Program, write: Write) -> Bool {
  program.decoded_fields.has(write.field) and not program.written_fields.has(write.field)
}

// Returns what may be decoded by the closures and interfaces in a value that goes out of sight.
pub fn Writes.of_release(self, program: Program, memory: Memory, value: Place) -> List<Overwrite> {
  if program.decoded_fields.is_empty() { return [] }
  @of_unseen(program, memory, Call { callee: :unknown, arguments: [value] })
    .filter(each => is_only_decoded(program, each.write))
}

// Returns what a goroutine may decode in a struct that it wasn't started with.
pub fn Writes.of_waking(self, program: Program, memory: Memory) -> List<Overwrite> {
  writes_that_matter(program, memory)
    .filter(write => is_only_decoded(program, write))
    .filter(write => @goroutines.any(goroutine => @has_elsewhere(goroutine, write)))
    .map(write => Overwrite { target: none, write })
}

pub fn Writes.of_call(
  self,
  program: Program,
  memory: Memory,
  call: Call,
  function: Size,
) -> List<Overwrite> {
  summary = @summaries[function]
  var found = List<Overwrite>()
  for write in writes_that_matter(program, memory) {
    if @has_elsewhere(function, write) { found.push(Overwrite { target: none, write }) }
    for pointer, all in summary.by_parameter {
      if all.has(write) {
        found.push(Overwrite { target: calls.target_of(memory, call, pointer), write })
      }
    }
  }

  found
}
