// What happens to a value that code out of sight can reach, as through a global or a dependency.
import ./calls
import ./memory { Address, Cell, Memory, Part, Reach }
import ./program { Call, FieldId, Method, Place, Position, Program, Step, payload, stand_in }
import ./shapes { Shaped }

// Returns the addresses that the value's pointers lead to, directly or not.
pub fn reached_from(memory: Memory, value: [Part]) -> List<Address> {
  var reached = List<Address>(), unexplored = copy value
  while unexplored.pop() is some(part) {
    if part.value is :pointer(target) and not reached.has(target) {
      unexplored.append(memory.parts_at(target))
      reached.push(target)
    }
  }

  reached
}

pub fn reaches_missing(memory: Memory, start: Address) -> Bool {
  memory.has_missing() and reached_from(memory, [Part { value: :pointer(start) }]).any(area => {
    memory.cells.any(cell => cell.value is :missing and area.covers(cell.address))
  })
}

// Notes that other code may reach all that the value leads to.
pub fn expose(edit memory: Memory, value: [Part], reach: Reach) {
  for area in reached_from(memory, value) { memory.mark(area, :reached(reach)) }
}

// Whoever may reach the address may reach all that it leads to.
pub fn spread(edit memory: Memory, address: Address) {
  around = memory.marks.filter(marked => marked.area.covers(address))
  for reach in around.filter_map(marked => marked.mark.reach()) {
    expose(edit memory, memory.parts_at(address), reach)
  }
}

// An address with no fields is a variable that's on the heap, and any pointer to it can write it.
pub fn can_change(cell: Cell, is_written: fn(FieldId) -> Bool) -> Bool {
  if cell.value is :instance(_) { return false }
  cell.address.fields is [] | [program.stand_in]
    or cell.address.fields.any(field => is_written(field))
}

// Storing the value in its holder writes these fields, which doesn't mean that it's replaced later.
fn holding_fields(memory: Memory) -> List<FieldId> {
  memory.marks.flat_map(marked => {
    is_way = marked.mark is :holds and memory.value_at(marked.area) != :missing
    if is_way { copy marked.area.fields } else { List<FieldId>() }
  })
}

pub fn forget_cells(edit memory: Memory, lost: [Cell]) {
  claim every cell in old memory.cells { memory.cells.has(cell) or lost.has(cell) }
  claim every cell in memory.cells { (old memory).cells.has(cell) and not lost.has(cell) }

  expose(edit memory, lost.map(cell => Part { value: cell.value }), :by_lost_pointer)
  memory.cells.retain(cell => not lost.has(cell))
}

fn forget_where(edit memory: Memory, value: [Part], is_lost: fn(Cell) -> Bool) {
  reached = reached_from(memory, value)
  lost =
    memory.cells.filter(cell => reached.any(area => area.covers(cell.address)) and is_lost(cell))
  if not lost.is_empty() { forget_cells(edit memory, lost) }
}

// Returns the fields that lead to what a wrapper holds, if the cell is that or a part of it.
fn way_to_wrapped(program: Program, cell: Cell) -> [FieldId]? {
  fields = cell.address.fields
  for at, field in fields {
    is_held = if fields.get(at + 1) is some(next) {
      next == payload
    } else {
      cell.value.is_filled()
    }

    if is_held and program.wrapping_fields.has(field) { return fields[..at + 1] }
  }

  none
}

fn is_assigned(program: Program, holding: [FieldId], field: FieldId) -> Bool {
  program.written_fields.has(field) and not holding.has(field)
}

// Reflection is taken to fill in an embedded interface, but not to replace what it holds.
pub fn can_reflect(program: Program, cell: Cell, is_set: fn(FieldId) -> Bool) -> Bool {
  way = way_to_wrapped(program, cell) else return can_change(cell, is_set)
  way.any(field => is_set(field) and not program.wrapping_fields.has(field))
}

// Forgets all that such code could change. A field that nothing ever writes stays as it was built.
pub fn forget(
  program: Program,
  edit memory: Memory,
  value: [Part],
  may_decode: Bool,
  kept: [Cell] = [],
) {
  holding = holding_fields(memory)
  forget_where(edit memory, value, cell => {
    if kept.has(cell) { return false }
    is_reflected = can_reflect(program, cell, field => {
      program.foreign_fields.has(field) or (may_decode and program.decoded_fields.has(field))
    })

    way = way_to_wrapped(program, cell) else cell.address.fields
    is_reflected
      or (cell.value is not :instance(_) and way.any(id => is_assigned(program, holding, id)))
  })
}

// While there's a missing field, each decoder counts when it runs. Before that, it may not be known
// yet which functions lead to one.
pub fn let_go(program: Program, edit memory: Memory, value: [Part], reach: Reach) {
  expose(edit memory, value, reach)
  forget(program, edit memory, value, may_decode: not memory.has_missing())
}

// A value that was given to other code, and what was known at that moment.
pub data Handover { position: Position, memory: Memory, value: List<Part> }

pub fn note_handover(edit all: List<Handover>, at: Position?, memory: Memory, value: [Part]) {
  position = at else return
  if memory.has_missing() { all.push(Handover { position, memory, value }) }
}

// A method that such code may call, and what it would start with.
pub data Callback { function: Size, start: Shaped }

// Says whether an interface with these methods leaves it open what's done with its value.
fn is_opaque_with(methods: [Method]) -> Bool {
  is_unread = methods.is_empty() or methods.any(method => method.is_in_dependency())
  is_unread and not methods.any(method => method.has_code())
}

// A walk through all that such code can reach. Each area says whether it's inside an opaque one.
type Walk {
  found: List<Callback> = [],
  seen: List<Address> = [],
  unexplored: List<(Address, Bool)> = [],
}

fn Walk.include(edit self, area: Address, is_opaque: Bool) {
  if @seen.has(area) { return }
  @seen.push(area)
  @unexplored.push((area, is_opaque))
}

// A call is forwarded to this interface, whose own method for it can't be followed.
fn Walk.include_embedded(edit self, memory: Memory, embedded: Place?) {
  place = embedded else return
  is_opaque = memory.value_of(place) is some(:methods(_))
  area = memory.locate(if is_opaque { place.then([:field(payload)]) } else { place }) else return
  @include(area, is_opaque)
}

// The steps lead to the methods' receiver from a pointer to `at`.
fn Walk.call_each(
  edit self,
  program: Program,
  take memory: Memory,
  methods: [Method],
  at: Address,
  steps: [Step],
) {
  memory.set(0, :pointer(at))
  unseen = Call { callee: :unknown, arguments: [Place { variable: 0, steps }] }
  own_start = calls.entry(memory, unseen)
  if own_start.shape.is_empty() { return }
  for method in methods.filter(method => method.is_bound and not method.is_in_dependency()) {
    call = calls.resolved(program, memory, calls.entered(copy unseen, method.body)).call
    match call.callee {
      :function(function) if program.functions[function].dependency is none => {
        start = if method.has_code() { copy own_start } else { calls.entry(memory, call) }
        if not start.shape.is_empty() { @found.push(Callback { function, start }) }
      }
      :function(_) => if call.arguments[0] is some(held) and memory.locate(held) is some(area) {
        @include(area, is_opaque: true)
      }
      :method(_) | :of_pointer(_) | :unknown => @include_embedded(memory, call.arguments[0])
    }
  }
}

// Returns the methods of the outermost closures, interfaces and structs in the value, each with the
// missing field if it can't be filled in meanwhile. Inside an interface that has no methods to
// follow, such as `any`, only closures and other interfaces count. A method that's forwarded to an
// empty interface is left out, since a stub's is empty on purpose.
pub fn callbacks(
  program: Program,
  handover: Handover,
  written_later: [FieldId],
  is_replaced: Bool,
) -> List<Callback> {
  var memory = copy handover.memory
  home = Address { root: memory.allocate().root, fields: [payload] }
  memory.write(home, handover.value)
  holding = if is_replaced { [] } else { holding_fields(memory) }
  forget_where(edit memory, [Part { value: :pointer(home) }], cell => {
    can_change(cell, field => is_assigned(program, holding, field) or written_later.has(field))
  })

  var walk = Walk {}
  walk.include(home, is_opaque: false)
  while walk.unexplored.pop() is some((area, starts_opaque)) {
    cells = memory.cells.filter(cell => area.covers(cell.address))
    var handled = List<Address>(), opaque = List<Address>()
    for cell in cells.sorted_by(cell => cell.address.fields.size) {
      if handled.any(outer => outer.covers(cell.address)) { continue }
      is_opaque = starts_opaque or opaque.any(outer => outer.covers(cell.address))
      match cell.value {
        :methods(list) if is_opaque_with(program.method_lists[list]) => opaque.push(cell.address)
        :methods(list) => {
          methods = program.method_lists[list]
          walk.call_each(program, memory, methods, cell.address, [:deref, :field(payload)])
          handled.push(cell.address)
        }
        :instance(owner) if not is_opaque => {
          walk.call_each(program, memory, program.structs[owner].methods, cell.address, [])
          handled.push(cell.address)
        }
        :pointer(target) => walk.include(target, is_opaque)
        else => {}
      }
    }
  }

  walk.found
}
