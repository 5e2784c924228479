// What happens to a value that code out of sight can reach, as through a global or a dependency.
import ./memory { Address, Cell, Memory, Part }
import ./program { FieldId, Method, Position, Program, payload }
import ./shapes { Shaped }

// Returns the addresses that the value's pointers lead to, directly or not.
fn reached_from(memory: Memory, value: [Part]) -> List<Address> {
  var reached = List<Address>(), unexplored = copy value
  while unexplored.pop() is some(part) {
    if part.value is :pointer(target) and not reached.has(target) {
      unexplored.append(memory.parts_at(target))
      reached.push(target)
    }
  }

  reached
}

// An address with no fields is a variable that's on the heap, and any pointer to it can write it.
fn can_change(cell: Cell, is_written: fn(FieldId) -> Bool) -> Bool {
  if cell.value is :instance(_) { return false }
  cell.address.fields.is_empty() or cell.address.fields.any(field => is_written(field))
}

fn forget_where(edit memory: Memory, value: [Part], is_written: fn(FieldId) -> Bool) {
  reached = reached_from(memory, value)
  if reached.is_empty() { return }
  memory.cells.retain(cell => {
    not (reached.any(area => area.covers(cell.address)) and can_change(cell, is_written))
  })
}

// Forgets all that such code could change. A field that nothing ever writes stays as it was built.
pub fn forget(program: Program, edit memory: Memory, value: [Part]) {
  forget_where(edit memory, value, field => {
    program.written_fields.has(field) or program.exported_fields.has(field)
  })
}

// A value that was given to other code, and what was known at that moment.
pub data Handover { position: Position, memory: Memory, value: List<Part> }

pub fn note_handover(edit all: List<Handover>, at: Position?, memory: Memory, value: [Part]) {
  position = at else return
  if memory.has_missing() { all.push(Handover { position, memory, value }) }
}

// A method that such code may call, and what it would start with.
pub data Callback { function: Size, start: Shaped }

fn callbacks_with(memory: Memory, methods: [Method], receiver: [Part]) -> List<Callback> {
  var entry = Memory { ..memory, cells: memory.cells.filter(cell => cell.address.root < 0) }
  entry.write(Address { root: 0 }, receiver)
  start = shapes.shaped(entry, [0], pinned: 0)
  if start.shape.is_empty() { return [] }
  methods.filter(method => method.is_bound).filter_map(method => {
    :function(function) = method.body else return none
    Callback { function, start: copy start }
  })
}

// Returns the methods of the outermost closures, interfaces and structs in the value, each with the
// missing field if it can't be filled in meanwhile. Inside an interface that has no methods to
// follow, such as `any`, only closures and other interfaces count.
pub fn callbacks(program: Program, handover: Handover, written_later: [FieldId]) -> List<Callback> {
  var memory = copy handover.memory
  home = Address { root: memory.allocate().root, fields: [payload] }
  memory.write(home, handover.value)
  forget_where(edit memory, [Part { value: :pointer(home) }], field => {
    program.written_fields.has(field) or written_later.has(field)
  })

  var found = List<Callback>()
  var seen: List<Address> = [home]
  var unexplored: List<(Address, Bool)> = [(home, false)]
  while unexplored.pop() is some((area, starts_opaque)) {
    cells = memory.cells.filter(cell => area.covers(cell.address))
    var handled = List<Address>(), opaque = List<Address>()
    for cell in cells.sorted_by(cell => cell.address.fields.size) {
      if handled.any(outer => outer.covers(cell.address)) { continue }
      is_opaque = starts_opaque or opaque.any(outer => outer.covers(cell.address))
      match cell.value {
        :methods(list) if not program.method_lists[list].any(method => method.has_code()) =>
          opaque.push(cell.address)
        :methods(list) => {
          bound = Address { root: cell.address.root, fields: cell.address.fields + [payload] }
          found.append(callbacks_with(memory, program.method_lists[list], memory.parts_at(bound)))
          handled.push(cell.address)
        }
        :instance(owner) if not is_opaque => {
          receiver = [Part { value: :pointer(cell.address) }]
          found.append(callbacks_with(memory, program.structs[owner].methods, receiver))
          handled.push(cell.address)
        }
        :pointer(target) if not seen.has(target) => {
          seen.push(target)
          unexplored.push((target, is_opaque))
        }
        else => {}
      }
    }
  }

  found
}
