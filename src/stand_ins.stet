// Nothing is known of where a function's parameters lead, so each gets an object that stands in for
// whatever that is. When the function returns, what became of those is passed on to the caller's
// own.
import ./escapes
import ./memory { Address, Cell, Memory, Part, Reach, single }
import ./program { Call, FieldId, Function, Place, Program, payload, stand_in }
import ./shapes

// Returns none if the way there has the same field twice, since a list would have no end of them.
fn add(edit memory: Memory, pointer: Address) -> Address? {
  var way = memory.way_to(pointer) else []
  if pointer.root < 0 and pointer.fields.last() is some(field) {
    if way.has(field) { return none }
    way.push(field)
  }

  object = memory.allocate()
  memory.mark(object, :stands_in(way))
  memory.write(pointer.then([stand_in]), single(:pointer(object)))
  escapes.spread(edit memory, pointer)
  object
}

// Gives a stand-in to a parameter that isn't known, or to such a pointer in another stand-in.
pub fn receive(program: Program, edit memory: Memory, place: Place, owner: Size?) {
  pointer = memory.locate(place) else return
  if pointer.root < 0 and not memory.is_stand_in(pointer) { return }
  if memory.parts_at(pointer) is not [] | [Part { fields: [], value: :nonzero }] { return }
  object = add(edit memory, pointer) else return
  if owner is some(index) and program.structs[index].has_code() {
    memory.write(object, single(:instance(index)))
  }
}

// Forgets what a call may change in the stand-ins, when there's no telling what it writes.
pub fn forget_values(program: Program, edit memory: Memory) {
  areas = memory.areas_reached(reach => reach is :by_caller)
  memory.cells.retain(cell => {
    cell.value is :pointer(_)
      or not areas.any(area => area.covers(cell.address))
      or not escapes.can_change(cell, field => program.written_fields.has(field))
  })
}

// A stand-in, and the pointer to it, whose variable is a parameter.
pub data Link { root: Int, pointer: Place }

// Other code can now reach these fields of what a parameter leads to, or else all of it.
data Leak { pointer: Place, fields: List<FieldId>, reach: Reach }

// What a function knows when it returns. The only stand-ins left are those that hold the missing
// field. Of the others, it's only kept which places aren't nil.
pub data Exit {
  memory: Memory,
  holders: List<Link> = [],
  leaks: List<Leak> = [],
  filled: List<Place> = [],
}

// Takes out the cells that lead from the parameters to their stand-ins. Returns those, nearest
// first.
fn unlink(edit memory: Memory, function: Function, lent: Size) -> List<Link> {
  var links = List<Link>(), starts = Map<Int, Place>(), next = 0
  for parameter in 0..function.parameter_count { starts[parameter] = Place { variable: parameter } }
  while next < starts.size {
    (root, start) = (starts.key_at(next), copy starts.value_at(next))
    next += 1
    for cell in memory.cells.filter(cell => cell.address.root == root and cell.is_link()) {
      :pointer(target) = cell.value else continue
      if target.root >= -lent or starts.has(target.root) or not memory.is_stand_in(target) {
        continue
      }

      pointer = start.within(cell.address.fields[..cell.address.fields.size - 1])
      starts[target.root] = pointer.then([:deref])
      links.push(Link { root: target.root, pointer })
      memory.write(cell.address, [])
    }
  }

  links
}

// The first `lent` objects are the caller's own.
pub fn exit_of(program: Program, function: Function, take memory: Memory, lent: Size) -> Exit {
  if memory.marks.is_empty() { return Exit { memory } }
  holding = shapes.ways_to_missing(memory).map(cell => cell.address.root)
  links = unlink(edit memory, function, lent)
  others = links.filter(link => not holding.has(link.root)).map(link => link.root)
  filled = memory.cells.filter_map(cell => {
    if cell.value is not :pointer(_) | :nonzero or not others.has(cell.address.root) { return none }
    if not cell.address.fields.any(field => program.written_fields.has(field)) or cell.is_link() {
      return none
    }

    link = try links.first_where(link => link.root == cell.address.root)
    link.pointer.then([:deref]).within(cell.address.fields)
  })

  for cell in copy memory.cells {
    :pointer(target) = cell.value else continue
    if others.has(target.root) or others.has(cell.address.root) {
      escapes.let_go(program, edit memory, single(cell.value), :by_lost_pointer)
    }

    if others.has(target.root) {
      memory.write(cell.address, single(if cell.is_link() { none } else { :nonzero }))
    }
  }

  var leaks = List<Leak>()
  for marked in memory.marks {
    link = links.first_where(link => link.root == marked.area.root) else continue
    if marked.mark is :reached(reach) and reach is not :by_caller {
      leaks.push(Leak { pointer: link.pointer, fields: marked.area.fields, reach })
    }
  }

  memory.cells.retain(cell => not others.has(cell.address.root))
  memory.marks.retain(marked => match marked.mark {
    :holds => not others.has(marked.area.root)
    :reached(:by_caller) if lent == 0 => false
    :reached(_) | :stands_in(_) => not links.any(link => link.root == marked.area.root)
  })

  Exit { memory, holders: links.filter(link => holding.has(link.root)), leaks, filled }
}

pub fn as_passed(call: Call, place: Place) -> Place? {
  (try try call.arguments.get(place.variable)).then(place.steps)
}

// Returns the caller's place for a pointer in a parameter. If the function got that by an
// assertion, it's what the caller's interface holds.
pub fn in_caller(caller: Memory, call: Call, pointer: Place) -> Place? {
  passed = try as_passed(call, pointer)
  var found = Place { variable: passed.variable }
  for step in passed.steps + [:deref] {
    if step is :deref and caller.value_of(found) is some(:methods(_)) {
      found.steps.push(:field(payload))
    }

    found.steps.push(step)
  }

  _ = found.steps.pop()
  found
}

// An interface leaks as a whole, since the fields may be another type's, and could nest forever.
pub fn pass_on_leaks(edit caller: Memory, call: Call, exit: Exit) {
  for leak in exit.leaks {
    pointer = in_caller(caller, call, leak.pointer) else continue
    value = if leak.fields.is_empty() or pointer != as_passed(call, leak.pointer) {
      caller.read(pointer)
    } else {
      single(:pointer(caller.locate(pointer.then([:deref]).within(leak.fields)) else continue))
    }

    escapes.expose(edit caller, value, leak.reach)
  }
}

// Returns the caller's own object for a holder, if it knows that, or got the pointer from its
// caller.
pub fn home_of(edit caller: Memory, call: Call, holder: Link) -> Address? {
  pointer = try in_caller(caller, call, holder.pointer)
  if caller.locate(pointer.then([:deref])) is some(known) { return known }
  address = try caller.locate(pointer)
  if caller.is_stand_in(address) { add(edit caller, address) } else { none }
}

// Returns an object for any other holder, which is out of sight.
pub fn unseen_home(edit caller: Memory, call: Call, holder: Link) -> Address {
  var home: Address? = none
  if in_caller(caller, call, holder.pointer) is some(pointer)
      and caller.locate(pointer) is some(address) {
    home = add(edit caller, address)
  }

  object = home else caller.allocate()
  caller.mark(object, :reached(:by_unread_code))
  object
}
