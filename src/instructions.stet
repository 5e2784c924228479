// What each instruction does to what's known. `run` has a case for each, and nothing else looks at
// which one it is.
import ./decisions
import ./assertions { Asserted }
import ./calls
import ./decoders
import ./escapes { Handover }
import ./holders { Fate }
import ./memory { Address, Cell, Memory, Part, Value, single }
import ./passes { Pass }
import ./program {
  Assertion, Call, FieldId, Function, Instruction, Place, Position, Program, Scalar, stand_in,
}
import ./shapes
import ./stand_ins
import ./writes { Overwrite, Write, Writes }

type Outcome = continued | ended | fault(operation: Size)

// What a block's instructions did. They go on past an operation that fails, since it may be
// trusted.
pub data Effects {
  handovers: List<Handover> = [],
  faults: List<Size> = [],
  is_ended: Bool = false,
  has_checked: Bool = false,  // the missing field
  // The missing field was copied through a variable whose target isn't known.
  is_copy_lost: Bool = false,
  stores: List<Handover> = [],  // These count as handovers if the holder is out of sight.
  fate: Fate = Fate {},
  overwrites: List<Overwrite> = [],
  // Writing these may have filled the field in, or replaced the value.
  doubted: List<FieldId> = [],
}

fn Effects.note_check(edit self, memory: Memory, checked: Place) {
  if memory.value_of(checked) == :missing { @has_checked = true }
}

fn Effects.note_store(
  edit self,
  edit memory: Memory,
  function: Function,
  to: Place,
  at: Position?,
) {
  address = holders.note_store(edit memory, to, function.parameter_count) else return
  if memory.is_out_of_sight(address) { @fate.is_unseen = true }
  if memory.is_out_of_sight(address) or memory.is_stand_in(address) {
    escapes.note_handover(edit @stores, at, memory, memory.parts_at(address))
  }
}

// Forgets what these writes may have changed, except in the `spared` areas.
fn Effects.doubt(
  edit self,
  program: Program,
  edit memory: Memory,
  take overwrites: List<Overwrite>,
  spared: [Address] = [],
) {
  if overwrites.is_empty() { return }
  @doubted.append(writes.doubt(program, edit memory, overwrites, spared))
  @overwrites.append(overwrites)
}

table known_value(scalar: Scalar) -> Value? {
  :unknown          => none
  :decided          => decisions.any_decision()
  :zero             => :zero
  :nonzero          => :nonzero
  :constant(number) => :one_of([number])
  :methods(list)    => :methods(list)
}

// Returns what's known of something that's empty whenever the value is.
fn derived(value: Value?) -> Value? {
  match try value {
    :missing | :zero => :zero
    :decided(decision) => decision.derived()
    else => none
  }
}

// Returns what's known of something that's empty whenever one of the factors is.
fn product(factors: [Value]) -> Value? {
  if factors.has(:missing) { return :missing }
  if factors.has(:zero) { return :zero }
  factors.filter_map(factor => derived(factor)).first()
}

fn empty_struct(program: Program, owner: Size) -> List<Part> {
  built = program.structs[owner]
  var parts = built.fields.map(field => Part { fields: field.path, value: :zero })
  if built.has_code() { parts.push(Part { value: :instance(owner) }) }
  parts
}

fn let_go(
  program: Program,
  edit memory: Memory,
  edit handovers: List<Handover>,
  value: [Part],
  handed_at: Position?,
) {
  escapes.note_handover(edit handovers, handed_at, memory, value)
  escapes.let_go(program, edit memory, value, :by_unread_code)
}

spec fn is_just_zero(parts: [Part]) -> Bool { parts is [Part { fields: [], value: :zero }] }

fn store(edit memory: Memory, address: Address, parts: [Part]) {
  // What's missing afterward was put there, or was missing before and hasn't been filled in.
  claim every cell in memory.cells {
    if cell.value is :missing and address.covers(cell.address) {
      parts.any(part => part.value is :missing)
        or (is_just_zero(parts) and (old memory).cells.has(cell))
    }
  }

  // An empty value fills nothing in, and nothing else is touched.
  claim if is_just_zero(parts) and (old memory).value_at(address) == :missing {
    memory.value_at(address) == :missing
  }

  claim every cell: Cell {
    if not address.covers(cell.address) { memory.cells.has(cell) == (old memory).cells.has(cell) }
  }

  // Emptying a field that's already missing doesn't take the blame off its site.
  if parts == single(:zero) and memory.value_at(address) == :missing { return }
  memory.write(address, parts)
}

fn loses_copy(memory: Memory, to: Place, from: Place) -> Bool {
  to.steps.count(step => step is :deref) == 1
    and memory.read(from).any(part => part.value is :missing)
    and (memory.locate(to).map(address => memory.is_stand_in(address)) else true)
}

fn assign(
  program: Program,
  function: Function,
  edit memory: Memory,
  edit effects: Effects,
  to: Place,
  from: Place,
  handed_at: Position?,
) {
  if loses_copy(memory, to, from) { effects.is_copy_lost = true }

  // A nil parameter fills nothing in, though it may come with a stand-in.
  if memory.value_of(from) == :zero and memory.value_of(to) == :missing { return }
  match memory.locate(to) {
    some(address) => store(edit memory, address, memory.read(from))
    none => let_go(program, edit memory, edit effects.handovers, memory.read(from), handed_at)
  }

  effects.note_store(edit memory, function, to, handed_at)
}

fn overwrites_of(
  memory: Memory,
  place: Place?,
  fields: [FieldId],
  value: Place?,
) -> List<Overwrite> {
  target = if place is some(known) { memory.locate(known) } else { none }
  is_empty = value is some(source) and (memory.value_of(source)?.is_empty() else false)
  fields.map(field => Overwrite { target, write: Write { field, is_empty } })
}

// Putting the value that's being followed in one more place isn't taken to replace it in another.
fn spared_by(memory: Memory, value: Place?) -> List<Address> {
  address = memory.locate(value else return []) else return []
  if not escapes.reaches_missing(memory, address) { return [] }
  shapes.ways_to_missing(memory).map(cell => cell.address)
}

// The value goes out of sight, where any closure or interface in it may be run.
fn send_away(
  program: Program,
  pass: Pass,
  edit memory: Memory,
  edit effects: Effects,
  place: Place,
  handed_at: Position?,
) {
  overwrites = pass.writes()?.of_release(program, memory, place) else []
  let_go(program, edit memory, edit effects.handovers, memory.read(place), handed_at)
  effects.doubt(program, edit memory, overwrites)
}

// Nobody is handed a holder that's released, as into a global that's assigned to. So only the
// checked code is taken to get at it, and that code's writes are seen.
fn release_holder(edit memory: Memory, edit effects: Effects, place: Place) {
  escapes.expose(edit memory, memory.read(place), :by_unread_code)
  effects.fate.is_unseen = true
}

fn start(program: Program, pass: Pass, edit memory: Memory, edit effects: Effects, call: Call) {
  started = calls.resolved(program, memory, call).call
  var overwrites = pass.writes()?.of_unseen(program, memory, started) else []
  overwrites.append(decoders.overwrites(program, memory, started))
  calls.skip(program, edit memory, started)
  effects.doubt(program, edit memory, overwrites)
}

fn assert(program: Program, edit memory: Memory, assertion: Assertion) {
  value = memory.value_of(assertion.from)
  asked = program.asserted_types[assertion.asked]
  known = assertions.asserted(program, memory, assertion.from, asked)

  // What comes out of a parameter's interface has the same stand-in.
  link = memory.read(assertion.from).filter(part => part.fields == [stand_in])
  if known is none and link.is_empty() {
    escapes.let_go(program, edit memory, memory.read(assertion.from), :by_unread_code)
  }

  outcome = known else Asserted { result: single(derived(value)) + link, ok: derived(value) }
  memory.write(Address { root: assertion.to }, outcome.result)

  // Asserting an empty interface isn't one of the faults, so the path goes on to one that is.
  is_let_off = not assertion.is_ok_asked and value is some(:missing | :zero | :decided(_))
  memory.write(Address { root: assertion.ok }, single(if is_let_off { none } else { outcome.ok }))
}

spec fn lacks_nothing(memory: Memory, address: Address) -> Bool {
  every cell in memory.cells {
    if address.covers(cell.address) { cell.value is not :missing }
  }
}

spec fn is_still_missing(before: Memory, to: Place, from: Place) -> Bool {
  before.value_of(to) == :missing and before.value_of(from) == :zero
}

fn run(
  program: Program,
  pass: Pass,
  function: Function,
  instruction: Instruction,
  edit memory: Memory,
  edit effects: Effects,
) -> Outcome {
  // Only an operation that needs a value can fail, and it does just when that's the missing field.
  claim if instruction is :need(place, operation) and (old memory).value_of(place) == :missing {
    result == :fault(operation)
  } else {
    result is not :fault(_)
  }

  // A path is only given up at a branch that it can't take.
  claim if result is :ended { instruction is :assume(_, _) }

  // Assigning anything but an empty value fills in the place, and all of its fields.
  claim if instruction is :set(to, scalar)
      and scalar is not :zero
      and (old memory).locate(to) is some(address) {
    lacks_nothing(memory, address)
  }

  claim if instruction is :assign(to, from, _) and (old memory).locate(to) is some(address) {
    parts = (old memory).read(from)
    is_just_zero(parts)
      or is_still_missing(old memory, to, from)
      or parts.any(part => part.value is :missing)
      or lacks_nothing(memory, address)
  }

  // Assigning an empty value to the missing field doesn't.
  claim if instruction is :assign(to, from, _) and is_still_missing(old memory, to, from) {
    memory.value_of(to) == :missing
  }

  // An assignment changes nothing elsewhere.
  claim if instruction is :set(to, _) | :assign(to, _, _)
      and (old memory).locate(to) is some(address) {
    every cell: Cell {
      address.covers(cell.address) or memory.cells.has(cell) == (old memory).cells.has(cell)
    }
  }

  // A copy of the missing field is missing too.
  claim if instruction is :assign(to, from, _)
      and (old memory).locate(to) is some(address)
      and (old memory).read(from).any(part => part.value is :missing) {
    not lacks_nothing(memory, address)
  }

  match instruction {
    :assign(to, from, handed_at) =>
      assign(program, function, edit memory, edit effects, to, from, handed_at)
    :set(to, scalar) => if memory.locate(to) is some(address) {
      store(edit memory, address, single(known_value(scalar)))
    }
    :point(to, at) => {
      memory.set(to, if memory.locate(at) is some(address) { :pointer(address) } else { :nonzero })
    }
    :allocate(to) => {
      object = memory.allocate()
      memory.set(to, :pointer(object))
    }
    :scale(to, factors) => {
      values = factors.filter_map(factor => memory.value_of(factor))
      memory.write(Address { root: to }, single(product(values)))
    }
    :look_up(to, from) => {
      effects.note_check(memory, from)
      memory.write(Address { root: to }, single(derived(memory.value_of(from))))
    }
    :build(to, owner) => memory.write(Address { root: to }, empty_struct(program, owner))
    :overwrite(place, fields, value) => {
      overwrites = overwrites_of(memory, place, fields, value)
      effects.doubt(program, edit memory, overwrites, spared_by(memory, value))
    }
    :receive(place, owner) => stand_ins.receive(program, edit memory, place, owner)
    :hand_over(place, at) => send_away(program, pass, edit memory, edit effects, place, at)
    :release(place) => if holders.has_holder(memory, memory.read(place)) {
      release_holder(edit memory, edit effects, place)
    } else {
      send_away(program, pass, edit memory, edit effects, place, handed_at: none)
    }
    :start(call) => start(program, pass, edit memory, edit effects, call)
    :wake => effects.doubt(program, edit memory, pass.writes()?.of_waking(program, memory) else [])
    :need(place, operation) => if memory.value_of(place) == :missing { return :fault(operation) }
    :assume(place, test) => {
      effects.note_check(memory, place)
      if not memory.assume(place, test) { return :ended }
    }
    :assert(assertion) => {
      effects.note_check(memory, assertion.from)
      assert(program, edit memory, assertion)
    }
  }

  :continued
}

pub fn run_all(
  program: Program,
  pass: Pass,
  function: Function,
  instructions: [Instruction],
  edit memory: Memory,
) -> Effects {
  var effects = Effects {}
  for instruction in instructions {
    is_replaced = holders.is_replaced_by(edit memory, (edit known) => {
      match run(program, pass, function, instruction, edit known, edit effects) {
        :continued => {}
        :ended => effects.is_ended = true
        :fault(operation) => effects.faults.push(operation)
      }
    })

    if is_replaced { effects.fate.is_replaced = true }
    if effects.is_ended { break }
  }

  effects
}
