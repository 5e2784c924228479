// What each instruction does to what's known.
import ./decisions
import ./assertions { Asserted }
import ./calls
import ./checks
import ./decoders
import ./escapes { Handover }
import ./holders { Fate }
import ./memory { Address, Cell, Memory, Part, Value, single }
import ./passes { Pass }
import ./program {
  Assertion, FieldId, Function, Instruction, Place, Position, Program, Scalar, stand_in,
}
import ./shapes
import ./stand_ins
import ./writes { Overwrite, Write, Writes }

type Outcome = continued | ended | fault(operation: Size)

table known_value(scalar: Scalar) -> Value? {
  :unknown          => none
  :decided          => decisions.any_decision()
  :zero             => :zero
  :nonzero          => :nonzero
  :constant(number) => :one_of([number])
  :methods(list)    => :methods(list)
}

// Returns what's known of something that's empty whenever the value is.
fn derived(value: Value?) -> Value? {
  match try value {
    :missing | :zero => :zero
    :decided(decision) => decision.derived()
    else => none
  }
}

// Returns what's known of something that's empty whenever one of the factors is.
fn product(factors: [Value]) -> Value? {
  if factors.has(:missing) { return :missing }
  if factors.has(:zero) { return :zero }
  factors.filter_map(factor => derived(factor)).first()
}

fn empty_struct(program: Program, owner: Size) -> List<Part> {
  built = program.structs[owner]
  var parts = built.fields.map(field => Part { fields: field.path, value: :zero })
  if built.has_code() { parts.push(Part { value: :instance(owner) }) }
  parts
}

fn release(
  program: Program,
  edit memory: Memory,
  edit handovers: List<Handover>,
  value: [Part],
  handed_at: Position?,
) {
  escapes.note_handover(edit handovers, handed_at, memory, value)
  escapes.let_go(program, edit memory, value, :by_unread_code)
}

spec fn is_just_zero(parts: [Part]) -> Bool { parts is [Part { fields: [], value: :zero }] }

fn store(edit memory: Memory, address: Address, parts: [Part]) {
  // What's missing afterward was put there, or was missing before and hasn't been filled in.
  claim every cell in memory.cells {
    if cell.value is :missing and address.covers(cell.address) {
      parts.any(part => part.value is :missing)
        or (is_just_zero(parts) and (old memory).cells.has(cell))
    }
  }

  // An empty value fills nothing in, and nothing else is touched.
  claim if is_just_zero(parts) and (old memory).value_at(address) == :missing {
    memory.value_at(address) == :missing
  }

  claim every cell: Cell {
    if not address.covers(cell.address) { memory.cells.has(cell) == (old memory).cells.has(cell) }
  }

  // Emptying a field that's already missing doesn't take the blame off its site.
  if parts == single(:zero) and memory.value_at(address) == :missing { return }
  memory.write(address, parts)
}

fn assert(program: Program, edit memory: Memory, assertion: Assertion) {
  value = memory.value_of(assertion.from)
  asked = program.asserted_types[assertion.asked]
  known = assertions.asserted(program, memory, assertion.from, asked)

  // What comes out of a parameter's interface has the same stand-in.
  link = memory.read(assertion.from).filter(part => part.fields == [stand_in])
  if known is none and link.is_empty() {
    escapes.let_go(program, edit memory, memory.read(assertion.from), :by_unread_code)
  }

  outcome = known else Asserted { result: single(derived(value)) + link, ok: derived(value) }
  memory.write(Address { root: assertion.to }, outcome.result)

  // Asserting an empty interface isn't one of the faults, so the path goes on to one that is.
  is_let_off = not assertion.is_ok_asked and value is some(:missing | :zero | :decided(_))
  memory.write(Address { root: assertion.ok }, single(if is_let_off { none } else { outcome.ok }))
}

spec fn lacks_nothing(memory: Memory, address: Address) -> Bool {
  every cell in memory.cells {
    if address.covers(cell.address) { cell.value is not :missing }
  }
}

fn run(
  program: Program,
  instruction: Instruction,
  edit memory: Memory,
  edit handovers: List<Handover>,
) -> Outcome {
  // Only an operation that needs a value can fail, and it does just when that's the missing field.
  claim if instruction is :need(place, operation) and (old memory).value_of(place) == :missing {
    result == :fault(operation)
  } else {
    result is not :fault(_)
  }

  // A path is only given up at a branch that it can't take.
  claim if result is :ended { instruction is :assume(_, _) }

  // Assigning anything but an empty value fills in the place, and all of its fields.
  claim if instruction is :set(to, scalar)
      and scalar is not :zero
      and (old memory).locate(to) is some(address) {
    lacks_nothing(memory, address)
  }

  claim if instruction is :assign(to, from, _) and (old memory).locate(to) is some(address) {
    parts = (old memory).read(from)
    is_just_zero(parts)
      or parts.any(part => part.value is :missing)
      or lacks_nothing(memory, address)
  }

  // It changes nothing elsewhere.
  claim if instruction is :set(to, _) | :assign(to, _, _)
      and (old memory).locate(to) is some(address) {
    every cell: Cell {
      address.covers(cell.address) or memory.cells.has(cell) == (old memory).cells.has(cell)
    }
  }

  // A copy of the missing field is missing too.
  claim if instruction is :assign(to, from, _)
      and (old memory).locate(to) is some(address)
      and (old memory).read(from).any(part => part.value is :missing) {
    not lacks_nothing(memory, address)
  }

  match instruction {
    :assign(to, from, handed_at) => match memory.locate(to) {
      some(address) => store(edit memory, address, memory.read(from))
      none => release(program, edit memory, edit handovers, memory.read(from), handed_at)
    }
    :set(to, scalar) => if memory.locate(to) is some(address) {
      store(edit memory, address, single(known_value(scalar)))
    }
    :point(to, at) => {
      memory.set(to, if memory.locate(at) is some(address) { :pointer(address) } else { :nonzero })
    }
    :allocate(to) => {
      object = memory.allocate()
      memory.set(to, :pointer(object))
    }
    :scale(to, factors) => {
      values = factors.filter_map(factor => memory.value_of(factor))
      memory.write(Address { root: to }, single(product(values)))
    }
    :look_up(to, from) => memory.write(Address { root: to }, single(derived(memory.value_of(from))))
    :build(to, owner) => memory.write(Address { root: to }, empty_struct(program, owner))
    :overwrite(_, _, _) | :wake => {}  // That's up to overwrites_by.
    :receive(place, owner) => stand_ins.receive(program, edit memory, place, owner)
    :release(place, handed_at) =>
      release(program, edit memory, edit handovers, memory.read(place), handed_at)
    :start(call) => calls.skip(program, edit memory, calls.resolved(program, memory, call).call)
    :need(place, operation) => if memory.value_of(place) == :missing { return :fault(operation) }
    :assume(place, test) => if not memory.assume(place, test) { return :ended }
    :assert(assertion) => assert(program, edit memory, assertion)
  }

  :continued
}

// What a block's instructions did. They go on past an operation that fails, since it may be
// trusted.
pub data Effects {
  handovers: List<Handover> = [],
  faults: List<Size> = [],
  is_ended: Bool = false,
  has_checked: Bool = false,  // the missing field
  // The missing field was copied through a variable whose target isn't known.
  is_copy_lost: Bool = false,
  stores: List<Handover> = [],  // These count as handovers if the holder is out of sight.
  fate: Fate = Fate {},
  overwrites: List<Overwrite> = [],
  // Writing these may have filled the field in, or replaced the value.
  doubted: List<FieldId> = [],
}

fn loses_copy(instruction: Instruction, memory: Memory) -> Bool {
  instruction is :assign(to, from, _)
    and to.steps.count(step => step is :deref) == 1
    and memory.read(from).any(part => part.value is :missing)
    and (memory.locate(to).map(address => memory.is_stand_in(address)) else true)
}

// A nil parameter fills nothing in, though it may come with a stand-in.
fn leaves_missing(instruction: Instruction, memory: Memory) -> Bool {
  instruction is :assign(to, from, _)
    and memory.value_of(from) == :zero
    and memory.value_of(to) == :missing
}

fn Effects.note_store(
  edit self,
  edit memory: Memory,
  function: Function,
  to: Place,
  at: Position?,
) {
  address = holders.note_store(edit memory, to, function.parameter_count) else return
  if memory.is_out_of_sight(address) { @fate.is_unseen = true }
  if memory.is_out_of_sight(address) or memory.is_stand_in(address) {
    escapes.note_handover(edit @stores, at, memory, memory.parts_at(address))
  }
}

fn overwrites_by(
  program: Program,
  pass: Pass,
  instruction: Instruction,
  memory: Memory,
) -> List<Overwrite> {
  if instruction is :start(call) {
    started = calls.resolved(program, memory, call).call
    return (pass.writes()?.of_unseen(program, memory, started) else [])
      + decoders.overwrites(program, memory, started)
  }

  if instruction is :release(place, _) {
    return pass.writes()?.of_release(program, memory, place) else []
  }

  if instruction is :wake { return pass.writes()?.of_waking(program, memory) else [] }
  :overwrite(place, fields, value) = instruction else return []
  target = if place is some(known) { memory.locate(known) } else { none }
  is_empty = value is some(source) and (memory.value_of(source)?.is_empty() else false)
  fields.map(field => Overwrite { target, write: Write { field, is_empty } })
}

// Putting the value that's being followed in one more place isn't taken to replace it in another.
fn spared_by(instruction: Instruction, memory: Memory) -> List<Address> {
  :overwrite(_, _, some(value)) = instruction else return []
  if not escapes.reaches_missing(memory, memory.locate(value) else return []) { return [] }
  shapes.ways_to_missing(memory).map(cell => cell.address)
}

pub fn run_all(
  program: Program,
  pass: Pass,
  function: Function,
  instructions: [Instruction],
  edit memory: Memory,
) -> Effects {
  var effects = Effects {}
  for instruction in instructions {
    if loses_copy(instruction, memory) { effects.is_copy_lost = true }
    if checks.is_check(instruction, memory) { effects.has_checked = true }
    if leaves_missing(instruction, memory) { continue }

    // In a global that's assigned to, only the checked code gets at a holder, and its writes are
    // seen.
    if instruction is :release(place, none) and holders.has_holder(memory, memory.read(place)) {
      escapes.expose(edit memory, memory.read(place), :by_unread_code)
      effects.fate.is_unseen = true
      continue
    }

    was_held = holders.is_held_out_of_sight(memory)
    overwrites = overwrites_by(program, pass, instruction, memory)
    match run(program, instruction, edit memory, edit effects.handovers) {
      :continued => {}
      :ended => return Effects { ..effects, is_ended: true }
      :fault(operation) => effects.faults.push(operation)
    }

    if instruction is :assign(to, _, at) { effects.note_store(edit memory, function, to, at) }
    if not overwrites.is_empty() {
      spared = spared_by(instruction, memory)
      effects.doubted.append(writes.doubt(program, edit memory, overwrites, spared))
      effects.overwrites.append(overwrites)
    }

    if was_held and not holders.is_held_out_of_sight(memory) { effects.fate.is_replaced = true }
  }

  effects
}
