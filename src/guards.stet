// A quick look at one function, for places that were checked or filled in on every path to a point.
part proofs/guards

import ./memory { Address, Memory, Part, Spot }
import ./program { Block, Function, Instruction, Place, Step, Variable, stand_in }

pub type Guarded { places: List<Place> = [] }

pub fn Guarded.has(self, place: Place) -> Bool { @places.has(place) }

fn Guarded.overwrite(edit self, target: Place, is_filled: Bool) {
  @places.retain(
    place => place.variable != target.variable or not place.steps.starts_with(target.steps)
  )
  if is_filled { @places.push(target) }
}

// Any two pointers may lead to the same place, so a copy through one may undo a check on the other.
fn Guarded.doubt_pointers(edit self) { @places.retain(place => not place.is_behind_pointer()) }

// Says whether the instruction may put a missing field in the place, or a way to one.
spec fn may_empty(instruction: Instruction, place: Place) -> Bool {
  match instruction {
    :assign(to, _, _) => not are_apart(place, to)
    :point(to, _) | :allocate(to) | :scale(to, _) | :look_up(to, _) | :build(to, _) =>
      place.variable == to
    :assert(assertion) => place.variable == assertion.to or place.variable == assertion.ok
    :set(_, _) | :assume(_, _) | :start(_) | :need(_, _) | :receive(_, _) => false
    :overwrite(_, _, _) | :hand_over(_, _) | :release(_) | :wake => false
  }
}

spec fn are_apart(place: Place, target: Place) -> Bool {
  not (place.steps.has(:deref) and target.steps.has(:deref))
    and not (place.variable == target.variable and target.steps.is_prefix_of(place.steps))
}

spec fn checks_or_fills(instruction: Instruction, place: Place, before: Guarded) -> Bool {
  match instruction {
    :assign(to, from, _) => place == to and before.has(from)
    :set(to, value) => place == to and value is not :zero
    :assume(tested, test) => place == tested and test is :filled | :equals(_)
    else => false
  }
}

pub fn Guarded.apply(edit self, instruction: Instruction) {
  // A place is only guarded from a check or a filling in, until something may empty it.
  claim every place in @places {
    checks_or_fills(instruction, place, old self)
      or ((old self).has(place) and not may_empty(instruction, place))
  }

  match instruction {
    :assign(to, from, _) => {
      is_filled = @has(from)
      if to.is_behind_pointer() { @doubt_pointers() }
      @overwrite(to, is_filled)
    }
    :set(to, value) => @overwrite(to, is_filled: value is not :zero)
    :point(to, _) | :allocate(to) | :scale(to, _) | :look_up(to, _) | :build(to, _) => {
      @overwrite(Place { variable: to }, is_filled: false)
    }
    :assert(assertion) => for variable in [assertion.to, assertion.ok] {
      @overwrite(Place { variable }, is_filled: false)
    }
    :assume(place, :filled | :equals(_)) => @places.push_unique(place)
    :assume(_, _) | :hand_over(_, _) | :release(_) | :start(_) | :need(_, _) | :receive(_, _) => {}
    :overwrite(_, _, _) | :wake => {}
  }
}

fn after(block: Block, take guarded: Guarded) -> Guarded {
  // A call may change its results, and one that's followed may change all that a pointer leads to.
  claim if block.call is some(call) {
    every place in result.places {
      not call.results.has(place.variable)
        and (call.callee is :unknown or not place.steps.has(:deref))
    }
  }

  for instruction in block.instructions { guarded.apply(instruction) }
  if block.call is some(call) {
    if call.callee is not :unknown { guarded.doubt_pointers() }
    for variable in call.results { guarded.overwrite(Place { variable }, is_filled: false) }
  }

  guarded
}

spec fn is_within(all: [Guarded?], block: Size, arriving: Guarded) -> Bool {
  all.get(block) is some(some(start)) and every place in start.places { arriving.has(place) }
}

// Returns whether that changed anything.
fn pass_on(edit all: List<Guarded?>, leaving: Guarded, blocks: [Size], live: [List<Size>]) -> Bool {
  claim all.size == (old all).size
  claim result
    or (identical(all, old all) and every next in blocks { is_within(all, next, leaving) })
  claim if is_within(old all, 0, Guarded {}) { is_within(all, 0, Guarded {}) }

  var is_changed = false
  for next in blocks {
    places = match all[next] {
      none => leaving.places.filter(place => live[next].has(place.variable))
      some(known) if known.places.all(place => leaving.has(place)) => continue
      some(known) => known.places.filter(place => leaving.has(place))
    }

    all[next] = Guarded { places }
    is_changed = true
  }

  is_changed
}

// Returns what's guarded at the start of each block, or none if nothing leads there.
pub fn at_each_block(function: Function, live: [List<Size>]) -> List<Guarded?> {
  // Nothing is guarded at first, and later only what's guarded on every way in.
  claim result.size == function.blocks.size
  claim result[0] is some(first) and first.places.is_empty()
  claim every at, block in function.blocks {
    if result[at] is some(start) and after(block, start) returns leaving {
      every next in block.next { is_within(result, next, leaving) }
    }
  }

  var all = List.filled<Guarded?>(function.blocks.size, none), is_changing = true
  all[0] = Guarded {}
  while is_changing {
    is_changing = false
    for at, block in function.blocks {
      invariant all.size == function.blocks.size and is_within(all, 0, Guarded {})

      leaving = after(block, all[at] else continue)
      if pass_on(edit all, leaving, block.next, live) { is_changing = true }
    }
  }

  all
}
