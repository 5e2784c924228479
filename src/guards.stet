// A quick look at one function, for places that were checked or filled in on every path to a point.
import ./program { Block, Function, Instruction, Place }

pub type Guarded { places: List<Place> = [] }

pub fn Guarded.has(self, place: Place) -> Bool { @places.has(place) }

fn Guarded.overwrite(edit self, target: Place, is_filled: Bool) {
  @places.retain(
    place => place.variable != target.variable or not place.steps.starts_with(target.steps)
  )
  if is_filled { @places.push(target) }
}

// Any two pointers may lead to the same place, so a copy through one may undo a check on the other.
fn Guarded.doubt_pointers(edit self) { @places.retain(place => not place.is_behind_pointer()) }

pub fn Guarded.apply(edit self, instruction: Instruction) {
  match instruction {
    :assign(to, from, _) => {
      is_filled = @has(from)
      if to.is_behind_pointer() { @doubt_pointers() }
      @overwrite(to, is_filled)
    }
    :set(to, value) => @overwrite(to, is_filled: value is not :zero)
    :point(to, _) | :allocate(to) | :scale(to, _) | :look_up(to, _) | :build(to, _) => {
      @overwrite(Place { variable: to }, is_filled: false)
    }
    :assert(assertion) => for variable in [assertion.to, assertion.ok] {
      @overwrite(Place { variable }, is_filled: false)
    }
    :assume(place, :filled | :equals(_)) => @places.push_unique(place)
    :assume(_, _) | :release(_, _) | :start(_) | :need(_, _) => {}
  }
}

fn after(block: Block, take guarded: Guarded) -> Guarded {
  for instruction in block.instructions { guarded.apply(instruction) }
  if block.call is some(call) {
    if call.callee is not :unknown { guarded.doubt_pointers() }
    for variable in call.results { guarded.overwrite(Place { variable }, is_filled: false) }
  }

  guarded
}

// Returns what's guarded at the start of each block, or none if nothing leads there.
pub fn at_each_block(function: Function, live: [List<Size>]) -> List<Guarded?> {
  var all = List.filled<Guarded?>(function.blocks.size, none), is_changing = true
  all[0] = Guarded {}
  while is_changing {
    is_changing = false
    for at, block in function.blocks {
      leaving = after(block, all[at] else continue)
      for next in block.next {
        places = leaving.places.filter(place => {
          live[next].has(place.variable) and (all[next]?.has(place) else true)
        })

        if all[next]?.places.size == places.size { continue }
        all[next] = Guarded { places }
        is_changing = true
      }
    }
  }

  all
}
