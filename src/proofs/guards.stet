// Shows that places which guards.stet takes to be apart really are, in the search's own memory.
part of guards

// The Go side puts a variable on the heap if its address is taken.
spec fn points_only_to_heap(memory: Memory) -> Bool {
  every cell in memory.cells {
    if cell.value is :pointer(target) { target.root < 0 }
  }
}

// Nor does it name the field that leads to a stand-in, which only the search fills in.
spec fn is_in_source(place: Place) -> Bool { not place.steps.has(:field(stand_in)) }

fn written(take memory: Memory, target: Place, parts: [Part]) -> Memory {
  if memory.locate(target) is some(address) { memory.write(address, parts) }
  memory
}

pub proof fn a_write_keeps_what_is_apart(
  memory: Memory,
  target: Place,
  parts: [Part],
  place: Place,
) {
  require points_only_to_heap(memory), is_in_source(target), are_apart(place, target)
  claim written(memory, target, parts).value_of(place) == memory.value_of(place)

  if memory.reached_by(target.variable, target.steps) is some(changed) {
    leads_the_same_way(
      memory,
      written(memory, target, parts),
      target,
      changed,
      place.variable,
      place.steps,
    )
  }
}

proof fn where_it_leads(memory: Memory, variable: Variable, steps: [Step]) {
  require points_only_to_heap(memory)
  claim if memory.reached_by(variable, steps) is some(spot) {
    if steps.has(:deref) {
      spot.root < 0
    } else {
      spot.root == variable
        and spot.fields.size == steps.size
        and every at in 0..steps.size { steps[at] == :field(spot.fields[at]) }
    }
  }

  if not steps.is_empty() { where_it_leads(memory, variable, steps[..steps.size - 1]) }
}

proof fn leads_the_same_way(
  was: Memory,
  now: Memory,
  target: Place,
  changed: Spot,
  variable: Variable,
  steps: [Step],
) {
  require points_only_to_heap(was), was.reached_by(target.variable, target.steps) == changed
  require is_in_source(target)
  require every spot: Spot {
    changed.covers(spot) or now.held_at(spot) == was.held_at(spot)
  }

  require not (steps.has(:deref) and target.steps.has(:deref))
  require not (variable == target.variable and target.steps.is_prefix_of(steps))
  claim now.reached_by(variable, steps) == was.reached_by(variable, steps)
  claim if was.reached_by(variable, steps) is some(spot) { not changed.covers(spot) }

  // At most one of the two is on the heap, and the other is in its own variable.
  where_it_leads(was, variable, steps)
  where_it_leads(was, target.variable, target.steps)
  if not steps.is_empty() {
    leads_the_same_way(was, now, target, changed, variable, steps[..steps.size - 1])
  }
}
