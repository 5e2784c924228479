// Follows a value that's stored in a holder: a struct that came in as a receiver or a parameter.
import ./escapes
import ./memory { Address, Memory, Part }
import ./program { Place }

// Notes that the place was assigned to. Returns its address if it now holds the missing field.
pub fn note_store(edit memory: Memory, to: Place, parameter_count: Size) -> Address? {
  address = try memory.locate(to)
  escapes.spread(edit memory, address)
  is_in_parameter = to.variable < parameter_count and to.steps is [:deref, ..]
  if not is_in_parameter and not memory.is_stand_in(address) { return none }
  if not escapes.reaches_missing(memory, address) { return none }
  memory.mark(address, :holds)
  address
}

// Returns the places where the value is still held.
pub fn holding(memory: Memory) -> List<Address> {
  memory.marks.filter_map(marked => {
    if marked.mark is not :holds or not escapes.reaches_missing(memory, marked.area) { return none }
    marked.area
  })
}

pub fn is_held_out_of_sight(memory: Memory) -> Bool {
  memory.marks.any(marked => {
    marked.mark is :holds
      and memory.is_out_of_sight(marked.area)
      and escapes.reaches_missing(memory, marked.area)
  })
}

// Makes the change. Returns whether the value was held out of sight before it, and no longer is.
pub fn is_replaced_by(edit memory: Memory, change: fn(edit Memory)) -> Bool {
  was_held = is_held_out_of_sight(memory)
  change(edit memory)
  was_held and not is_held_out_of_sight(memory)
}

pub fn has_holder(memory: Memory, value: [Part]) -> Bool {
  holding(memory).any(place => escapes.reached_from(memory, value).any(area => area.covers(place)))
}

// What a search has seen become of the value's holders, on any path.
pub data Fate {
  // The value was stored in one that's out of sight, or whose methods no handover will try.
  is_unseen: Bool = false,
  // While it was held out of sight, it was replaced, or such code ran.
  is_replaced: Bool = false,
  is_within_reach: Bool = false,
}

pub fn Fate.add(edit self, other: Fate) {
  @is_unseen = @is_unseen or other.is_unseen
  @is_replaced = @is_replaced or other.is_replaced
  @is_within_reach = @is_within_reach or other.is_within_reach
}
