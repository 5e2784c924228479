// Notices when a search may have lost track of the missing field, so that a careful one has to
// follow.
import ../calls
import ../memory { Memory }
import ../program { Call }
import ../shapes

pub type Tracking { has_merged_methods: Bool = false, pub readonly is_lost: Bool = false }

pub fn Tracking.new() -> Tracking { Tracking {} }

// Returns what's known on both sets of paths, which may no longer say which closure a place holds.
pub fn Tracking.merge(edit self, a: Memory, b: Memory) -> Memory {
  if shapes.differ_in_methods(a, b) { @has_merged_methods = true }
  shapes.merged(a, b)
}

// The call isn't followed, which may be because of such a merge.
pub fn Tracking.note_unfollowed(edit self, memory: Memory, call: Call) {
  if @has_merged_methods and calls.is_target_lost(memory, call) { @is_lost = true }
}

pub fn Tracking.note_lost_copy(edit self) { @is_lost = true }
