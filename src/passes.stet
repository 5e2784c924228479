// The first pass follows every function with no field missing. Each later search relies on what
// that has learned.
import ./callers { Callers }
import ./memory { Memory }
import ./stand_ins { Exit }
import ./writes { Writes }

pub type Pass = first | later(Usual)

// What each function does when nothing is known about its arguments.
pub data Usual {
  starts: List<List<Memory?>>,  // what's known at each of its blocks, or none if nothing gets there
  exits: List<Exit?>,           // It's none if the function never returns.
  callers: List<Callers>,
  writes: Writes,
}

// Returns none in the first pass, which doesn't know yet what any function may write.
pub fn Pass.writes(self) -> read Writes? {
  match self {
    :first => none
    :later(usual) => usual.writes
  }
}
