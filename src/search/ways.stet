// Keeps track of the two ways out of each trusted comparison, until they meet again.
import ./states { Point, States }

// Each `if a && x < c.n { return }` doubles the ways that haven't met. Past this many at one block,
// they're left out wherever the code around them has got there too.
const max_ways = 48

// One of the two ways out of a trusted comparison, which was made in the state `fork`. The objects
// that there were then keep their numbers, so that the two can be joined.
pub data Way { fork: Size, is_first: Bool, pinned: Size, has_skipped_loop: Bool = false }

// A loop only ends if one of the two ways really leaves it.
fn Way.partners(self) -> List<Way> {
  other = Way { ..self, is_first: not @is_first, has_skipped_loop: false }
  if @has_skipped_loop { [other] } else { [other, Way { ..other, has_skipped_loop: true }] }
}

// Returns the way that its comparison was on.
pub fn Way.outer(self, all: States) -> Way? { all.point(@fork).way }

pub type Ways {
  states_at: Map<Point, List<Size>> = Map(),  // for each point that's on a way
  counts: Map<(Size, Size), Int> = Map(),  // how many those are, by run and block
  furthest: Map<Way, Size> = Map(),  // the last block that a way, or one inside it, has got to
  faults: Set<(Point, Size)> = Set(),  // by point and operation
}

pub fn Ways.new() -> Ways { Ways {} }

// Notes a new state that's on a way.
pub fn Ways.add(edit self, all: States, index: Size) {
  at = all.point(index)
  @states_at.get_or_insert(at, []).push(index)
  @counts.increment((at.run, at.block))
  var inner = at.way
  while inner is some(way) and (@furthest.get(way) else 0) < at.block {
    @furthest[way] = at.block
    inner = way.outer(all)
  }
}

// Returns the states that came to the same block the other way.
pub fn Ways.met_at(self, at: Point, way: Way) -> List<Size> {
  way.partners().flat_map(other => copy (@states_at.get(Point { ..at, way: other }) else []))
}

pub fn Ways.can_meet_later(self, at: Point, way: Way) -> Bool {
  way.partners().any(other => (@furthest.get(other) else 0) > at.block)
}

pub fn Ways.are_too_many(self, at: Point) -> Bool {
  (@counts.get((at.run, at.block)) else 0) > max_ways
}

// Notes that the operation fails, and returns whether that counts. On a way, it only does if it
// fails in the same block on the other. Joining them doesn't always show that, since it can lose
// sight of the field.
pub fn Ways.add_fault(edit self, all: States, point: Point, operation: Size) -> Bool {
  claim result or point.way is not none

  if point.way is none { return true }
  var at = point
  while at.way is some(way) {
    @faults.add((at, operation))
    if not way.partners().any(other => @faults.has((Point { ..at, way: other }, operation))) {
      return false
    }

    at.way = way.outer(all)
  }

  true
}
