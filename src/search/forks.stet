// How a search goes on from a block: both ways from a trusted comparison, until those meet again.
part of search

// Joins the state with those that came to its block the other way. Returns what of it may still be
// of use: a copy of the field that only this way has made, as in `x = c.n`, isn't.
fn Search.meet(edit self, code: Code, index: Size, way: Way, others: [Size]) -> Memory {
  var own = copy @states.memory(index)
  for other in others {
    joined = comparisons.joined(code.program, own, @states.memory(other))
    @arrive(code, Point { ..@states.point(index), way: way.outer(@states) }, joined)
  }

  related = others + [way.fork]
  own.cells.retain(cell => {
    cell.value is not :missing
      or others.is_empty()
      or related.any(state => @states.memory(state).cells.has(cell))
  })

  own
}

// Returns whether the code around the comparison stands for the state, so that it needn't go on.
fn Search.rejoin(edit self, code: Code, index: Size, way: Way) -> Bool {
  at = @states.point(index)
  outer = Point { ..at, way: way.outer(@states) }
  others = @ways.met_at(at, way)
  own = @shaped_at(code, outer, @meet(code, index, way, others))
  known = @states.memory(@states.find_by_cells(outer, own.shape) else return false)

  // It goes on by itself as long as it can still meet the other way further on.
  if not others.is_empty() and not @ways.can_meet_later(at, way) { return true }
  if not @ways.are_too_many(at) { return false }
  if shapes.merged(known, own.memory).cells != known.cells { @budget.cut_short() }
  true
}

// A way doesn't go round a loop that its comparison is in. It's taken to leave the loop in the end.
pub fn Search.go_on(edit self, code: Code, at: Point, block: Block, memory: Memory) {
  for next in block.next {
    if at.way is some(way) and next <= @states.point(way.fork).block {
      skipping = Way { ..way, has_skipped_loop: true }
      @arrive(code, Point { ..at, way: skipping, block: block.after_loop else continue }, memory)
    } else {
      @arrive(code, Point { ..at, block: next }, memory)
    }
  }
}

// Starts a way for each next block. Returns whether those are all that can come of the condition.
fn Search.fork(edit self, code: Code, index: Size, block: Block, memory: Memory) -> Bool {
  condition = block.condition else return false
  decider = comparisons.decider(memory, condition)
  if decider is :other_code { return false }
  at = @states.point(index)
  if decider is :empty_limit {
    @arrive(code, Point { ..at, block: block.next[1] }, memory)
    return true
  }

  opened = comparisons.opened(memory, condition)
  if @runs.get(at.run).mode is :recursive {
    @go_on(code, at, block, opened)
    return true
  }

  for side, next in block.next {
    way = Way { fork: index, is_first: side == 0, pinned: memory.object_count }
    @arrive(code, Point { run: at.run, way, block: next }, opened)
  }

  decider is :comparison
}
