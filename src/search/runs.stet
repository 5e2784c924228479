// A run is one function, followed from one starting state. Every call that starts it that way
// shares the run, which is why recursion ends.
import ../checks { KnownAnswer }
import ../memory { Cell, Memory }
import ../shapes
import ./tracking { Tracking }

// After this many runs of one function with one shape, the next ones keep only the facts that they
// have in common. Otherwise each branch in a chain of helpers could double the number of runs.
// A run that's given other answers is still kept apart.
const exact_runs = 8

// Any flag may be a check's answer, and a large program passes flags everywhere. After this many
// runs that were given one, a search judges a helper without its answers.
const max_answered_runs = 500

// How a run was called. If a comparison decides whether it is, no fault ends a path. If that call
// is also recursive, comparisons simply go both ways, or else each would wait on the next forever.
pub type Mode = plain | trusted | recursive

// `callers` and `exits` are indexes of states.
pub data Run {
  function: Size,
  entry: Memory,
  is_called: Bool,  // Otherwise it starts partway through the function.
  mode: Mode = :plain,
  answers: List<KnownAnswer> = [],
  first_caller: Size? = none,  // a run
  callers: Set<Size> = Set(),
  exits: List<Size> = [],
}

// A run goes by its index in `all`.
pub type Runs {
  pub readonly all: List<Run> = [],
  alike: Map<(Size, Mode, List<Cell>), List<Size>> = Map(),  // by function, mode and shape
  answered_count: Int = 0,
}

pub fn Runs.new() -> Runs { Runs {} }

pub fn Runs.get(self, run: Size) -> read Run { @all[run] }

pub fn Runs.has_room_for_answers(self) -> Bool { @answered_count < max_answered_runs }

// Returns the mode for a call that a comparison decides about.
pub fn Runs.trusted_mode(self, caller: Size, function: Size) -> Mode {
  if @all[caller].mode is :recursive { return :recursive }
  var run = caller
  while @all[run].function != function { run = @all[run].first_caller else return :trusted }
  :recursive
}

// What a call asks for. The shape is that of what it starts with.
pub data Request { function: Size, mode: Mode, shape: List<Cell>, caller: Size? }

// Returns the run that serves the call, and whether it's new.
pub fn Runs.find_or_add(
  edit self,
  edit merges: Tracking,
  request: Request,
  start: Memory,
  answers: [KnownAnswer],
) -> (Size, Bool) {
  (function, mode) = (request.function, request.mode)
  edit alike = @alike.get_or_insert((function, mode, request.shape), [])
  entry = if alike.size >= exact_runs
      and alike.last_where(run => @all[run].answers == answers) is some(earlier) {
    merges.merge(start, shapes.aligned(@all[earlier].entry, start, request.shape, pinned: 0))
  } else {
    start
  }

  if alike.first_where(run => @all[run].entry.is_like(entry)) is some(run) { return (run, false) }
  run = @all.size
  alike.push(run)
  if not answers.is_empty() { @answered_count += 1 }
  @all.push(Run { function, entry, is_called: true, mode, answers, first_caller: request.caller })
  (run, true)
}

pub fn Runs.add_partway(edit self, function: Size) -> Size {
  @all.push(Run { function, entry: Memory {}, is_called: false })
  @all.size - 1
}

pub fn Runs.add_caller(edit self, run: Size, state: Size) { @all[run].callers.add(state) }

pub fn Runs.add_exit(edit self, run: Size, state: Size) { @all[run].exits.push(state) }
