// Keeps what's known at each point that a search has got to, and the order in which to visit them.
import ../memory { Cell, Memory }
import ./ways { Way }

// Where a path is. If it's on a way, that's the innermost one that hasn't met the other yet.
pub data Point { run: Size, way: Way? = none, block: Size }

// What's known at the start of a block, on all the paths to that point that have one shape.
pub data State { at: Point, memory: Memory }

// A state goes by its index in `all`, and a shape by its number.
pub type States {
  pub readonly all: List<State> = [],
  shape_numbers: Map<List<Cell>, Size> = Map(),
  indexes: Map<(Point, Size), Size> = Map(),  // by point and shape
}

pub fn States.new() -> States { States {} }

pub fn States.point(self, index: Size) -> Point { @all[index].at }

pub fn States.memory(self, index: Size) -> read Memory { @all[index].memory }

pub fn States.number_shape(edit self, cells: List<Cell>) -> Size {
  @shape_numbers.get_or_insert(cells, @shape_numbers.size)
}

pub fn States.find(self, at: Point, shape: Size) -> Size? { @indexes.get((at, shape)) }

pub fn States.find_by_cells(self, at: Point, cells: List<Cell>) -> Size? {
  @find(at, try @shape_numbers.get(cells))
}

// Returns the new state's index.
pub fn States.add(edit self, at: Point, shape: Size, take memory: Memory) -> Size {
  index = @all.size
  @indexes[(at, shape)] = index
  @all.push(State { at, memory })
  index
}

pub fn States.update(edit self, index: Size, take memory: Memory) { @all[index].memory = memory }

pub fn States.into_list(take self) -> List<State> { take @all }

// The states that have yet to be visited, or have changed since they were.
pub type Agenda {
  pending: Heap<(Int, Size, Int, Size)> = Heap(),
  is_pending: List<Bool> = [],  // by state
}

pub fn Agenda.new() -> Agenda { Agenda {} }

pub fn Agenda.size(self) -> Size { @pending.size }

// The newest run goes first, and its blocks go in order, so that few have to be visited twice.
// Within a block the innermost way goes first, since it may join the one around it.
pub fn Agenda.add(edit self, index: Size, at: Point) {
  while @is_pending.size <= index { @is_pending.push(false) }
  if @is_pending[index] { return }
  @is_pending[index] = true
  @pending.push((-at.run, at.block, -(at.way?.fork else -1), index), (a, b) => a < b)
}

pub fn Agenda.take_next(edit self) -> Size? {
  (_, _, _, index) = try @pending.pop((a, b) => a < b)
  @is_pending[index] = false
  index
}
