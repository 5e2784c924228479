// Decides which paths are followed together. A memory's shape is where the missing field is, and
// every way to reach it. Paths with the same shape are merged, and keep the facts that they share.
// Paths with different shapes are kept apart, so the field is never lost in a merge.
import ./decisions
import ./memory { Address, Cell, Marked, Memory, Value }
import ./program { Variable }

pub data Shaped {
  memory: Memory,
  shape: List<Cell>,
  origins: List<Int>,  // The root that each object had before it was renumbered.
}

// Returns the missing field, and every pointer, closure and interface, wherever it leads. A
// stand-in that doesn't lead to the field is left out, since any function that needs one makes it.
pub fn Shaped.full_shape(self) -> List<Cell> {
  @memory.cells.filter(cell => {
    is_idle = cell.is_link() or (cell.value is :instance(_) and @memory.is_stand_in(cell.address))
    cell.value is :missing | :pointer(_) | :methods(_) | :instance(_)
      and (not is_idle or @shape.has(cell))
  })
}

// Returns the area that a cell is a way to.
fn area_of(cell: Cell) -> read Address? {
  match cell.value {
    :pointer(target) => target
    :methods(_) | :instance(_) => cell.address
    :missing | :zero | :nonzero | :one_of(_) | :decided(_) => none
  }
}

// Returns, for each cell, whether it's the missing field or a way to it.
fn leads_to_missing(cells: [Cell]) -> List<Bool> {
  var leads = cells.map(cell => cell.value is :missing), unexplored = List<Size>()
  for at, is_missing in leads {
    if is_missing { unexplored.push(at) }
  }

  if unexplored.is_empty() { return leads }
  var ways = List<(Int, Size)>()
  for at, cell in cells { ways.push(((area_of(cell) else continue).root, at)) }
  while unexplored.pop() is some(next) {
    found = cells[next].address
    for (root, at) in ways {
      if root == found.root
          and not leads[at]
          and area_of(cells[at]) is some(area)
          and area.covers(found) {
        leads[at] = true
        unexplored.push(at)
      }
    }
  }

  leads
}

pub fn ways_to_missing(memory: Memory) -> List<Cell> {
  var cells = List<Cell>()
  for at, leads in leads_to_missing(memory.cells) {
    if leads { cells.push(memory.cells[at]) }
  }

  cells
}

fn new_root(root: Int, origins: [Int]) -> Int {
  if root >= 0 { root } else { -1 - (origins.find(root) else panic("an unreached object")) }
}

fn renumber(edit cell: Cell, origins: [Int]) {
  cell.address.root = new_root(cell.address.root, origins)
  if edit cell.value is :pointer(target) { target.root = new_root(target.root, origins) }
}

fn renumber_marks(edit marks: List<Marked>, origins: [Int]) {
  marks.retain(marked => origins.has(marked.area.root))
  for edit marked in marks { marked.area.root = new_root(marked.area.root, origins) }
}

// Forgets what can't be reached, and numbers the objects in a standard order, so that equal shapes
// compare equal. The first `pinned` objects are a caller's, and stay as they are.
pub fn shaped(take memory: Memory, live: [Variable], pinned: Size) -> Shaped {
  var cells = take memory.cells
  cells.sort_with((a, b) => a.address < b.address)
  leads = leads_to_missing(cells)
  var origins = List.filled_by(pinned, at => -1 - at), reached = List<Size>()
  var is_reached = cells.map(cell => {
    root = cell.address.root
    if root < 0 { root >= -pinned } else { live.has(Size(root)) }
  })

  for at, is_root in is_reached {
    if is_root { reached.push(at) }
  }

  // The objects in the shape are numbered first, so that no other pointer affects their numbers.
  for only_shape in [true, false] {
    var next = 0
    while reached.get(next) is some(from) {
      next += 1
      :pointer(target) = cells[from].value else continue
      if only_shape and not leads[from] { continue }
      origins.push_unique(target.root)
      for at in cells.partition_point(cell => cell.address.root < target.root)..cells.size {
        if cells[at].address.root != target.root { break }
        if not is_reached[at] and target.covers(cells[at].address) {
          is_reached[at] = true
          reached.push(at)
        }
      }
    }
  }

  var kept = List<Cell>(), shape = List<Cell>()
  kept.reserve(reached.size)
  for at in reached {
    var cell = replace(edit cells[at], Cell { address: Address { root: 0 }, value: :zero })
    renumber(edit cell, origins)
    if leads[at] { shape.push(cell) }
    kept.push(cell)
  }

  var marks = take memory.marks
  renumber_marks(edit marks, origins)
  Shaped { memory: Memory { cells: kept, object_count: origins.size, marks }, shape, origins }
}

// Numbers the objects like those that the same pointers lead to in `model`, which has the same
// shape. Otherwise an object that only one of them has would shift the rest, and a merge would lose
// those.
pub fn aligned(take memory: Memory, model: Memory, shape: [Cell], pinned: Size) -> Memory {
  unmatched = 0

  var origins =
    List.filled_by(model.object_count, at => if at < pinned { -1 - at } else { unmatched })
  for cell in shape {
    if cell.value is :pointer(target) { origins[-1 - target.root] = target.root }
  }

  for cell in model.cells {
    :pointer(target) = cell.value else continue
    root = if cell.address.root < 0 { origins[-1 - cell.address.root] } else { cell.address.root }
    if origins[-1 - target.root] != unmatched or (cell.address.root < 0 and root == unmatched) {
      continue
    }

    if memory.value_at(cell.address.moved_to(root)) is some(:pointer(own))
        and not origins.has(own.root) {
      origins[-1 - target.root] = own.root
    }
  }

  for at in 0..memory.object_count { origins.push_unique(-1 - at) }
  for edit cell in memory.cells { renumber(edit cell, origins) }
  renumber_marks(edit memory.marks, origins)
  memory.object_count = origins.size
  memory
}

table constants_in(value: Value) -> List<Size>? {
  :zero            => [0]
  :one_of(numbers) => numbers
  else             => none
}

fn common_value(a: Value, b: Value) -> Value? {
  if a == b { return a }
  if a is :decided(_) or b is :decided(_) { return decisions.of_either_path(a, b) }
  if constants_in(a) is some(first) and constants_in(b) is some(second) {
    var either = (first + second).sorted()
    either.dedup()
    return :one_of(either)
  }

  if a.is_filled() and b.is_filled() { :nonzero } else { none }
}

// Returns what's known on both sets of paths.
pub fn merged(a: Memory, b: Memory) -> Memory {
  // Merging never makes up a missing field.
  claim every cell in result.cells {
    if cell.value is :missing { a.cells.has(cell) and b.value_at(cell.address) == :missing }
  }

  // Nor does it lose one that's missing on both.
  claim every cell in a.cells {
    if cell.value is :missing and b.value_at(cell.address) == :missing { result.cells.has(cell) }
  }

  cells = a.cells.filter_map(cell => {
    Cell { ..cell, value: try common_value(cell.value, try b.value_at(cell.address)) }
  })

  marks = merged_marks(a, b, cells)
  Memory { cells, object_count: a.object_count, marks }
}

// An object may still be reached by a pointer that isn't among the cells that are left.
fn merged_marks(a: Memory, b: Memory, left: [Cell]) -> List<Marked> {
  var marks = copy a.marks
  for marked in b.marks {
    if marked.area.root >= -a.object_count and not marks.has(marked) { marks.push(marked) }
  }

  left_count = left.count(cell => cell.value is :pointer(_))
  for cells in [a.cells[..], b.cells[..]] {
    if cells.count(cell => cell.value is :pointer(_)) == left_count { continue }
    for cell in cells {
      if cell.value is :pointer(area) and area.root >= -a.object_count and not left.has(cell) {
        marks.push_unique(Marked { area, mark: :reached(:by_lost_pointer) })
      }
    }
  }

  marks
}

fn has_other_methods(own: Memory, other: Memory) -> Bool {
  own.cells.any(cell => cell.value is :methods(_) and not other.cells.has(cell))
}

// Says whether merging them forgets which closure, or which type's methods, a place holds.
pub fn differ_in_methods(a: Memory, b: Memory) -> Bool {
  has_other_methods(a, b) or has_other_methods(b, a)
}
