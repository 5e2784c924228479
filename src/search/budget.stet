// Limits a search's work, and remembers if that has left a path out.

// A loop or a recursion that links the value into a list or a tree makes new shapes forever. So a
// search takes only this many at the start of any one block, and says if it had to leave some out.
const max_shapes = 48

// The cells and marks in all of a search's states are limited too. This many take a few seconds,
// and about 500 MB.
pub const max_cells = 5_000_000

// A budget that's shrunk again and again still has room for this many.
const min_cells = 50_000

// The start of a block. The paths that a comparison decides about have shapes of their own there.
pub data Gate { function: Size, block: Size, is_trusted: Bool }

pub type Budget {
  pub readonly room: Int,  // for cells and marks
  pub readonly is_cut_short: Bool = false,
  cell_count: Int = 0,
  shapes_at: Map<Gate, List<Size>> = Map(),
}
  claim every method { @is_cut_short or not old @is_cut_short }

pub fn Budget.new(room: Int) -> Budget { Budget { room } }

// Returns whether there's room for one more state with this shape.
pub fn Budget.admit(edit self, gate: Gate, shape: Size) -> Bool {
  edit known = @shapes_at.get_or_insert(gate, [])
  if known.size < max_shapes { known.push_unique(shape) }

  // A search that's already incomplete isn't worth as much effort.
  known.has(shape) and @cell_count < if @is_cut_short { min(@room, max_cells / 10) } else { @room }
}

pub fn Budget.spend(edit self, cell_count: Int) { @cell_count += cell_count }

pub fn Budget.cut_short(edit self) { @is_cut_short = true }

pub fn Budget.shrink(edit self) { @room = max(@room / 4, min_cells) }
