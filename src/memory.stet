// What's known about a Go function's variables, and what they point to, on a set of paths.
import ./decisions { Decision }
import ./program { FieldId, Place, Step, Test, Variable, may_equal, stand_in }

// A variable, or an object on the heap, and then fields within it. Objects count down from -1.
pub data Address { root: Int, fields: List<FieldId> = [] }

Address is Ordered

pub fn Address.covers(self, other: Address) -> Bool {
  @root == other.root and other.fields.starts_with(@fields)
}

pub fn Address.moved_to(self, root: Int) -> Address { Address { root, fields: @fields } }

pub fn Address.then(self, fields: [FieldId]) -> Address {
  Address { root: @root, fields: @fields + fields }
}

pub type Value =
  | missing  // the empty field that's being followed, or a copy of it
  | zero     // any other empty value
  | nonzero
  | one_of(List<Size>)  // constants, in order, where 0 stands for the empty value
  | pointer(Address)
  | methods(Size)           // a closure or an interface
  | instance(Size)          // This marks the start of a struct that has methods.
  | decided(Box<Decision>)  // It depends on a trusted comparison.

pub fn Value.is_empty(self) -> Bool { self is :missing | :zero }

pub fn Value.is_filled(self) -> Bool {
  match self {
    :one_of(numbers) => not numbers.has(0)
    :decided(decision) => not decision.possible.has(0)
    else => not @is_empty()
  }
}

pub data Cell { address: Address, value: Value }

// Says whether it's the one that leads from a pointer to its stand-in.
pub fn Cell.is_link(self) -> Bool { @address.fields.last() == stand_in }

// How code may get to an object, other than by the pointers that are known.
pub type Reach = by_caller | by_lost_pointer | by_unread_code

pub type Mark =
  | stands_in(way: List<FieldId>)  // for what these pointer fields lead to, from a parameter
  | reached(Reach)
  | holds  // The value was stored here, in a receiver or a parameter.

pub fn Mark.reach(self) -> Reach? {
  match self {
    :stands_in(_) => :by_caller
    :reached(reach) => reach
    :holds => none
  }
}

// A cell is true on all the paths that have been merged, but a mark need only be true on one.
pub data Marked { area: Address, mark: Mark }

// A value on its way somewhere. A struct has a part for each field that's known.
pub data Part { fields: List<FieldId> = [], value: Value }

pub fn single(take value: Value?) -> List<Part> { [Part { value: value else return [] }] }

// Nothing is known about an address that has no cell.
pub data Memory { cells: List<Cell> = [], object_count: Size = 0, marks: List<Marked> = [] }

pub fn Memory.mark(edit self, area: Address, take mark: Mark) {
  @marks.push_unique(Marked { area, mark })
}

// The order of the marks doesn't matter.
pub fn Memory.is_like(self, other: Memory) -> Bool {
  (@object_count, @marks.size) == (other.object_count, other.marks.size)
    and @cells == other.cells
    and @marks.all(marked => other.marks.has(marked))
}

pub fn Memory.way_to(self, address: Address) -> List<FieldId>? {
  for marked in @marks {
    if marked.mark is :stands_in(way) and marked.area.root == address.root { return way }
  }

  none
}

pub fn Memory.is_stand_in(self, address: Address) -> Bool { @way_to(address) is not none }

pub fn Memory.areas_reached(self, is_wanted: fn(Reach) -> Bool) -> List<Address> {
  @marks.filter_map(marked => if is_wanted(try marked.mark.reach()) { marked.area } else { none })
}

pub fn Memory.is_exposed(self, address: Address) -> Bool {
  @marks.any(marked => marked.mark is not :holds and marked.area.covers(address))
}

pub fn Memory.is_out_of_sight(self, address: Address) -> Bool {
  @marks.any(marked => marked.mark is :reached(:by_unread_code) and marked.area.covers(address))
}

pub fn Memory.has_missing(self) -> Bool { @cells.any(cell => cell.value is :missing) }

pub fn Memory.value_at(self, address: Address) -> Value? {
  claim result == @held_at(address.spot())

  (try @cells.first_where(cell => cell.address == address)).value
}

// An address for proofs, whose lists have no limit.
pub spec data Spot { root: Int, fields: List<FieldId> }

pub spec fn Spot.covers(self, other: Spot) -> Bool {
  @root == other.root and @fields.is_prefix_of(other.fields)
}

pub spec fn Address.spot(self) -> Spot { Spot { root: @root, fields: @fields } }

pub spec fn Memory.held_at(self, spot: Spot) -> Value? {
  (try @cells.first_where(cell => cell.address.spot() == spot)).value
}

pub spec fn Memory.reached_by(self, variable: Variable, steps: [Step]) -> Spot? {
  last = steps.last() else return Spot { root: variable, fields: [] }
  before = try @reached_by(variable, steps[..steps.size - 1])
  match last {
    :field(field) => Spot { root: before.root, fields: before.fields + [field] }
    :deref => {
      link = Spot { root: before.root, fields: before.fields + [stand_in] }
      if @held_at(before) is some(:pointer(target)) { return target.spot() }
      if @held_at(link) is some(:pointer(target)) { target.spot() } else { none }
    }
  }
}

proof fn stays_unknown(memory: Memory, variable: Variable, steps: [Step], count: Int) {
  require 0 <= count <= steps.size
  claim if memory.reached_by(variable, steps[..count]) is none {
    memory.reached_by(variable, steps) is none
  }

  decreases steps.size

  if count < steps.size {
    stays_unknown(memory, variable, steps[..steps.size - 1], count)
  }
}

// Returns none if the way leads through a pointer that isn't known.
pub fn Memory.locate(self, place: Place) -> Address? {
  claim result?.spot() == @reached_by(place.variable, place.steps)

  var address = Address { root: place.variable }
  for at, step in place.steps {
    invariant @reached_by(place.variable, place.steps[..at]) == address.spot()

    proof stays_unknown(self, place.variable, place.steps, at + 1)
    match step {
      :field(field) => address.fields.push(field)
      :deref => if @value_at(address) is some(:pointer(target)) {
        address = target
      } else {
        address.fields.push(stand_in)
        :pointer(target) = try @value_at(address) else return none
        address = target
      }
    }
  }

  address
}

pub fn Memory.value_of(self, place: Place) -> Value? { @value_at(try @locate(place)) }

pub fn Memory.parts_at(self, address: Address) -> List<Part> {
  @cells.filter_map(cell => {
    if not address.covers(cell.address) { return none }
    Part { fields: copy cell.address.fields[address.fields.size..], value: cell.value }
  })
}

pub fn Memory.read(self, place: Place) -> List<Part> { @parts_at(@locate(place) else return []) }

pub fn Memory.write(edit self, address: Address, parts: [Part]) {
  // What has been filled in is no longer missing.
  claim if parts.all(part => part.value is not :missing) {
    every cell in @cells {
      if address.covers(cell.address) { cell.value is not :missing }
    }
  }

  // Filling in one thing never hides that another is missing.
  claim every cell in old @cells {
    if not address.covers(cell.address) { @cells.has(cell) }
  }

  claim every spot: Spot {
    if not address.spot().covers(spot) { @held_at(spot) == (old self).held_at(spot) }
  }

  // Each part gets there.
  claim every part in parts {
    any cell in @cells {
      cell.address.root == address.root
        and cell.address.fields == address.fields + part.fields
        and cell.value == part.value
    }
  }

  @cells.retain(cell => not address.covers(cell.address))
  for part in parts {
    @cells.push(Cell {
      address: Address { root: address.root, fields: address.fields + part.fields },
      value: part.value,
    })
  }
}

pub fn Memory.set(edit self, variable: Variable, take value: Value) {
  @write(Address { root: variable }, [Part { value }])
}

pub fn Memory.allocate(edit self) -> Address {
  @object_count += 1
  Address { root: -@object_count }
}

fn passes(number: Size, test: Test) -> Bool {
  match test {
    :empty => number == 0
    :filled => number != 0
    :equals(other) => may_equal(number, other)
    :differs(other) => number != other
  }
}

// Returns what's known about a value that passes the test, or none if it can't pass.
pub fn narrowed(value: Value, test: Test) -> Value? {
  match value {
    :missing | :zero => if test is :empty | :differs(_) { value } else { none }
    :one_of(numbers) => {
      left = numbers.filter(number => passes(number, test))
      if left.is_empty() { none } else if left == [0] { :zero } else { :one_of(left) }
    }
    :nonzero => match test {
      :empty => none
      :equals(number) => :one_of([number])
      :filled | :differs(_) => value
    }
    :pointer(_) | :methods(_) | :instance(_) => if test is :empty { none } else { value }
    :decided(decision) => decision.narrowed(test)
  }
}

table learned_from(test: Test) -> Value? {
  :empty          => :zero
  :filled         => :nonzero
  :equals(number) => :one_of([number])
  :differs(_)     => none
}

// Enters a branch. Returns false if these paths can't take it.
pub fn Memory.assume(edit self, place: Place, test: Test) -> Bool {
  // A missing field takes just the branches that an empty value would, and stays missing there.
  claim if (old self).value_of(place) == :missing {
    result == (test is :empty | :differs(_)) and self == old self
  }

  // No branch is ruled out by a value that isn't known.
  claim if (old self).value_of(place) is none { result }

  address = @locate(place) else return true
  if @cells.find_where(cell => cell.address == address) is some(at) {
    @cells[at].value = narrowed(@cells[at].value, test) else return false
  } else if learned_from(test) is some(value) {
    @cells.push(Cell { address, value })
  }

  true
}
