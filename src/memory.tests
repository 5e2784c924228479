const cache = 1
const limit = 2

fn field_of(pointer: Variable, field: FieldId) -> Place {
  Place { variable: pointer, steps: [:deref, :field(field)] }
}

// Variable 0 points to a struct whose cache is missing.
fn new_value() -> Memory {
  var memory = Memory {}
  object = memory.allocate()
  memory.write(object, [Part { fields: [cache], value: :missing }])
  memory.set(0, :pointer(object))
  memory
}

fn Memory.fill(edit self, place: Place) {
  @write(@locate(place) else panic("unknown place"), [Part { value: :nonzero }])
}

test "a field that's filled through one pointer is filled for the others" {
  var memory = new_value()
  memory.write(Address { root: 1 }, memory.read(Place { variable: 0 }))
  memory.fill(field_of(1, cache))
  expect memory.value_of(field_of(0, cache)) == :nonzero
}

test "filling a copy leaves the original empty" {
  var memory = new_value()
  memory.write(Address { root: 1 }, memory.read(Place { variable: 0, steps: [:deref] }))
  in_copy = Place { variable: 1, steps: [:field(cache)] }
  expect memory.value_of(in_copy) == :missing
  memory.fill(in_copy)
  expect memory.value_of(field_of(0, cache)) == :missing
}

test "a missing field only takes the branches for an empty one" {
  var memory = new_value()
  expect not memory.assume(field_of(0, cache), each(Test.filled, :equals(7)))
  expect memory.assume(field_of(0, cache), each(Test.empty, :differs(7)))
  expect memory.value_of(field_of(0, cache)) == :missing
}

test "a second branch on an unknown field agrees with the first" {
  var memory = new_value()
  expect memory.assume(field_of(0, limit), :equals(7))
  expect not memory.assume(field_of(0, limit), each(Test.empty, :equals(8), :differs(7)))
}

test "nothing is learned through an unknown pointer" {
  var memory = Memory {}
  expect memory.assume(field_of(0, cache), :empty) and memory.assume(field_of(0, cache), :filled)
}
