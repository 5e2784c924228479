fn Memory.point_at_new(edit self, variable: Variable, take value: Value) {
  object = @allocate()
  @write(object, [memory.Part { fields: [1], value }])
  @set(variable, :pointer(object))
}

fn field_of(variable: Variable) -> program.Place {
  program.Place { variable, steps: [:deref, :field(1)] }
}

test "a shape doesn't depend on other objects, or the order that they were made in" {
  var alone = Memory {}, crowded = Memory {}
  alone.point_at_new(1, :missing)
  crowded.point_at_new(0, :zero)
  crowded.point_at_new(1, :missing)
  expect shaped(alone, [0, 1], 0).shape == shaped(crowded, [0, 1], 0).shape
  expect shaped(crowded, [0, 1], 0).memory.value_of(field_of(0)) == :zero
}

test "an object that no variable reaches is forgotten, unless it's a caller's" {
  var known = Memory {}
  known.point_at_new(0, :missing)
  expect shaped(known, [], pinned: 0).memory == Memory {}
  expect shaped(known, [], pinned: 1).shape.size == 1
}

test "a struct that points to itself has a shape" {
  var known = Memory {}
  known.point_at_new(0, :missing)
  known.write(Address { root: -1, fields: [2] }, known.read(program.Place { variable: 0 }))
  expect shaped(known, [0], 0).shape.size == 3
}

fn after_merging(take first: Value, take second: Value) -> Value? {
  var a = Memory {}, b = Memory {}
  a.point_at_new(0, first)
  b.point_at_new(0, second)
  merged(a, b).value_of(field_of(0))
}

test after_merging {
  :missing, :missing         => :missing
  :zero, :nonzero            => none
  :one_of([1]), :one_of([1]) => :one_of([1])
  :one_of([2]), :one_of([1]) => :one_of([1, 2])
  :one_of([1]), :zero        => :one_of([0, 1])
  :one_of([1]), :nonzero     => :nonzero
  :one_of([0, 1]), :nonzero  => none
}
