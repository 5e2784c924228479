// A decision is what's known of a value that depends on which way a trusted comparison went.
import ./memory { Value }
import ./program { Test, may_equal }

// Some constants, in order, where 0 stands for the empty value. With `has_all_filled`, it has every
// value that isn't empty, and doesn't list those.
pub data Choices { constants: List<Size> = [], has_all_filled: Bool = false }

const anything = Choices { constants: [0], has_all_filled: true }

table choices_for(value: Value?) -> Choices {
  none                     => anything
  some(:missing | :zero)   => Choices { constants: [0] }
  some(:one_of(constants)) => Choices { constants }
  else                     => Choices { has_all_filled: true }
}

pub fn Choices.is_empty(self) -> Bool { @constants.is_empty() and not @has_all_filled }

pub fn Choices.has(self, number: Size) -> Bool {
  @constants.has(number) or (number != 0 and @has_all_filled)
}

// Returns none if nothing is ruled out.
pub fn Choices.value(self) -> Value? {
  if @has_all_filled {
    return if @has(0) { none } else { :nonzero }
  }

  if @constants == [0] { :zero } else { :one_of(@constants) }
}

fn choices_of(take constants: List<Size>, has_all_filled: Bool) -> Choices {
  constants.retain(number => number == 0 or not has_all_filled)
  constants.sort()
  constants.dedup()
  Choices { constants, has_all_filled }
}

fn Choices.union(self, other: Choices) -> Choices {
  choices_of(@constants + other.constants, @has_all_filled or other.has_all_filled)
}

fn Choices.intersection(self, other: Choices) -> Choices {
  shared = (@constants + other.constants).filter(number => @has(number) and other.has(number))
  choices_of(shared, @has_all_filled and other.has_all_filled)
}

fn Choices.passing(self, test: Test) -> Choices {
  match test {
    :empty => @intersection(Choices { constants: [0] })
    :filled => @intersection(Choices { has_all_filled: true })
    :equals(number) => @intersection(Choices {
      constants: @constants.filter(each => may_equal(each, number)) + [number],
    })
    :differs(number) => Choices { ..self, constants: @constants.filter(each => each != number) }
  }
}

table opposite(test: Test) -> Test {
  :empty           => :filled
  :filled          => :empty
  :equals(number)  => :differs(number)
  :differs(number) => :equals(number)
}

// The value may be any of `possible`, but only one of `either_way` whichever way that went. After
// `ok := x < c.n` there's none of those, and after `ok := x > 0 && x < c.n` there's false.
pub data Decision { possible: Choices, either_way: Choices }

pub fn any_decision() -> Value {
  :decided(Box.of(Decision { possible: anything, either_way: Choices {} }))
}

fn decision_for(value: Value?) -> Decision {
  if value is some(:decided(decision)) { return decision.value }
  Decision { possible: choices_for(value), either_way: choices_for(value) }
}

fn Decision.as_value(take self) -> Value? {
  if @possible == @either_way { @possible.value() } else { :decided(Box.of(self)) }
}

// Returns what's known if the comparison gives `a` one way, and `b` the other.
pub fn of_both_ways(a: Value?, b: Value?) -> Value? {
  claim result != :missing

  first = decision_for(a)
  second = decision_for(b)
  Decision {
    possible: first.possible.union(second.possible),
    either_way: first.either_way.intersection(second.either_way),
  }.as_value()
}

// Returns what's known if one path gives `a`, and another gives `b`.
pub fn of_either_path(a: Value, b: Value) -> Value? {
  claim result != :missing

  first = decision_for(a)
  second = decision_for(b)
  Decision {
    possible: first.possible.union(second.possible),
    either_way: first.either_way.union(second.either_way),
  }.as_value()
}

// Returns what's known once it has passed the test, or none if that's up to the comparison.
pub fn Decision.narrowed(self, test: Test) -> Value? {
  if @possible.passing(opposite(test)).is_empty() { return @as_value() }
  either_way = @either_way.passing(test)
  if either_way.is_empty() { return none }
  Decision { possible: @possible.passing(test), either_way }.as_value()
}

// Returns what's known of something that's empty whenever this is, such as its length.
pub fn Decision.derived(self) -> Value? {
  if @either_way.has_all_filled { return none }
  Decision { possible: anything, either_way: @either_way.passing(:empty) }.as_value()
}
