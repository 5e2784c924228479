// A check's answer is the error, the flag or the like that says whether the field is empty. A
// helper that isn't given the missing field may still act on one.
import ./program { Call, Function }
import ./shapes { Shaped }
import ./stand_ins

// What's known of one of a function's `answers`.
pub data KnownAnswer { index: Size, is_empty: Bool }

// A struct begins with all its fields empty, so behind a pointer only a filled one tells anything.
pub fn known_answers(function: Function, call: Call, start: Shaped) -> List<KnownAnswer> {
  var known = List<KnownAnswer>()
  for index, place in function.answers {
    is_kept = place.steps is [.., :deref, :field(_)]
    if is_kept and not start.shape.is_empty() { continue }
    argument = stand_ins.as_passed(call, place) else continue
    if call.constants.has(argument.variable) { continue }
    value = start.memory.value_of(place) else continue
    if value.is_filled() or (value.is_empty() and not is_kept) {
      known.push(KnownAnswer { index, is_empty: value.is_empty() })
    }
  }

  known
}
