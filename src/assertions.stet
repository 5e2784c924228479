// What a type assertion, or one case of a type switch, makes of a value.
import ./memory { Memory, Part, Value, single }
import ./program { AssertedType, FieldId, Match, Place, Program, payload }

// `ok` is none if there's no telling whether the value passes.
pub data Asserted { result: List<Part>, ok: Value? }

fn unwrapped(contents: [Part], found: Match) -> List<Part> {
  list = found.methods else return copy contents
  contents.map(part => Part { ..part, fields: [payload] + part.fields }) + single(:methods(list))
}

fn type_by_field(types: Map<FieldId, Size>, parts: [Part]) -> Size? {
  parts.filter_map(part => types.get(try part.fields.first())).first()
}

// Returns the type that an interface holds, and the value of that type.
fn held(program: Program, memory: Memory, place: Place) -> (Size, List<Part>)? {
  match memory.value_of(place) {
    some(:methods(list)) => {
      bound = Place { ..place, steps: place.steps + [:field(payload)] }
      (try program.held_types.get(list), memory.read(bound))
    }
    some(:pointer(target)) => {
      (try type_by_field(program.bare_pointers, memory.parts_at(target)), memory.read(place))
    }
    else => (try type_by_field(program.bare_structs, memory.read(place)), memory.read(place))
  }
}

// Returns none if the value's type, or the one that's asked for, isn't known.
pub fn asserted(program: Program, memory: Memory, place: Place, asked: AssertedType) -> Asserted? {
  // What comes of a missing interface is still to blame if it's called.
  if memory.value_of(place) is some(value) and value.is_empty() {
    return Asserted { result: single(if asked.hazard == :call { value } else { :zero }), ok: :zero }
  }

  (held_type, contents) = try held(program, memory, place)
  matches = try asked.matches
  found = matches.get(held_type) else return Asserted { result: single(:zero), ok: :zero }
  Asserted {
    result: unwrapped(contents, found),
    ok: if found.is_certain { :nonzero } else { none },
  }
}
