// What a type assertion, or one case of a type switch, makes of a value.
import ./memory { Memory, Part, Value, single }
import ./program { Match, Place, Program, Target, payload }

// `ok` is none if there's no telling whether the value passes.
pub data Asserted { result: List<Part>, ok: Value? }

fn unwrapped(contents: [Part], found: Match) -> List<Part> {
  list = found.methods else return copy contents
  contents.map(part => Part { ..part, fields: [payload] + part.fields }) + single(:methods(list))
}

// Returns none if the value's type, or the one that's asked for, isn't known.
pub fn asserted(program: Program, memory: Memory, place: Place, target: Target) -> Asserted? {
  value = try memory.value_of(place)

  // What comes of a missing interface is still to blame if it's called.
  if value.is_empty() {
    return Asserted {
      result: single(if target.hazard == :call { value } else { :zero }),
      ok: :zero,
    }
  }

  :methods(list) = value else return none
  held_type = try program.held_types.get(list)
  matches = try target.matches
  found = matches.get(held_type) else return Asserted { result: single(:zero), ok: :zero }
  contents = memory.read(Place { ..place, steps: place.steps + [:field(payload)] })
  Asserted {
    result: unwrapped(contents, found),
    ok: if found.is_certain { :nonzero } else { none },
  }
}
