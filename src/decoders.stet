// A dependency that's given a struct may set its exported fields by reflection.
import ./escapes
import ./memory { Cell, Memory }
import ./program { Call, Decoded, FieldId, Place, Program, payload }
import ./writes { Overwrite, Write }

// A call that turns out to go to the checked code counts by what that does.
fn given_by(program: Program, call: Call) -> [Decoded] {
  is_read = call.callee is :function(function) and program.functions[function].dependency is none
  if is_read { [] } else { call.decoded }
}

// Returns the place of the value itself, which may be inside an interface.
fn unboxed(memory: Memory, value: Place) -> Place {
  if memory.value_of(value) is some(:methods(_)) { value.then([:field(payload)]) } else { value }
}

fn is_empty(memory: Memory, place: Place?) -> Bool {
  place is some(known) and (memory.value_of(known)?.is_empty() else false)
}

// Returns what the call may change in the structs that it's given pointers to.
pub fn cells_set(program: Program, memory: Memory, call: Call) -> List<Cell> {
  var cells = List<Cell>()
  for given in given_by(program, call) {
    target = memory.locate(unboxed(memory, given.value else continue).then([:deref])) else continue
    fields = program.decodings[given.decoding].fields
    cells.extend(memory.cells.filter(cell => {
      target.covers(cell.address) and escapes.can_reflect(program, cell, field => fields.has(field))
    }))
  }

  cells
}

fn writes_among(fields: Set<FieldId>, wanted: [FieldId]?) -> List<Write> {
  chosen = if wanted is some(few) { few.filter(field => fields.has(field)) } else { fields.keys() }
  chosen.map(field => Write { field, is_empty: false })
}

// Returns what the call may write, for any other struct that it turns out to get to. If `wanted`
// is given, no other field is of interest.
pub fn overwrites(
  program: Program,
  memory: Memory,
  call: Call,
  wanted: [FieldId]? = none,
) -> List<Overwrite> {
  var found = List<Overwrite>()
  for given in given_by(program, call) {
    decoding = program.decodings[given.decoding]
    value = given.value.map(place => unboxed(memory, place))
    if is_empty(memory, value) { continue }
    target = if value is some(pointer) { memory.locate(pointer.then([:deref])) } else { none }
    found.extend(writes_among(decoding.fields, wanted).map(write => Overwrite { target, write }))
    for way in decoding.onward {
      if is_empty(memory, value?.then(way.steps)) { continue }
      writes = writes_among(program.field_sets[way.field_set], wanted)
      found.extend(writes.map(write => Overwrite { target: none, write }))
    }
  }

  found
}
