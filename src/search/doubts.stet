// A write that may fill the field in counts for all that comes after it, even on a path that gets
// round it. Otherwise `for _, m := range all { m.ctrl.Reset() }` wouldn't count, since `all` may be
// empty.
import ../program { FieldId, Function }
import ./states { Point }

// By run and block, the fields that may have been written on some path there.
pub type Doubts { fields: Map<(Size, Size), Set<FieldId>> = Map() }

pub fn Doubts.new() -> Doubts { Doubts {} }

// Notes the fields for each block that comes after this point in the function.
pub fn Doubts.add(edit self, function: Function, at: Point, written: [FieldId]) {
  for field in written {
    var unexplored: List<Size> = [at.block]
    while unexplored.pop() is some(from) {
      block = function.blocks[from]
      for next in block.next + [block.after_loop else from] {
        if next > from and @fields.get_or_insert((at.run, next), Set()).add(field) {
          unexplored.push(next)
        }
      }
    }
  }
}

pub fn Doubts.at(self, run: Size, block: Size) -> List<FieldId> {
  @fields.get((run, block))?.keys() else []
}
