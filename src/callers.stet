// Finds where each function is called, so that a new value can be followed out of it.
import ./calls
import ./instructions
import ./memory { Memory }
import ./program { Call, Function, Program }

pub data Callers {
  blocks: List<(Size, Size)> = [],  // The function and block of each call.
  // Nothing here calls it, unless through an interface, which other code may well hold too.
  may_be_outside: Bool = true,
}

// Returns what's known at the block's call, and what that comes to, or none if no path gets there.
pub fn at_call(program: Program, function: Function, at: Size, start: Memory?) -> (Memory, Call)? {
  block = function.blocks[at]
  call = try block.call
  var memory = copy try start

  // This repeats a step of the first pass. No field is missing, so there's no fault or handover.
  if instructions.run_all(program, :first, function, block.instructions, edit memory).is_ended {
    return none
  }

  resolved = calls.resolved(program, memory, call).call
  (memory, resolved)
}

// `usual` has what's known at the start of each block, whatever its function is given.
pub fn of_each(program: Program, usual: [List<Memory?>]) -> List<Callers> {
  var all = List.filled(program.functions.size, Callers {}), adapters = List<(Size, Size, Size)>()
  for caller, function in program.functions {
    for at, block in function.blocks {
      written = block.call else continue
      callee = if written.callee is :method(_) {
        (at_call(program, function, at, usual[caller][at]) else continue).1.callee
      } else {
        written.callee
      }

      :function(called) = callee else continue
      if written.position is none {
        adapters.push((caller, at, called))
        continue
      }

      all[called].blocks.push((caller, at))
      if written.callee is :function(_) | :method("") { all[called].may_be_outside = false }
    }
  }

  for (adapter, at, called) in adapters {
    if not all[adapter].blocks.is_empty() { all[called].blocks.push((adapter, at)) }
    if not all[adapter].may_be_outside { all[called].may_be_outside = false }
  }

  all
}
