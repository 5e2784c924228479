// What a search does when the value goes to code out of sight, which may call its methods.
part of search

// Tries each method that whoever is handed the value may call.
fn Search.hand_over(edit self, code: Code, index: Size, handover: Handover, kind: HopKind) {
  if @is_trusted(@states.point(index)) { return }
  is_replaced = @brief.store_rule is :replaced
  for callback in escapes.callbacks(code.program, handover, @brief.written_later, is_replaced) {
    run = @run_for(code, callback.function, callback.start)
    @note_call(index, run, [Hop { kind, position: handover.position, function: callback.function }])
  }
}

fn Search.hand_over_arguments(edit self, code: Code, index: Size, call: Call, memory: Memory) {
  var handovers = List<Handover>()
  for argument in calls.arguments_of(memory, call) {
    escapes.note_handover(edit handovers, call.position, memory, argument)
  }

  for handover in handovers { @hand_over(code, index, handover, :handed_over) }
}

// A function that nothing here calls is taken to be called from outside, by code that checks
// errors.
fn Search.return_outside(edit self, code: Code, index: Size) {
  returning = @function_of(@states.point(index).run)
  (function, known) = (code.program.functions[returning], code.usual().callers[returning])
  if not known.may_be_outside and known.blocks.any(((caller, _)) => caller != returning) { return }
  var memory = copy @states.memory(index)
  results_end = function.parameter_count + function.result_count
  if function.returns_error and not memory.assume(Place { variable: results_end - 1 }, :empty) {
    return
  }

  if holders.holding(memory).any(place => memory.is_stand_in(place)) { @fate.is_unseen = true }
  if not known.may_be_outside { return }
  var handovers = List<Handover>()
  for result in function.parameter_count..results_end {
    value = memory.parts_at(Address { root: result })
    escapes.note_handover(edit handovers, function.position, memory, value)
  }

  for handover in handovers { @hand_over(code, index, handover, :returned_outside) }
}
