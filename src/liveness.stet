// Finds the variables that may still be read, so that the others can be forgotten.
import ./program { Block, Call, Function, Instruction, Place, Variable }

// Writing to part of a variable, or through it, still depends on the rest.
fn note_write(edit live: Set<Variable>, place: Place) {
  if place.steps.is_empty() { live.swap_remove(place.variable) } else { live.add(place.variable) }
}

fn note_arguments(edit live: Set<Variable>, call: Call) {
  live.extend(call.arguments.filter_map(argument => argument?.variable))
  live.extend(call.decoded.filter_map(each => each.value?.variable))
}

fn step_back(edit live: Set<Variable>, instruction: Instruction) {
  match instruction {
    :assign(to, from, _) => {
      note_write(edit live, to)
      live.add(from.variable)
    }
    :set(to, _) => note_write(edit live, to)
    :allocate(to) | :build(to, _) => live.swap_remove(to)
    :scale(to, factors) => {
      live.swap_remove(to)
      live.extend(factors.map(factor => factor.variable))
    }
    :point(to, from) | :look_up(to, from) => {
      live.swap_remove(to)
      live.add(from.variable)
    }
    :assert(assertion) => {
      live.swap_remove(assertion.to)
      live.swap_remove(assertion.ok)
      live.add(assertion.from.variable)
    }
    :need(place, _) | :assume(place, _) | :receive(place, _) => live.add(place.variable)
    :hand_over(place, _) | :release(place) => live.add(place.variable)
    :overwrite(place, _, value) => live.extend([place, value].filter_map(each => each?.variable))
    :start(call) => note_arguments(edit live, call)
    :wake => {}
  }
}

fn live_before(block: Block, live_at: [List<Variable>]) -> Set<Variable> {
  var live = Set<Variable>()
  for next in block.next { live.extend(live_at[next]) }
  if block.after_loop is some(next) { live.extend(live_at[next]) }
  if block.condition is some(condition) {
    live.extend(condition.compared.map(place => place.variable))
  }

  if block.call is some(call) {
    for result in call.results { live.swap_remove(result) }
    note_arguments(edit live, call)
  }

  for instruction in reverse block.instructions { step_back(edit live, instruction) }
  live
}

// Returns the live variables at the start of each block. Callers read the parameters and results.
pub fn live_variables(function: Function) -> List<List<Variable>> {
  var live_at = List.filled(function.blocks.size, List<Variable>()), is_changing = true
  live_at[function.exit()] =
    List.filled_by(function.parameter_count + function.result_count, at => at)
  while is_changing {
    is_changing = false
    for at in reverse 0..function.exit() {
      live = live_before(function.blocks[at], live_at)
      if live.size > live_at[at].size {
        live_at[at] = live.keys()
        is_changing = true
      }
    }
  }

  live_at
}
