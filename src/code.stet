// Works out what all the searches of a program share.
import ./callers
import ./liveness
import ./passes { Pass, Usual }
import ./program { Program, Variable }
import ./search
import ./stand_ins { Exit }
import ./summaries
import ./suspects { Suspects }

pub type Code {
  pub readonly program: Program,
  pub readonly suspects: Suspects,
  pub readonly live: List<List<List<Variable>>>,  // by function and block
  pub readonly pass: Pass,
}

pub fn Code.new(take program: Program) -> Code {
  claim result.program.type_errors == (old program).type_errors

  live = program.functions.map(function => liveness.live_variables(function))
  suspects = Suspects.new(program, live)
  var code = Code { program, suspects, live, pass: :first }
  code.pass = :later(learn_usual(code))
  code
}

fn learn_usual(code: Code) -> Usual {
  starts = search.first_pass(code)
  exits: List<Exit?> = List.filled_by(starts.size, at => {
    function = code.program.functions[at]
    stand_ins.exit_of(code.program, function, try starts[at][function.exit()], lent: 0)
  })

  all_callers = callers.of_each(code.program, starts)
  writes = summaries.of_each(code.program, starts)
  Usual { starts, exits, callers: all_callers, writes }
}

// Only the first pass is without it, and that never follows a site's value.
pub fn Code.usual(self) -> read Usual {
  match @pass {
    :first => panic("the first pass is over")
    :later(usual) => usual
  }
}
