// Moves what's known from a caller to the function that it calls, and back.
import ./escapes
import ./memory { Address, Cell, Memory, Part, Value }
import ./program { Body, Call, Function, Place, Program, Step, Test, Variable, payload }
import ./shapes { Shaped }

// Returns what the call comes to, if its first argument is the receiver of a method with this body.
pub fn entered(take call: Call, body: Body) -> Call {
  match body {
    :function(function) | :of_map(function) => call.callee = :function(function)
    :forwarded(to) => {
      call.callee = :method(to.name)

      // A call with a type error may have no receiver.
      if call.arguments is [some(receiver), ..] { call.arguments[0] = receiver.then(to.steps) }
    }
    :unread => call.callee = :unknown
  }

  call
}

// There's a `fault` if a wrapper forwards the call to the missing field.
pub data Resolved { call: Call, fault: Size? = none }

// Returns the call that a closure or an interface stands for, through any wrappers. If it isn't
// known which one that is, the call is left on the innermost interface.
pub fn resolved(program: Program, caller: Memory, take written: Call) -> Resolved {
  var call = written, visited = Set<Address>()
  while call.callee is :method(name) {
    [some(holder), ..] = call.arguments else break
    address = caller.locate(holder) else break
    value = caller.value_at(address)
    if value == :missing and not visited.is_empty() {
      return Resolved { call, fault: call.operation }
    }

    // A wrapper may wrap itself.
    if visited.has(address) { break }
    visited.add(address)
    some(:methods(list)) = value else break
    method = program.method_lists[list].first_where(method => method.name == name) else break
    if method.body is :unread { break }
    if method.is_bound {
      call.arguments[0] = holder.then([:field(payload)])
    } else {
      call.arguments.remove(0)
    }

    call = entered(call, method.body)
  }

  Resolved { call }
}

// Takes the arguments that a dependency's function isn't read for, as a call of their own.
pub fn split_off_unread(program: Program, edit call: Call) -> Call? {
  :function(function) = call.callee else return none
  dependency = try program.functions[function].dependency
  var unread = Call { callee: :unknown, arguments: [], position: try call.position }
  for index, edit argument in call.arguments {
    if dependency.unread_parameters.has(index) { unread.arguments.push(argument.take()) }
  }

  unread
}

pub fn arguments_of(caller: Memory, call: Call) -> List<List<Part>> {
  call.arguments.map(place => caller.read(place else return []))
}

// Returns what the function knows when it starts, which is all that its arguments reach.
pub fn entry(caller: Memory, call: Call) -> Shaped {
  var callee = Memory { ..caller, cells: caller.cells.filter(cell => cell.address.root < 0) }
  for parameter, parts in arguments_of(caller, call) {
    callee.write(Address { root: parameter }, parts)
  }

  shapes.shaped(callee, List.filled_by(call.arguments.size, at => at), pinned: 0)
}

// Says whether the missing field goes to a closure or an interface that's only known not to be nil.
pub fn is_target_lost(caller: Memory, call: Call) -> Bool {
  call.callee is :method(_)
    and call.arguments is [some(holder), ..]
    and caller.value_of(holder) == :nonzero
    and not entry(caller, call).shape.is_empty()
}

fn clear_results(edit caller: Memory, call: Call) {
  for result in call.results { caller.write(Address { root: result }, []) }
}

// Removes all that was passed to a function that's followed, since its exit says how that ends up.
pub fn lend(edit caller: Memory, call: Call, passed: Shaped) {
  for cell in passed.memory.cells {
    :pointer(target) = cell.value else continue
    caller.write(target.moved_to(passed.origins[-1 - target.root]), [])
  }

  clear_results(edit caller, call)
}

// Removes what a function could change, where it isn't followed with these arguments.
pub fn skip(program: Program, edit caller: Memory, call: Call) {
  escapes.forget(program, edit caller, arguments_of(caller, call).flatten())
  clear_results(edit caller, call)
}

// Adds what the function knows when it returns. Its first objects are the caller's `origins`.
pub fn take_back(
  edit caller: Memory,
  origins: [Int],
  function: Function,
  exit: Memory,
  results: [Variable],
) {
  var roots = copy origins
  while roots.size < exit.object_count { roots.push(caller.allocate().root) }
  for cell in exit.cells {
    root = if cell.address.root < 0 {
      roots[-1 - cell.address.root]
    } else {
      results.get(cell.address.root - function.parameter_count) else continue
    }

    value: Value = if cell.value is :pointer(target) {
      :pointer(target.moved_to(roots[-1 - target.root]))
    } else {
      cell.value
    }

    caller.cells.push(Cell { address: cell.address.moved_to(root), value })
  }
}

fn test_for(value: Value) -> Test? {
  if value is :one_of([number]) { return :equals(number) }
  if value.is_empty() { :empty } else if value.is_filled() { :filled } else { none }
}

// Returns false if the function can't have taken that way out with this call's arguments, as when
// New(true) fills in a field that New(false) leaves empty.
pub fn assume_arguments(edit caller: Memory, call: Call, exit: Memory) -> Bool {
  for cell in exit.cells {
    argument = call.arguments.get(cell.address.root) else continue
    place = argument else continue
    wanted = test_for(cell.value) else continue
    steps = place.steps + cell.address.fields.map(field => Step.field(field))
    if not caller.assume(Place { variable: place.variable, steps }, wanted) { return false }
  }

  true
}
