// Moves what's known from a caller to the function that it calls, and back.
import ./decoders
import ./escapes
import ./holders { Fate }
import ./memory { Address, Cell, Memory, Part, Value }
import ./program { Body, Call, Function, Method, Place, Program, Test, payload }
import ./shapes { Shaped }
import ./stand_ins { Exit }

// Returns what the call comes to, if its first argument is the receiver of a method with this body.
pub fn entered(take call: Call, body: Body) -> Call {
  match body {
    :function(function) | :of_dependency(function) | :of_pointer(function) =>
      call.callee = :function(function)
    :forwarded(to) => {
      call.callee = :method(to.name)

      // A call with a type error may have no receiver.
      if call.arguments is [some(receiver), ..] { call.arguments[0] = receiver.then(to.steps) }
    }
    :unread => call.callee = :unknown
  }

  call
}

// There's a `fault` if a wrapper forwards the call to the missing field, or that's a pointer on the
// way to the receiver.
pub data Resolved { call: Call, fault: Size? = none }

// Returns what the method starts from, given a call of the closure or the interface that has it.
fn first_argument(call: Call, method: Method) -> Place? {
  if method.is_bound {
    call.arguments[0]?.then([:field(payload)])
  } else {
    try call.arguments.get(1)
  }
}

fn is_missing(caller: Memory, argument: Place?) -> Bool {
  argument is some(place) and caller.value_of(place) == :missing
}

fn follows_missing(caller: Memory, call: Call, method: Method) -> Bool {
  method.followed_pointers()
    .any(steps => is_missing(caller, first_argument(call, method)?.then(steps)))
}

// Returns the call that a closure or an interface stands for, through any wrappers. If it isn't
// known which one that is, the call is left on the innermost interface.
pub fn resolved(program: Program, caller: Memory, take written: Call) -> Resolved {
  var call = written, visited = Set<Address>()
  var fault: Size? = none
  while call.callee is :method(name) {
    [some(called), ..] = call.arguments else break
    address = caller.locate(called) else break
    value = caller.value_at(address)
    if value == :missing and not visited.is_empty() {
      return Resolved { call, fault: call.operation }
    }

    // A wrapper may wrap itself.
    if visited.has(address) { break }
    visited.add(address)
    some(:methods(list)) = value else break
    method = program.method_lists[list].first_where(method => method.name == name) else break
    if follows_missing(caller, call, method) { fault = call.operation }
    if method.body is :unread { break }
    var first = first_argument(call, method)
    if method.body is :of_pointer(_) {
      first = first?.then(method.to_receiver)
      if not is_missing(caller, first) { break }
    }

    if not method.is_bound { call.arguments.remove(0) }
    if first is not none { call.arguments[0] = first }
    call = entered(call, method.body)
  }

  if call.callee is :of_pointer(function) {
    is_followed = call.arguments is [receiver, ..] and is_missing(caller, receiver)
    call.callee = if is_followed { :function(function) } else { :unknown }
  }

  Resolved { call, fault }
}

// Takes the arguments that a dependency's function isn't read for, as a call of their own.
pub fn split_off_unread(program: Program, edit call: Call) -> Call? {
  :function(function) = call.callee else return none
  dependency = try program.functions[function].dependency
  if call.position is none { return none }
  var unread = Call { ..call, callee: :unknown, results: [] }
  for index in 0..call.arguments.size {
    if dependency.unread_parameters.has(index) {
      call.arguments[index] = none
    } else {
      unread.arguments[index] = none
    }
  }

  unread
}

pub fn arguments_of(caller: Memory, call: Call) -> List<List<Part>> {
  call.arguments.map(place => caller.read(place else return []))
}

// Returns where a pointer among the function's parameters leads.
pub fn target_of(caller: Memory, call: Call, pointer: Place) -> Address? {
  caller.locate((try stand_ins.in_caller(caller, call, pointer)).then([:deref]))
}

// Returns what the function knows when it starts, which is all that its arguments reach.
pub fn entry(caller: Memory, call: Call) -> Shaped {
  var callee = Memory { ..caller, cells: caller.cells.filter(cell => cell.address.root < 0) }
  for parameter, parts in arguments_of(caller, call) {
    callee.write(Address { root: parameter }, parts)
  }

  shapes.shaped(callee, List.filled_by(call.arguments.size, at => at), pinned: 0)
}

// Says whether the missing field goes to a closure or an interface that's only known not to be nil.
pub fn is_target_lost(caller: Memory, call: Call) -> Bool {
  call.callee is :method(_)
    and call.arguments is [some(called), ..]
    and caller.value_of(called) == :nonzero
    and not entry(caller, call).shape.is_empty()
}

fn clear_results(edit caller: Memory, call: Call) {
  for result in call.results { caller.write(Address { root: result }, []) }
}

// Removes all that was passed to a function that's followed, since its exit says how that ends up.
pub fn lend(edit caller: Memory, call: Call, passed: Shaped) {
  for cell in passed.memory.cells {
    :pointer(target) = cell.value else continue
    caller.write(target.moved_to(passed.origins[-1 - target.root]), [])
  }

  clear_results(edit caller, call)
}

// Removes what a function could change, where it isn't followed at all.
pub fn skip(program: Program, edit caller: Memory, call: Call) {
  decoded = decoders.cells_set(program, caller, call)
  escapes.let_go(program, edit caller, arguments_of(caller, call).flatten(), :by_unread_code)
  if not decoded.is_empty() { escapes.forget_cells(edit caller, decoded) }
  clear_results(edit caller, call)
}

// The same for one that's only been followed without these arguments. What it leaves alone in a
// holder is still known, as it would be if the caller had stored the value itself.
pub fn skip_to(
  program: Program,
  edit caller: Memory,
  call: Call,
  exit: Exit,
  left_alone: [Cell] = [],
) {
  stand_ins.pass_on_leaks(edit caller, call, exit)
  homes = exit.holders.filter_map(holder => target_of(caller, call, holder.pointer))
  kept = left_alone.filter(cell => {
    homes.any(home => home.covers(cell.address)) and not caller.is_out_of_sight(cell.address)
  })

  given = arguments_of(caller, call).flatten()
  escapes.forget(program, edit caller, given, may_decode: true, kept: kept)
  for place in exit.filled {
    _ = caller.assume(stand_ins.as_passed(call, place) else continue, :filled)
  }

  clear_results(edit caller, call)
}

// Adds what the function knows when it returns. Its first objects are the caller's `origins`.
// Returns false if that way out doesn't suit what the caller knows of the value's holder.
pub fn take_back(
  edit caller: Memory,
  edit fate: Fate,
  origins: [Int],
  function: Function,
  exit: Exit,
  call: Call,
) -> Bool {
  var homes = origins.map(root => Address { root }), has_unseen_holder = false
  while homes.size < exit.memory.object_count { homes.push(caller.allocate()) }
  for holder in exit.holders {
    known = stand_ins.home_of(edit caller, call, holder)
    if known is none { has_unseen_holder = true }
    homes[-1 - holder.root] = known else stand_ins.unseen_home(edit caller, call, holder)
  }

  for cell in exit.memory.cells {
    root = cell.address.root
    address = if root < 0 {
      moved(cell.address, homes)
    } else {
      cell.address.moved_to(call.results.get(root - function.parameter_count) else continue)
    }

    value: Value = if cell.value is :pointer(target) {
      :pointer(moved(target, homes))
    } else {
      cell.value
    }

    if not exit.holders.any(holder => holder.root == root) {
      caller.cells.push(Cell { address, value })
    } else if not learn(edit caller, address, value) {
      return false
    }
  }

  for marked in exit.memory.marks { caller.mark(moved(marked.area, homes), marked.mark) }
  for holder in exit.holders { escapes.spread(edit caller, homes[-1 - holder.root]) }
  if has_unseen_holder { fate.is_unseen = true }
  true
}

fn moved(address: Address, homes: [Address]) -> Address {
  homes[-1 - address.root].then(address.fields)
}

// What the caller still knows of a holder hasn't changed. Returns false if the value contradicts
// that.
fn learn(edit caller: Memory, address: Address, take value: Value) -> Bool {
  at = caller.cells.find_where(cell => cell.address == address) else {
    caller.cells.push(Cell { address, value })
    return true
  }

  caller.cells[at].value = if value is :zero | :nonzero | :one_of(_) {
    memory.narrowed(caller.cells[at].value, test_for(value) else return true) else return false
  } else {
    value
  }

  true
}

fn test_for(value: Value) -> Test? {
  if value is :one_of([number]) { return :equals(number) }
  if value.is_empty() { :empty } else if value.is_filled() { :filled } else { none }
}

// Returns false if the function can't have taken that way out with this call's arguments, as when
// New(true) fills in a field that New(false) leaves empty.
pub fn assume_arguments(edit caller: Memory, call: Call, exit: Memory) -> Bool {
  for cell in exit.cells {
    argument = call.arguments.get(cell.address.root) else continue
    place = argument else continue
    wanted = test_for(cell.value) else continue
    if not cell.is_link() and not caller.assume(place.within(cell.address.fields), wanted) {
      return false
    }
  }

  true
}
