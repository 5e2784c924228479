// Go code, reduced to what can fill in, check, copy or need a field.

pub type Variable = Size
pub type FieldId = Size

// A variable, or something that's reached from one. If c is a pointer, c.cache has two steps.
pub data Place { variable: Variable, steps: List<Step> = [] }
pub type Step = deref | field(FieldId)

pub fn Place.then(self, steps: [Step]) -> Place { Place { ..self, steps: @steps + steps } }

pub fn Place.within(self, fields: [FieldId]) -> Place { @then(fields.map(id => Step.field(id))) }

pub fn Place.is_behind_pointer(self) -> Bool { @steps.has(:deref) }

// What a branch knows about a value. Equal constants that aren't empty have the same number,
// from 1.
pub type Test = empty | filled | equals(Size) | differs(Size)

// A slice's value stands for its length. But these constants stand for a list of errors in which
// none is nil, and for one in which at least one isn't. Either may have any length but 0.
const only_errors = 1
const some_errors = 2

fn is_error_list(number: Size) -> Bool { number == only_errors or number == some_errors }

pub fn may_equal(a: Size, b: Size) -> Bool {
  a == b or (a != 0 and b != 0 and is_error_list(a) != is_error_list(b))
}

// A closure or an interface is a list of methods, and keeps what it's bound to in this field.
pub const payload: FieldId = 0

// A pointer that isn't known may have a stand-in for its target in this field, and may still be
// nil.
pub const stand_in: FieldId = 1

// A closure has one method, whose name is empty. A bound method's first argument is the payload.
// In a program for pointers, `to_receiver` leads from that argument to what the method takes.
pub data Method { name: Text, body: Body, is_bound: Bool, to_receiver: List<Step> }

// Returns the steps to each pointer that a call has to follow before it gets to the method.
pub fn Method.followed_pointers(self) -> List<List<Step>> {
  var ways = List<List<Step>>()
  for at, step in @to_receiver {
    if step is :deref { ways.push(copy @to_receiver[..at]) }
  }

  ways
}

// An interface's method has no code, whether it's promoted to a struct or used as a value. The call
// goes on to that interface, which these steps lead to from the first argument. A dependency's code
// is unread, except for what it does with a map, or with a receiver that's the missing pointer.
pub type Body =
  | function(Size)
  | forwarded(Forward)
  | of_dependency(Size)
  | of_pointer(Size)
  | unread

pub data Forward { steps: List<Step>, name: Text, parameter_count: Size, result_count: Size }

pub fn Method.has_code(self) -> Bool { @body is :function(_) }

pub fn Method.is_in_dependency(self) -> Bool {
  @body is :of_dependency(_) | :of_pointer(_) | :unread
}

pub data Position { file: Size, line: Int, column: Int }

// A value that's `decided` is unknown too, but it's up to a trusted comparison.
pub type Scalar = unknown | decided | zero | nonzero | constant(Size) | methods(Size)

// The only operations that fail on an empty value.
pub table Hazard | failure: Str {
  map_write      | "writes to a nil map"
  call           | "is a call on nil"
  division       | "divides by zero"
  dereference    | "follows a nil pointer"
}

// The fields that a program is made for. No other has a hazard in it, or is marked as needed.
// Pointers get a program of their own, so that they can't change what's found for the rest.
pub type Subject = pointers | other_fields

pub data Operation { hazard: Hazard, position: Position, source: Text }

// What an assertion gives back for a type that passes it. That's the payload itself, unless it asks
// for an interface, which has these `methods`. With type parameters it may not be certain to pass.
pub data Match { methods: Size?, is_certain: Bool }

// A type that an assertion asks for. `matches` has each held type that passes, if that's known.
pub data AssertedType { matches: Map<Size, Match>?, hazard: Hazard? }

// to, ok := from.(asked). Unless the source asks for `ok`, an assume of it follows.
pub data Assertion { to: Variable, ok: Variable, from: Place, asked: Size, is_ok_asked: Bool }

// instructions.run says what each does. If `to` turns out to be out of sight, an assignment hands
// its value over at `handed_at`.
pub type Instruction =
  | assign(to: Place, from: Place, handed_at: Position?)
  | set(to: Place, value: Scalar)
  | point(to: Variable, at: Place)
  | allocate(to: Variable)
  | scale(to: Variable, factors: List<Place>)  // The result is empty if any of them is.
  | look_up(to: Variable, from: Place)  // It's empty if that is, but is never to blame for a fault.
  | build(to: Variable, owner: Size)  // A struct with every field empty.
  // An assignment to these fields follows. It's here even if nothing is known of its place or
  // value.
  | overwrite(place: Place?, fields: List<FieldId>, value: Place?)
  // A caller may have given this, which points to the struct.
  | receive(place: Place, owner: Size?)
  // Code that isn't followed can now reach it, and may call its methods.
  | hand_over(place: Place, at: Position)
  // Such code can reach it, but isn't taken to call them. It's in a global that's assigned to, in a
  // map's key, or the like.
  | release(Place)
  | start(Call)  // A goroutine can reach what it's given, while this path goes on without it.
  | wake  // A struct may have been sent on a channel, which any goroutine may be waiting for.
  | need(place: Place, operation: Size)
  | assume(place: Place, test: Test)
  | assert(Assertion)

// A method is looked up in the first argument. That of a dependency's pointer is only followed if
// that argument is missing, and is otherwise unknown.
pub type Callee = function(Size) | method(name: Text) | of_pointer(Size) | unknown

// What a decoder can set by reflection, in a value of some type. `fields` are in what that points
// to.
pub data Decoding { fields: Set<FieldId>, onward: List<Onward> }

// These steps lead from the value to a pointer, a container or an interface, which leads to more.
pub data Onward { steps: List<Step>, field_set: Size }

pub data Decoded { value: Place?, decoding: Size }

// An argument is none if nothing is known about it.
pub data Call {
  callee: Callee,
  arguments: List<Place?>,
  results: List<Variable> = [],
  position: Position? = none,  // An adapter's call isn't in the source, nor is a dependency's.
  source: Size? = none,  // It's among `call_sources` if it may lead into a dependency's body.
  operation: Size? = none,  // This fails if the missing field is on the way to the method.
  never_returns: Bool = false,  // That's a guess by its name, for when its body isn't found.
  // By index, each function that a dependency is given, with the arguments in a call of that.
  callbacks: Map<Size, Size> = Map(),
  decoded: List<Decoded> = [],     // what it's given, unless it's known only to read that
  constants: List<Variable> = [],  // These hold the arguments that are written as constants.
}

// What a choice between two next blocks depends on.
pub data Condition {
  compared: List<Place>,  // with something that isn't a constant, or as part of a sum or the like
  tested: Place?,  // against a constant. The next blocks assume what follows from that.
  is_by_order: Bool,  // That test is by < or the like.
  limit: Place?,  // A loop counts up to this, so it goes to the second block if this is empty.
}

// The call or the condition comes after the instructions. Any of the next blocks may follow, and if
// there's none, the path ends.
pub data Block {
  instructions: List<Instruction>,
  call: Call?,
  condition: Condition?,
  next: List<Size>,
  after_loop: Size?,  // If it goes back to the start of a loop, this is what follows the loop.
}

pub data Receiver { owner: Size, is_pointer: Bool }

// A dependency's function is only read for what it does with maps and its receiver. It's handed its
// other arguments, as one that isn't read would be.
pub data Dependency { unread_parameters: List<Variable> }

// The first variables are the parameters, beginning with any receiver, and the results follow.
pub data Function {
  name: Text,
  position: Position?,
  returns_error: Bool,  // as its last result
  receiver: Receiver?,  // Only a struct's method has one.
  parameter_count: Size,
  result_count: Size,
  answers: List<Place>,  // Each may have a check's answer at the start, to judge by its type.
  blocks: List<Block>,
  dependency: Dependency?,
}

// A function starts at its first block. It returns by going to its last, which is empty.
pub fn Function.exit(self) -> Size { @blocks.size - 1 }

// A struct that's held by value is listed by its own fields, such as stats.seen, whose `path` has
// two ids. The hazard is the one that applies to its type.
pub data Field { name: Text, path: List<FieldId>, hazard: Hazard? }

// `methods` are those that other code would call, and take a pointer to the struct.
pub data Struct { name: Text, fields: List<Field>, methods: List<Method> }

pub fn Struct.has_code(self) -> Bool { @methods.any(method => method.has_code()) }

// A place that builds a struct. The new value is in `variable` at the start of `block`.
pub data Site {
  position: Position,
  owner: Size,
  given: List<FieldId>,
  written_later: List<FieldId>,  // by the same function
  function: Size,
  block: Size,
  variable: Variable,
}

pub data Program {
  files: List<Text>,
  functions: List<Function>,
  structs: List<Struct>,
  method_lists: List<List<Method>>,
  held_types: Map<Size, Size>,  // For an interface's method list, the number of its payload's type.
  // A type parameter's value is put in an interface as it is, so only a field can tell its type.
  bare_structs: Map<FieldId, Size>,
  bare_pointers: Map<FieldId, Size>,
  asserted_types: List<AssertedType>,
  decodings: List<Decoding>,
  field_sets: List<Set<FieldId>>,
  sites: List<Site>,
  written_fields: Set<FieldId>,   // Code that's given a struct may write these.
  foreign_fields: Set<FieldId>,   // These are a dependency's, and exported.
  decoded_fields: Set<FieldId>,   // Each is in some decoding.
  wrapping_fields: Set<FieldId>,  // Each embeds an interface, directly or not.
  operations: List<Operation>,
  call_sources: List<Text>,
  type_errors: List<Text>,  // What go/types complained of. The rest can still be checked.
}
