// Small programs in which a field takes one route to the only operation that could fail. Nothing
// else makes it a suspect, so ruling it out wrongly at any point of the route changes the verdict.
import ./program { Program }
import ./samples

// In each piece of Go, $ stands for the value so far.
pub table Kind | declared: Str       | filled: Str | use: Str     | empty: Str {
  of_map       | `map[int]int`       | `T{}`       | `($)[0] = 1` | `nil`
  of_function  | `func()`            | `idle{}.do` | `($)()`      | `nil`
  of_integer   | `int`               | `3`         | `_ = 1/($)`  | `0`
  of_interface | `interface{ do() }` | `idle{}`    | `($).do()`   | `nil`
}

pub table Carrier   | source: Str {
  directly          | `$`
  function          | `same($)`
  generic           | `identity($)`
  second_result     | `func() T { _, v := swapped($, 0); return v }()`
  named_result      | `func() (v T) { defer func() { v = $ }(); return }()`
  closure           | `func(v T) T { return v }($)`
  captured          | `func(v T) func() T { return func() T { return v } }($)()`
  field             | `(box{$}).v`
  field_of_pointer  | `(&box{$}).v`
  read_by_pointer   | `*(&(&box{$}).v)`
  set_by_pointer    | `func() T { var b box; p := &b.v; *p = $; return b.v }()`
  asserted          | `any($).(T)`
  asserted_in_box   | `any(box{$}).(box).v`
  switched          | `func() T { switch v := any($).(type) { case T: return v }; return filled() }()`
  method            | `passer(idle{}).pass($)`
  wrapped           | `passer(&wrapper{idle{}}).pass($)`
  method_expression | `passer.pass(idle{}, $)`
  method_value      | `apply(passer(idle{}).pass, $)`
  function_value    | `apply(same, $)`
  receiver          | `own($)`
  third_time_round  | `func(a, b, c T) T { for x() { a, b = b, c }; return a }(filled(), filled(), $)`
  after_a_filled    | `func(v T) T { w := T(FILLED); for x() { if x() { return w }; w = v }; panic(0) }($)`
  one_branch        | `func(v T) T { if x() { v = FILLED }; return v }($)`
  checked_wrongly   | `func(v T) T { if v == EMPTY { return v }; return filled() }($)`
  checked           | `func(v T) T { if v != EMPTY { return v }; return filled() }($)`
}

// Here $ is a statement, which comes after d.f is known to be filled in.
pub table Check | source: Str {
  unchecked     | `$`
  branch        | `if d.f != EMPTY { $ }`
  early_return  | `if d.f == EMPTY { return }; $`
  assigned      | `d.f = FILLED; $`
  in_a_loop     | `d.f = FILLED; for x() { $ }`
}

// What happens between the check and the use. c lacks the field, and alias is the same as d.
pub table Meddling | source: Str {
  nothing          | `dep.Print(d)`
  other_variable   | `alias = c`
  same_name        | `d.f = c.f`
  repointed        | `d = c`
  by_result        | `d = identity(c)`
  by_assertion     | `d = any(c).(*C)`
  whole            | `*d = *c`
  by_alias         | `alias.f = c.f`
  whole_by_alias   | `*alias = *c`
  by_field_pointer | `*(&alias.f) = c.f`
  by_helper        | `take(d, c)`
  by_closure       | `func() { alias.f = c.f }()`
  on_one_path      | `if x() { alias.f = c.f }`
}

const helpers = `
  type C struct{ f T }
  type box struct{ v T }
  type passer interface{ pass(T) T }
  type wrapper struct{ passer }
  type idle struct{}
  var names []string
  func (idle) do()                  {}
  func (idle) pass(v T) T           { return v }
  func x() bool                     { return dep.Check() == nil }
  func filled() T                   { return FILLED }
  func same(v T) T                  { return v }
  func identity[V any](v V) V       { return v }
  func swapped(v T, n int) (int, T) { return n, v }
  func apply(f func(T) T, v T) T    { return f(v) }
  func take(to, from *C)            { to.f = from.f }
  func run()                        { (&C{}).M() }
  `

table own_route(kind: Kind) -> Str {
  :of_interface => `func own(v T) T { return v.(interface{ do(); more() }) }`
  :of_integer   => `func own(v T) T { return T(float64(len(names) * -int(v)) / 2) }`
  else          => `type N T; func (n N) get() T { return T(n) }; func own(v T) T { return interface{ get() T }(N(v)).get() }`
}

fn with_method(kind: Kind, body: Str) -> Program {
  source = "type T {kind.declared}\n{helpers}\n{own_route(kind)}\nfunc (c *C) M() \{ {body} }"
  samples.translated(source.replace("FILLED", kind.filled).replace("EMPTY", kind.empty))
}

fn use_of(kind: Kind, field: Str, route: [Carrier]) -> Text {
  var value: Text = field
  for carrier in route { value = carrier.source.replace("$", value) }
  kind.use.replace("$", value)
}

pub type Route = List<Carrier> where it.size <= 4

// The method uses its own field.
pub fn carried(kind: Kind, route: [Carrier]) -> Program {
  with_method(kind, use_of(kind, "c.f", route))
}

// The method uses the field of another struct, which had it filled in.
pub fn meddled(kind: Kind, check: Check, meddling: Meddling, route: [Carrier]) -> Program {
  rest = check.source.replace("$", "{meddling.source}; {use_of(kind, "d.f", route)}")
  with_method(kind, "d := &C\{FILLED}; alias := d; _ = alias; {rest}")
}
