import ./findings
import ./liveness
import ./requirements
import ./routes { Carrier, Check, Kind, Meddling, Route }
import ./samples
import ./code { Code }

test "only fields that can reach a failing operation are suspects" {
  source = `
    type C struct {
      divisor, passed, returned, viaClosure, viaPointer, viaAny, counter, dividend int
      ofOtherType int8
      written, read, checked, lazy, checkedInOther map[int]int
      called, kept func()
      items []int
    }
    func divide(x, by int) int { return x / by }
    func (c *C) get() int      { return c.returned }
    func (c *C) M(other *C) {
      c.counter++
      c.written[c.read[0]] = c.dividend/c.divisor + divide(c.dividend, c.passed) + 1/c.get()
      p := &c.viaPointer
      func(by int) { c.items = append(c.items, 1/by, 1 / *p) }(c.viaClosure)
      _, _ = 1/any(c.viaAny).(int), any(c.ofOtherType)
      c.called()
      _ = c.kept
      if m := c.checked; m != nil { m[0] = 1 }
      if c.lazy == nil { c.lazy = map[int]int{} }
      c.lazy[0] = 1
      if c.checkedInOther != nil { c = other; c.checkedInOther[0] = 1 }
    }
    `
  code = samples.translated(source)
  suspects = Suspects.new(code, code.functions.map(function => liveness.live_variables(function)))
  expect code.structs[0].fields.filter(field => suspects.has(field)).map(field => field.name) == [
    "divisor", "passed", "returned", "viaClosure", "viaPointer", "viaAny", "written",
    "checkedInOther", "called",
  ]
}

// Expects the same verdicts as when every field is searched. Returns whether C.M requires its
// field.
fn checked_against_all(take program: Program) -> Bool {
  code = Code.new(program)
  learned = requirements.learn_among(code, field => field.hazard is not none)
  expect requirements.learn(code) == learned
  expect findings.find(code) == findings.find_among(code, (_, field) => field.hazard is not none)
  not learned.is_empty()
}

test "ruling fields out changes no verdict, however a field gets to its use" {
  carrier = each(Carrier.all)
  kind = each(Kind.all)
  is_safe = carrier is :checked or (carrier is :switched and kind is :of_interface)
  expect checked_against_all(routes.carried(kind, [carrier])) == not is_safe
}

test "ruling fields out changes no verdict, whatever happens between a check and a use" {
  meddling = each(Meddling.all)
  sample = routes.meddled(each(Kind.all), each(Check.all), meddling, [])
  expect checked_against_all(sample) == (meddling is not :nothing | :other_variable)
}

test "ruling fields out changes no verdict on a longer route" (
  kind: Kind,
  check: Check,
  meddling: Meddling,
  route: Route,
) {
  _ = checked_against_all(routes.carried(kind, route))
  _ = checked_against_all(routes.meddled(kind, check, meddling, route))
}
