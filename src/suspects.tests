import ./liveness
import ./samples

test "only fields that can reach a failing operation are suspects" {
  source = `
    type C struct {
      divisor, passed, returned, viaClosure, viaPointer, viaAny, counter, dividend int
      ofOtherType int8
      written, read, checked, lazy, checkedInOther map[int]int
      called, kept func()
      items []int
    }
    func divide(x, by int) int { return x / by }
    func (c *C) get() int      { return c.returned }
    func (c *C) M(other *C) {
      c.counter++
      c.written[c.read[0]] = c.dividend/c.divisor + divide(c.dividend, c.passed) + 1/c.get()
      p := &c.viaPointer
      func(by int) { c.items = append(c.items, 1/by, 1 / *p) }(c.viaClosure)
      _, _ = 1/any(c.viaAny).(int), any(c.ofOtherType)
      c.called()
      _ = c.kept
      if m := c.checked; m != nil { m[0] = 1 }
      if c.lazy == nil { c.lazy = map[int]int{} }
      c.lazy[0] = 1
      if c.checkedInOther != nil { c = other; c.checkedInOther[0] = 1 }
    }
    `
  code = samples.translated(source)
  suspects = Suspects.new(code, code.functions.map(function => liveness.live_variables(function)))
  expect code.structs[0].fields.filter(field => suspects.has(field)).map(field => field.name) == [
    "divisor", "passed", "returned", "viaClosure", "viaPointer", "viaAny", "written",
    "checkedInOther", "called",
  ]
}
