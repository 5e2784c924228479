import ./program { Hazard }
import ./samples

// Returns the operations in a method's body that are marked as failing on an empty value.
fn hazards(body: Str) -> List<(Hazard, Text)> {
  fields = "m map[int]int; s []int; n int; f float64"
  code = samples.translated("type C struct \{ {fields} }\nfunc (c *C) M(x int) \{ {body} }")
  code.operations.map(operation => (operation.hazard, operation.source))
}

test hazards {
  "c.m[x] = 1"           => [(:map_write, "c.m[x]")]
  "c.m[x]++"             => [(:map_write, "c.m[x]")]
  "x, (c.m[0]) = 1, 2"   => [(:map_write, "c.m[0]")]
  "c.m[x] /= c.n"        => [(:division, "c.m[x] / c.n"), (:map_write, "c.m[x]")]
  "_ = c.s[x%c.n:]"      => [(:division, "x % c.n")]
  "x = c.m[x]"           => []
  "c.s = append(c.s, 1)" => []
  "c.s[x] = x / 2"       => []
  "c.f = 1 / c.f"        => []
}
