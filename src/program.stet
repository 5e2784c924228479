// Go code, reduced to what can fill in, check, copy or need a field.

pub type Variable = Size
pub type FieldId = Size

// A variable, or something that's reached from one. If c is a pointer, c.cache has two steps.
pub data Place { variable: Variable, steps: List<Step> = [] }
pub type Step = deref | field(FieldId)

// What a branch knows about a value. Equal constants have the same number, and none is empty.
pub type Test = empty | filled | equals(Size) | differs(Size)
