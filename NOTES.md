# Notes

## Open questions
- **Does any check count, or only one that protects the use?** Only one that keeps the empty value
  from the operation. `if c.m == nil { log.Print("oops") }` before `c.m[k] = v` still crashes, so
  `m` is required.
- **Is calling a method of a nil interface field "calling a function"?** Taken as yes, since
  `r.Recorder.Event(…)` is how operators usually crash. Following a nil pointer isn't in the spec's
  list, and isn't reported.
- **Is dividing a float by zero a fault?** Taken as no. It gives an infinity, and nothing fails.

## Rules that must always hold
1. A field that my method checks or fills in before it uses it is never called required.
2. Reading an empty map, or appending to an empty slice, is never called a fault.
3. What a helper requires, its callers require too, however deep or recursive the calls are.
4. If I build a struct without a field, and it reaches an operation that needs the field, I'm told
   the field, the construction site and the operation. If I fill it in on the way, I'm not.
5. I'm never told that my code is fine when some of it couldn't be checked.
6. My code is only read. It's never changed or run.
