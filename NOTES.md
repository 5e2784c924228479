# Notes

## Rules that must always hold
They hold within the limits in README.md, which also explains the words that they use.

1. A field that my method checks or fills in before it uses it is never called required, and nor is a
   pointer that's never followed. A check still counts when its answer goes through my helpers or a list
   of errors.
2. Reading an empty map, or appending to an empty slice, is never called a fault, whoever's method
   does it.
3. What a helper requires, its callers require too, however deep or recursive the calls are.
4. If I build a struct without a field, and it reaches an operation that needs the field, I'm told
   the field, the construction site and the operation, unless my comment excuses it. With `--pointers`,
   following a pointer is such an operation.
5. If my own calls fill a field in before its use, through whichever pointer, I'm not told that it's
   missing.
6. None of these hides a crash:
   - A check that doesn't keep the empty field from the use, wherever its answer goes, and whether the use
     is in the same method or a later one.
   - Wrapping my value in a struct that only embeds it as an interface, and making my calls on that.
   - Storing a new value in my receiver or parameter, unless something on the way may fill the field in.
   - Code that only reads my struct, even if the field is exported.
7. Passing my value through an interface and asserting it back changes nothing about what I'm told.
8. A struct whose empty embedded interface is never called isn't reported.
9. I'm never told that my code is fine when some of it couldn't be read, and I'm told if a search
   was cut short.
10. My code is only read. It's never changed or run.
11. `--pointers` only adds. Each report or requirement that I get without it, I get with it, word for
    word.
12. A `//reqfields:ignore` comment silences only the fields that it names, at the sites on the line that
    it covers. It never changes what `--requirements` lists.

## Other rules
- Indexing or slicing a pointer to an array follows it, and so does ranging over its items. Its length
  and its indexes alone need nothing.
- Taking `c.cfg.Title` as a value follows `cfg` there, if the method takes its receiver by value. Where
  a call through an interface or a function value has to follow a pointer to get to its receiver, the
  report ends at that call. If code out of sight may make the call, it ends at my method's name.
- If one statement follows a pointer twice, the first as written is shown. But a receiver is followed
  after the call's arguments, and an assignment's left side after any call on its right, unless it has a
  call of its own.
- A variable that had a copy of an empty pointer field, and is then given another nil, no longer stands
  for that field.
- A method that a struct gets from an embedded interface counts the same through another interface
  as on the struct itself. If the embedded one is empty, it's a call on nil where it's written.
  Otherwise it calls the held value's method, and the wrapper adds no line to the report.
- Taking a method from an empty interface field, as in `put := s.store.Put`, is a call on nil right there,
  whatever becomes of it. One from an interface that holds something, or `Store.Put`, is followed to where
  that value is called.
- When a wrapper is handed over, the methods that may be called include the wrapped value's that it promotes.
- A number that's zero whenever the field is stands for the field, in a divisor and in a check. That
  covers `c.n * k`, `c.n / 2`, `c.n << k`, `int(c.ratio)`, `min(c.n, 8)` and `c.period.Seconds()`. A sum
  doesn't, and nor does a length or a map's item.
- Comparing other arithmetic on the field, as in `c.n-1 > 0`, counts as comparing it with a variable.
- A loop such as `for i := 0; i < c.n; i++` is known not to run while `n` is empty, so what follows
  it counts whatever its body does.
- A variable holds a comparison's decision if it's known to differ between the two ways. A decision
  that goes through a global, a dependency or a container other than a list of errors isn't followed, and
  guards nothing.
- A branch or an arm that my value's type can't take gives no report for it, and neither does the
  code after an `x.(T)` that's sure to panic. Asserting a nil interface field isn't a fault by
  itself, but calling what comes back is.
- Writing `nil` or `0` for a field in a literal is the same as leaving it out.
- A site gets one report for each field. A use that's seen is shown in place of one that may happen.
- Uses in plain functions count, as well as those in methods.
- An empty field of a struct that's held by value is reported as `inner.field`, at the outer site.
- Converting a struct isn't a construction site. What it lacks is reported where it was first built.
  Code out of sight that gets a converted pointer may still call the first type's methods.
- A field has a setter if any code assigns to it or takes its address, or it has a tag.
  A constructor's assignment to the value that it has just built counts only for that site, and so
  does assigning a whole struct to the variable that the site declared. If a closure assigns a whole
  struct to a variable from outside it, that counts for whatever is in that variable.
- Storing a value in a receiver or a parameter doesn't make the holder's field count as replaced later.
  A holder that a goroutine sets up is out of sight. The value in one that's put in a global that's
  assigned to is still followed, even for a field that has a setter.
- Back in a caller that built the holder and kept it to itself, a write through another pointer fills
  nothing in. Nor does writing `nil` or `0` to the field, through any pointer.
- A dependency's code may set the exported fields of its own structs whenever it can get to them.
- A decoder may fill in an exported embedded interface. It isn't taken to replace what one
  holds, unless the checked code assigns to that field somewhere.
- A function that the checked code never calls, or only through an interface, is taken to have a caller
  out of sight that checks its error.
- A method of a dependency's map or pointer is handed any argument but a map, a slice, a number or the
  like, as other code out of sight is. It's never one of the methods that such code "may call".
- Only the standard library's `maps` is read, and copying from a map that's known to be nil writes nothing.
- A dependency's package-level errors aren't nil. By their names, `errors.Wrap` isn't nil unless its cause
  is, and fmt, log, slog, klog and logr only print their arguments.
- A call that's named like `os.Exit` or `log.Fatalf` never returns, unless its body is in sight. A
  method named `Exit` has to be given an exit code for that.
- My own package-level error isn't nil if it's declared with a value and never assigned to. If that
  value comes from a call other than `errors.New` or the like, its name has to be like `ErrX` or `errX`.
- An empty name in a `//reqfields:ignore` comment is passed over, so `a, b` names only `a`. A tab isn't a
  space. Such a comment that only follows another comment counts as alone on its line.
- Each name is judged by itself. One that's written twice for a line is needed both times, or is reported
  both times. A struct that's held by value has no name of its own, so `limits` doesn't cover `limits.shards`.
- These comments are only read in the files that are checked. They're still judged after a type error.
