A comment doesn't silence the same line of another file.

$ reqfields
b.go:2:12: C is built without f
    b.go:2:12: new(C).f() is a call on nil
exit 1

-- a.go --
package main
func a() { new(C).f() } //reqfields:ignore f
-- b.go --
package main
func b() { new(C).f() }
type C struct{ f func() }
