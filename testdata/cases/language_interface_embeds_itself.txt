An interface that embeds itself in a method's result is checked.

$ reqfields
exit 0

-- a.go --
package a
type I interface{ M() interface{ I } }
func f(i I) { _, _ = i.M().(interface{ I }) }
