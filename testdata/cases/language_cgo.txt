Code that uses cgo can be checked.

$ reqfields
exit 0

-- a.go --
package a
import "C"
type flags = C.int
func address() *flags { return nil }
func set() { *address() = C.FLAG }
