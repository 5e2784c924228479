An import cycle is reported.

$ reqfields
stderr: reqfields: b/b.go:2:10: could not import m/a (import cycle)
exit 2

-- go.mod --
module m
-- a/a.go --
package a
import _ "m/b"
-- b/b.go --
package b
import _ "m/a"
