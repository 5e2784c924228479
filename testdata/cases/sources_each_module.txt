Each module's imports are looked for in that module first.

$ reqfields
exit 0

-- one/go.mod --
module m
-- one/a.go --
package a
import "m/b"
const A = b.One
-- one/b/b.go --
package b
const One = 1
-- two/go.mod --
module m
-- two/a.go --
package a
import "m/b"
const A = b.Two
-- two/b/b.go --
package b
const Two = 2
