A type error is printed, and the rest is still checked.

$ reqfields
main.go:6:8: Ctrl is built without retries
    main.go:7:2: c.retries["a"] writes to a nil map
stderr: reqfields: other.go:3:13: undefined: unheardOf
exit 1

-- go.mod --
module example.test/a

go 1.24
-- main.go --
package main

type Ctrl struct{ retries map[string]int }

func main() {
	c := &Ctrl{}
	c.retries["a"]++
}
-- other.go --
package main

var limit = unheardOf
