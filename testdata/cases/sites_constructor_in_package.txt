A value is followed out of another package's constructor, and through a recursive method.

$ reqfields app/...
app/ctl/ctl.go:5:27: Ctrl is built without seen
    app/main.go:6:7: gets it from New
    app/main.go:8:2: calls Ctrl.Mark
    app/ctl/ctl.go:13:32: c.seen[key] writes to a nil map
exit 1

-- app/go.mod --
module example.test/a

go 1.24
-- app/ctl/ctl.go --
package ctl

type Ctrl struct{ seen map[int]bool }

func New() *Ctrl { return new(Ctrl) }

func (c *Ctrl) Walk(depth int) {
	if depth > 0 {
		c.Walk(depth - 1)
	}
}

func (c *Ctrl) Mark(key int) { c.seen[key] = true }
-- app/main.go --
package main

import "example.test/a/ctl"

func main() {
	c := ctl.New()
	c.Walk(3)
	c.Mark(1)
}
