A comment that's written any other way is an ordinary one.

$ reqfields
main.go:15:8: Ctrl is built without retries
    main.go:16:2: calls Ctrl.Run
    main.go:9:2: c.retries["a"] writes to a nil map
main.go:17:8: Ctrl is built without retries
    main.go:18:2: calls Ctrl.Run
    main.go:9:2: c.retries["a"] writes to a nil map
exit 1

-- main.go --
package main

type Ctrl struct {
	retries map[string]int
	notify  func()
}

func (c *Ctrl) Run() {
	c.retries["a"]++
	c.notify()
}

func main() {
	// reqfields:ignore retries
	a := &Ctrl{notify: func() {}} //reqfields:ignore
	a.Run()
	b := &Ctrl{notify: func() { println("//reqfields:ignore retries ") }}
	b.Run()
}
