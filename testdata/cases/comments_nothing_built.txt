A name isn't needed on a line where nothing is built.

$ reqfields
main.go:14:19: ignoring retries isn't needed
main.go:15:8: Ctrl is built without retries
    main.go:16:2: calls Ctrl.Run
    main.go:9:2: c.retries["a"] writes to a nil map
main.go:16:10: ignoring retries isn't needed
exit 1

-- main.go --
package main

type Ctrl struct {
	retries map[string]int
	notify  func()
}

func (c *Ctrl) Run() {
	c.retries["a"]++
	c.notify()
}

func main() {
	println("start") //reqfields:ignore retries
	c := &Ctrl{notify: func() {}}
	c.Run() //reqfields:ignore retries
}
