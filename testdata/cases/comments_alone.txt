A comment that's alone silences only what it names, on the next line.

$ reqfields
main.go:15:8: Ctrl is built without notify
    main.go:17:2: calls Ctrl.Run
    main.go:10:2: c.notify() is a call on nil
main.go:16:8: Ctrl is built without retries
    main.go:18:2: calls Ctrl.Run
    main.go:9:2: c.retries["a"] writes to a nil map
exit 1

-- main.go --
package main

type Ctrl struct {
	retries map[string]int
	notify  func()
}

func (c *Ctrl) Run() {
	c.retries["a"]++
	c.notify()
}

func main() {
	//reqfields:ignore retries notify is still to do
	a := &Ctrl{}
	b := &Ctrl{notify: func() {}}
	a.Run()
	b.Run()
}
