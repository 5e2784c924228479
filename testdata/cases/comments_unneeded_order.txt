A name that isn't needed is reported among the others, in the order written.

$ reqfields
main.go:14:2: ignoring retrys isn't needed
main.go:14:2: ignoring notify isn't needed
main.go:15:8: Ctrl is built without retries
    main.go:16:2: calls Ctrl.Run
    main.go:9:2: c.retries["a"] writes to a nil map
main.go:17:8: Ctrl is built without notify
    main.go:18:2: calls Ctrl.Run
    main.go:10:2: c.notify() is a call on nil
main.go:17:40: ignoring retries isn't needed
exit 1

-- main.go --
package main

type Ctrl struct {
	retries map[string]int
	notify  func()
}

func (c *Ctrl) Run() {
	c.retries["a"]++
	c.notify()
}

func main() {
	//reqfields:ignore retrys,notify
	a := &Ctrl{notify: func() {}}
	a.Run()
	b := &Ctrl{retries: map[string]int{}} //reqfields:ignore retries
	b.Run()
}
