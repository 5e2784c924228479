A field that's filled in through a global only counts if that's in time.

$ reqfields
main.go:32:12: Ctrl is built without retries
    main.go:33:2: calls Ctrl.Retry
    main.go:10:2: c.retries[key] writes to a nil map
exit 1

-- main.go --
package main

type Ctrl struct {
	retries map[string]int
}

func (c *Ctrl) Reset() { c.retries = map[string]int{} }

func (c *Ctrl) Retry(key string) {
	c.retries[key]++
}

type Manager struct {
	ctrl *Ctrl
}

var current *Manager

func resetCurrent() { current.ctrl.Reset() }

func inTime() {
	m := &Manager{}
	current = m
	m.ctrl = &Ctrl{}
	resetCurrent()
	m.ctrl.Retry("a")
}

func tooLate() {
	m := &Manager{}
	current = m
	m.ctrl = &Ctrl{}
	m.ctrl.Retry("b")
	resetCurrent()
}

func main() {
	inTime()
	tooLate()
}
