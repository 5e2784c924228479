A value that's stored in a receiver is followed out to the caller.

$ reqfields
main.go:18:12: Ctrl is built without retries
    main.go:27:2: gets it from Manager.Setup
    main.go:28:2: calls Manager.Run
    main.go:22:2: calls Ctrl.Retry
    main.go:10:2: c.retries[key] writes to a nil map
exit 1

-- main.go --
package main

type Ctrl struct {
	retries map[string]int
}

func (c *Ctrl) Reset() { c.retries = map[string]int{} }

func (c *Ctrl) Retry(key string) {
	c.retries[key]++
}

type Manager struct {
	ctrl *Ctrl
}

func (m *Manager) Setup() {
	m.ctrl = &Ctrl{}
}

func (m *Manager) Run() {
	m.ctrl.Retry("a")
}

func main() {
	m := &Manager{}
	m.Setup()
	m.Run()
}
