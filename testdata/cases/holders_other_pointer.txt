A field that's filled in by way of another pointer to its holder isn't reported.

$ reqfields
exit 0

-- main.go --
package main

type Ctrl struct {
	retries map[string]int
}

func (c *Ctrl) Reset() { c.retries = map[string]int{} }

func (c *Ctrl) Retry(key string) {
	c.retries[key]++
}

type Manager struct {
	ctrl   *Ctrl
	worker *worker
}

type worker struct {
	parent *Manager
}

func (w *worker) prepare() { w.parent.ctrl.Reset() }

func (w *worker) replace() { w.parent.ctrl = &Ctrl{retries: map[string]int{}} }

func (m *Manager) Setup() {
	m.ctrl = &Ctrl{}
}

func (m *Manager) Prepared() {
	m.ctrl = &Ctrl{}
	m.worker.prepare()
	m.ctrl.Retry("a")
}

func (m *Manager) Replaced() {
	m.ctrl = &Ctrl{}
	m.worker.replace()
	m.ctrl.Retry("b")
}

func main() {
	m := &Manager{}
	m.worker = &worker{parent: m}
	m.Prepared()
	m.Replaced()
	m.Setup()
	m.ctrl.Reset()
	m.ctrl.Retry("c")
}
