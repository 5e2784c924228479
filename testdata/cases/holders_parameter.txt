A struct that's assigned through a parameter is followed.

$ reqfields
main.go:18:11: Ctrl is built without retries
    main.go:19:2: calls Ctrl.Retry
    main.go:10:2: c.retries[key] writes to a nil map
main.go:23:7: Ctrl is built without retries
    main.go:32:2: gets it from wipe
    main.go:33:2: calls Ctrl.Retry
    main.go:10:2: c.retries[key] writes to a nil map
exit 1

-- main.go --
package main

type Ctrl struct {
	retries map[string]int
}

func (c *Ctrl) Reset() { c.retries = map[string]int{} }

func (c *Ctrl) Retry(key string) {
	c.retries[key]++
}

type Manager struct {
	ctrl Ctrl
}

func restart(m *Manager) {
	m.ctrl = Ctrl{}
	m.ctrl.Retry("a")
}

func wipe(c *Ctrl) {
	*c = Ctrl{}
}

func first() {
	restart(&Manager{ctrl: Ctrl{retries: map[string]int{}}})
}

func second() {
	c := &Ctrl{retries: map[string]int{}}
	wipe(c)
	c.Retry("b")
}

func main() {
	defer second()
	first()
}
