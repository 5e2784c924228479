An interface that holds a nil pointer isn't nil.

$ reqfields --pointers
main.go:20:8: Ctrl is built without metrics
    main.go:21:2: calls Ctrl.Run
    main.go:17:24: calls notify
    main.go:11:3: calls Metrics.Observe
    main.go:7:31: m.seen follows a nil pointer
exit 1

-- main.go --
package main

type Observer interface{ Observe() }

type Metrics struct{ seen int }

func (m *Metrics) Observe() { m.seen++ }

func notify(o Observer) {
	if o != nil {
		o.Observe()
	}
}

type Ctrl struct{ metrics *Metrics }

func (c *Ctrl) Run() { notify(c.metrics) }

func main() {
	c := &Ctrl{}
	c.Run()
}
