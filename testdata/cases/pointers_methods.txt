A method follows its pointer by its body, or by taking its receiver by value.

$ reqfields --pointers
main.go:25:28: Ctrl is built without Base
    main.go:28:7: gets it from New
    main.go:29:2: calls Ctrl.Run
    main.go:20:10: c.Name follows a nil pointer
main.go:25:28: Ctrl is built without metrics
    main.go:28:7: gets it from New
    main.go:29:2: calls Ctrl.Run
    main.go:21:2: calls Metrics.Observe
    main.go:5:31: m.seen follows a nil pointer
main.go:25:28: Ctrl is built without cfg
    main.go:28:7: gets it from New
    main.go:29:2: calls Ctrl.Run
    main.go:22:10: c.cfg.Title() follows a nil pointer
exit 1

-- main.go --
package main

type Metrics struct{ seen int }

func (m *Metrics) Observe() { m.seen++ }

type Config struct{ name string }

func (c Config) Title() string { return "config" }

type Base struct{ Name string }

type Ctrl struct {
	*Base
	metrics *Metrics
	cfg     *Config
}

func (c *Ctrl) Run() {
	println(c.Name)
	c.metrics.Observe()
	println(c.cfg.Title())
}

func New() *Ctrl { return &Ctrl{cfg: nil} }

func main() {
	c := New()
	c.Run()
}
