--pointers adds the pointer fields, in the struct's order.

$ reqfields --pointers
main.go:20:8: Ctrl is built without cfg
    main.go:21:2: calls Ctrl.Run
    main.go:14:10: c.cfg.Limits follows a nil pointer
main.go:20:8: Ctrl is built without retries
    main.go:21:2: calls Ctrl.Run
    main.go:15:2: c.retries["web"] writes to a nil map
main.go:20:8: Ctrl is built without replicas
    main.go:21:2: calls Ctrl.Run
    main.go:16:2: *c.replicas follows a nil pointer
exit 1

$ reqfields
main.go:20:8: Ctrl is built without retries
    main.go:21:2: calls Ctrl.Run
    main.go:15:2: c.retries["web"] writes to a nil map
exit 1

-- main.go --
package main

type Limits struct{ Max int }

type Config struct{ Limits Limits }

type Ctrl struct {
	cfg      *Config
	retries  map[string]int
	replicas *int
}

func (c *Ctrl) Run() {
	println(c.cfg.Limits.Max)
	c.retries["web"] = 1
	*c.replicas = 3
}

func main() {
	c := &Ctrl{}
	c.Run()
}
