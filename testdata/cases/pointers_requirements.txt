--requirements lists pointers among the other fields.

$ reqfields --requirements --pointers
main.go:23:10: Ctrl.Run requires opts.cfg, or cfg.Name follows a nil pointer
main.go:15:2: Ctrl.Run requires done, or c.done() is a call on nil
main.go:23:10: Ctrl.walk requires opts.cfg, or cfg.Name follows a nil pointer
exit 0

-- main.go --
package main

type Config struct{ Name string }

type Options struct{ cfg *Config }

type Ctrl struct {
	opts  Options
	limit *int
	done  func()
}

func (c *Ctrl) Run() {
	c.walk(3)
	c.done()
}

func (c *Ctrl) walk(depth int) {
	if depth > 0 {
		c.walk(depth - 1)
	}
	cfg := c.opts.cfg
	println(cfg.Name)
}

func (c *Ctrl) Limit() int {
	if c.limit == nil {
		return 10
	}
	return *c.limit
}

func main() {}
