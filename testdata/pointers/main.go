package main

type Config struct{ Workers int }

type Ctrl struct{ cfg *Config }

func (c *Ctrl) Run() { println(c.cfg.Workers) }

func main() {
	c := &Ctrl{}
	c.Run()
}
