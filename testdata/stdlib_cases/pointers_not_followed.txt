A pointer that's checked, filled in, passed or walked to its end isn't required.

$ reqfields --pointers
exit 0

-- main.go --
package main

import "fmt"

type Config struct{ name string }

func (c *Config) Name() string {
	if c == nil {
		return "default"
	}
	return c.name
}

type Node struct {
	next *Node
	size int
}

type Ctrl struct {
	checked *Config
	filled  *Config
	asked   *Config
	passed  *Config
	head    *Node
}

func same(a, b *Config) bool { return a == b }

func (c *Ctrl) Run() {
	if c.checked != nil && c.checked.name != "" {
		println(c.checked.name)
	}
	if c.filled == nil {
		c.filled = &Config{}
	}
	println(c.filled.name, c.asked.Name())
	fmt.Println(c.passed, same(c.passed, c.asked))
	for n := c.head; n != nil; n = n.next {
		println(n.size)
	}
}

func main() {
	(&Ctrl{}).Run()
	(&Ctrl{head: &Node{size: 1}}).Run()
}
