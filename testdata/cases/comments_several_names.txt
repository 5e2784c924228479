A comment can name several fields, and those of a struct that's held by value.

$ reqfields
exit 0

-- main.go --
package main

type Limits struct{ shards int }

type Ctrl struct {
	name    string
	retries map[string]int
	limits  Limits
}

func (c *Ctrl) Run(key string) {
	c.retries[key] = len(key) % c.limits.shards
}

func NewDry() *Ctrl {
	return &Ctrl{ //reqfields:ignore limits.shards,retries
		name: "dry",
	}
}

func main() { NewDry().Run("a") }
