sync.Once fills a field in, a Duration's unit stands for it, and a range calls its iterator.
Dividing a float is no fault.

$ reqfields --requirements
main.go:22:45: Ctrl.Rate requires period, or count / int(c.period.Seconds()) divides by zero
main.go:27:19: Ctrl.MarkAll requires keys, or c.keys is a call on nil
exit 0

-- go.mod --
module example.test/a

go 1.24
-- main.go --
package main

import (
	"iter"
	"sync"
	"time"
)

type Ctrl struct {
	once   sync.Once
	seen   map[int]bool
	period time.Duration
	ratio  float64
	keys   iter.Seq[int]
}

func (c *Ctrl) Mark(key int) {
	c.once.Do(func() { c.seen = map[int]bool{} })
	c.seen[key] = true
}

func (c *Ctrl) Rate(count int) int { return count / int(c.period.Seconds()) }

func (c *Ctrl) Scale(size float64) float64 { return size / c.ratio }

func (c *Ctrl) MarkAll() {
	for key := range c.keys {
		c.Mark(key)
	}
}

func main() {}
