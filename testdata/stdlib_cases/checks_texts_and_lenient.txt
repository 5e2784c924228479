A check counts through a list of texts or a joined error, but not through a helper that may let it pass.

$ reqfields --requirements
main.go:44:2: Ctrl.Lenient requires retries, or c.retries["c"] writes to a nil map
exit 0

-- go.mod --
module example.test/a

go 1.24
-- main.go --
package main

import (
	"errors"
	"log"
)

type Ctrl struct{ retries map[string]int }

func (c *Ctrl) problems() (all []string) {
	if c.retries == nil {
		all = append(all, "no retries")
	}
	return all
}

func (c *Ctrl) validate() (err error) {
	if c.retries == nil {
		err = errors.Join(err, errors.New("no retries"))
	}
	return err
}

func check(strict bool, err error) {
	if strict && err != nil {
		log.Fatal(err)
	}
}

func (c *Ctrl) Listed() {
	if len(c.problems()) == 0 {
		c.retries["a"]++
	}
}

func (c *Ctrl) Joined() {
	if c.validate() == nil {
		c.retries["b"]++
	}
}

func (c *Ctrl) Lenient(strict bool) {
	check(strict, c.validate())
	c.retries["c"]++
}

func main() {}
