A check counts when its answer goes through a helper, unless that only logs it.

$ reqfields --requirements
main.go:63:2: Ctrl.Warn requires retries, or c.retries["d"] writes to a nil map
exit 0

-- main.go --
package main

import (
	"errors"
	"fmt"
	"log"
	"os"
)

type Ctrl struct{ retries map[string]int }

func must(err error) {
	if err != nil {
		log.Fatal(err)
	}
}

func warn(err error) {
	if err != nil {
		log.Print(err)
	}
}

func assert(ok bool) {
	if !ok {
		os.Exit(3)
	}
}

func wrap(err error) error {
	if err == nil {
		return nil
	}
	return fmt.Errorf("invalid: %w", err)
}

func (c *Ctrl) validate() error {
	if c.retries == nil {
		return errors.New("no retries")
	}
	return nil
}

func (c *Ctrl) Must() {
	must(c.validate())
	c.retries["a"]++
}

func (c *Ctrl) Assert() {
	assert(c.retries != nil)
	c.retries["b"]++
}

func (c *Ctrl) Wrap() {
	if wrap(c.validate()) != nil {
		return
	}
	c.retries["c"]++
}

func (c *Ctrl) Warn() {
	warn(c.validate())
	c.retries["d"]++
}

func main() {}
