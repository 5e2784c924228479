A check whose answer goes through a helper only covers its own field.

$ reqfields
main.go:43:8: Ctrl is built without notify
    main.go:44:2: calls Ctrl.Run
    main.go:34:2: c.notify() is a call on nil
exit 1

-- main.go --
package main

import (
	"errors"
	"log"
)

type Ctrl struct {
	retries map[string]int
	notify  func()
}

func must(err error) {
	if err != nil {
		log.Fatal(err)
	}
}

func fail(err error) error {
	log.Print(err)
	return err
}

func (c *Ctrl) validate() error {
	if c.retries == nil {
		return fail(errors.New("no retries"))
	}
	return nil
}

func (c *Ctrl) Run() {
	must(c.validate())
	c.retries["a"]++
	c.notify()
}

func checked() {
	a := &Ctrl{notify: func() {}}
	a.Run()
}

func unchecked() {
	b := &Ctrl{retries: map[string]int{}}
	b.Run()
}

func main() {
	unchecked()
	checked()
}
