A check counts when its errors are gathered, unless the list can be empty without the field.

$ reqfields
main.go:55:8: Ctrl is built without retries
    main.go:56:2: calls Ctrl.NameOnly
    main.go:47:2: c.retries["c"] writes to a nil map
exit 1

-- main.go --
package main

import "errors"

type Ctrl struct {
	name    string
	retries map[string]int
}

func (c *Ctrl) checkName() (errs []error) {
	if c.name == "" {
		errs = append(errs, errors.New("no name"))
	}
	return errs
}

func (c *Ctrl) checkRetries() (errs []error) {
	if c.retries == nil {
		errs = append(errs, errors.New("no retries"))
	}
	return errs
}

func (c *Ctrl) validate() (errs []error) {
	errs = append(errs, c.checkRetries()...)
	return append(errs, c.checkName()...)
}

func (c *Ctrl) Listed() {
	if len(c.validate()) > 0 {
		return
	}
	c.retries["a"]++
}

func (c *Ctrl) Joined() {
	if errors.Join(c.validate()...) != nil {
		return
	}
	c.retries["b"]++
}

func (c *Ctrl) NameOnly() {
	if errors.Join(c.checkName()...) != nil {
		return
	}
	c.retries["c"]++
}

func main() {
	a := &Ctrl{name: "a"}
	a.Listed()
	b := &Ctrl{name: "b"}
	b.Joined()
	c := &Ctrl{name: "c"}
	c.NameOnly()
}
