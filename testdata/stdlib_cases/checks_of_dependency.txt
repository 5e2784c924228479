A dependency's check may give nil, even with Error in its name.

$ reqfields
main.go:36:8: Ctrl is built without retries
    main.go:37:2: calls Ctrl.AfterStatus
    main.go:11:2: c.retries["a"] writes to a nil map
main.go:38:8: Ctrl is built without retries
    main.go:39:2: calls Ctrl.AfterList
    main.go:18:2: c.retries["b"] writes to a nil map
exit 1

-- go.mod --
module example.test/a

go 1.24

require example.test/dep v1.0.0
-- main.go --
package main

import "example.test/dep"

type Ctrl struct{ retries map[string]int }

func (c *Ctrl) AfterStatus(status int) {
	if dep.CheckError(status) != nil {
		return
	}
	c.retries["a"]++
}

func (c *Ctrl) AfterList(errs []error) {
	if dep.ErrorOrNil(errs) != nil {
		return
	}
	c.retries["b"]++
}

func (c *Ctrl) validate() error {
	if c.retries == nil {
		return dep.NewFieldError("retries")
	}
	return nil
}

func (c *Ctrl) AfterCheck() {
	if c.validate() != nil {
		return
	}
	c.retries["c"]++
}

func main() {
	a := &Ctrl{}
	a.AfterStatus(200)
	b := &Ctrl{}
	b.AfterList(nil)
	c := &Ctrl{}
	c.AfterCheck()
}
-- vendor/example.test/dep/dep.go --
package dep

import "errors"

func CheckError(status int) error {
	if status >= 400 {
		return errors.New("failed")
	}
	return nil
}

func ErrorOrNil(errs []error) error {
	if len(errs) > 0 {
		return errs[0]
	}
	return nil
}

func NewFieldError(name string) error { return errors.New(name + " is required") }
-- vendor/modules.txt --
# example.test/dep v1.0.0
## explicit; go 1.24
example.test/dep
