A comment after code silences a field on its own line.

$ reqfields
exit 0

-- main.go --
package main

type Ctrl struct {
	retries map[string]int
	notify  func()
}

func (c *Ctrl) Run() {
	c.retries["a"]++
	c.notify()
}

func main() {
	c := &Ctrl{notify: func() {}} //reqfields:ignore retries only built for a dry run
	c.Run()
}
