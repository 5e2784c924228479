A comment covers each site on its line.

$ reqfields
main.go:15:53: ignoring notify isn't needed
exit 1

-- main.go --
package main

type Ctrl struct {
	retries map[string]int
	notify  func()
}

func (c *Ctrl) Run() {
	c.retries["a"]++
	c.notify()
}

func main() {
	quiet := func() {}
	a, b := &Ctrl{notify: quiet}, &Ctrl{notify: quiet} //reqfields:ignore notify,retries
	a.Run()
	b.Run()
}
