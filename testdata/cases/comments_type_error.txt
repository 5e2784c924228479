Silencing every report doesn't hide a type error.

$ reqfields
stderr: reqfields: main.go:14:9: undefined: b
exit 2

-- main.go --
package main

type Ctrl struct {
	retries map[string]int
	notify  func()
}

func (c *Ctrl) Run() {
	c.retries["a"]++
	c.notify()
}

func main() { new(Ctrl).Run() } //reqfields:ignore retries,notify
var A = b
