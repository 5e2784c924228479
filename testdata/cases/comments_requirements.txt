--requirements pays no attention to the comments.

$ reqfields --requirements
main.go:9:2: Ctrl.Run requires retries, or c.retries["a"] writes to a nil map
main.go:10:2: Ctrl.Run requires notify, or c.notify() is a call on nil
exit 0

-- main.go --
package main

type Ctrl struct {
	retries map[string]int
	notify  func()
}

func (c *Ctrl) Run() {
	c.retries["a"]++
	c.notify()
}

func main() {
	c := &Ctrl{} //reqfields:ignore retries,nothing
	c.Run()
}
