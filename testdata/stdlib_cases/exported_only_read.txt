Code that only reads a struct doesn't hide a crash on an exported field.

$ reqfields
main.go:16:8: Ctrl is built without Retries
    main.go:18:2: c.Retries["a"] writes to a nil map
main.go:22:8: Ctrl is built without Retries
    main.go:24:2: c.Retries["b"] writes to a nil map
main.go:29:8: Ctrl is built without Retries
    main.go:31:2: c.Retries["c"] writes to a nil map
main.go:35:8: Ctrl is built without Retries
    main.go:37:2: c.Retries["d"] writes to a nil map
exit 1

-- main.go --
package main

import (
	"log/slog"
	"sort"
)

type Ctrl struct {
	Name    string
	Retries map[string]int
}

func (c *Ctrl) watch() { println(c.Name) }

func watched() {
	c := &Ctrl{Name: "a"}
	go c.watch()
	c.Retries["a"]++
}

func sorted(names []string) {
	c := &Ctrl{Name: "b"}
	sort.Slice(names, func(i, j int) bool { return names[i] == c.Name })
	c.Retries["b"]++
}

func listed() {
	all := map[string]*Ctrl{}
	c := &Ctrl{Name: "c"}
	all[c.Name] = c
	c.Retries["c"]++
}

func logged() {
	c := &Ctrl{Name: "d"}
	slog.Info("start", slog.Any("ctrl", c))
	c.Retries["d"]++
}

func main() {
	watched()
	sorted([]string{"x", "y"})
	listed()
	logged()
}
