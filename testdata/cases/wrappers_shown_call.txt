A wrapper's call is shown as a call of the wrapped value's method.

$ reqfields
main.go:30:18: memory is built without rows
    main.go:32:2: calls memory.Put
    main.go:12:40: m.rows[key] writes to a nil map
exit 1

-- main.go --
package main

type Store interface {
	Open()
	Put(key string)
	Get(key string) int
}

type memory struct{ rows map[string]int }

func (m *memory) Open()              { m.rows = map[string]int{} }
func (m *memory) Put(key string)     { m.rows[key] = 1 }
func (m *memory) Get(key string) int { return m.rows[key] }

type counted struct {
	Store
	reads int
}

func (c *counted) Get(key string) int {
	c.reads++
	return c.Store.Get(key)
}

func Count(inner Store) Store {
	return &counted{Store: inner}
}

func main() {
	store := Count(&memory{})
	println(store.Get("a"))
	store.Put("a")
}
