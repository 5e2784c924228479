A field that's filled in through wrappers, and a stub's unused interface, aren't reported.

$ reqfields
exit 0

-- main.go --
package main

type Store interface {
	Open()
	Put(key string)
	Get(key string) int
}

type memory struct{ rows map[string]int }

func (m *memory) Open()              { m.rows = map[string]int{} }
func (m *memory) Put(key string)     { m.rows[key] = 1 }
func (m *memory) Get(key string) int { return m.rows[key] }

type counted struct {
	Store
	reads int
}

func (c *counted) Get(key string) int {
	c.reads++
	return c.Store.Get(key)
}

func Count(inner Store) Store {
	return &counted{Store: inner}
}

type stub struct{ Store }

func (stub) Get(string) int { return 0 }

func main() {
	inner := &memory{}
	store := Count(Count(inner))
	store.Open()
	store.Put("a")
	inner.Put("b")

	var partial Store = stub{}
	println(partial.Get("a"))
}
