A dependency's method that makes the map fills it in.

$ reqfields
main.go:20:10: Tracker is built without names
    main.go:22:2: calls remember
    main.go:12:2: names.Insert(name) writes to a nil map
exit 1

-- go.mod --
module example.test/a

go 1.24

require example.test/kit v1.0.0
-- main.go --
package main

import "example.test/kit/sets"

type Tracker struct {
	names sets.Set[string]
}

func (t *Tracker) Reset() { t.names = sets.Set[string]{} }

func remember(names sets.Set[string], name string) {
	names.Insert(name)
}

func main() {
	ready := &Tracker{}
	ready.names.Ensure()
	remember(ready.names, "a")

	old := &Tracker{}
	old.names.TryInsert("a")
	remember(old.names, "b")
}
-- vendor/example.test/kit/sets/sets.go --
package sets

type Set[T comparable] map[T]struct{}

func (s Set[T]) Insert(items ...T) Set[T] {
	for _, item := range items {
		s[item] = struct{}{}
	}
	return s
}

func (s Set[T]) Has(item T) bool {
	_, ok := s[item]
	return ok
}

func (s Set[T]) Delete(item T) { delete(s, item) }

func (s Set[T]) Clone() Set[T] {
	result := make(Set[T], len(s))
	for item := range s {
		result.Insert(item)
	}
	return result
}

func (s Set[T]) TryInsert(item T) {
	if s != nil {
		s.Insert(item)
	}
}

func (s *Set[T]) Ensure() {
	if *s == nil {
		*s = Set[T]{}
	}
}
