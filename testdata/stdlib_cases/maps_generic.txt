A method of a dependency's generic map type may write to it, and so may maps.Copy.

$ reqfields --requirements
main.go:16:3: Tracker.Add requires names, or t.names.Insert(name) writes to a nil map
main.go:32:2: Tracker.Label requires labels, or maps.Copy(t.labels, more) writes to a nil map
exit 0

-- go.mod --
module example.test/a

go 1.24

require example.test/kit v1.0.0
-- main.go --
package main

import (
	"maps"

	"example.test/kit/sets"
)

type Tracker struct {
	names  sets.Set[string]
	labels map[string]string
}

func (t *Tracker) Add(name string) {
	if !t.names.Has(name) {
		t.names.Insert(name)
	}
}

func (t *Tracker) AddSafely(name string) {
	t.names.TryInsert(name)
	t.names.Ensure()
	t.names.Insert(name)
}

func (t *Tracker) Forget(name string) {
	t.names.Delete(name)
	t.names.Clone().Insert(name)
}

func (t *Tracker) Label(more map[string]string) {
	maps.Copy(t.labels, more)
}

func (t *Tracker) Snapshot(into map[string]string) {
	maps.Copy(into, t.labels)
}

func main() {}
-- vendor/example.test/kit/sets/sets.go --
package sets

type Set[T comparable] map[T]struct{}

func (s Set[T]) Insert(items ...T) Set[T] {
	for _, item := range items {
		s[item] = struct{}{}
	}
	return s
}

func (s Set[T]) Has(item T) bool {
	_, ok := s[item]
	return ok
}

func (s Set[T]) Delete(item T) { delete(s, item) }

func (s Set[T]) Clone() Set[T] {
	result := make(Set[T], len(s))
	for item := range s {
		result.Insert(item)
	}
	return result
}

func (s Set[T]) TryInsert(item T) {
	if s != nil {
		s.Insert(item)
	}
}

func (s *Set[T]) Ensure() {
	if *s == nil {
		*s = Set[T]{}
	}
}
