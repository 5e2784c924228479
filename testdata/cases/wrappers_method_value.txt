Taking a method from an empty embedded interface is a call on nil. Taking one from a full one needs nothing.

$ reqfields
main.go:15:12: Server is built without API
    main.go:16:35: empty.List is a call on nil
exit 1

-- go.mod --
module example.test/a

go 1.24
-- main.go --
package main

type API interface{ List() }

type store struct{ hits map[string]int }

func (s *store) List() { s.hits["list"]++ }

type Server struct{ API }

func main() {
	full := &Server{API: &store{}}
	unused := full.List
	_ = unused
	empty := &Server{}
	routes := map[string]func(){"/": empty.List}
	_ = routes
}
