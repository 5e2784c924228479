Taking a method from an empty interface is a call on nil, whatever becomes of it.

$ reqfields
main.go:26:8: Server is built without api
    main.go:27:2: calls Server.Routes
    main.go:12:24: s.api.List is a call on nil
main.go:28:8: Server is built without api
    main.go:29:2: calls Server.Table
    main.go:16:43: s.api.List is a call on nil
exit 1

-- main.go --
package main

import "net/http"

type API interface {
	List(w http.ResponseWriter, r *http.Request)
}

type Server struct{ api API }

func (s *Server) Routes() {
	http.HandleFunc("/a", s.api.List)
}

func (s *Server) Table() map[string]http.HandlerFunc {
	return map[string]http.HandlerFunc{"/b": s.api.List}
}

func (s *Server) Optional() {
	if s.api != nil {
		http.HandleFunc("/c", s.api.List)
	}
}

func main() {
	a := &Server{}
	a.Routes()
	b := &Server{}
	b.Table()
	c := &Server{}
	c.Optional()
}
