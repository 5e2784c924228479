An empty embedded interface that's handed over counts if a method of the user's needs it.

$ reqfields
main.go:30:19: Hook is built without Client
    main.go:30:2: hands it to code that may call Hook.ServeHTTP
    main.go:25:2: calls load
    main.go:16:9: from.Get(key) is a call on nil
exit 1

-- main.go --
package main

import (
	"net/http"
	"net/http/httptest"
)

type Reader interface{ Get(key string) error }

type Client interface {
	Reader
	Put(key string) error
}

func load(from Reader, key string) error {
	return from.Get(key)
}

type Hook struct {
	Client
	name string
}

func (h *Hook) ServeHTTP(http.ResponseWriter, *http.Request) {
	load(h, h.name)
}

func main() {
	mux := http.NewServeMux()
	mux.Handle("/", &Hook{name: "a"})
	mux.ServeHTTP(httptest.NewRecorder(), httptest.NewRequest("GET", "/", nil))
}
