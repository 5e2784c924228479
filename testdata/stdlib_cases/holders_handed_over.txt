A holder that's handed over is followed from the methods that may be called.

$ reqfields
main.go:25:15: Counter is built without hits
    main.go:26:2: hands it to code that may call Hook.ServeHTTP
    main.go:21:2: calls Counter.Count
    main.go:13:2: c.hits[path] writes to a nil map
exit 1

-- main.go --
package main

import (
	"net/http"
	"net/http/httptest"
)

type Counter struct {
	hits map[string]int
}

func (c *Counter) Count(path string) {
	c.hits[path]++
}

type Hook struct {
	counter *Counter
}

func (h *Hook) ServeHTTP(_ http.ResponseWriter, r *http.Request) {
	h.counter.Count(r.URL.Path)
}

func (h *Hook) Register(mux *http.ServeMux) {
	h.counter = &Counter{}
	mux.Handle("/", h)
}

func main() {
	mux := http.NewServeMux()
	h := &Hook{}
	h.Register(mux)
	mux.ServeHTTP(httptest.NewRecorder(), httptest.NewRequest("GET", "/", nil))
}
