Code out of sight may call a method that follows a pointer.

$ reqfields --pointers
main.go:21:22: Hook is built without cfg
    main.go:21:2: hands it to code that may call Hook.ServeHTTP
    main.go:13:5: h.cfg.Paused follows a nil pointer
exit 1

-- main.go --
package main

import (
	"net/http"
	"net/http/httptest"
)

type Config struct{ Paused bool }

type Hook struct{ cfg *Config }

func (h *Hook) ServeHTTP(w http.ResponseWriter, r *http.Request) {
	if h.cfg.Paused {
		w.WriteHeader(503)
	}
}

func main() {
	mux := http.NewServeMux()
	mux.Handle("/new", &Hook{cfg: &Config{}})
	mux.Handle("/old", &Hook{})
	mux.ServeHTTP(httptest.NewRecorder(), httptest.NewRequest("GET", "/old", nil))
}
