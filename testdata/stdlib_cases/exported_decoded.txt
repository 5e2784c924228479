A decoder may fill the field in, from a goroutine or a callback, or inside a slice.

$ reqfields
exit 0

-- main.go --
package main

import (
	"encoding/json"
	"slices"
)

type Ctrl struct{ Retries map[string]int }

func (c *Ctrl) load(done chan bool) {
	json.Unmarshal([]byte(`{"Retries":{}}`), c)
	done <- true
}

func inGoroutine() {
	c := &Ctrl{}
	done := make(chan bool)
	go c.load(done)
	<-done
	c.Retries["a"]++
}

func inCallback(texts []string) {
	c := &Ctrl{}
	if slices.ContainsFunc(texts, func(t string) bool { return json.Unmarshal([]byte(t), c) == nil }) {
		c.Retries["b"]++
	}
}

func inSlice() {
	c := &Ctrl{}
	all := []*Ctrl{c}
	json.Unmarshal([]byte(`[{"Retries":{}}]`), &all)
	c.Retries["c"]++
}

func main() {
	inGoroutine()
	inCallback([]string{`{"Retries":{}}`})
	inSlice()
}
