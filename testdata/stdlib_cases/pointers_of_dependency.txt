A dependency's pointer method counts by its body, and the report ends at the call.

$ reqfields --pointers
main.go:24:8: Ctrl is built without mu
    main.go:25:2: calls Ctrl.Stop
    main.go:18:2: c.mu.Lock() follows a nil pointer
exit 1

-- main.go --
package main

import (
	"bytes"
	"os"
	"sync"
)

type Ctrl struct {
	log  *bytes.Buffer
	file *os.File
	mu   *sync.Mutex
}

func (c *Ctrl) Stop() {
	println(c.log.String())
	c.file.Close()
	c.mu.Lock()
	defer c.mu.Unlock()
}

func main() {
	(&Ctrl{mu: &sync.Mutex{}}).Stop()
	c := &Ctrl{}
	c.Stop()
}
