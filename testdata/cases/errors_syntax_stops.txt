A syntax error stops the run, even if another file has something to report.

$ reqfields
stderr: reqfields: other.go:3:6: expected 'IDENT', found '{'
exit 2

-- go.mod --
module example.test/a

go 1.24
-- main.go --
package main

type Ctrl struct{ retries map[string]int }

func main() {
	c := &Ctrl{}
	c.retries["a"]++
}
-- other.go --
package main

func {
