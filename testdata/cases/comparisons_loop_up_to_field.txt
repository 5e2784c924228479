A loop up to a field doesn't hide a later method's use of it.

$ reqfields
main.go:19:8: Pool is built without workers
    main.go:21:2: calls Pool.Shard
    main.go:15:9: len(key) % p.workers divides by zero
exit 1

-- main.go --
package main

type Pool struct {
	name    string
	workers int
}

func (p *Pool) Start() {
	for i := 0; i < p.workers; i++ {
		println("worker", i)
	}
}

func (p *Pool) Shard(key string) int {
	return len(key) % p.workers
}

func main() {
	p := &Pool{name: "nodes"}
	p.Start()
	p.Shard("a")
}
