A finding names the field, the site and the operation, across packages.

$ reqfields
main.go:4:15: Pool is built without Size
    main.go:5:3: calls Pool.Add
    pool/pool.go:3:42: calls Pool.slot
    pool/pool.go:4:43: job % p.Size divides by zero
exit 1

-- go.mod --
module m
-- main.go --
package main
import "m/pool"
func main() {
  workers := &pool.Pool{}
  workers.Add(1)
}
-- pool/pool.go --
package pool
type Pool struct{ Size int }
func (p *Pool) Add(job int) int { return p.slot(job) }
func (p *Pool) slot(job int) int { return job % p.Size }
