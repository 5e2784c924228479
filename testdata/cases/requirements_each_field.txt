--requirements lists each method's fields, with the operation.

$ reqfields --requirements
a.go:3:31: Pool.Add requires jobs, or p.jobs[job % p.size] writes to a nil map
a.go:3:38: Pool.Add requires size, or job % p.size divides by zero
exit 0

-- a.go --
package a
type Pool struct{ jobs map[int]bool; size int }
func (p *Pool) Add(job int) { p.jobs[job%p.size] = true }
