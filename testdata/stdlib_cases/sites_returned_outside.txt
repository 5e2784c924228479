A value that's returned to code out of sight is reported, but not the one that comes with an error.

$ reqfields
pool.go:14:9: Pool is built without shards
    pool.go:10:6: returns it to code that may call Pool.Shard
    pool.go:17:43: key % p.shards divides by zero
exit 1

-- go.mod --
module example.test/a

go 1.24
-- pool.go --
package pool

import "errors"

type Pool struct {
	name   string
	shards int
}

func Open(name string) (Pool, error) {
	if name == "" {
		return Pool{}, errors.New("no name")
	}
	return Pool{name: name}, nil
}

func (p Pool) Shard(key int) int { return key % p.shards }
