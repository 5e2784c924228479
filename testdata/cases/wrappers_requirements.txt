--requirements follows a call through an embedded interface.

$ reqfields --requirements
main.go:11:9: Reconciler.Reconcile requires Client, or from.Get(key) is a call on nil
main.go:23:2: Reconciler.Reconcile requires Seen, or r.Seen[key] writes to a nil map
exit 0

-- main.go --
package main

type Reader interface{ Get(key string) error }

type Client interface {
	Reader
	Put(key string) error
}

func load(from Reader, key string) error {
	return from.Get(key)
}

type Reconciler struct {
	Client
	Seen map[string]int
}

func (r *Reconciler) Reconcile(key string) error {
	if err := load(r, key); err != nil {
		return err
	}
	r.Seen[key]++
	return nil
}

func main() {}
