The other fields are still followed after a call through an embedded interface.

$ reqfields
main.go:33:8: Reconciler is built without Seen
    main.go:34:2: calls Reconciler.Reconcile
    main.go:28:2: r.Seen[key] writes to a nil map
exit 1

-- main.go --
package main

type Reader interface{ Get(key string) error }

type Client interface {
	Reader
	Put(key string) error
}

func load(from Reader, key string) error {
	return from.Get(key)
}

type fake struct{}

func (fake) Get(string) error { return nil }
func (fake) Put(string) error { return nil }

type Reconciler struct {
	Client
	Seen map[string]int
}

func (r *Reconciler) Reconcile(key string) error {
	if err := load(r, key); err != nil {
		return err
	}
	r.Seen[key]++
	return nil
}

func main() {
	r := &Reconciler{Client: fake{}}
	r.Reconcile("a")
}
