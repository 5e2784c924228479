A method of an empty embedded interface is a call on nil through another interface.

$ reqfields
main.go:28:8: Reconciler is built without Client
    main.go:29:2: calls Reconciler.Reconcile
    main.go:20:12: calls load
    main.go:11:9: from.Get(key) is a call on nil
exit 1

-- main.go --
package main

type Reader interface{ Get(key string) error }

type Client interface {
	Reader
	Put(key string) error
}

func load(from Reader, key string) error {
	return from.Get(key)
}

type Reconciler struct {
	Client
	Seen map[string]int
}

func (r *Reconciler) Reconcile(key string) error {
	if err := load(r, key); err != nil {
		return err
	}
	r.Seen[key]++
	return nil
}

func main() {
	r := &Reconciler{Seen: map[string]int{}}
	r.Reconcile("a")
}
