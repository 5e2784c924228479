Code that only reads a struct hides no requirement, on an exported interface or pointer.

$ reqfields --requirements --pointers
main.go:19:2: Reconciler.Reconcile requires Client, or r.Client.Get(r.Name) is a call on nil
main.go:24:9: Reconciler.Start requires Config, or r.Config.Workers follows a nil pointer
exit 0

-- main.go --
package main

import "sort"

type Client interface{ Get(name string) }

type Config struct{ Workers int }

type Reconciler struct {
	Name   string
	Client Client
	Config *Config
}

func (r *Reconciler) watch() { println(r.Name) }

func (r *Reconciler) Reconcile(names []string) {
	sort.Slice(names, func(i, j int) bool { return names[i] == r.Name })
	r.Client.Get(r.Name)
}

func (r *Reconciler) Start() int {
	go r.watch()
	return r.Config.Workers
}

func main() {}
