A value is followed through an assertion to another interface.

$ reqfields
main.go:23:10: Syncer is built without seen
    main.go:23:2: calls launch
    main.go:18:3: calls Syncer.Start
    main.go:13:2: s.seen["boot"] writes to a nil map
exit 1

-- main.go --
package main

type Named interface{ Name() string }
type Starter interface{ Start() }

type Syncer struct {
	seen map[string]bool
}

func (s *Syncer) Name() string { return "syncer" }

func (s *Syncer) Start() {
	s.seen["boot"] = true
}

func launch(n Named) {
	if starter, ok := n.(Starter); ok {
		starter.Start()
	}
}

func main() {
	launch(&Syncer{})
}
