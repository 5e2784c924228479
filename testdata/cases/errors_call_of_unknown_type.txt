After a type error, a call whose type isn't known counts as a write if it's forwarded to the empty map.
That's a false report, which README.md lists.

$ reqfields
main.go:18:20: Ctrl is built without seen
    main.go:18:15: calls list
    main.go:15:2: call() writes to a nil map
stderr: reqfields: main.go:14:11: undefined: absent
exit 1

-- main.go --
package main

type Lister interface{ List() }

type Set map[int]int

func (Set) List() {}

type Ctrl struct{ seen Set }

func (c *Ctrl) Mark() { c.seen[0] = 1 }

func list[T Lister](value T) {
	var call absent = Lister(value).List
	call()
}

func main() { list(new(Ctrl).seen) }
