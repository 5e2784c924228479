A value takes only its own arm of a type switch.

$ reqfields
main.go:24:10: Added is built without done
    main.go:24:2: calls handle
    main.go:14:3: e.done() is a call on nil
exit 1

-- main.go --
package main

type Added struct {
	done func()
}

type Removed struct {
	done func()
}

func handle(event any) {
	switch e := event.(type) {
	case *Added:
		e.done()
	case *Removed:
		println("removed")
	default:
		event.(*Removed).done()
	}
}

func main() {
	handle(&Removed{})
	handle(&Added{})
}
