An interface that's embedded deeper is followed after an assertion.

$ reqfields
main.go:19:10: Job is built without base.Saver
    main.go:19:2: calls finish
    main.go:14:3: saver.Save("done") is a call on nil
exit 1

-- main.go --
package main

type Saver interface{ Save(key string) }

type base struct{ Saver }

type Job struct {
	base
	name string
}

func finish(job any) {
	if saver, ok := job.(Saver); ok {
		saver.Save("done")
	}
}

func main() {
	finish(&Job{name: "a"})
}
