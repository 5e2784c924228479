Asking whether a value is something else hides nothing.

$ reqfields
main.go:24:7: Job is built without hook
    main.go:24:2: calls run
    main.go:20:2: calls Job.Run
    main.go:13:2: j.hook() is a call on nil
exit 1

-- main.go --
package main

type Runner interface{ Run() }
type Closer interface{ Close() }

type Job struct {
	hook func()
}

func (j *Job) SetHook(hook func()) { j.hook = hook }

func (j *Job) Run() {
	j.hook()
}

func run(r Runner) {
	if c, ok := r.(Closer); ok {
		defer c.Close()
	}
	r.Run()
}

func main() {
	run(&Job{})
}
