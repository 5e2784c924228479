A field that's filled in through an assertion is filled in for the original.

$ reqfields
main.go:25:18: Job is built without runs
    main.go:27:2: calls Job.Run
    main.go:15:2: j.runs["all"] writes to a nil map
exit 1

-- main.go --
package main

type Runner interface{ Run() }
type Injector interface{ Inject(func()) }

type Job struct {
	hook func()
	runs map[string]int
}

func (j *Job) Inject(hook func()) { j.hook = hook }

func (j *Job) Run() {
	j.hook()
	j.runs["all"]++
}

func prepare(r Runner) {
	if i, ok := r.(Injector); ok {
		i.Inject(func() {})
	}
}

func main() {
	var r Runner = &Job{}
	prepare(r)
	r.(*Job).Run()
}
