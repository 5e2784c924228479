A comparison with a variable is trusted only for the code that it decides.

$ reqfields --requirements
main.go:11:9: Pager.Warns requires batch, or count / p.batch divides by zero
exit 0

$ reqfields
main.go:39:8: Pager is built without batch
    main.go:41:2: calls Pager.Warns
    main.go:11:9: count / p.batch divides by zero
exit 1

-- main.go --
package main

type Pager struct {
	batch int
}

func (p *Pager) Warns(count int) int {
	if count > p.batch {
		println("more than one page")
	}
	return count / p.batch
}

func (p *Pager) Leaves(index int) int {
	if index >= p.batch {
		return 0
	}
	return 100 / p.batch
}

func (p *Pager) Raises(least int) int {
	if p.batch < least {
		p.batch = least
	}
	return 200 / p.batch
}

func (p *Pager) Inside() {
	for i := 0; i < p.batch; i++ {
		println(300 / p.batch)
	}
}

func main() {
	a := &Pager{}
	a.Leaves(3)
	a.Inside()
	a.Raises(5)
	b := &Pager{}
	b.Leaves(3)
	b.Warns(7)
}
