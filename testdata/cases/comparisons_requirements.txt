--requirements trusts a comparison with a variable only for the code that it decides.

$ reqfields --requirements
main.go:11:9: Pager.Warns requires batch, or count / p.batch divides by zero
exit 0

-- main.go --
package main

type Pager struct {
	batch int
}

func (p *Pager) Warns(count int) int {
	if count > p.batch {
		println("more than one page")
	}
	return count / p.batch
}

func (p *Pager) Leaves(index int) int {
	if index >= p.batch {
		return 0
	}
	return 100 / p.batch
}

func (p *Pager) Raises(least int) int {
	if p.batch < least {
		p.batch = least
	}
	return 200 / p.batch
}

func (p *Pager) Inside() {
	for i := 0; i < p.batch; i++ {
		println(300 / p.batch)
	}
}

func main() {}
