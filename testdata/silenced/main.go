package main

type Ctrl struct{ retries map[string]int }

func (c *Ctrl) Run(isDry bool) {
	if !isDry {
		c.retries["a"]++
	}
}

func dryRun(isDry bool) {
	c := &Ctrl{} //reqfields:ignore retries,shards only built for a dry run
	c.Run(isDry)
}

func main() { dryRun(true) }
