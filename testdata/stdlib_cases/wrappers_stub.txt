An empty embedded interface that's handed over doesn't count if no method of the user's needs it.

$ reqfields
exit 0

-- main.go --
package main

import "sort"

type nothing struct{ sort.Interface }

func (nothing) Len() int { return 0 }

func main() {
	sort.Sort(nothing{})
}
