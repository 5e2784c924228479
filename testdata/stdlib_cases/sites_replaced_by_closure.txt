A closure out of sight may replace a whole variable.

$ reqfields
exit 0

-- main.go --
package main

import "sort"

type c struct{ m map[int]int }

func (x *c) put() { x.m[0] = 1 }

func main() {
	var x c
	sort.Search(1, func(int) bool { x = c{m: map[int]int{}}; return true })
	x.put()
}
