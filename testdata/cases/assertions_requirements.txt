--requirements follows the receiver through an assertion.

$ reqfields --requirements
main.go:12:9: Ring.Slot requires slots, or key % owner.(*Ring).slots divides by zero
exit 0

-- main.go --
package main

type Ring struct {
	slots int
}

func (r *Ring) Slot(key int) int {
	return place(r, key)
}

func place(owner any, key int) int {
	return key % owner.(*Ring).slots
}

func main() {}
