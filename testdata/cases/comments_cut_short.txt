A name isn't called unneeded if its search was cut short.

$ reqfields
stderr: reqfields: note: a.go:5:19: Node is built without seen, and has too many paths to follow them all
exit 0

-- a.go --
package a
type Node struct{ next *Node; seen map[int]int }
func (n *Node) mark() { n.seen[0] = 1 }
func (n *Node) grow(x int) { if x > 0 { (&Node{n, map[int]int{}}).grow(x - 1) } }
func run(x int) { new(Node).grow(x) } //reqfields:ignore seen
