A search that's cut short says so.

$ reqfields
stderr: reqfields: note: a.go:5:19: Node is built without seen, and has too many paths to follow them all
exit 0

$ reqfields --requirements
a.go:3:25: Node.mark requires seen, or n.seen[0] writes to a nil map
stderr: reqfields: note: Node.grow without seen has too many paths to follow them all
exit 0

-- a.go --
package a
type Node struct{ next *Node; seen map[int]int }
func (n *Node) mark() { n.seen[0] = 1 }
func (n *Node) grow(x int) { if x > 0 { (&Node{n, map[int]int{}}).grow(x - 1) } }
func run(x int) { new(Node).grow(x) }
