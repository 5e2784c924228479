A decoder may fill an exported field in by way of a helper, but an encoder doesn't.

$ reqfields
main.go:13:12: Config is built without Workers
    main.go:15:10: 8 / saved.Workers divides by zero
exit 1

-- go.mod --
module example.test/a

go 1.24
-- main.go --
package main

import "encoding/json"

type Config struct{ Workers int }

func load(into any) { json.Unmarshal([]byte(`{"Workers":2}`), into) }

func main() {
	loaded := &Config{}
	load(loaded)
	println(8 / loaded.Workers)
	saved := &Config{}
	json.Marshal(saved)
	println(8 / saved.Workers)
}
