#!/bin/sh
# Tests the output and exit codes of the built program, $PROGRAM. It runs in an empty folder.
set -eu

# Runs a command, saves what it prints in the files out and err, and checks its exit code.
expect_exit() {
  expected_code=$1
  shift
  code=0
  "$@" > out 2> err || code=$?
  if [ "$code" != "$expected_code" ]; then
    echo "$*: expected exit code $expected_code, but got $code: $(cat out err)"
    exit 1
  fi
}

expect_text() {
  grep -qF -- "$2" "$1" || { echo "expected '$2' in $1, but got: $(cat "$1")"; exit 1; }
}

# The example in README.md, which also reads the installed standard library.
cp -R "$(dirname "$0")/../testdata/operator" .
cd operator
cat > expected <<'END'
controller/controller.go:27:10: Controller is built without retries
    main.go:10:46: gets it from ForCanary
    main.go:13:3: calls Controller.Reconcile
    controller/controller.go:35:3: calls Controller.retry
    controller/controller.go:45:2: c.retries[key] writes to a nil map
END
expect_exit 1 "$PROGRAM"
diff expected out
diff /dev/null err

cat > expected <<'END'
controller/controller.go:45:2: Controller.Reconcile requires retries, or c.retries[key] writes to a nil map
controller/controller.go:39:53: Controller.Shard requires Shards, or len(key) % c.Shards divides by zero
controller/controller.go:45:2: Controller.retry requires retries, or c.retries[key] writes to a nil map
END
expect_exit 0 "$PROGRAM" --requirements
diff expected out

# Once the old site is mended, there's nothing to report.
sed 's/Shards: 1}/Shards: 1, retries: map[string]int{}}/' controller/controller.go > mended
mv mended controller/controller.go
expect_exit 0 "$PROGRAM" ./...
diff /dev/null out

expect_exit 2 "$PROGRAM" missing
expect_text err 'no such file or folder'

expect_exit 0 "$PROGRAM" --help
expect_text out usage

# An empty embedded interface that's handed over only counts if a method of the user's needs it.
mkdir ../hook ../stub
cd ../hook
cat > main.go <<'END'
package main

import (
	"net/http"
	"net/http/httptest"
)

type Reader interface{ Get(key string) error }

type Client interface {
	Reader
	Put(key string) error
}

func load(from Reader, key string) error {
	return from.Get(key)
}

type Hook struct {
	Client
	name string
}

func (h *Hook) ServeHTTP(http.ResponseWriter, *http.Request) {
	load(h, h.name)
}

func main() {
	mux := http.NewServeMux()
	mux.Handle("/", &Hook{name: "a"})
	mux.ServeHTTP(httptest.NewRecorder(), httptest.NewRequest("GET", "/", nil))
}
END
cat > expected <<'END'
main.go:30:19: Hook is built without Client
    main.go:30:2: hands it to code that may call Hook.ServeHTTP
    main.go:25:2: calls load
    main.go:16:9: from.Get(key) is a call on nil
END
expect_exit 1 "$PROGRAM"
diff expected out

cd ../stub
cat > main.go <<'END'
package main

import "sort"

type nothing struct{ sort.Interface }

func (nothing) Len() int { return 0 }

func main() {
	sort.Sort(nothing{})
}
END
expect_exit 0 "$PROGRAM"
diff /dev/null out

# A closure out of sight may replace a whole variable.
mkdir ../replaced
cd ../replaced
cat > main.go <<'END'
package main

import "sort"

type c struct{ m map[int]int }

func (x *c) put() { x.m[0] = 1 }

func main() {
	var x c
	sort.Search(1, func(int) bool { x = c{m: map[int]int{}}; return true })
	x.put()
}
END
expect_exit 0 "$PROGRAM"
diff /dev/null out
