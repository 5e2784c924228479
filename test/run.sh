#!/bin/sh
# Tests the output and exit codes of the built program, $PROGRAM. It runs in an empty folder.
set -eu

# Runs a command, saves what it prints in the files out and err, and checks its exit code.
expect_exit() {
  expected_code=$1
  shift
  code=0
  "$@" > out 2> err || code=$?
  if [ "$code" != "$expected_code" ]; then
    echo "$*: expected exit code $expected_code, but got $code: $(cat out err)"
    exit 1
  fi
}

expect_text() {
  grep -qF -- "$2" "$1" || { echo "expected '$2' in $1, but got: $(cat "$1")"; exit 1; }
}

# The example in README.md, which also reads the installed standard library.
cp -R "$(dirname "$0")/../testdata/operator" .
cd operator
cat > expected <<'END'
controller/controller.go:27:10: Controller is built without retries
    main.go:10:46: gets it from ForCanary
    main.go:13:3: calls Controller.Reconcile
    controller/controller.go:35:3: calls Controller.retry
    controller/controller.go:45:2: c.retries[key] writes to a nil map
END
expect_exit 1 "$PROGRAM"
diff expected out
diff /dev/null err

cat > expected <<'END'
controller/controller.go:45:2: Controller.Reconcile requires retries, or c.retries[key] writes to a nil map
controller/controller.go:39:53: Controller.Shard requires Shards, or len(key) % c.Shards divides by zero
controller/controller.go:45:2: Controller.retry requires retries, or c.retries[key] writes to a nil map
END
expect_exit 0 "$PROGRAM" --requirements
diff expected out

# Once the old site is mended, there's nothing to report.
sed 's/Shards: 1}/Shards: 1, retries: map[string]int{}}/' controller/controller.go > mended
mv mended controller/controller.go
expect_exit 0 "$PROGRAM" ./...
diff /dev/null out

expect_exit 2 "$PROGRAM" missing
expect_text err 'no such file or folder'

expect_exit 0 "$PROGRAM" --help
expect_text out usage

# A dependency's check may give nil, even with Error in its name.
mkdir ../status
cd ../status
cat > go.mod <<'END'
module example.test/a

go 1.24

require example.test/dep v1.0.0
END
cat > main.go <<'END'
package main

import "example.test/dep"

type Ctrl struct{ retries map[string]int }

func (c *Ctrl) AfterStatus(status int) {
	if dep.CheckError(status) != nil {
		return
	}
	c.retries["a"]++
}

func (c *Ctrl) AfterList(errs []error) {
	if dep.ErrorOrNil(errs) != nil {
		return
	}
	c.retries["b"]++
}

func (c *Ctrl) validate() error {
	if c.retries == nil {
		return dep.NewFieldError("retries")
	}
	return nil
}

func (c *Ctrl) AfterCheck() {
	if c.validate() != nil {
		return
	}
	c.retries["c"]++
}

func main() {
	a := &Ctrl{}
	a.AfterStatus(200)
	b := &Ctrl{}
	b.AfterList(nil)
	c := &Ctrl{}
	c.AfterCheck()
}
END
mkdir vendor
cat > vendor/modules.txt <<'END'
# example.test/dep v1.0.0
## explicit; go 1.24
example.test/dep
END
mkdir -p vendor/example.test/dep
cat > vendor/example.test/dep/dep.go <<'END'
package dep

import "errors"

func CheckError(status int) error {
	if status >= 400 {
		return errors.New("failed")
	}
	return nil
}

func ErrorOrNil(errs []error) error {
	if len(errs) > 0 {
		return errs[0]
	}
	return nil
}

func NewFieldError(name string) error { return errors.New(name + " is required") }
END
cat > expected <<'END'
main.go:36:8: Ctrl is built without retries
    main.go:37:2: calls Ctrl.AfterStatus
    main.go:11:2: c.retries["a"] writes to a nil map
main.go:38:8: Ctrl is built without retries
    main.go:39:2: calls Ctrl.AfterList
    main.go:18:2: c.retries["b"] writes to a nil map
END
expect_exit 1 "$PROGRAM"
diff expected out

# Taking a method from an empty interface is a call on nil, whatever becomes of it.
mkdir ../routes
cd ../routes
cat > main.go <<'END'
package main

import "net/http"

type API interface {
	List(w http.ResponseWriter, r *http.Request)
}

type Server struct{ api API }

func (s *Server) Routes() {
	http.HandleFunc("/a", s.api.List)
}

func (s *Server) Table() map[string]http.HandlerFunc {
	return map[string]http.HandlerFunc{"/b": s.api.List}
}

func (s *Server) Optional() {
	if s.api != nil {
		http.HandleFunc("/c", s.api.List)
	}
}

func main() {
	a := &Server{}
	a.Routes()
	b := &Server{}
	b.Table()
	c := &Server{}
	c.Optional()
}
END
cat > expected <<'END'
main.go:26:8: Server is built without api
    main.go:27:2: calls Server.Routes
    main.go:12:24: s.api.List is a call on nil
main.go:28:8: Server is built without api
    main.go:29:2: calls Server.Table
    main.go:16:43: s.api.List is a call on nil
END
expect_exit 1 "$PROGRAM"
diff expected out

# A check counts when its answer goes through a helper, unless that only logs it.
mkdir ../helpers
cd ../helpers
cat > main.go <<'END'
package main

import (
	"errors"
	"fmt"
	"log"
	"os"
)

type Ctrl struct{ retries map[string]int }

func must(err error) {
	if err != nil {
		log.Fatal(err)
	}
}

func warn(err error) {
	if err != nil {
		log.Print(err)
	}
}

func assert(ok bool) {
	if !ok {
		os.Exit(3)
	}
}

func wrap(err error) error {
	if err == nil {
		return nil
	}
	return fmt.Errorf("invalid: %w", err)
}

func (c *Ctrl) validate() error {
	if c.retries == nil {
		return errors.New("no retries")
	}
	return nil
}

func (c *Ctrl) Must() {
	must(c.validate())
	c.retries["a"]++
}

func (c *Ctrl) Assert() {
	assert(c.retries != nil)
	c.retries["b"]++
}

func (c *Ctrl) Wrap() {
	if wrap(c.validate()) != nil {
		return
	}
	c.retries["c"]++
}

func (c *Ctrl) Warn() {
	warn(c.validate())
	c.retries["d"]++
}

func main() {}
END
cat > expected <<'END'
main.go:63:2: Ctrl.Warn requires retries, or c.retries["d"] writes to a nil map
END
expect_exit 0 "$PROGRAM" --requirements
diff expected out

# Such a check only covers its own field.
mkdir ../failing
cd ../failing
cat > main.go <<'END'
package main

import (
	"errors"
	"log"
)

type Ctrl struct {
	retries map[string]int
	notify  func()
}

func must(err error) {
	if err != nil {
		log.Fatal(err)
	}
}

func fail(err error) error {
	log.Print(err)
	return err
}

func (c *Ctrl) validate() error {
	if c.retries == nil {
		return fail(errors.New("no retries"))
	}
	return nil
}

func (c *Ctrl) Run() {
	must(c.validate())
	c.retries["a"]++
	c.notify()
}

func checked() {
	a := &Ctrl{notify: func() {}}
	a.Run()
}

func unchecked() {
	b := &Ctrl{retries: map[string]int{}}
	b.Run()
}

func main() {
	unchecked()
	checked()
}
END
cat > expected <<'END'
main.go:43:8: Ctrl is built without notify
    main.go:44:2: calls Ctrl.Run
    main.go:34:2: c.notify() is a call on nil
END
expect_exit 1 "$PROGRAM"
diff expected out

# A check counts when its errors are gathered, unless the list can be empty without the field.
mkdir ../gathered
cd ../gathered
cat > main.go <<'END'
package main

import "errors"

type Ctrl struct {
	name    string
	retries map[string]int
}

func (c *Ctrl) checkName() (errs []error) {
	if c.name == "" {
		errs = append(errs, errors.New("no name"))
	}
	return errs
}

func (c *Ctrl) checkRetries() (errs []error) {
	if c.retries == nil {
		errs = append(errs, errors.New("no retries"))
	}
	return errs
}

func (c *Ctrl) validate() (errs []error) {
	errs = append(errs, c.checkRetries()...)
	return append(errs, c.checkName()...)
}

func (c *Ctrl) Listed() {
	if len(c.validate()) > 0 {
		return
	}
	c.retries["a"]++
}

func (c *Ctrl) Joined() {
	if errors.Join(c.validate()...) != nil {
		return
	}
	c.retries["b"]++
}

func (c *Ctrl) NameOnly() {
	if errors.Join(c.checkName()...) != nil {
		return
	}
	c.retries["c"]++
}

func main() {
	a := &Ctrl{name: "a"}
	a.Listed()
	b := &Ctrl{name: "b"}
	b.Joined()
	c := &Ctrl{name: "c"}
	c.NameOnly()
}
END
cat > expected <<'END'
main.go:55:8: Ctrl is built without retries
    main.go:56:2: calls Ctrl.NameOnly
    main.go:47:2: c.retries["c"] writes to a nil map
END
expect_exit 1 "$PROGRAM"
diff expected out
