#!/bin/sh
# Uses the built program, $PROGRAM, as a new user would: on testdata/operator, before and after mending it.
# It runs in an empty folder.
set -eu

# Runs a command, saves what it prints in the files out and err, and checks its exit code.
expect_exit() {
  expected_code=$1
  shift
  code=0
  "$@" > out 2> err || code=$?
  if [ "$code" != "$expected_code" ]; then
    echo "$*: expected exit code $expected_code, but got $code: $(cat out err)"
    exit 1
  fi
}

expect_text() {
  grep -qF -- "$2" "$1" || { echo "expected '$2' in $1, but got: $(cat "$1")"; exit 1; }
}

cp -R "$(dirname "$0")/../testdata/operator" .
cd operator
cat > expected <<'END'
controller/controller.go:27:10: Controller is built without retries
    main.go:10:46: gets it from ForCanary
    main.go:13:3: calls Controller.Reconcile
    controller/controller.go:35:3: calls Controller.retry
    controller/controller.go:45:2: c.retries[key] writes to a nil map
END
expect_exit 1 "$PROGRAM"
diff expected out
diff /dev/null err

cat > expected <<'END'
controller/controller.go:45:2: Controller.Reconcile requires retries, or c.retries[key] writes to a nil map
controller/controller.go:39:53: Controller.Shard requires Shards, or len(key) % c.Shards divides by zero
controller/controller.go:45:2: Controller.retry requires retries, or c.retries[key] writes to a nil map
END
expect_exit 0 "$PROGRAM" --requirements
diff expected out

# Once the old site is mended, there's nothing to report.
sed 's/Shards: 1}/Shards: 1, retries: map[string]int{}}/' controller/controller.go > mended
mv mended controller/controller.go
expect_exit 0 "$PROGRAM" ./...
diff /dev/null out

expect_exit 2 "$PROGRAM" missing
expect_text err 'no such file or folder'

expect_exit 0 "$PROGRAM" --help
expect_text out usage
