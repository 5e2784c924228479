#!/usr/bin/env python3
"""Runs the built program on large code: many controllers, a wide struct, a deep call chain, long
switches on a field and on a type, and many layers of wrapping and of embedding."""
import os
import subprocess
import time

CONTROLLERS, FIELDS, DEPTH, CASES, LAYERS = 5000, 300, 2000, 500, 100


def write(folder, lines):
    os.makedirs(folder)
    with open(f"{folder}/code.go", "w") as file:
        file.write("package p\n" + "\n".join(lines) + "\n")


def controller(n):
    return f"""
type C{n} struct {{ cache map[int]int; shards int; hook func() }}
func New{n}() *C{n} {{ return &C{n}{{shards: 2}} }}
func (c *C{n}) Sync(keys []int) {{
	for _, key := range keys {{
		if c.hook != nil {{ c.hook() }}
		c.put(key % c.shards)
	}}
}}
func (c *C{n}) put(key int) {{ c.cache[key]++ }}
func run{n}(keys []int) {{ New{n}().Sync(keys) }}"""


for first in range(0, CONTROLLERS, 50):
    write(f"many/p{first}", [controller(n) for n in range(first, first + 50)])

write("wide", [
    "type W struct {", *(f"m{n} map[int]int" for n in range(FIELDS)), "}",
    "func (w *W) Run(x int) {", *(f"if x > {n} {{ w.m{n}[0] = 1 }}" for n in range(FIELDS)), "}",
    "func run(x int) { (&W{}).Run(x) }",
])

write("deep", [
    "type D struct{ n int }",
    *(f"func (d *D) h{n}() int {{ return d.h{n + 1}() }}" for n in range(DEPTH)),
    f"func (d *D) h{DEPTH}() int {{ return 1 / d.n }}",
    "func run() { new(D).h0() }",
])

write("compared", [
    "type S struct{ n int }",
    "func run(x int) { s := &S{}; switch s.n {", *(f"case x + {n}: x++" for n in range(CASES)), "}",
    "_ = x / s.n }",
])

write("asserted", [
    *(f"type E{n} struct{{ done func() }}; func run{n}() {{ handle(&E{n}{{}}) }}" for n in range(CASES)),
    "func handle(event any) { switch e := event.(type) {",
    *(f"case *E{n}: e.done()" for n in range(CASES)), "}}",
])

write("wrapped", [
    "type Store interface{ Put() }",
    "type M struct{ rows map[int]int }; func (m *M) Put() { m.rows[0] = 1 }",
    "type W0 struct{ Store }",
    *(f"type W{n + 1} struct{{ W{n} }}" for n in range(LAYERS)),
    f"func embedded() {{ Store(&W{LAYERS}{{}}).Put() }}",
    "func wrapped() { var s Store = &M{}", *(LAYERS * ["s = &W0{s}"]), "s.Put() }",
    "func wrap(s Store) Store { return &W0{s} }",
    "func helped() { var s Store = &M{}", *(40 * ["s = wrap(s)"]), "s.Put() }",
])

sizes = {
    "many": CONTROLLERS, "wide": FIELDS, "deep": 1, "compared": 1, "asserted": CASES, "wrapped": 3,
}
for folder, expected in sizes.items():
    start = time.time()
    result = subprocess.run([os.environ["PROGRAM"], folder], capture_output=True, text=True)
    print(f"{folder}: {time.time() - start:.1f} s")
    assert (result.returncode, result.stderr) == (1, ""), result.stderr[:1000]
    assert result.stdout.count("is built without") == expected
