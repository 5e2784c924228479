#!/usr/bin/env python3
"""Runs the built program on large code: many controllers, a wide struct, a deep call chain, long
switches on a field and on a type, many layers of wrapping and of embedding, many holders,
100,000 lines of pointers, many structs that are decoded, and many comments that excuse fields."""
import os
import subprocess
import time

CONTROLLERS, FIELDS, DEPTH, CASES, LAYERS = 5000, 300, 2000, 500, 100


def write(folder, lines):
    os.makedirs(folder)
    with open(f"{folder}/code.go", "w") as file:
        file.write("package p\n" + "\n".join(lines) + "\n")


def controller(n):
    return f"""
type C{n} struct {{ cache map[int]int; shards int; hook func() }}
func New{n}() *C{n} {{ return &C{n}{{shards: 2}} }}
func (c *C{n}) Sync(keys []int) {{
	for _, key := range keys {{
		if c.hook != nil {{ c.hook() }}
		c.put(key % c.shards)
	}}
}}
func (c *C{n}) put(key int) {{ c.cache[key]++ }}
func run{n}(keys []int) {{ New{n}().Sync(keys) }}"""


for first in range(0, CONTROLLERS, 50):
    write(f"many/p{first}", [controller(n) for n in range(first, first + 50)])

write("wide", [
    "type W struct {", *(f"m{n} map[int]int" for n in range(FIELDS)), "}",
    "func (w *W) Run(x int) {", *(f"if x > {n} {{ w.m{n}[0] = 1 }}" for n in range(FIELDS)), "}",
    "func run(x int) { (&W{}).Run(x) }",
])

write("deep", [
    "type D struct{ n int }",
    *(f"func (d *D) h{n}() int {{ return d.h{n + 1}() }}" for n in range(DEPTH)),
    f"func (d *D) h{DEPTH}() int {{ return 1 / d.n }}",
    "func run() { new(D).h0() }",
])

write("compared", [
    "type S struct{ n int }",
    "func run(x int) { s := &S{}; switch s.n {", *(f"case x + {n}: x++" for n in range(CASES)), "}",
    "_ = x / s.n }",
])

write("asserted", [
    *(f"type E{n} struct{{ done func() }}; func run{n}() {{ handle(&E{n}{{}}) }}" for n in range(CASES)),
    "func handle(event any) { switch e := event.(type) {",
    *(f"case *E{n}: e.done()" for n in range(CASES)), "}}",
])

write("wrapped", [
    "type Store interface{ Put() }",
    "type M struct{ rows map[int]int }; func (m *M) Put() { m.rows[0] = 1 }",
    "type W0 struct{ Store }",
    *(f"type W{n + 1} struct{{ W{n} }}" for n in range(LAYERS)),
    f"func embedded() {{ Store(&W{LAYERS}{{}}).Put() }}",
    "func wrapped() { var s Store = &M{}", *(LAYERS * ["s = &W0{s}"]), "s.Put() }",
    "func wrap(s Store) Store { return &W0{s} }",
    "func helped() { var s Store = &M{}", *(40 * ["s = wrap(s)"]), "s.Put() }",
])

write("held", [
    "type C struct{ m map[int]int }; func (c *C) Reset() { c.m = map[int]int{} }",
    "type M struct{ c *C }; var current *M",
    "func (m *M) up0() { m.c = &C{} }",
    *(f"func (m *M) up{n + 1}() {{ m.up{n}() }}" for n in range(DEPTH)),
    "func reset0() { current.c.Reset() }",
    *(f"func reset{n + 1}() {{ reset{n}() }}" for n in range(DEPTH)),
    f"func late(m *M) {{ m.up{DEPTH}(); m.c.m[0] = 1; reset{DEPTH}() }}",
    f"func early(m *M) {{ m.c = &C{{}}; reset{DEPTH}(); m.c.m[0] = 1 }}",
    *(f"""
type C{n} struct{{ m map[int]int }}; type M{n} struct{{ c *C{n} }}
func (m *M{n}) Reset() {{ m.c.m = map[int]int{{}} }}
func (m *M{n}) Setup() {{ m.c = &C{n}{{}} }}
func run{n}(m *M{n}, hook func(int)) {{ m.Setup(); hook(0); m.c.m[0] = 1; func() {{ m.Reset() }}() }}
""" for n in range(CONTROLLERS)),
])

write("pointers", [
    'import "sync"',
    "type Config struct{ n int }; func (c *Config) Bump() { c.n++ }",
    *(f"""
type C{n} struct {{
	cfg, spare *Config
	mu *sync.Mutex
	cache map[int]int
}}
func New{n}() *C{n} {{ return &C{n}{{}} }}
func (c *C{n}) Sync(keys []int) {{
	c.mu.Lock()
	defer c.mu.Unlock()
	for _, key := range keys {{
		if c.spare != nil {{ c.spare.Bump() }}
		c.put(key)
	}}
}}
func (c *C{n}) put(key int) {{
	c.cfg.Bump()
	c.cache[key]++
}}
func run{n}(keys []int) {{ New{n}().Sync(keys) }}""" for n in range(CONTROLLERS)),
])

write("decoded", [
    'import "encoding/json"',
    "var all []any; func load(into any) { json.Unmarshal(nil, into) }",
    *(f"""
type C{n} struct {{ Name string; Cache map[int]int; Extra any; Next *C{n - n % 50} }}
func (c *C{n}) watch() {{ println(c.Name) }}
func (c *C{n}) load(done chan bool) {{ json.Unmarshal(nil, c); done <- true }}
func read{n}() {{ c := &C{n}{{}}; go c.watch(); all = append(all, c); c.Cache[0]++ }}
func fill{n}(done chan bool) {{ c := &C{n}{{}}; go c.load(done); <-done; c.Cache[0]++ }}
func help{n}() {{ c := &C{n}{{}}; load(c); c.Cache[0]++ }}""" for n in range(CONTROLLERS)),
])

write("excused", [
    "type C struct{ m map[int]int; p *int; done func() }",
    "func (c *C) Run() { c.m[*c.p] = 1; c.done() }",
    *(f"func run{n}() {{ new(C).Run() }} //reqfields:ignore m,p,gone" for n in range(4 * CONTROLLERS)),
])

sizes = {
    "many": CONTROLLERS, "wide": FIELDS, "deep": 1, "compared": 1, "asserted": CASES, "wrapped": 3,
    "held": 1 + CONTROLLERS, "pointers": 3 * CONTROLLERS, "excused": 4 * CONTROLLERS,
    "decoded": CONTROLLERS,
}
for folder, expected in sizes.items():
    start = time.time()
    options = ["--pointers"] if folder == "pointers" else []
    result = subprocess.run([os.environ["PROGRAM"], *options, folder], capture_output=True, text=True)
    print(f"{folder}: {time.time() - start:.1f} s")
    assert (result.returncode, result.stderr) == (1, ""), result.stderr[:1000]
    assert result.stdout.count("is built without") == expected
    assert result.stdout.count("isn't needed") == (expected if folder == "excused" else 0)
