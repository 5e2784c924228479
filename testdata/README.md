# Test data
A case that's some fixed Go files, with exactly what the command prints for them, is one file here. That
includes each case that a ticket has given.

| Folder | What's in it | What runs it |
|-|-|-|
| cases/ | The cases that don't import Go's standard library | src/main.tests, so `stet test` |
| stdlib_cases/ | Those that do, and so need a real machine with Go on it | test/cases.py, so `stet test --scripts` |
| operator/, pointers/, silenced/ | The examples in the project's README.md | test/readme.py, and test/run.sh for the first |

A case says what it shows. Then comes each command, with its standard output, its standard error and its exit
code. The files come last, and there's a blank line before each command and before the first file.

    A type error is printed, and the rest is still checked.

    $ reqfields
    stderr: reqfields: main.go:3:13: undefined: unheardOf
    exit 2

    -- main.go --
    package main

    var limit = unheardOf

A test that varies its input, or sets up the machine, is written in src/main.tests instead.
