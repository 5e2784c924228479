# reqfields

Finds the places in Go code that build a struct without a field that it needs.
