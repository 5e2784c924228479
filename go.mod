module reqfields

go 1.23
