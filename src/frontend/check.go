// Package frontend parses and type-checks Go source that's already in memory.
package frontend

import (
	"bytes"
	"errors"
	"go/ast"
	"go/build"
	"go/parser"
	"go/scanner"
	"go/token"
	"go/types"
	"io"
	"path"
)

type File struct {
	Name     string
	Contents []byte
}

type Package struct {
	Folder string
	Files  []File
}

// Code is the syntax and the types of the packages that are being checked.
type Code struct {
	Positions  *token.FileSet
	Info       *types.Info
	Files      []*ast.File
	TypeErrors []string
}

// IsBuilt says whether the file's name and build constraints include it on this platform.
func IsBuilt(file File) bool {
	context := build.Default
	context.CgoEnabled = true
	context.OpenFile = func(string) (io.ReadCloser, error) {
		return io.NopCloser(bytes.NewReader(file.Contents)), nil
	}
	// A file whose header can't be read is kept, so that its syntax error is reported.
	matches, err := context.MatchFile("", path.Base(file.Name))
	return matches || err != nil
}

type checker struct {
	code         *Code
	packages     []Package
	syntaxErrors []string
}

// Check parses and type-checks the packages. The code is only usable if there's no syntax error.
func Check(packages []Package) (code *Code, syntaxErrors []string) {
	c := checker{packages: packages, code: &Code{
		Positions: token.NewFileSet(),
		Info: &types.Info{
			Types:      map[ast.Expr]types.TypeAndValue{},
			Defs:       map[*ast.Ident]types.Object{},
			Uses:       map[*ast.Ident]types.Object{},
			Implicits:  map[ast.Node]types.Object{},
			Selections: map[*ast.SelectorExpr]*types.Selection{},
		},
	}}
	for index := range packages {
		c.check(index)
	}
	return c.code, c.syntaxErrors
}

func (c *checker) check(index int) {
	source := c.packages[index]
	files := c.parse(source)
	c.code.Files = append(c.code.Files, files...)
	config := types.Config{FakeImportC: true, Error: func(err error) {
		c.code.TypeErrors = append(c.code.TypeErrors, err.Error())
	}}
	// Every error has already gone to config.Error.
	_, _ = config.Check(source.Folder, c.code.Positions, files, c.code.Info)
}

func (c *checker) parse(source Package) (files []*ast.File) {
	for _, file := range source.Files {
		syntax, err := parser.ParseFile(c.code.Positions, file.Name, file.Contents, parser.SkipObjectResolution)
		var list scanner.ErrorList
		if errors.As(err, &list) {
			// The errors after the first are mostly its echoes.
			c.syntaxErrors = append(c.syntaxErrors, list[0].Error())
			continue
		}
		files = append(files, syntax)
	}
	return files
}
