// Package frontend parses and type-checks Go source that's already in memory.
package frontend

import (
	"bytes"
	"errors"
	"go/ast"
	"go/build"
	"go/parser"
	"go/scanner"
	"go/token"
	"go/types"
	"io"
	"path"
	"regexp"
	"runtime"
	"slices"
	"strconv"
	"strings"
)

type File struct {
	Name     string
	Contents []byte
}

type Package struct {
	Folder    string
	Files     []File
	Imports   map[string]int
	IsChecked bool
}

// Code is the syntax and the types of the packages that are being checked.
type Code struct {
	Positions  *token.FileSet
	Info       *types.Info
	Files      []*ast.File
	IsChecked  map[*types.Package]bool
	TypeErrors []string
	checker    *checker
}

// IsBuilt says whether the file's name and build constraints include it on this platform.
func IsBuilt(file File) bool {
	context := build.Default
	context.CgoEnabled = true
	context.OpenFile = func(string) (io.ReadCloser, error) {
		return io.NopCloser(bytes.NewReader(file.Contents)), nil
	}
	// A file whose header can't be read is kept, so that its syntax error is reported.
	matches, err := context.MatchFile("", path.Base(file.Name))
	return matches || err != nil
}

// Imports returns the paths that the file imports. Check reports any syntax error among them.
func Imports(file File) (paths []string) {
	syntax, _ := parser.ParseFile(token.NewFileSet(), file.Name, file.Contents, parser.ImportsOnly)
	for _, spec := range syntax.Imports {
		if path, err := strconv.Unquote(spec.Path.Value); err == nil {
			paths = append(paths, path)
		}
	}
	return paths
}

type checker struct {
	done         map[int]*types.Package // A package that's still being checked has nil.
	code         *Code
	packages     []Package
	syntaxErrors []string
	dependencies map[*types.Package]int
	paths        map[*types.Package]string // by which each was imported
	parsedAgain  map[string]parsedFile
}

// Check parses and type-checks the packages. The code is only usable if there's no syntax error.
func Check(packages []Package) (code *Code, syntaxErrors []string) {
	c := checker{packages: packages, done: map[int]*types.Package{}, paths: map[*types.Package]string{}, code: &Code{
		Positions: token.NewFileSet(),
		IsChecked: map[*types.Package]bool{},
		Info: &types.Info{
			Types:      map[ast.Expr]types.TypeAndValue{},
			Defs:       map[*ast.Ident]types.Object{},
			Uses:       map[*ast.Ident]types.Object{},
			Instances:  map[*ast.Ident]types.Instance{},
			Implicits:  map[ast.Node]types.Object{},
			Selections: map[*ast.SelectorExpr]*types.Selection{},
		},
	}}
	c.code.checker, c.dependencies, c.parsedAgain = &c, map[*types.Package]int{}, map[string]parsedFile{}
	for index := range packages {
		c.check(index)
	}
	return c.code, c.syntaxErrors
}

func (c *checker) config(index int) *types.Config {
	return &types.Config{
		Importer:    importer{c, c.packages[index].Imports},
		Sizes:       types.SizesFor(runtime.Compiler, build.Default.GOARCH),
		FakeImportC: true,
		// A dependency's errors only matter where they cause one in the checked code.
		Error: func(error) {},
	}
}

// check returns nil if the package imports itself, directly or not.
func (c *checker) check(index int) *types.Package {
	if checked, isStarted := c.done[index]; isStarted {
		return checked
	}
	c.done[index] = nil
	source := c.packages[index]
	files := c.parse(source)
	config := c.config(index)
	config.IgnoreFuncBodies = !source.IsChecked
	var info *types.Info
	if source.IsChecked {
		info = c.code.Info
		c.code.Files = append(c.code.Files, files...)
		config.Error = func(err error) {
			// C's declarations aren't read, so its types are all invalid.
			if !slices.ContainsFunc(files, importsC) || !strings.Contains(err.Error(), "invalid type") {
				c.code.TypeErrors = append(c.code.TypeErrors, err.Error())
			}
		}
	}
	// Every error has already gone to config.Error.
	c.done[index], _ = config.Check(source.Folder, c.code.Positions, files, info)
	c.code.IsChecked[c.done[index]] = source.IsChecked
	if !source.IsChecked {
		c.dependencies[c.done[index]] = index
	}
	return c.done[index]
}

func importsC(file *ast.File) bool {
	return slices.ContainsFunc(file.Imports, func(spec *ast.ImportSpec) bool { return spec.Path.Value == `"C"` })
}

type importer struct {
	checker *checker
	imports map[string]int
}

func (i importer) Import(path string) (*types.Package, error) {
	if path == "unsafe" {
		return types.Unsafe, nil
	}
	index, isFound := i.imports[path]
	if !isFound {
		// The empty package only gives the import its likely name, so that its uses aren't errors.
		empty := types.NewPackage(path, likelyName(path))
		i.checker.paths[empty] = path
		return empty, errors.New("it isn't in GOROOT, this module, vendor or the module cache")
	}
	if imported := i.checker.check(index); imported != nil {
		i.checker.paths[imported] = path
		return imported, nil
	}
	return nil, errors.New("import cycle")
}

var versionSuffix = regexp.MustCompile(`[./]v\d+$`)

func likelyName(importPath string) string {
	return strings.TrimPrefix(path.Base(versionSuffix.ReplaceAllString(importPath, "")), "go-")
}

func (c *checker) parse(source Package) (files []*ast.File) {
	for _, file := range source.Files {
		syntax, err := parser.ParseFile(c.code.Positions, file.Name, file.Contents, parser.SkipObjectResolution)
		var list scanner.ErrorList
		if errors.As(err, &list) && source.IsChecked {
			// The errors after the first are mostly its echoes.
			c.syntaxErrors = append(c.syntaxErrors, list[0].Error())
			continue
		}
		files = append(files, syntax)
	}
	return files
}
