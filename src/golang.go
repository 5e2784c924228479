// The Go side of golang.stet. stet adds its types and a main function to this package.
package main

import (
	"strings"

	"reqfields/src/frontend"
)

func ImportsOf(file SourceFile) *[]string {
	if !frontend.IsBuilt(frontend.File(file)) {
		return nil
	}
	imports := mapped(frontend.Imports(frontend.File(file)), validText)
	return &imports
}

func Translate(packages []Package) (Program, error) {
	code, syntaxErrors := frontend.Check(mapped(packages, func(p Package) frontend.Package {
		files := mapped(p.Files, func(file SourceFile) frontend.File { return frontend.File(file) })
		return frontend.Package{Folder: p.Folder, Files: files, Imports: p.Imports, IsChecked: p.IsChecked}
	}))
	if len(syntaxErrors) > 0 {
		return Program{}, SyntaxErrors{Messages: mapped(syntaxErrors, validText)}
	}
	return Program{TypeErrors: mapped(code.TypeErrors, validText)}, nil
}

// A message may quote any bytes from the source, and Stet only takes UTF-8.
func validText(text string) string { return strings.ToValidUTF8(text, "\uFFFD") }

func mapped[T, U any](items []T, f func(T) U) []U {
	results := make([]U, len(items))
	for i, item := range items {
		results[i] = f(item)
	}
	return results
}
