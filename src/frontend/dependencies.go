package frontend

import (
	"errors"
	"go/ast"
	"go/parser"
	"go/scanner"
	"go/token"
	"go/types"
	"slices"
)

// ActsOnMap recognizes the functions of a dependency that are read when the checked code calls them.
// Those are the methods of its map types, and the standard library's maps.Copy and maps.Insert.
func (c *Code) ActsOnMap(function *types.Func) bool {
	if owner := receiverOf(function); owner != nil {
		return Is[*types.Map](owner)
	}
	return c.copiesIntoMap(function)
}

// MayBeGivenMap recognizes the helpers that are read in turn. The map may come in a struct.
func MayBeGivenMap(function *types.Func) bool { return mayBeGiven(function, leadsToMap) }

func mayBeGiven(function *types.Func, isWanted func(types.Type) bool) bool {
	parameters := TypesIn(function.Signature().Params())
	if receiver := function.Signature().Recv(); receiver != nil {
		parameters = append(parameters, receiver.Type())
	}
	return slices.ContainsFunc(parameters, func(t types.Type) bool {
		owner, _ := Pointee(t)
		return isWanted(t) || slices.ContainsFunc(fieldsIn(owner), func(field *types.Var) bool { return isWanted(field.Type()) })
	})
}

func leadsToMap(t types.Type) bool {
	target, _ := Pointee(t)
	return Is[*types.Map](target)
}

// Pointees has the underlying type of all that a field in the checked code may point to. Only such a
// pointer can be missing, so a dependency's code isn't read for any other.
type Pointees map[types.Type]bool

func (c *Code) Pointees() Pointees {
	pointees := Pointees{}
	for _, object := range c.Info.Defs {
		if field, _ := object.(*types.Var); field != nil && field.IsField() && Is[*types.Pointer](field.Type()) {
			pointees[pointeeKey(field.Type())] = true
		}
	}
	_, arguments := c.TypeArguments()
	for _, argument := range arguments {
		pointees[pointeeKey(argument)] = true
	}
	return pointees
}

func pointeeKey(t types.Type) types.Type {
	target, _ := Pointee(t)
	return Origin(target).Underlying()
}

// HaveMethod recognizes the pointer methods that are read when the checked code calls them.
func (p Pointees) HaveMethod(function *types.Func) bool {
	return len(p) > 0 && HasPointerReceiver(function) && p[pointeeKey(function.Signature().Recv().Type())]
}

// MayBeGivenTo recognizes the helpers of those.
func (p Pointees) MayBeGivenTo(function *types.Func) bool {
	return len(p) > 0 && mayBeGiven(function, func(t types.Type) bool {
		target, isPointer := Pointee(t)
		_, isParameter := types.Unalias(target).(*types.TypeParam)
		return isParameter || isPointer && p[pointeeKey(target)]
	})
}

// IsMapOrPlain says whether a value of this type is a map, or else can't bring any struct or code along.
func IsMapOrPlain(t types.Type) bool {
	return leadsToMap(t) || Is[*types.Slice](t) || Is[*types.Basic](t)
}

// Read type-checks the body of a dependency's function. It returns nil if there's none that parses.
// The declaration is a copy that's named _, which can be added to a package that's been checked.
func (s *Survey) Read(function *types.Func) *ast.FuncDecl {
	c := s.code.checker
	index, isKnown := c.dependencies[function.Pkg()]
	if !isKnown {
		return nil
	}
	at := s.code.Positions.PositionFor(function.Pos(), false)
	file := c.parseAgain(c.packages[index], at.Filename)
	declaration := file.functionAt(s.code.Positions, at.Offset)
	if declaration == nil {
		return nil
	}
	unnamed, alone := *declaration, *file.syntax
	unnamed.Name = &ast.Ident{NamePos: declaration.Name.Pos(), Name: "_"}
	alone.Decls = slices.DeleteFunc(slices.Clone(alone.Decls), func(node ast.Decl) bool {
		group, isGroup := node.(*ast.GenDecl)
		return !isGroup || group.Tok != token.IMPORT
	})
	alone.Decls = append(alone.Decls, &unnamed)
	// As in the checked code, what surrounds a type error is still of use.
	_ = types.NewChecker(c.config(index), s.code.Positions, function.Pkg(), s.code.Info).Files([]*ast.File{&alone})
	if copied := s.code.Info.Defs[unnamed.Name]; copied == nil || copied.Type() == nil {
		return nil
	}
	s.add(&unnamed)
	return &unnamed
}

type parsedFile struct {
	syntax *ast.File
	errors scanner.ErrorList
}

// Few of a dependency's bodies are ever read, so its syntax isn't kept the first time.
func (c *checker) parseAgain(source Package, name string) (file parsedFile) {
	file, isParsed := c.parsedAgain[name]
	if at := slices.IndexFunc(source.Files, func(each File) bool { return each.Name == name }); !isParsed && at >= 0 {
		syntax, err := parser.ParseFile(c.code.Positions, name, source.Files[at].Contents, parser.SkipObjectResolution)
		file.syntax = syntax
		errors.As(err, &file.errors)
		c.parsedAgain[name] = file
	}
	return file
}

// functionAt returns the function whose name is at this offset, if it has a body with no syntax error.
func (f parsedFile) functionAt(positions *token.FileSet, offset int) *ast.FuncDecl {
	if f.syntax == nil {
		return nil
	}
	file := positions.File(f.syntax.FileStart)
	for _, node := range f.syntax.Decls {
		function, isFunction := node.(*ast.FuncDecl)
		if !isFunction || function.Body == nil || file.Offset(function.Name.Pos()) != offset {
			continue
		}
		isInside := func(err *scanner.Error) bool {
			return file.Offset(function.Pos()) <= err.Pos.Offset && err.Pos.Offset <= file.Offset(function.End())
		}
		if !slices.ContainsFunc(f.errors, isInside) {
			return function
		}
	}
	return nil
}
