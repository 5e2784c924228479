package frontend

import (
	"go/ast"
	"go/token"
	"go/types"
	"slices"
)

// Survey says how the code treats its variables and fields, which translation has to know first.
type Survey struct {
	code           *Code
	addressed      map[*types.Var]bool
	assigned       map[*types.Var]bool
	replaced       map[*types.Var]bool // assigned as a whole, which includes globals
	sites          map[*types.Var]token.Pos
	initializers   map[*types.Var]ast.Expr
	fieldTargets   []*ast.SelectorExpr
	exposedFields  []*types.Var
	pointedFields  []*types.Var      // those whose address is taken
	definitions    map[ast.Expr]bool // what follows the name in each type declaration but an alias's
	unnamed        TypeSet           // the other struct types
	sameFields     map[*types.Var]*types.Var
	isInternal     map[*types.Func]bool // for each method that's used, whether only its own type does so
	receiver       types.Type           // of the method being visited
	captured       map[*types.Var]bool
	capturing      map[*ast.Ident]bool // each use of an outer variable in a closure
	replaceable    map[*types.Var]bool
	parameterLists map[string]bool               // of the checked code's functions
	Captures       map[*ast.FuncLit][]*types.Var // the outer variables that each closure uses
}

func NewSurvey(code *Code) *Survey {
	s := &Survey{
		code:           code,
		addressed:      map[*types.Var]bool{},
		assigned:       map[*types.Var]bool{},
		replaced:       map[*types.Var]bool{},
		sites:          map[*types.Var]token.Pos{},
		initializers:   map[*types.Var]ast.Expr{},
		definitions:    map[ast.Expr]bool{},
		sameFields:     map[*types.Var]*types.Var{},
		isInternal:     map[*types.Func]bool{},
		captured:       map[*types.Var]bool{},
		capturing:      map[*ast.Ident]bool{},
		replaceable:    map[*types.Var]bool{},
		parameterLists: map[string]bool{},
		Captures:       map[*ast.FuncLit][]*types.Var{},
	}
	for _, file := range code.Files {
		for _, declaration := range file.Decls {
			s.add(declaration)
		}
	}
	return s
}

func (s *Survey) add(declaration ast.Decl) {
	s.receiver = nil
	if function, isFunction := declaration.(*ast.FuncDecl); isFunction {
		s.receiver = receiverOf(s.code.Info.Defs[function.Name])
		s.noteFunction(function.Name)
	}
	ast.Inspect(declaration, s.visit)
}

// IsShared says whether a local variable can be changed other than by its name.
func (s *Survey) IsShared(variable *types.Var) bool {
	return s.addressed[variable] || s.captured[variable] && s.assigned[variable]
}

// IsChanged says whether a local variable may change after it's declared.
func (s *Survey) IsChanged(variable *types.Var) bool {
	return s.addressed[variable] || s.assigned[variable]
}

// IsReplaced says whether a variable is assigned to anywhere but in its declaration.
func (s *Survey) IsReplaced(variable *types.Var) bool { return s.replaced[variable] }

// IsReplaceable says whether a closure assigns a whole struct to this variable from outside it.
func (s *Survey) IsReplaceable(variable *types.Var) bool { return s.replaceable[variable] }

// IsHelper says whether a method is only for its type's other methods, which may check for it.
func (s *Survey) IsHelper(method *types.Func) bool { return !method.Exported() && s.isInternal[method] }

// receiverOf returns the type that declares a method, and nil for anything else.
func receiverOf(object types.Object) types.Type {
	method, _ := object.(*types.Func)
	if method == nil || method.Signature().Recv() == nil {
		return nil
	}
	owner, _ := Pointee(method.Signature().Recv().Type())
	return Origin(owner)
}

func (s *Survey) visit(node ast.Node) bool {
	switch node := node.(type) {
	case *ast.AssignStmt:
		s.noteAssigned(node.Lhs...)
		if name, isName := node.Lhs[0].(*ast.Ident); isName && len(node.Lhs) == 1 {
			s.noteSite(name, node.Rhs[0])
		}
	case *ast.ValueSpec:
		for i, name := range node.Names {
			// go/types makes the written type anew for each name, and only records the last.
			s.noteUnnamed(s.code.TypeOf(name))
			if len(node.Values) == 0 {
				s.noteSite(name, nil)
			} else if i < len(node.Values) {
				s.noteSite(name, node.Values[i])
				s.initializers[s.code.Variable(name)] = ast.Unparen(node.Values[i])
			}
		}
	case *ast.TypeSpec:
		s.definitions[ast.Unparen(node.Type)] = !node.Assign.IsValid()
	case *ast.StructType:
		s.noteTags(node)
		if !s.definitions[node] {
			s.noteUnnamed(s.code.TypeOf(node))
		}
	case *ast.CallExpr:
		s.noteConversion(node)
	case *ast.FuncLit:
		s.noteCaptures(node)
		s.noteFunction(node)
	case *ast.FuncType:
		// A return statement assigns to the named results.
		if node.Results != nil {
			for _, result := range node.Results.List {
				for _, name := range result.Names {
					s.assigned[s.code.Local(name)] = true
				}
			}
		}
	case *ast.IncDecStmt:
		s.noteAssigned(node.X)
	case *ast.RangeStmt:
		s.noteAssigned(node.Key, node.Value)
	case *ast.UnaryExpr:
		if node.Op == token.AND {
			s.noteAddressed(node.X)
		}
	case *ast.SelectorExpr:
		if method := s.code.Named(node); method != nil {
			wasInternal, wasUsed := s.isInternal[method]
			s.isInternal[method] = (wasInternal || !wasUsed) && s.receiver == receiverOf(method)
		}

		selection := s.code.Info.Selections[node]
		if selection != nil && selection.Kind() == types.MethodExpr {
			s.noteFunction(node)
		}

		// Calling a pointer method takes the variable's address.
		_, isPointer := Pointee(s.code.TypeOf(node.X))
		if selection != nil && selection.Kind() == types.MethodVal && HasPointerReceiver(selection.Obj().(*types.Func)) && !isPointer {
			s.noteAddressed(node.X)
		}
	}
	return true
}

func (s *Survey) noteCaptures(closure *ast.FuncLit) {
	ast.Inspect(closure.Body, func(node ast.Node) bool {
		if name, isName := node.(*ast.Ident); isName {
			variable := s.code.Local(name)
			if variable != nil && variable.Pos() < closure.Pos() {
				s.captured[variable], s.capturing[name] = true, true
				if !slices.Contains(s.Captures[closure], variable) {
					s.Captures[closure] = append(s.Captures[closure], variable)
				}
			}
		}
		return true
	})
}

func (s *Survey) noteAssigned(targets ...ast.Expr) {
	for _, target := range targets {
		if name, isName := target.(*ast.Ident); !isName || s.code.Info.Defs[name] == nil {
			s.assigned[s.owner(target)] = true
			s.replaced[s.code.Variable(ast.Unparen(target))] = true
			s.noteFieldWrite(target)
		}
	}
}

func (s *Survey) noteAddressed(operand ast.Expr) {
	s.addressed[s.owner(operand)] = true
	s.noteFieldAddress(operand)
}

// owner returns the local variable that holds e, or nil if e is behind a pointer or isn't local.
func (s *Survey) owner(e ast.Expr) *types.Var {
	switch e := ast.Unparen(e).(type) {
	case *ast.Ident:
		return s.code.Local(e)
	case *ast.SelectorExpr:
		if selection := s.code.Info.Selections[e]; selection != nil && !selection.Indirect() {
			return s.owner(e.X)
		}
	}
	return nil
}
