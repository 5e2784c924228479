package frontend

import (
	"go/ast"
	"go/token"
	"go/types"
	"slices"
)

// Survey says how the code treats its variables, which has to be known before it's translated.
type Survey struct {
	code      *Code
	addressed map[*types.Var]bool
	assigned  map[*types.Var]bool
	captured  map[*types.Var]bool
	Captures  map[*ast.FuncLit][]*types.Var // the outer variables that each closure uses
}

func NewSurvey(code *Code) *Survey {
	s := &Survey{
		code:      code,
		addressed: map[*types.Var]bool{},
		assigned:  map[*types.Var]bool{},
		captured:  map[*types.Var]bool{},
		Captures:  map[*ast.FuncLit][]*types.Var{},
	}
	for _, file := range code.Files {
		ast.Inspect(file, s.visit)
	}
	return s
}

// IsShared says whether a local variable can be changed other than by its name.
func (s *Survey) IsShared(variable *types.Var) bool {
	return s.addressed[variable] || s.captured[variable] && s.assigned[variable]
}

// IsChanged says whether a local variable may change after it's declared.
func (s *Survey) IsChanged(variable *types.Var) bool {
	return s.addressed[variable] || s.assigned[variable]
}

func (s *Survey) visit(node ast.Node) bool {
	switch node := node.(type) {
	case *ast.AssignStmt:
		s.noteAssigned(node.Lhs...)
	case *ast.FuncLit:
		s.noteCaptures(node)
	case *ast.FuncType:
		// A return statement assigns to the named results.
		if node.Results != nil {
			for _, result := range node.Results.List {
				for _, name := range result.Names {
					s.assigned[s.code.Local(name)] = true
				}
			}
		}
	case *ast.IncDecStmt:
		s.noteAssigned(node.X)
	case *ast.RangeStmt:
		s.noteAssigned(node.Key, node.Value)
	case *ast.UnaryExpr:
		if node.Op == token.AND {
			s.addressed[s.owner(node.X)] = true
		}
	case *ast.SelectorExpr:
		// Calling a pointer method takes the variable's address.
		selection := s.code.Info.Selections[node]
		_, isPointer := Pointee(s.code.TypeOf(node.X))
		if selection != nil && selection.Kind() == types.MethodVal && HasPointerReceiver(selection.Obj().(*types.Func)) && !isPointer {
			s.addressed[s.owner(node.X)] = true
		}
	}
	return true
}

func (s *Survey) noteCaptures(closure *ast.FuncLit) {
	ast.Inspect(closure.Body, func(node ast.Node) bool {
		if name, isName := node.(*ast.Ident); isName {
			variable := s.code.Local(name)
			if variable != nil && variable.Pos() < closure.Pos() && !slices.Contains(s.Captures[closure], variable) {
				s.captured[variable] = true
				s.Captures[closure] = append(s.Captures[closure], variable)
			}
		}
		return true
	})
}

func (s *Survey) noteAssigned(targets ...ast.Expr) {
	for _, target := range targets {
		if name, isName := target.(*ast.Ident); !isName || s.code.Info.Defs[name] == nil {
			s.assigned[s.owner(target)] = true
		}
	}
}

// owner returns the local variable that holds e, or nil if e is behind a pointer or isn't local.
func (s *Survey) owner(e ast.Expr) *types.Var {
	switch e := ast.Unparen(e).(type) {
	case *ast.Ident:
		return s.code.Local(e)
	case *ast.SelectorExpr:
		if selection := s.code.Info.Selections[e]; selection != nil && !selection.Indirect() {
			return s.owner(e.X)
		}
	}
	return nil
}
