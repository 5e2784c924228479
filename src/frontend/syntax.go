package frontend

import (
	"go/ast"
	"go/token"
	"go/types"
)

// FunctionsWithBodies returns the checked code's functions and methods, in the source's order.
func (c *Code) FunctionsWithBodies() (all []*ast.FuncDecl) {
	for _, file := range c.Files {
		for _, node := range file.Decls {
			if declaration, isFunction := node.(*ast.FuncDecl); isFunction && declaration.Body != nil {
				// A function that's declared twice has no type the second time.
				if function := c.Declared(declaration); function != nil && function.Type() != nil {
					all = append(all, declaration)
				}
			}
		}
	}
	return all
}

// Declared may return nil after a type error.
func (c *Code) Declared(declaration *ast.FuncDecl) *types.Func {
	function, _ := c.Info.Defs[declaration.Name].(*types.Func)
	return function
}

// IsCondition recognizes a comparison, and an expression whose operator is !, && or ||.
func IsCondition(e ast.Expr) bool {
	switch e := e.(type) {
	case *ast.UnaryExpr:
		return e.Op == token.NOT
	case *ast.BinaryExpr:
		return e.Op == token.LAND || e.Op == token.LOR || isComparison(e.Op)
	}
	return false
}

func isComparison(operator token.Token) bool { return operator.Precedence() == token.EQL.Precedence() }

var mirrored = map[token.Token]token.Token{
	token.EQL: token.EQL, token.NEQ: token.NEQ,
	token.LSS: token.GTR, token.GTR: token.LSS,
	token.LEQ: token.GEQ, token.GEQ: token.LEQ,
}

// Oriented returns the same comparison, with any constant on the right and any length on the left.
func (c *Code) Oriented(e *ast.BinaryExpr) (left ast.Expr, operator token.Token, right ast.Expr) {
	if c.IsEmpty(e.X) || c.IsConstant(e.X) || c.IsLength(e.Y) {
		return e.Y, mirrored[e.Op], e.X
	}
	return e.X, e.Op, e.Y
}

// CountedLoop recognizes for i := 0; i < n; … and the like, which don't run at all if n is zero.
func (c *Code) CountedLoop(s *ast.ForStmt) (counter, limit ast.Expr) {
	start, isAssignment := s.Init.(*ast.AssignStmt)
	test, isBinary := ast.Unparen(s.Cond).(*ast.BinaryExpr)
	if !isAssignment || start.Tok != token.DEFINE || !isBinary || !isComparison(test.Op) {
		return nil, nil
	}
	counter, operator, limit := test.X, test.Op, test.Y
	if c.Variable(counter) != c.Variable(start.Lhs[0]) {
		counter, operator, limit = limit, mirrored[operator], counter
	}
	first := c.Info.Types[start.Rhs[0]].Value
	if c.Variable(counter) != c.Variable(start.Lhs[0]) || !IsInteger(c.TypeOf(counter)) || first == nil ||
		c.IsConstant(limit) || c.IsLength(limit) || Holds(first, operator, Zero(first)) {
		return nil, nil
	}
	return counter, limit
}

// TakesOnlyIndexes recognizes a loop over an array, or a pointer to one, that Go doesn't evaluate.
func (c *Code) TakesOnlyIndexes(s *ast.RangeStmt) bool {
	array, _ := Pointee(c.TypeOf(s.X))
	return s.Value == nil && Is[*types.Array](array) && !c.HasCall(s.X)
}

// TakesItems recognizes a loop that has a second variable, other than _.
func TakesItems(s *ast.RangeStmt) bool {
	name, _ := s.Value.(*ast.Ident)
	return s.Value != nil && (name == nil || name.Name != "_")
}

// SubjectOf returns the x in x.(type).
func SubjectOf(s *ast.TypeSwitchStmt) ast.Expr {
	var assertion ast.Expr
	switch guard := s.Assign.(type) {
	case *ast.AssignStmt:
		assertion = guard.Rhs[0]
	case *ast.ExprStmt:
		assertion = guard.X
	}
	return assertion.(*ast.TypeAssertExpr).X
}

// MapItem recognizes m[key].
func (c *Code) MapItem(e ast.Expr) (item *ast.IndexExpr, is bool) {
	item, isIndex := ast.Unparen(e).(*ast.IndexExpr)
	return item, isIndex && Is[*types.Map](c.TypeOf(item.X))
}
