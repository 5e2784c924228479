package frontend

import (
	"go/ast"
	"go/token"
	"go/types"
	"slices"
)

// IsAnswer recognizes what checks usually give back: an error, a flag, or a list of errors or of texts.
func IsAnswer(t types.Type) bool {
	_, isParameter := types.Unalias(t).(*types.TypeParam)
	isList := Is[*types.Slice](t) && (isAnyError(ItemType(t)) || isBasic(ItemType(t), types.IsString))
	return isParameter || isList || isAnyError(t) || isBasic(t, types.IsBoolean)
}

// AnswerFields returns the fields in which a struct may keep such an answer.
func (c *Code) AnswerFields(t types.Type) []*types.Var {
	return slices.DeleteFunc(fieldsIn(t), func(field *types.Var) bool { return !c.IsChecked[field.Pkg()] || !IsAnswer(field.Type()) })
}

// PassesOverNil recognizes a loop that does nothing for an item that's nil. Its body is just
// `if item != nil { … }`, or begins with `if item == nil { continue }`.
func (c *Code) PassesOverNil(loop *ast.RangeStmt) bool {
	if loop.Tok != token.DEFINE || len(loop.Body.List) == 0 {
		return false
	}
	first, isIf := loop.Body.List[0].(*ast.IfStmt)
	if !isIf || first.Init != nil || first.Else != nil {
		return false
	}
	test, isBinary := first.Cond.(*ast.BinaryExpr)
	if !isBinary || c.Variable(test.X) != c.Variable(loop.Value) || !c.IsEmpty(test.Y) {
		return false
	}
	if test.Op == token.EQL && len(first.Body.List) == 1 {
		jump, isJump := first.Body.List[0].(*ast.BranchStmt)
		return isJump && jump.Tok == token.CONTINUE && jump.Label == nil
	}
	return test.Op == token.NEQ && len(loop.Body.List) == 1
}

func isAnyError(t types.Type) bool {
	return IsValid(t.Underlying()) && types.Implements(t, errorType.Underlying().(*types.Interface))
}
