package frontend

import (
	"fmt"
	"go/ast"
	"go/types"
	"slices"
)

// MayDecode says whether the call may go to a dependency that sets the exported fields of what it's
// given. Any may, unless its name says that it only reads. So may a call through an interface or a function
// value, unless it's plainly meant for the checked code. The signature is nil after a type error.
func (s *Survey) MayDecode(call *ast.CallExpr, signature *types.Signature, isIndirect bool) bool {
	c := s.code
	if c.onlyReads(call) {
		return false
	}
	if !isIndirect || signature == nil {
		return !c.IsChecked[c.Home(call)]
	}
	parameters := TypesIn(signature.Params())
	isOwn := slices.ContainsFunc(parameters, c.isOwnType) && s.parameterLists[fmt.Sprint(parameters)]
	return !isOwn && !isGeneric(signature)
}

// isOwnType recognizes a type that a dependency can't name, a pointer to one, and a slice of those.
func (c *Code) isOwnType(t types.Type) bool {
	if list, isList := t.(*types.Slice); isList {
		t = list.Elem()
	}
	t, _ = Pointee(t)
	named, isNamed := types.Unalias(t).(*types.Named)
	return isNamed && c.IsChecked[named.Obj().Pkg()]
}

// noteFunction looks at a function's name or literal, or a method expression.
func (s *Survey) noteFunction(e ast.Expr) {
	if signature, isFunction := s.code.TypeOf(e).(*types.Signature); isFunction {
		s.parameterLists[fmt.Sprint(TypesIn(signature.Params()))] = true
	}
}
