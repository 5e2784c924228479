package frontend

import (
	"fmt"
	"go/ast"
	"go/types"
	"regexp"
	"slices"
)

// A dependency may set the exported fields of what it's given, unless its name says that it only reads.
var (
	readingPackages = regexp.MustCompile(`^(bufio|container|context|html|io|maps|net/http|os|runtime|slices|sort|sync|text|time)(/|$)`)
	readingNames    = regexp.MustCompile(`(?i)^(marshal(indent)?|encode|(deep)?equal|diff|any|[sf]?print(f|ln)?|(log|debug|info|warn|error)[fws]?)$`)
)

// MayDecode says whether the call may go to such a dependency. One through an interface or a function
// value may, unless it's plainly meant for the checked code. The signature is nil after a type error.
func (s *Survey) MayDecode(call *ast.CallExpr, signature *types.Signature, isIndirect bool) bool {
	c := s.code
	home := c.Home(call)
	if c.OnlyPrints(call) || readingNames.MatchString(CalledName(call)) || readingPackages.MatchString(c.checker.paths[home]) {
		return false
	}
	if !isIndirect || signature == nil {
		return !c.IsChecked[home]
	}
	parameters := TypesIn(signature.Params())
	isOwn := slices.ContainsFunc(parameters, c.isOwnType) && s.parameterLists[fmt.Sprint(parameters)]
	return !isOwn && !isGeneric(signature)
}

// isOwnType recognizes a type that a dependency can't name, a pointer to one, and a slice of those.
func (c *Code) isOwnType(t types.Type) bool {
	if list, isList := t.(*types.Slice); isList {
		t = list.Elem()
	}
	t, _ = Pointee(t)
	named, isNamed := types.Unalias(t).(*types.Named)
	return isNamed && c.IsChecked[named.Obj().Pkg()]
}

// noteFunction looks at a function's name or literal, or a method expression.
func (s *Survey) noteFunction(e ast.Expr) {
	if signature, isFunction := s.code.TypeOf(e).(*types.Signature); isFunction {
		s.parameterLists[fmt.Sprint(TypesIn(signature.Params()))] = true
	}
}
