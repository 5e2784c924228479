package frontend

import (
	"cmp"
	"go/ast"
	"go/types"
	"maps"
	"slices"
)

// TypeArguments has what each type parameter is given in the checked code, in the source's order.
type TypeArguments map[*types.TypeParam][]types.Type

func (c *Code) TypeArguments() (byParameter TypeArguments, all []types.Type) {
	byParameter = TypeArguments{}
	inOrder := func(a, b *ast.Ident) int { return cmp.Compare(a.Pos(), b.Pos()) }
	for _, name := range slices.SortedFunc(maps.Keys(c.Info.Instances), inOrder) {
		arguments := c.Info.Instances[name].TypeArgs
		for i := range arguments.Len() {
			all = append(all, arguments.At(i))
			if function := c.Named(name); function != nil && i < function.Signature().TypeParams().Len() {
				parameter := function.Signature().TypeParams().At(i)
				byParameter[parameter] = append(byParameter[parameter], arguments.At(i))
			}
		}
	}
	return byParameter, all
}

// Meanings returns the types that t can stand for, or nil unless they're all concrete or it has
// just one. It only knows the type parameters of functions.
func (a TypeArguments) Meanings(t types.Type) []types.Type {
	parameter, isParameter := types.Unalias(t).(*types.TypeParam)
	meanings := []types.Type{t}
	if isParameter {
		meanings = a[parameter]
	}
	for _, each := range meanings {
		isAlone := IsInterface(each) && !slices.ContainsFunc(meanings, func(other types.Type) bool { return !types.Identical(each, other) })
		if !IsValid(each.Underlying()) || types.IsInterface(each) && !isAlone {
			return nil
		}
	}
	return meanings
}
