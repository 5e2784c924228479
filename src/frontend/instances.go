package frontend

import (
	"cmp"
	"go/ast"
	"go/types"
	"maps"
	"slices"
)

// TypeArguments has what each type parameter is given in the checked code, in the source's order.
type TypeArguments map[*types.TypeParam][]types.Type

func (c *Code) TypeArguments() (byParameter TypeArguments, all []types.Type) {
	byParameter = TypeArguments{}
	for _, name := range c.instancesInOrder() {
		arguments := c.Info.Instances[name].TypeArgs
		for i := range arguments.Len() {
			all = append(all, arguments.At(i))
			if function := c.Named(name); function != nil && i < function.Signature().TypeParams().Len() {
				parameter := function.Signature().TypeParams().At(i)
				byParameter[parameter] = append(byParameter[parameter], arguments.At(i))
			}
		}
	}
	return byParameter, all
}

func (c *Code) instancesInOrder() []*ast.Ident {
	return slices.SortedFunc(maps.Keys(c.Info.Instances), func(a, b *ast.Ident) int { return cmp.Compare(a.Pos(), b.Pos()) })
}

// Meanings returns the types that t can stand for, or nil unless they're all concrete or it has
// just one. It only knows the type parameters of functions.
func (a TypeArguments) Meanings(t types.Type) []types.Type {
	parameter, isParameter := types.Unalias(t).(*types.TypeParam)
	meanings := []types.Type{t}
	if isParameter {
		meanings = a[parameter]
	}
	for _, each := range meanings {
		isAlone := IsInterface(each) && !slices.ContainsFunc(meanings, func(other types.Type) bool { return !types.Identical(each, other) })
		if !IsValid(each.Underlying()) || types.IsInterface(each) && !isAlone {
			return nil
		}
	}
	return meanings
}

// allowedBy returns the underlying types that a value of type t can have, or nil if it can have any.
func allowedBy(t types.Type) []types.Type {
	if IsInterface(t) {
		return nil
	}
	return termsOf(t.Underlying(), nil)
}

// The constraints that embed t are in outer. One of them recurs after a type error.
func termsOf(t types.Type, outer []types.Type) (terms []types.Type) {
	if slices.Contains(outer, t) {
		return nil
	}
	has := func(all []types.Type, term types.Type) bool {
		return slices.ContainsFunc(all, func(other types.Type) bool { return types.Identical(term, other) })
	}
	switch t := t.(type) {
	case *types.Union:
		for i := range t.Len() {
			part := termsOf(t.Term(i).Type().Underlying(), outer)
			if part == nil {
				return nil
			}
			terms = append(terms, slices.DeleteFunc(part, func(term types.Type) bool { return has(terms, term) })...)
		}
	case *types.Interface:
		for i := range t.NumEmbeddeds() {
			if part := termsOf(t.EmbeddedType(i).Underlying(), append(outer, t)); terms == nil {
				terms = part
			} else if part != nil {
				terms = slices.DeleteFunc(terms, func(term types.Type) bool { return !has(part, term) })
			}
		}
	default:
		return []types.Type{t}
	}
	return terms
}
