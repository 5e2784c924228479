package frontend

import (
	"go/types"
	"reflect"
	"slices"
)

// TypeSet gives identical types the same number, however they're spelled.
type TypeSet struct {
	All      []NumberedType
	byFamily map[family][]int
}

type NumberedType struct {
	types.Type
	family    family
	isGeneric bool
}

// Only types of one family can be identical, whatever their type arguments are.
type family struct {
	name      *types.TypeName
	kind      reflect.Type
	isPointer bool
}

func familyOf(t types.Type) family {
	t = types.Unalias(t)
	pointer, isPointer := t.(*types.Pointer)
	if isPointer {
		t = types.Unalias(pointer.Elem())
	}
	if named, isNamed := t.(*types.Named); isNamed {
		return family{name: named.Obj(), isPointer: isPointer}
	}
	return family{kind: reflect.TypeOf(t), isPointer: isPointer}
}

// PointsToParameter recognizes *T, which may stand for any pointer.
func PointsToParameter(t types.Type) bool {
	return familyOf(t) == family{kind: reflect.TypeFor[*types.TypeParam](), isPointer: true}
}

func (s *TypeSet) Number(t types.Type) int {
	key := familyOf(t)
	for _, number := range s.byFamily[key] {
		if types.Identical(s.All[number].Type, t) {
			return number
		}
	}
	if s.byFamily == nil {
		s.byFamily = map[family][]int{}
	}
	s.byFamily[key] = append(s.byFamily[key], len(s.All))
	s.All = append(s.All, NumberedType{t, key, isGeneric(t)})
	return len(s.All) - 1
}

// Passes says whether an interface that holds this type passes an assertion to the asked type. That may
// depend on what a type parameter stands for.
func (held NumberedType) Passes(asked NumberedType) (may, must bool) {
	isOpen := held.isGeneric || asked.isGeneric
	if !IsInterface(asked.Type) {
		must = held.Type == asked.Type
		isAlike := held.family == asked.family || held.family.isPointer && PointsToParameter(asked.Type)
		return must || isOpen && isAlike, must
	}
	wanted := asked.Underlying().(*types.Interface)
	if must = types.Implements(held.Type, wanted); must || !isOpen {
		return must, must
	}
	for i := range wanted.NumMethods() {
		method, _, _ := types.LookupFieldOrMethod(held.Type, false, wanted.Method(i).Pkg(), wanted.Method(i).Name())
		if method == nil || !isGeneric(method.Type()) && !isGeneric(wanted.Method(i).Type()) && !types.Identical(method.Type(), wanted.Method(i).Type()) {
			return false, false
		}
	}
	return true, false
}

// isGeneric says whether t is written with a type parameter.
func isGeneric(t types.Type) bool { return hasParameter(t, map[types.Type]bool{}) }

// An interface with no name can lead back to itself, through the methods of one that it embeds.
func hasParameter(t types.Type, seen map[types.Type]bool) bool {
	if seen[t] {
		return false
	}
	seen[t] = true
	var parts []types.Type
	switch t := types.Unalias(t).(type) {
	case *types.TypeParam:
		return true
	case *types.Named:
		for i := range t.TypeArgs().Len() {
			parts = append(parts, t.TypeArgs().At(i))
		}
	case *types.Signature:
		parts = slices.Concat(TypesIn(t.Params()), TypesIn(t.Results()))
	case *types.Struct:
		for i := range t.NumFields() {
			parts = append(parts, t.Field(i).Type())
		}
	case *types.Interface:
		for i := range t.NumMethods() {
			parts = append(parts, t.Method(i).Type())
		}
	case *types.Map:
		parts = []types.Type{t.Key(), t.Elem()}
	case interface{ Elem() types.Type }:
		parts = []types.Type{t.Elem()}
	}
	return slices.ContainsFunc(parts, func(part types.Type) bool { return hasParameter(part, seen) })
}
