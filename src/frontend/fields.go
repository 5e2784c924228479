package frontend

import (
	"go/ast"
	"go/token"
	"go/types"
	"reflect"
	"slices"
)

// FieldWrites says which fields can change after their struct has been built.
type FieldWrites struct {
	// Anywhere has the fields that some code can write in a struct that it was given.
	Anywhere []*types.Var
	// AtSite has, by a construction site's position, those that its function goes on to write, as
	// in `c := &C{}; c.m = …`. Such a write never reaches a struct from another site.
	AtSite map[token.Pos][]*types.Var
}

// Whole is a made-up field that holds all of a replaceable variable. It counts as written, so any
// part of that variable may change out of sight, while other values of its type stay as they are.
var Whole = types.NewVar(token.NoPos, nil, "whole", nil)

// StandIn is a made-up field of a pointer, which leads to what stands in for its target.
var StandIn = types.NewVar(token.NoPos, nil, "standIn", nil)

// IsCheckedStruct recognizes a struct whose fields are declared in the checked code.
func (c *Code) IsCheckedStruct(t types.Type) bool {
	fields, isStruct := t.Underlying().(*types.Struct)
	return isStruct && fields.NumFields() > 0 && c.IsChecked[fields.Field(0).Pkg()]
}

func (s *Survey) FieldWrites() FieldWrites {
	writes := FieldWrites{Anywhere: append(s.exposedFields, Whole), AtSite: map[token.Pos][]*types.Var{}}
	for variable, site := range s.sites {
		if s.replaced[variable] {
			writes.AtSite[site] = fieldsIn(variable.Type())
		}
	}
	for _, target := range s.fieldTargets {
		selection := s.code.Info.Selections[target]
		field := selection.Obj().(*types.Var)
		name, _ := target.X.(*ast.Ident)
		variable, _ := s.code.Info.Uses[name].(*types.Var)
		site, isNew := s.sites[variable]
		if isNew && len(selection.Index()) == 1 && !s.replaced[variable] && !s.captured[variable] {
			writes.AtSite[site] = append(writes.AtSite[site], field)
		} else {
			writes.Anywhere = append(writes.Anywhere, field)
		}
	}
	return writes
}

// WrittenBy returns the fields that an assignment to the target may change. StandIn is among them if
// it may be a variable that leads to a struct.
func (s *Survey) WrittenBy(target ast.Expr) []*types.Var {
	t := s.code.TypeOf(target)
	fields := s.code.nestedFields(t)
	switch target := ast.Unparen(target).(type) {
	case *ast.SelectorExpr:
		if selection := s.code.Info.Selections[target]; selection != nil && selection.Kind() == types.FieldVal {
			fields = append(fields, selection.Obj().(*types.Var))
		}
		return fields
	case *ast.StarExpr:
		for _, field := range s.pointedFields {
			if mayBeAlike(t, field.Type()) && !slices.Contains(fields, field) {
				fields = append(fields, field)
			}
		}
	case *ast.Ident:
		if s.code.Local(target) == nil {
			return fields
		}
	default:
		return fields
	}
	if Is[*types.Pointer](t) || types.IsInterface(t) && !IsError(t) {
		fields = append(fields, StandIn)
	}
	return fields
}

func mayBeAlike(a, b types.Type) bool {
	isSameKind := reflect.TypeOf(Underlying(a)) == reflect.TypeOf(Underlying(b))
	return AreAlike(a, b) || isGeneric(a) && (isSameKind || types.IsInterface(Underlying(a))) || isSameKind && isGeneric(b)
}

// nestedFields returns a checked struct's fields, and those of any that it holds by value.
func (c *Code) nestedFields(t types.Type) (fields []*types.Var) {
	if c.IsCheckedStruct(t) {
		for _, field := range fieldsIn(t) {
			fields = append(append(fields, field), c.nestedFields(field.Type())...)
		}
	}
	return fields
}

// fieldsIn returns nil if t isn't a struct.
func fieldsIn(t types.Type) (fields []*types.Var) {
	if owner, isStruct := t.Underlying().(*types.Struct); isStruct {
		for i := range owner.NumFields() {
			fields = append(fields, owner.Field(i))
		}
	}
	return fields
}

// EmbedsInterface recognizes an embedded interface, and an embedded struct that has one at any depth.
func EmbedsInterface(field *types.Var) bool { return embedsInterface(field, map[*types.Var]bool{}) }

func embedsInterface(field *types.Var, seen map[*types.Var]bool) bool {
	if !field.Embedded() || seen[field.Origin()] {
		return false
	}
	seen[field.Origin()] = true
	inner, _ := Pointee(field.Type())
	fields, isStruct := inner.Underlying().(*types.Struct)
	for i := 0; isStruct && i < fields.NumFields(); i++ {
		if embedsInterface(fields.Field(i), seen) {
			return true
		}
	}
	return IsInterface(inner)
}

// noteFieldWrite looks at the left side of an assignment.
func (s *Survey) noteFieldWrite(target ast.Expr) {
	switch target := ast.Unparen(target).(type) {
	case *ast.SelectorExpr:
		if selection := s.code.Info.Selections[target]; selection != nil && selection.Kind() == types.FieldVal {
			s.fieldTargets = append(s.fieldTargets, target)
		}
	case *ast.StarExpr:
		s.exposedFields = append(s.exposedFields, fieldsIn(s.code.TypeOf(target))...)
	case *ast.Ident:
		if s.capturing[target] && Is[*types.Struct](s.code.TypeOf(target)) {
			s.replaceable[s.code.Local(target)] = true
		}
	}
}

// noteFieldAddress looks at the operand of &. A write to a struct's fields is seen where it's made.
func (s *Survey) noteFieldAddress(operand ast.Expr) {
	selector, _ := ast.Unparen(operand).(*ast.SelectorExpr)
	if selection := s.code.Info.Selections[selector]; selection != nil && !Is[*types.Struct](selection.Type()) {
		if field, isField := selection.Obj().(*types.Var); isField {
			s.exposedFields, s.pointedFields = append(s.exposedFields, field), append(s.pointedFields, field)
		}
	}
}

// FirstField returns the same field for every place that a struct type with no name is written, and
// for two struct types if a pointer to one is converted to a pointer to the other.
func (s *Survey) FirstField(field *types.Var) *types.Var {
	field = field.Origin()
	for s.sameFields[field] != nil {
		field = s.sameFields[field]
	}
	return field
}

func (s *Survey) unite(first, other types.Type) {
	firstFields, otherFields := fieldsIn(first), fieldsIn(other)
	for i := range min(len(firstFields), len(otherFields)) {
		if a, b := s.FirstField(firstFields[i]), s.FirstField(otherFields[i]); a != b {
			s.sameFields[b] = a
		}
	}
}

// noteUnnamed looks at a type as it's written, down to the names in it.
func (s *Survey) noteUnnamed(t types.Type) {
	switch t := t.(type) {
	case *types.Struct:
		number := s.unnamed.Number(t)
		s.unite(s.unnamed.All[number].Type, t)
		for _, field := range fieldsIn(t) {
			s.noteUnnamed(field.Type())
		}
	case interface{ Elem() types.Type }:
		s.noteUnnamed(t.Elem())
	}
}

func (s *Survey) noteConversion(call *ast.CallExpr) {
	if to := s.code.Info.Types[call.Fun]; to.IsType() && len(call.Args) == 1 {
		if from := s.code.TypeOf(call.Args[0]); PointToAlike(from, to.Type) {
			first, _ := Pointee(from)
			other, _ := Pointee(to.Type)
			s.unite(first, other)
		}
	}
}

// noteTags counts a field with a tag as one that a decoder writes.
func (s *Survey) noteTags(owner *ast.StructType) {
	if fields, isStruct := s.code.TypeOf(owner).(*types.Struct); isStruct {
		for i := range fields.NumFields() {
			if fields.Tag(i) != "" {
				s.exposedFields = append(s.exposedFields, fields.Field(i))
			}
		}
	}
}

// noteSite remembers a local variable that's declared with a new struct. value may be nil.
func (s *Survey) noteSite(name *ast.Ident, value ast.Expr) {
	variable := s.code.Local(name)
	if variable == nil || s.code.Info.Defs[name] == nil {
		return
	}
	if address, isUnary := value.(*ast.UnaryExpr); isUnary && address.Op == token.AND {
		value = address.X
	}
	switch value := value.(type) {
	case nil:
		if Is[*types.Struct](variable.Type()) {
			s.sites[variable] = name.Pos()
		}
	case *ast.CompositeLit:
		s.sites[variable] = value.Pos()
	case *ast.CallExpr:
		if s.code.Info.Types[value.Fun].IsBuiltin() && CalledName(value) == "new" {
			s.sites[variable] = value.Pos()
		}
	}
}
