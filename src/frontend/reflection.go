package frontend

import (
	"go/types"
	"slices"
)

// Reflection finds the fields that a decoder can set, by the type of what it's given.
type Reflection struct {
	held      []NumberedType
	nearest   map[given]Settable
	reachable map[given]*Reachable
}

// NewReflection takes the types that an interface may hold.
func NewReflection(held []NumberedType) *Reflection {
	return &Reflection{held, map[given]Settable{}, map[given]*Reachable{}}
}

// OwnTypeArguments returns what the checked code's type parameters stand for, and pointers to that.
func (c *Code) OwnTypeArguments() (all []types.Type) {
	for _, name := range c.instancesInOrder() {
		if generic := c.Info.Uses[name]; generic != nil && c.IsChecked[generic.Pkg()] {
			all = append(all, withPointers(c.Info.Instances[name].TypeArgs)...)
		}
	}
	return all
}

func withPointers(arguments *types.TypeList) (all []types.Type) {
	for i := range arguments.Len() {
		all = append(all, arguments.At(i), types.NewPointer(arguments.At(i)))
	}
	return all
}

// Settable has the fields in what a value points to, and what leads onward from that or the value itself.
type Settable struct {
	Fields []*types.Var
	Onward []Onward
}

// Onward is a pointer, a container or an interface, as in program.stet.
type Onward struct {
	IsInTarget bool
	Path       []*types.Var // the fields that it's in
	To         *Reachable
}

// Reachable has the types of the values that an Onward leads to. All those of one type share it.
type Reachable struct{ types []types.Type }

func (r *Reflection) reachableAs(t types.Type) *Reachable {
	key := givenAs(t)
	if r.reachable[key] == nil {
		r.reachable[key] = &Reachable{[]types.Type{t}}
	}
	return r.reachable[key]
}

// given is a type, in a form that's the same wherever it's written.
type given struct {
	target    types.Type
	isPointer bool
}

func (g given) isOpen() bool { return !g.isPointer && IsInterface(g.target) }

// A type parameter, or a pointer to one, counts as `any`.
func givenAs(t types.Type) given {
	target, isPointer := Pointee(t)
	if _, isParameter := types.Unalias(target).(*types.TypeParam); isParameter {
		return given{target: anyType}
	}
	if IsInterface(target) {
		target = target.Underlying()
	}
	return given{types.Unalias(target), isPointer}
}

var anyType = types.Universe.Lookup("any").Type().Underlying()

func (r *Reflection) Nearest(t types.Type) Settable {
	key := givenAs(t)
	found, isKnown := r.nearest[key]
	if isKnown {
		return found
	}
	items, isContainer := key.target.Underlying().(interface{ Elem() types.Type })
	switch {
	case !key.isPointer && isContainer:
		found.Onward = []Onward{{To: r.reachableAs(items.Elem())}}
	case key.isOpen():
		found = r.inInterface(key.target)
	default:
		r.add(&found, key.target, key.isPointer, nil)
	}
	r.nearest[key] = found
	return found
}

func (r *Reflection) add(s *Settable, t types.Type, isInTarget bool, path []*types.Var) {
	if !Is[*types.Struct](t) && !Is[*types.Basic](t) && !Is[*types.Signature](t) {
		s.Onward = append(s.Onward, Onward{isInTarget, path, r.reachableAs(t)})
	}
	for _, field := range fieldsIn(t) {
		if field.Exported() && isInTarget {
			s.Fields = append(s.Fields, field)
		}
		if field.Exported() || field.Embedded() {
			r.add(s, field.Type(), isInTarget, append(slices.Clip(path), field))
		}
	}
}

// inInterface has just one Onward, since it isn't known which type is held.
func (r *Reflection) inInterface(t types.Type) Settable {
	reachable := &Reachable{}
	found, wanted := Settable{Onward: []Onward{{To: reachable}}}, NumberedType{Type: t, isGeneric: isGeneric(t)}
	for _, held := range r.held {
		if may, _ := held.Passes(wanted); may && !givenAs(held.Type).isOpen() {
			inner := r.Nearest(held.Type)
			found.Fields = append(found.Fields, inner.Fields...)
			for _, onward := range inner.Onward {
				reachable.types = append(reachable.types, onward.To.types...)
			}
		}
	}
	return found
}

// Beyond returns the fields that can be set in these values, at any depth.
func (r *Reflection) Beyond(reachable *Reachable) (fields []*types.Var) {
	seen := map[given]bool{}
	for unexplored := slices.Clone(reachable.types); len(unexplored) > 0; unexplored = unexplored[1:] {
		key := givenAs(unexplored[0])
		if seen[key] {
			continue
		}
		seen[key] = true

		// After a type error, a generic type's instances may go on forever. So all but the first
		// count by their arguments alone.
		if named, isNamed := key.target.(*types.Named); isNamed && named != named.Origin() {
			origin := given{named.Origin(), key.isPointer}
			if seen[origin] {
				unexplored = append(unexplored, withPointers(named.TypeArgs())...)
				continue
			}
			seen[origin] = true
		}
		found := r.Nearest(unexplored[0])
		fields = append(fields, found.Fields...)
		for _, onward := range found.Onward {
			unexplored = append(unexplored, onward.To.types...)
		}
	}
	return fields
}
