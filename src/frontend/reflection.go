package frontend

import (
	"go/types"
	"slices"
)

// Reflection finds the fields that a decoder can set, by the type of what it's given.
type Reflection struct {
	held    []NumberedType
	nearest map[given]Settable
	ways    map[given]*Way
}

// NewReflection takes the types that an interface may hold.
func NewReflection(held []NumberedType) *Reflection {
	return &Reflection{held, map[given]Settable{}, map[given]*Way{}}
}

// OwnTypeArguments returns what the checked code's type parameters stand for, and pointers to that.
func (c *Code) OwnTypeArguments() (all []types.Type) {
	for _, name := range c.instancesInOrder() {
		if generic := c.Info.Uses[name]; generic != nil && c.IsChecked[generic.Pkg()] {
			all = append(all, withPointers(c.Info.Instances[name].TypeArgs)...)
		}
	}
	return all
}

func withPointers(arguments *types.TypeList) (all []types.Type) {
	for i := range arguments.Len() {
		all = append(all, arguments.At(i), types.NewPointer(arguments.At(i)))
	}
	return all
}

// Settable has the fields in what a value points to, and the exits from that or the value itself.
type Settable struct {
	Fields []*types.Var
	Exits  []Exit
}

// An Exit is a pointer, a container or an interface.
type Exit struct {
	IsInTarget bool
	Path       []*types.Var // the fields that it's in
	Way        *Way
}

// A Way leads to values of these types. All the exits of one type share it.
type Way struct{ to []types.Type }

func (r *Reflection) wayTo(t types.Type) *Way {
	key := givenAs(t)
	if r.ways[key] == nil {
		r.ways[key] = &Way{[]types.Type{t}}
	}
	return r.ways[key]
}

// given is a type, in a form that's the same wherever it's written.
type given struct {
	target    types.Type
	isPointer bool
}

func (g given) isOpen() bool { return !g.isPointer && IsInterface(g.target) }

// A type parameter, or a pointer to one, counts as `any`.
func givenAs(t types.Type) given {
	target, isPointer := Pointee(t)
	if _, isParameter := types.Unalias(target).(*types.TypeParam); isParameter {
		return given{target: anyType}
	}
	if IsInterface(target) {
		target = target.Underlying()
	}
	return given{types.Unalias(target), isPointer}
}

var anyType = types.Universe.Lookup("any").Type().Underlying()

func (r *Reflection) Nearest(t types.Type) Settable {
	key := givenAs(t)
	found, isKnown := r.nearest[key]
	if isKnown {
		return found
	}
	items, isContainer := key.target.Underlying().(interface{ Elem() types.Type })
	switch {
	case !key.isPointer && isContainer:
		found.Exits = []Exit{{Way: r.wayTo(items.Elem())}}
	case key.isOpen():
		found = r.inInterface(key.target)
	default:
		r.add(&found, key.target, key.isPointer, nil)
	}
	r.nearest[key] = found
	return found
}

func (r *Reflection) add(s *Settable, t types.Type, isInTarget bool, path []*types.Var) {
	if !Is[*types.Struct](t) && !Is[*types.Basic](t) && !Is[*types.Signature](t) {
		s.Exits = append(s.Exits, Exit{isInTarget, path, r.wayTo(t)})
	}
	for _, field := range fieldsIn(t) {
		if field.Exported() && isInTarget {
			s.Fields = append(s.Fields, field)
		}
		if field.Exported() || field.Embedded() {
			r.add(s, field.Type(), isInTarget, append(slices.Clip(path), field))
		}
	}
}

// inInterface has just one exit, since it isn't known which type is held.
func (r *Reflection) inInterface(t types.Type) Settable {
	way := &Way{}
	found, wanted := Settable{Exits: []Exit{{Way: way}}}, NumberedType{Type: t, isGeneric: isGeneric(t)}
	for _, held := range r.held {
		if may, _ := held.Passes(wanted); may && !givenAs(held.Type).isOpen() {
			inner := r.Nearest(held.Type)
			found.Fields = append(found.Fields, inner.Fields...)
			for _, exit := range inner.Exits {
				way.to = append(way.to, exit.Way.to...)
			}
		}
	}
	return found
}

// Beyond returns the fields that can be set on this way, at any depth.
func (r *Reflection) Beyond(way *Way) (fields []*types.Var) {
	seen := map[given]bool{}
	for unexplored := slices.Clone(way.to); len(unexplored) > 0; unexplored = unexplored[1:] {
		key := givenAs(unexplored[0])
		if seen[key] {
			continue
		}
		seen[key] = true

		// After a type error, a generic type's instances may go on forever. So all but the first
		// count by their arguments alone.
		if named, isNamed := key.target.(*types.Named); isNamed && named != named.Origin() {
			origin := given{named.Origin(), key.isPointer}
			if seen[origin] {
				unexplored = append(unexplored, withPointers(named.TypeArgs())...)
				continue
			}
			seen[origin] = true
		}
		found := r.Nearest(unexplored[0])
		fields = append(fields, found.Fields...)
		for _, exit := range found.Exits {
			unexplored = append(unexplored, exit.Way.to...)
		}
	}
	return fields
}
