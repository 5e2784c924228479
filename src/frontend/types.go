package frontend

import (
	"go/ast"
	"go/constant"
	"go/token"
	"go/types"
	"slices"
)

// TypeOf never returns nil. Code with a type error may have the invalid type anywhere.
func (c *Code) TypeOf(e ast.Expr) types.Type {
	if t := c.Info.TypeOf(e); t != nil {
		return t
	}
	return types.Typ[types.Invalid]
}

// ValueTypes returns the type of each value in the list, which may be one call with several results.
func (c *Code) ValueTypes(list []ast.Expr) (all []types.Type) {
	for _, e := range list {
		if tuple, isTuple := c.TypeOf(e).(*types.Tuple); isTuple && len(list) == 1 {
			return TypesIn(tuple)
		}
		all = append(all, c.TypeOf(e))
	}
	return all
}

func TypesIn(tuple *types.Tuple) (all []types.Type) {
	for i := range tuple.Len() {
		all = append(all, tuple.At(i).Type())
	}
	return all
}

// WithoutPlaceholders replaces the T{} in `return T{}, err` or `return T{}, false` by nil, since
// nobody is meant to use it.
func (c *Code) WithoutPlaceholders(results []ast.Expr) []ast.Expr {
	last := results[len(results)-1]
	isFalse := c.IsEmpty(last) && isBasic(c.TypeOf(last), types.IsBoolean)
	if !isFalse && !IsError(c.TypeOf(last)) {
		return results
	}
	results = slices.Clone(results)
	for i, result := range results[:len(results)-1] {
		if literal, isLiteral := result.(*ast.CompositeLit); isLiteral && len(literal.Elts) == 0 && Is[*types.Struct](c.TypeOf(literal)) {
			results[i] = nil
		}
	}
	return results
}

func (c *Code) IsPackage(e ast.Expr) bool {
	name, _ := e.(*ast.Ident)
	_, isPackage := c.Info.Uses[name].(*types.PkgName)
	return isPackage
}

// Variable returns the local or global variable that e names, if it names one.
func (c *Code) Variable(e ast.Expr) *types.Var {
	if selector, isSelector := e.(*ast.SelectorExpr); isSelector && c.IsPackage(selector.X) {
		e = selector.Sel
	}
	name, _ := e.(*ast.Ident)
	variable, _ := c.Info.ObjectOf(name).(*types.Var)
	return variable
}

// Local returns the local variable that the name stands for, if it's one.
func (c *Code) Local(name *ast.Ident) *types.Var {
	variable := c.Variable(name)
	if variable == nil || variable.IsField() || IsGlobal(variable) {
		return nil
	}
	return variable
}

func IsGlobal(object types.Object) bool {
	return object.Pkg() != nil && object.Parent() == object.Pkg().Scope()
}

func (c *Code) IsConstant(e ast.Expr) bool { return c.Info.Types[e].Value != nil }

// IsEmpty says whether e is nil, or a constant that's 0, "" or false.
func (c *Code) IsEmpty(e ast.Expr) bool {
	value := c.Info.Types[e]
	return value.IsNil() || value.Value != nil && constant.Compare(value.Value, token.EQL, Zero(value.Value))
}

// IsEmptyAs says whether e, which may be converted, leaves a variable of type t empty. An interface
// that's given anything but a nil interface holds it.
func (c *Code) IsEmptyAs(e ast.Expr, t types.Type) bool {
	if IsInterface(t) && !IsInterface(c.TypeOf(e)) {
		return c.Info.Types[e].IsNil()
	}
	if call, isCall := ast.Unparen(e).(*ast.CallExpr); isCall && !c.IsConstant(e) && len(call.Args) == 1 && c.Info.Types[call.Fun].IsType() {
		return c.IsEmptyAs(call.Args[0], c.TypeOf(e))
	}
	return c.IsEmpty(e)
}

// IsLength recognizes len(x), unless it's a constant.
func (c *Code) IsLength(e ast.Expr) bool {
	call, isCall := ast.Unparen(e).(*ast.CallExpr)
	return isCall && CalledName(call) == "len" && c.Info.Types[call.Fun].IsBuiltin() && !c.IsConstant(e)
}

// IsNeverNegative recognizes a length, an unsigned number and a constant that's at least 0.
func (c *Code) IsNeverNegative(e ast.Expr) bool {
	if value := c.Info.Types[e].Value; value != nil {
		return Holds(Zero(value), token.LEQ, value)
	}
	return c.IsLength(e) || isBasic(c.TypeOf(e), types.IsUnsigned)
}

// IsEmptinessTest recognizes len(x) > 0, len(x) < 1 and the like. Since a length is never negative,
// they ask only whether it's zero.
func (c *Code) IsEmptinessTest(left ast.Expr, operator token.Token, right ast.Expr) (holdsIfEmpty, is bool) {
	limit := c.Info.Types[right].Value
	if !c.IsLength(left) || limit == nil || !IsNumber(c.TypeOf(right)) || operator == token.EQL || operator == token.NEQ {
		return false, false
	}
	holdsIfEmpty = Holds(constant.MakeInt64(0), operator, limit)
	return holdsIfEmpty, holdsIfEmpty != Holds(constant.MakeInt64(1), operator, limit)
}

// Holds compares two constants by < or the like. It's false for kinds that have no order, as after a type error.
func Holds(x constant.Value, operator token.Token, y constant.Value) bool {
	return y.Kind() != constant.Complex && y.Kind() != constant.Bool && constant.Compare(x, operator, y)
}

// Zero returns the empty constant of the same kind.
func Zero(like constant.Value) constant.Value {
	switch like.Kind() {
	case constant.Bool:
		return constant.MakeBool(false)
	case constant.String:
		return constant.MakeString("")
	}
	return constant.MakeInt64(0)
}

// Is says whether t's underlying type is a T, such as a *types.Map.
func Is[T types.Type](t types.Type) bool {
	_, is := Underlying(t).(T)
	return is
}

// Underlying also sees through a type parameter that can only be one kind of map, slice or function.
func Underlying(t types.Type) types.Type {
	if all := allowedBy(t); len(all) == 1 {
		switch all[0].(type) {
		case *types.Map, *types.Slice, *types.Signature:
			return all[0]
		}
	}
	return t.Underlying()
}

// IsPointer is also true of a type parameter that can only be a pointer.
func IsPointer(t types.Type) bool {
	all := allowedBy(t)
	return len(all) > 0 && !slices.ContainsFunc(all, func(each types.Type) bool { return !Is[*types.Pointer](each) })
}

var errorType = types.Universe.Lookup("error").Type()

func IsError(t types.Type) bool { return types.Identical(t, errorType) }

func IsErrorList(t types.Type) bool { return Is[*types.Slice](t) && IsError(ItemType(t)) }

func IsValid(t types.Type) bool { return t != types.Typ[types.Invalid] }

func IsInteger(t types.Type) bool { return isBasic(t, types.IsInteger) }

func IsNumber(t types.Type) bool { return isBasic(t, types.IsNumeric) }

// A type parameter is of a kind if all that it can stand for are.
func isBasic(t types.Type, kind types.BasicInfo) bool {
	all := allowedBy(t)
	return len(all) > 0 && !slices.ContainsFunc(all, func(each types.Type) bool {
		basic, is := each.(*types.Basic)
		return !is || basic.Info()&kind == 0
	})
}

// IsInterface is false for a type parameter, whose values needn't be interfaces.
func IsInterface(t types.Type) bool {
	_, isParameter := types.Unalias(t).(*types.TypeParam)
	return !isParameter && types.IsInterface(t)
}

// IsBoxing says whether a conversion puts a value of a known type in an interface.
func IsBoxing(from, to types.Type) bool {
	return IsInterface(to) && !types.IsInterface(from) && IsValid(from) && from != types.Typ[types.UntypedNil]
}

// Pointee returns what t points to, or t itself if it isn't a pointer.
func Pointee(t types.Type) (pointee types.Type, isPointer bool) {
	if pointer, isPointer := t.Underlying().(*types.Pointer); isPointer {
		return pointer.Elem(), true
	}
	return t, false
}

// AreAlike says whether a value of one type can be converted to the other without changing it.
func AreAlike(a, b types.Type) bool { return types.IdenticalIgnoreTags(Underlying(a), Underlying(b)) }

// PointToAlike says whether both are pointers, to types that are alike.
func PointToAlike(a, b types.Type) bool {
	first, isPointer := Pointee(a)
	second, isOtherPointer := Pointee(b)
	return isPointer && isOtherPointer && AreAlike(first, second)
}

// YieldOf returns the type of the function that an iterator is given, or nil if t isn't an iterator.
func YieldOf(t types.Type) *types.Signature {
	if iterator, is := Underlying(t).(*types.Signature); is && iterator.Params().Len() == 1 {
		if yield, is := Underlying(iterator.Params().At(0).Type()).(*types.Signature); is && yield.Results().Len() == 1 {
			return yield
		}
	}
	return nil
}

// ItemType returns the type of the items in a slice, an array, a map or a channel.
func ItemType(t types.Type) types.Type {
	if collection, is := Underlying(t).(interface{ Elem() types.Type }); is {
		return collection.Elem()
	}
	return types.Typ[types.Invalid]
}

// MayLeadToStruct is false for a function, since reflection can't get at what a closure has captured.
func MayLeadToStruct(t types.Type) bool { return !Is[*types.Basic](t) && !Is[*types.Signature](t) }

// TypeName returns a struct's name as a report has it.
func TypeName(t types.Type) string {
	if named, isNamed := types.Unalias(t).(*types.Named); isNamed {
		return named.Obj().Name()
	}
	return "struct"
}

// Origin returns the declared type that t is an alias or an instance of.
func Origin(t types.Type) types.Type {
	if named, isNamed := types.Unalias(t).(*types.Named); isNamed {
		return named.Origin()
	}
	return types.Unalias(t)
}
