package frontend

import (
	"go/ast"
	"go/token"
	"go/types"
	"slices"
)

// Called returns the function or method that the call names, or nil if it calls a value.
func (c *Code) Called(call *ast.CallExpr) *types.Func { return c.Named(call.Fun) }

// Named returns the declared function that e names, with or without type arguments.
func (c *Code) Named(e ast.Expr) *types.Func {
	switch e := ast.Unparen(e).(type) {
	case *ast.Ident:
		if function, isFunction := c.Info.Uses[e].(*types.Func); isFunction {
			return function.Origin()
		}
	case *ast.SelectorExpr:
		return c.Named(e.Sel)
	case *ast.IndexExpr:
		return c.Named(e.X)
	case *ast.IndexListExpr:
		return c.Named(e.X)
	}
	return nil
}

// CalledName returns the F in F(x) or p.F(x), or else "".
func CalledName(call *ast.CallExpr) string {
	switch function := ast.Unparen(call.Fun).(type) {
	case *ast.Ident:
		return function.Name
	case *ast.SelectorExpr:
		return function.Sel.Name
	}
	return ""
}

// FunctionName returns a function's name as a report has it, such as Pool.Add.
func FunctionName(function *types.Func) string {
	if receiver := function.Signature().Recv(); receiver != nil {
		owner, _ := Pointee(receiver.Type())
		return TypeName(owner) + "." + function.Name()
	}
	return function.Name()
}

// HasCall says whether evaluating these calls a function or receives from a channel.
func (c *Code) HasCall(expressions ...ast.Expr) (has bool) {
	for _, e := range expressions {
		ast.Inspect(e, func(node ast.Node) bool {
			switch node := node.(type) {
			case *ast.FuncLit:
				return false
			case *ast.CallExpr:
				has = has || c.Info.Types[node.Fun].IsValue()
			case *ast.UnaryExpr:
				has = has || node.Op == token.ARROW
			}
			return !has
		})
	}
	return has
}

func HasPointerReceiver(method *types.Func) bool {
	receiver := method.Signature().Recv()
	return receiver != nil && Is[*types.Pointer](receiver.Type())
}

// IsInterfaceMethod says whether the method's receiver is an interface, which may be embedded.
func IsInterfaceMethod(method *types.Selection) bool {
	receiver := method.Recv()
	for _, index := range method.Index()[:len(method.Index())-1] {
		owner, _ := Pointee(receiver)
		receiver = owner.Underlying().(*types.Struct).Field(index).Type()
	}
	return IsInterface(receiver)
}

// ParameterTypes returns the type that each argument is passed as. The signature may be nil.
func (c *Code) ParameterTypes(call *ast.CallExpr, signature *types.Signature) []types.Type {
	all := c.ValueTypes(call.Args)
	if signature == nil {
		return all
	}
	declared := TypesIn(signature.Params())
	for i := range all {
		if last := len(declared) - 1; i >= last && signature.Variadic() && !call.Ellipsis.IsValid() {
			all[i] = ItemType(declared[last])
		} else if i <= last {
			all[i] = declared[i]
		}
	}
	return all
}

// Home returns the package that declares what's called. It's nil for a function value.
func (c *Code) Home(call *ast.CallExpr) *types.Package {
	if function := c.Called(call); function != nil {
		return function.Pkg()
	}
	if selector, isSelector := call.Fun.(*ast.SelectorExpr); isSelector && c.IsPackage(selector.X) {
		return c.Info.Uses[selector.X.(*ast.Ident)].(*types.PkgName).Imported()
	}
	return nil
}

// isPlainCall recognizes a call of a package's function, as opposed to a method or a function value.
func (c *Code) isPlainCall(call *ast.CallExpr) bool {
	function := c.Called(call)
	return c.Home(call) != nil && (function == nil || function.Signature().Recv() == nil)
}

// takesErrorList is false for a function whose package wasn't found.
func (c *Code) takesErrorList(call *ast.CallExpr) bool {
	function := c.Called(call)
	return function != nil && slices.ContainsFunc(TypesIn(function.Signature().Params()), IsErrorList)
}
