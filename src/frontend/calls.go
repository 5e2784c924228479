package frontend

import (
	"go/ast"
	"go/types"
	"regexp"
	"slices"
	"strings"
)

// Called returns the function or method that the call names, or nil if it calls a value.
func (c *Code) Called(call *ast.CallExpr) *types.Func { return c.Named(call.Fun) }

// Named returns the declared function that e names, with or without type arguments.
func (c *Code) Named(e ast.Expr) *types.Func {
	switch e := ast.Unparen(e).(type) {
	case *ast.Ident:
		if function, isFunction := c.Info.Uses[e].(*types.Func); isFunction {
			return function.Origin()
		}
	case *ast.SelectorExpr:
		return c.Named(e.Sel)
	case *ast.IndexExpr:
		return c.Named(e.X)
	case *ast.IndexListExpr:
		return c.Named(e.X)
	}
	return nil
}

// CalledName returns the F in F(x) or p.F(x), or else "".
func CalledName(call *ast.CallExpr) string {
	switch function := ast.Unparen(call.Fun).(type) {
	case *ast.Ident:
		return function.Name
	case *ast.SelectorExpr:
		return function.Sel.Name
	}
	return ""
}

func HasPointerReceiver(method *types.Func) bool {
	receiver := method.Signature().Recv()
	return receiver != nil && Is[*types.Pointer](receiver.Type())
}

// IsInterfaceMethod says whether the method's receiver is an interface, which may be embedded.
func IsInterfaceMethod(method *types.Selection) bool {
	receiver := method.Recv()
	for _, index := range method.Index()[:len(method.Index())-1] {
		owner, _ := Pointee(receiver)
		receiver = owner.Underlying().(*types.Struct).Field(index).Type()
	}
	return IsInterface(receiver)
}

// ParameterTypes returns the type that each argument is passed as. The signature may be nil.
func (c *Code) ParameterTypes(call *ast.CallExpr, signature *types.Signature) []types.Type {
	all := c.ValueTypes(call.Args)
	if signature == nil {
		return all
	}
	declared := TypesIn(signature.Params())
	for i := range all {
		if last := len(declared) - 1; i >= last && signature.Variadic() && !call.Ellipsis.IsValid() {
			all[i] = ItemType(declared[last])
		} else if i <= last {
			all[i] = declared[i]
		}
	}
	return all
}

// IsOnce recognizes sync.Once's Do, which calls its argument before it returns.
func IsOnce(function *types.Func) bool {
	return function != nil && function.Name() == "Do" && function.Pkg().Name() == "sync"
}

// OnlyPrints recognizes fmt.Printf and the like, which neither change nor keep their arguments.
func (c *Code) OnlyPrints(call *ast.CallExpr) bool {
	var home *types.Package
	if function := c.Called(call); function != nil {
		home = function.Pkg()
	} else if selector, isSelector := call.Fun.(*ast.SelectorExpr); isSelector && c.IsPackage(selector.X) {
		home = c.Info.Uses[selector.X.(*ast.Ident)].(*types.PkgName).Imported()
	}
	return home != nil && slices.Contains([]string{"fmt", "log", "slog", "klog", "logr"}, home.Name()) &&
		!strings.Contains(strings.ToLower(CalledName(call)), "scan")
}

// The bodies of dependencies aren't read, so what they do is judged by Go's naming conventions.
var (
	exitNames  = regexp.MustCompile(`^((Fatal|Panic|Exit)(f|ln|w|Depth|Depthf)?|FailNow|Goexit|FlushAndExit)$`)
	errorNames = regexp.MustCompile(`^(New|Wrap)|Error`)
	errorType  = types.Universe.Lookup("error").Type()
)

// NeverReturns recognizes calls such as os.Exit, log.Fatalf and t.FailNow.
func (c *Code) NeverReturns(call *ast.CallExpr) bool {
	results, isTuple := c.TypeOf(call).(*types.Tuple)
	return exitNames.MatchString(CalledName(call)) && (isTuple && results.Len() == 0 || !IsValid(c.TypeOf(call)))
}

// MakesError recognizes calls such as errors.New and fmt.Errorf, which don't return nil.
func (c *Code) MakesError(call *ast.CallExpr) bool {
	return errorNames.MatchString(CalledName(call)) && (IsError(c.TypeOf(call)) || !IsValid(c.TypeOf(call)))
}

// IsNamedError recognizes package-level errors such as io.EOF, which aren't nil.
func (c *Code) IsNamedError(name *ast.Ident) bool {
	object := c.Info.Uses[name]
	return object != nil && IsGlobal(object) && IsError(object.Type())
}

func IsError(t types.Type) bool { return types.Identical(t, errorType) }

func IsValid(t types.Type) bool { return t != types.Typ[types.Invalid] }
