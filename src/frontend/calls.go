package frontend

import (
	"go/ast"
	"go/token"
	"go/types"
	"regexp"
	"slices"
	"strings"
)

// Called returns the function or method that the call names, or nil if it calls a value.
func (c *Code) Called(call *ast.CallExpr) *types.Func { return c.Named(call.Fun) }

// Named returns the declared function that e names, with or without type arguments.
func (c *Code) Named(e ast.Expr) *types.Func {
	switch e := ast.Unparen(e).(type) {
	case *ast.Ident:
		if function, isFunction := c.Info.Uses[e].(*types.Func); isFunction {
			return function.Origin()
		}
	case *ast.SelectorExpr:
		return c.Named(e.Sel)
	case *ast.IndexExpr:
		return c.Named(e.X)
	case *ast.IndexListExpr:
		return c.Named(e.X)
	}
	return nil
}

// CalledName returns the F in F(x) or p.F(x), or else "".
func CalledName(call *ast.CallExpr) string {
	switch function := ast.Unparen(call.Fun).(type) {
	case *ast.Ident:
		return function.Name
	case *ast.SelectorExpr:
		return function.Sel.Name
	}
	return ""
}

// HasCall says whether evaluating these calls a function or receives from a channel.
func (c *Code) HasCall(expressions ...ast.Expr) (has bool) {
	for _, e := range expressions {
		ast.Inspect(e, func(node ast.Node) bool {
			switch node := node.(type) {
			case *ast.FuncLit:
				return false
			case *ast.CallExpr:
				has = has || c.Info.Types[node.Fun].IsValue()
			case *ast.UnaryExpr:
				has = has || node.Op == token.ARROW
			}
			return !has
		})
	}
	return has
}

func HasPointerReceiver(method *types.Func) bool {
	receiver := method.Signature().Recv()
	return receiver != nil && Is[*types.Pointer](receiver.Type())
}

// IsInterfaceMethod says whether the method's receiver is an interface, which may be embedded.
func IsInterfaceMethod(method *types.Selection) bool {
	receiver := method.Recv()
	for _, index := range method.Index()[:len(method.Index())-1] {
		owner, _ := Pointee(receiver)
		receiver = owner.Underlying().(*types.Struct).Field(index).Type()
	}
	return IsInterface(receiver)
}

// ParameterTypes returns the type that each argument is passed as. The signature may be nil.
func (c *Code) ParameterTypes(call *ast.CallExpr, signature *types.Signature) []types.Type {
	all := c.ValueTypes(call.Args)
	if signature == nil {
		return all
	}
	declared := TypesIn(signature.Params())
	for i := range all {
		if last := len(declared) - 1; i >= last && signature.Variadic() && !call.Ellipsis.IsValid() {
			all[i] = ItemType(declared[last])
		} else if i <= last {
			all[i] = declared[i]
		}
	}
	return all
}

// IsOnce recognizes sync.Once's Do, which calls its argument before it returns.
func IsOnce(function *types.Func) bool {
	return function != nil && function.Name() == "Do" && function.Pkg().Name() == "sync"
}

// IsUnitOfDuration recognizes time.Duration's Seconds and the like, which are zero if it is.
func IsUnitOfDuration(function *types.Func) bool {
	owner, _ := receiverOf(function).(*types.Named)
	return owner != nil && owner.Obj().Name() == "Duration" && function.Pkg().Name() == "time" && function.Name() != "String"
}

// Home returns the package that declares what's called. It's nil for a function value.
func (c *Code) Home(call *ast.CallExpr) *types.Package {
	if function := c.Called(call); function != nil {
		return function.Pkg()
	}
	if selector, isSelector := call.Fun.(*ast.SelectorExpr); isSelector && c.IsPackage(selector.X) {
		return c.Info.Uses[selector.X.(*ast.Ident)].(*types.PkgName).Imported()
	}
	return nil
}

// isPlainCall recognizes a call of a package's function, as opposed to a method or a function value.
func (c *Code) isPlainCall(call *ast.CallExpr) bool {
	function := c.Called(call)
	return c.Home(call) != nil && (function == nil || function.Signature().Recv() == nil)
}

// OnlyPrints recognizes fmt.Printf and the like, which neither change nor keep their arguments.
func (c *Code) OnlyPrints(call *ast.CallExpr) bool {
	home := c.Home(call)
	return home != nil && slices.Contains([]string{"fmt", "log", "slog", "klog", "logr"}, home.Name()) &&
		!strings.Contains(strings.ToLower(CalledName(call)), "scan")
}

// Few bodies of dependencies are read, so what they do is judged by Go's naming conventions.
var (
	exitNames     = regexp.MustCompile(`^((Fatal|Panic|Exit)(f|ln|w|Depth|Depthf)?|FailNow|Goexit|FlushAndExit)$`)
	sentinelNames = regexp.MustCompile(`^[Ee]rr[A-Z]`)
	errorPackages = regexp.MustCompile(`^err|err(or)?s?$`)
	errorType     = types.Universe.Lookup("error").Type()
)

// NeverReturns recognizes calls such as os.Exit, log.Fatalf and t.FailNow. A method named Exit may
// only leave a state or a scope, so it has to be given an exit code.
func (c *Code) NeverReturns(call *ast.CallExpr) bool {
	if CalledName(call) == "Exit" && !c.isPlainCall(call) && (len(call.Args) != 1 || !IsInteger(c.TypeOf(call.Args[0]))) {
		return false
	}
	results, isTuple := c.TypeOf(call).(*types.Tuple)
	return exitNames.MatchString(CalledName(call)) && (isTuple && results.Len() == 0 || !IsValid(c.TypeOf(call)))
}

// MakesError recognizes a dependency's calls such as errors.New and fmt.Errorf, which don't return
// nil. Those like errors.Wrap may if their cause is nil, which is then that argument's index, or else -1.
func (c *Code) MakesError(call *ast.CallExpr) (cause int, is bool) {
	home, name := c.Home(call), CalledName(call)
	if home == nil || c.IsChecked[home] || !IsError(c.TypeOf(call)) && IsValid(c.TypeOf(call)) {
		return -1, false
	}
	if name == "Errorf" {
		return -1, true
	}
	cause = slices.IndexFunc(c.ValueTypes(call.Args), func(t types.Type) bool { return IsError(t) || t == types.Typ[types.UntypedNil] })
	switch {
	case !c.isPlainCall(call) || len(call.Args) == 0 && !strings.HasPrefix(name, "New"):
		return -1, false
	case slices.ContainsFunc(parametersOf(c.Called(call)), IsErrorList):
		return -1, false
	case strings.HasPrefix(name, "Wrap"):
		return max(cause, 0), true
	case strings.HasPrefix(name, "New"):
		return cause, strings.Contains(name, "Error") || errorPackages.MatchString(home.Name())
	}
	return -1, cause < 0 && name == "Error"
}

// JoinsErrors recognizes a dependency's errors.Join, which is only nil if all that it's given are.
func (c *Code) JoinsErrors(call *ast.CallExpr) bool {
	home := c.Home(call)
	return CalledName(call) == "Join" && c.isPlainCall(call) && !c.IsChecked[home] && errorPackages.MatchString(home.Name()) &&
		slices.ContainsFunc(parametersOf(c.Called(call)), IsErrorList)
}

// parametersOf returns nil for a function whose package wasn't found.
func parametersOf(function *types.Func) []types.Type {
	if function == nil {
		return nil
	}
	return TypesIn(function.Signature().Params())
}

// IsNamedError recognizes package-level errors such as io.EOF, which aren't nil.
func (s *Survey) IsNamedError(e ast.Expr) bool { return s.isNamedError(e, nil) }

// The errors that are being declared by way of e are in outer. One of them recurs after a type error.
func (s *Survey) isNamedError(e ast.Expr, outer []*types.Var) bool {
	global := s.code.Variable(e)
	if global == nil || !IsGlobal(global) || !IsError(global.Type()) || s.replaced[global] || slices.Contains(outer, global) {
		return false
	}
	switch value := s.initializers[global].(type) {
	case nil:
		return !s.code.IsChecked[global.Pkg()]
	case *ast.CallExpr:
		cause, is := s.code.MakesError(value)
		return sentinelNames.MatchString(global.Name()) ||
			is && (cause < 0 || cause < len(value.Args) && s.isNamedError(value.Args[cause], append(outer, global)))
	default:
		return !s.code.IsEmpty(value) && (!IsInterface(s.code.TypeOf(value)) || s.isNamedError(value, append(outer, global)))
	}
}

func IsError(t types.Type) bool { return types.Identical(t, errorType) }

func IsErrorList(t types.Type) bool { return Is[*types.Slice](t) && IsError(ItemType(t)) }

func IsValid(t types.Type) bool { return t != types.Typ[types.Invalid] }
