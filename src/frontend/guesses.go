package frontend

// Few of a dependency's bodies are read, so what it does is guessed from its names. Every such guess
// is in this file.
//
// A guess goes by a package's name where a whole family of packages follows one convention, as the
// loggers and the packages of errors do. Their import paths vary with the author and the version. The
// price is that any other package with such a name matches too.
//
// It goes by the import path where just the standard library's package is meant, since many others are
// named context, io, maps or text, and may do anything.
//
// IsOnce and IsUnitOfDuration mean the standard library, but go by the name. Neither they nor OnlyPrints
// leave out the checked code's own packages, which is one of README.md's limits.

import (
	"go/ast"
	"go/types"
	"regexp"
	"slices"
	"strings"
)

// By a package's name
var (
	printingPackageNames = []string{"fmt", "log", "slog", "klog", "logr"}
	errorPackageNames    = regexp.MustCompile(`^err|err(or)?s?$`)
)

// By a package's import path
var readingPackagePaths = regexp.MustCompile(`^(bufio|container|context|html|io|maps|net/http|os|runtime|slices|sort|sync|text|time)(/|$)`)

// By the name of a function or a variable, in any package
var (
	readingNames  = regexp.MustCompile(`(?i)^(marshal(indent)?|encode|(deep)?equal|diff|any|[sf]?print(f|ln)?|(log|debug|info|warn|error)[fws]?)$`)
	exitNames     = regexp.MustCompile(`^((Fatal|Panic|Exit)(f|ln|w|Depth|Depthf)?|FailNow|Goexit|FlushAndExit)$`)
	sentinelNames = regexp.MustCompile(`^[Ee]rr[A-Z]`)
)

// importPath returns "" for a package that nothing imports.
func (c *Code) importPath(home *types.Package) string { return c.checker.paths[home] }

// What a call does with its arguments

// IsOnce recognizes sync.Once's Do, which calls its argument before it returns.
func IsOnce(function *types.Func) bool {
	return function != nil && function.Name() == "Do" && function.Pkg().Name() == "sync"
}

// IsUnitOfDuration recognizes time.Duration's Seconds and the like, which are zero if it is.
func IsUnitOfDuration(function *types.Func) bool {
	owner, _ := receiverOf(function).(*types.Named)
	return owner != nil && owner.Obj().Name() == "Duration" && function.Pkg().Name() == "time" && function.Name() != "String"
}

// copiesIntoMap recognizes the standard library's maps.Copy and maps.Insert.
func (c *Code) copiesIntoMap(function *types.Func) bool {
	return c.importPath(function.Pkg()) == "maps" && (function.Name() == "Copy" || function.Name() == "Insert")
}

// OnlyPrints recognizes fmt.Printf and the like, which neither change nor keep their arguments.
func (c *Code) OnlyPrints(call *ast.CallExpr) bool {
	home := c.Home(call)
	return home != nil && slices.Contains(printingPackageNames, home.Name()) &&
		!strings.Contains(strings.ToLower(CalledName(call)), "scan")
}

// onlyReads recognizes the calls that set no field by reflection, though they may keep their arguments.
func (c *Code) onlyReads(call *ast.CallExpr) bool {
	return c.OnlyPrints(call) || readingNames.MatchString(CalledName(call)) || readingPackagePaths.MatchString(c.importPath(c.Home(call)))
}

// Whether it returns

// NeverReturns recognizes calls such as os.Exit, log.Fatalf and t.FailNow. A method named Exit may
// only leave a state or a scope, so it has to be given an exit code.
func (c *Code) NeverReturns(call *ast.CallExpr) bool {
	if CalledName(call) == "Exit" && !c.isPlainCall(call) && (len(call.Args) != 1 || !IsInteger(c.TypeOf(call.Args[0]))) {
		return false
	}
	results, isTuple := c.TypeOf(call).(*types.Tuple)
	return exitNames.MatchString(CalledName(call)) && (isTuple && results.Len() == 0 || !IsValid(c.TypeOf(call)))
}

// Whether its error is nil

// An ErrorGuess is an UnknownError, a NewError or a WrappedError.
type ErrorGuess interface{ isErrorGuess() }

type (
	// An UnknownError may be nil, or may not be an error at all.
	UnknownError struct{}
	// A NewError is never nil, as from errors.New or fmt.Errorf.
	NewError struct{}
	// A WrappedError is only nil if the argument with this index is, as from errors.Wrap.
	WrappedError struct{ Cause int }
)

func (UnknownError) isErrorGuess() {}
func (NewError) isErrorGuess()     {}
func (WrappedError) isErrorGuess() {}

// GuessError says what a call of a dependency returns.
func (c *Code) GuessError(call *ast.CallExpr) ErrorGuess {
	home, name := c.Home(call), CalledName(call)
	if home == nil || c.IsChecked[home] || !IsError(c.TypeOf(call)) && IsValid(c.TypeOf(call)) {
		return UnknownError{}
	}
	if name == "Errorf" {
		return NewError{}
	}
	if !c.isPlainCall(call) || c.takesErrorList(call) {
		return UnknownError{}
	}
	cause, hasCause := c.causeAmong(call.Args)
	isMaker := strings.HasPrefix(name, "New") && (strings.Contains(name, "Error") || errorPackageNames.MatchString(home.Name()))
	switch {
	case hasCause && (isMaker || strings.HasPrefix(name, "Wrap")):
		return WrappedError{Cause: cause}
	case isMaker:
		return NewError{}
	case len(call.Args) == 0:
		return UnknownError{}
	case strings.HasPrefix(name, "Wrap"):
		// Its cause has some other type, or one that isn't known, and is taken to come first.
		return WrappedError{Cause: 0}
	case name == "Error" && !hasCause:
		return NewError{}
	}
	return UnknownError{}
}

// causeAmong finds the first argument that's an error or nil.
func (c *Code) causeAmong(arguments []ast.Expr) (index int, isFound bool) {
	index = slices.IndexFunc(c.ValueTypes(arguments), func(t types.Type) bool { return IsError(t) || t == types.Typ[types.UntypedNil] })
	return index, index >= 0
}

// JoinsErrors recognizes a dependency's errors.Join, which is only nil if all that it's given are.
func (c *Code) JoinsErrors(call *ast.CallExpr) bool {
	home := c.Home(call)
	return CalledName(call) == "Join" && c.isPlainCall(call) && !c.IsChecked[home] && errorPackageNames.MatchString(home.Name()) &&
		c.takesErrorList(call)
}

// IsNamedError recognizes package-level errors such as io.EOF, which aren't nil.
func (s *Survey) IsNamedError(e ast.Expr) bool { return s.isNamedError(e, nil) }

// The errors that are being declared by way of e are in outer. One of them recurs after a type error.
func (s *Survey) isNamedError(e ast.Expr, outer []*types.Var) bool {
	global := s.code.Variable(e)
	if global == nil || !IsGlobal(global) || !IsError(global.Type()) || s.replaced[global] || slices.Contains(outer, global) {
		return false
	}
	switch value := s.initializers[global].(type) {
	case nil:
		return !s.code.IsChecked[global.Pkg()]
	case *ast.CallExpr:
		return sentinelNames.MatchString(global.Name()) || s.makesNamedError(value, append(outer, global))
	default:
		return !s.code.IsEmpty(value) && (!IsInterface(s.code.TypeOf(value)) || s.isNamedError(value, append(outer, global)))
	}
}

func (s *Survey) makesNamedError(call *ast.CallExpr, outer []*types.Var) bool {
	switch guess := s.code.GuessError(call).(type) {
	case NewError:
		return true
	case WrappedError:
		return guess.Cause < len(call.Args) && s.isNamedError(call.Args[guess.Cause], outer)
	}
	return false
}
