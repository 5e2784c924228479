// The Go side of golang.stet, which turns checked Go source into the small language of program.stet.
//
// stet builds this file alone, with Stet's types and a main function added to its package. So all that
// names those types has to be here, and all that only looks at Go's syntax and types is in frontend/.
//
// The sections are: The whole program, One function, Pointers, Expressions, New values, Lists, Closures,
// Interfaces, Decoders, Calls, Conditions, Statements and Assignments.
package main

import (
	"cmp"
	"go/ast"
	"go/constant"
	"go/token"
	"go/types"
	"maps"
	"slices"
	"strings"

	"reqfields/src/frontend"
)

func ImportsOf(file SourceFile) *[]string {
	if !frontend.IsBuilt(frontend.File(file)) {
		return nil
	}
	imports := mapped(frontend.Imports(frontend.File(file)), validText)
	return &imports
}

func CommentsOf(file SourceFile) []Comment {
	return mapped(frontend.Comments(frontend.File(file)), func(comment frontend.Comment) Comment {
		comment.Text = validText(comment.Text)
		return Comment(comment)
	})
}

func Translate(packages []Package, subject Subject) (Program, error) {
	code, syntaxErrors := frontend.Check(mapped(packages, func(p Package) frontend.Package {
		files := mapped(p.Files, func(file SourceFile) frontend.File { return frontend.File(file) })
		return frontend.Package{Folder: p.Folder, Files: files, Imports: p.Imports, IsChecked: p.IsChecked}
	}))
	if len(syntaxErrors) > 0 {
		return Program{}, SyntaxErrors{Messages: mapped(syntaxErrors, validText)}
	}
	return translate(code, subject), nil
}

// A message may quote any bytes from the source, and Stet only takes UTF-8.
func validText(text string) string { return strings.ToValidUTF8(text, "\uFFFD") }

func mapped[T, U any](items []T, f func(T) U) []U {
	results := make([]U, len(items))
	for i, item := range items {
		results[i] = f(item)
	}
	return results
}

// distinct sorts the numbers in place, and returns one of each.
func distinct(numbers []int) []int {
	slices.Sort(numbers)
	return slices.Compact(numbers)
}

// numbering gives each distinct key the next number.
type numbering[K comparable] map[K]int

func (n numbering[K]) of(key K) (number int, isNew bool) {
	number, isKnown := n[key]
	if !isKnown {
		number = len(n)
		n[key] = number
	}
	return number, !isKnown
}

// The whole program

// These are as in program.stet.
const (
	payload    = 0
	standIn    = 1
	onlyErrors = 1
	someErrors = 2
)

type translator struct {
	*frontend.Code
	forPointers bool
	survey      *frontend.Survey
	writes      frontend.FieldWrites
	program     Program
	files       numbering[string]
	fields      numbering[*types.Var]
	constants   numbering[string]
	structs     numbering[int] // by type number
	types       frontend.TypeSet
	asserted    numbering[int] // the types that assertions ask for
	methodLists map[conversion]int
	functions   map[*types.Func]int  // Only those with a body in the checked code.
	read        map[*types.Func]Body // a dependency's, for those that may act on a map or a pointer
	pointees    frontend.Pointees    // It's empty unless this is for pointers.
	decodings   numbering[int]       // the types that a decoder may be given
	boxed       []int                // by number, the types that are put in an interface, other than for a dependency
}

func translate(code *frontend.Code, subject Subject) Program {
	t := newTranslator(code, subject)
	t.translateFunctions()
	t.translateGlobals()
	t.listStructMethods()
	t.describeAssertedTypes()
	t.describeDecodings()
	t.describeFields()
	return t.program
}

func newTranslator(code *frontend.Code, subject Subject) *translator {
	t := &translator{
		Code:        code,
		forPointers: subject == SubjectPointers,
		survey:      frontend.NewSurvey(code),
		program:     Program{TypeErrors: mapped(code.TypeErrors, validText), HeldTypes: map[int]int{}},
		files:       numbering[string]{},
		fields:      numbering[*types.Var]{nil: payload, frontend.StandIn: standIn},
		constants:   numbering[string]{"": 0, "only errors": onlyErrors, "some errors": someErrors},
		structs:     numbering[int]{},
		asserted:    numbering[int]{},
		functions:   map[*types.Func]int{},
		read:        map[*types.Func]Body{},
		methodLists: map[conversion]int{},
		decodings:   numbering[int]{},
	}
	t.writes = t.survey.FieldWrites()
	t.pointees = t.wantedPointees()
	return t
}

// translateFunctions numbers them all first, since any may call a later one.
func (t *translator) translateFunctions() {
	declarations := t.FunctionsWithBodies()
	for _, declaration := range declarations {
		t.functions[t.Declared(declaration)] = t.reserveFunction()
	}
	for _, declaration := range declarations {
		function := t.Declared(declaration)
		b := t.newBuilder(t.functions[function], function.Signature(), function.Signature().Recv() != nil)
		b.body(frontend.FunctionName(function), declaration.Name, declaration.Body)
	}
}

// translateGlobals makes a function for each declaration of package-level variables.
func (t *translator) translateGlobals() {
	for _, file := range t.Files {
		for _, node := range file.Decls {
			if declaration, is := node.(*ast.GenDecl); is && declaration.Tok == token.VAR {
				b := t.newBuilder(t.reserveFunction(), types.NewSignatureType(nil, nil, nil, nil, nil, false), false)
				b.declaration(declaration)
				b.finish("a global's initializer", nil)
			}
		}
	}
}

func (t *translator) listStructMethods() {
	owners := make([]types.Type, len(t.structs))
	for number, index := range t.structs {
		owners[index] = t.types.All[number].Type
	}
	for index, owner := range owners {
		var methods []Method
		all := types.NewMethodSet(types.NewPointer(owner))
		for i := range all.Len() {
			if method := all.At(i).Obj().(*types.Func).Origin(); !t.survey.IsHelper(method) {
				methods = t.withMethod(methods, all.At(i).Recv(), all.At(i).Index(), method)
			}
		}
		t.program.Structs[index].Methods = methods
	}
}

func (t *translator) describeFields() {
	t.program.WrittenFields, t.program.ForeignFields = map[int]struct{}{}, map[int]struct{}{}
	t.program.WrappingFields = map[int]struct{}{}
	for _, field := range t.writes.Anywhere {
		t.program.WrittenFields[t.fieldID(field)] = struct{}{}
	}
	for field, id := range t.fields {
		if field != nil && field.IsField() && field.Exported() && !t.IsChecked[field.Pkg()] {
			t.program.ForeignFields[id] = struct{}{}
		}
		if field != nil && t.IsChecked[field.Pkg()] && frontend.EmbedsInterface(field) {
			t.program.WrappingFields[id] = struct{}{}
		}
	}
}

func (t *translator) reserveFunction() int {
	t.program.Functions = append(t.program.Functions, Function{})
	return len(t.program.Functions) - 1
}

// bodyOf reads a dependency's function if it acts on a map or a pointer, or is a helper that may be given one.
func (t *translator) bodyOf(function *types.Func, isHelper bool) Body {
	if index, isTranslated := t.functions[function]; isTranslated {
		return BodyFunction{Value: index}
	}
	switch {
	case function == nil || function.Type() == nil:
	case t.ActsOnMap(function), isHelper && (frontend.MayBeGivenMap(function) || t.pointees.MayBeGivenTo(function)):
		return t.readBody(function)
	case t.pointees.HaveMethod(function):
		if body, isRead := t.readBody(function).(BodyOfDependency); isRead {
			return BodyOfPointer{Value: body.Value}
		}
	}
	return BodyUnread{}
}

func (t *translator) readBody(function *types.Func) Body {
	if t.read[function] == nil {
		t.read[function] = BodyUnread{}
		if declaration := t.survey.Read(function); declaration != nil {
			signature := t.Declared(declaration).Signature()
			b := t.newBuilder(t.reserveFunction(), signature, signature.Recv() != nil)
			b.isDependency, t.read[function] = true, BodyOfDependency{Value: b.index}
			b.body(frontend.FunctionName(function), declaration.Name, declaration.Body)
		}
	}
	return t.read[function]
}

// positioned is a piece of syntax, or something that's declared.
type positioned interface{ Pos() token.Pos }

func (t *translator) position(node positioned) Position {
	position := t.Positions.PositionFor(node.Pos(), false)
	file, isNew := t.files.of(position.Filename)
	if isNew {
		t.program.Files = append(t.program.Files, position.Filename)
	}
	return Position{File: file, Line: position.Line, Column: position.Column}
}

func (t *translator) fieldID(field *types.Var) int {
	id, _ := t.fields.of(t.survey.FirstField(field))
	return id
}

// structIndex returns false if typ isn't a struct. Each instance of a generic one has its own index,
// since its type arguments decide what its fields are.
func (t *translator) structIndex(typ types.Type) (index int, isStruct bool) {
	fields, isStruct := typ.Underlying().(*types.Struct)
	if !isStruct {
		return 0, false
	}
	index, isNew := t.structs.of(t.types.Number(typ))
	if isNew {
		t.program.Structs = append(t.program.Structs, Struct{Name: frontend.TypeName(typ), Fields: t.fieldsOf(fields)})
	}
	return index, true
}

// fieldsOf leaves out a dependency's fields, since the code that uses them isn't read.
func (t *translator) fieldsOf(owner *types.Struct) (fields []Field) {
	for i := range owner.NumFields() {
		field := owner.Field(i)
		if !t.IsChecked[field.Pkg()] || field.Name() == "_" {
			continue
		}
		path := []int{t.fieldID(field)}
		if inner, isStruct := field.Type().Underlying().(*types.Struct); isStruct {
			for _, part := range t.fieldsOf(inner) {
				part.Name, part.Path = field.Name()+"."+part.Name, slices.Concat(path, part.Path)
				fields = append(fields, part)
			}
		} else {
			fields = append(fields, Field{Name: field.Name(), Path: path, Hazard: t.hazardOf(field.Type())})
		}
	}
	return fields
}

func (t *translator) constantNumber(value constant.Value) int {
	number, _ := t.constants.of(value.ExactString())
	return number
}

// One function
//
// An expression is translated to the *Place that holds its value, which is nil if nothing can be
// known about it, as for a global or an item of a slice.

// A builder adds to a function from one place in its source. It knows what surrounds that place, so an
// operand, a loop or a switch has a builder of its own.
type builder struct {
	*draft
	nearest label     // where a break, continue or fallthrough with no label goes
	terms   *[]*Place // In a comparison's operand, this gathers what its arithmetic uses.
}

// draft is a function as far as it's been translated.
type draft struct {
	*translator
	index          int
	isDependency   bool
	signature      *types.Signature
	receiver       *Receiver
	parameterCount int
	variableCount  int
	variables      map[*types.Var]*Place
	answers        []Place
	isConstant     map[int]bool // by variable
	blocks         []*block
	current        *block
	results        []*Place // where a return statement puts its values
	leave          *block   // where it goes then
	deferred       []invocation
	labels         map[string]*label
}

type label struct {
	start, breakTo, continueTo, nextCase *block
	afterGoto                            *block // follows the statement that has just gone back to start
}

type block struct {
	Block
	index     int
	next      []*block
	afterLoop *block
}

func (t *translator) newBuilder(index int, signature *types.Signature, hasReceiver bool) *builder {
	b := &builder{draft: &draft{translator: t, index: index, signature: signature, variables: map[*types.Var]*Place{}}}
	b.parameterCount = signature.Params().Len()
	if hasReceiver {
		b.parameterCount++
	}
	b.variableCount = b.parameterCount + signature.Results().Len()
	b.leave, b.labels, b.isConstant = &block{}, map[string]*label{}, map[int]bool{}
	b.begin(&block{})
	return b
}

func (b *builder) body(name string, at positioned, body *ast.BlockStmt) {
	b.declareReceiver()
	b.declareParameters()
	b.declareResults()
	b.statement(body)
	b.doubtResults()
	b.enter(b.leave)
	b.invokeDeferred()
	b.returnNamedResults()
	b.finish(name, b.at(at))
}

func (b *builder) declareReceiver() {
	if receiver := b.signature.Recv(); receiver != nil {
		b.declareParameter(receiver, 0)
		owner, isPointer := frontend.Pointee(receiver.Type())
		if index, isStruct := b.structIndex(owner); isStruct && !b.isDependency {
			b.receiver = &Receiver{Owner: index, IsPointer: isPointer}
		}
	}
}

func (b *builder) declareParameters() {
	parameters := b.signature.Params()
	for i := range parameters.Len() {
		b.declareParameter(parameters.At(i), b.parameterCount-parameters.Len()+i)
	}
}

func (b *builder) declareResults() {
	for i := range b.signature.Results().Len() {
		result := &Place{Variable: b.parameterCount + i}
		if named := b.signature.Results().At(i); named.Name() != "" {
			b.declare(named, b.zero(named.Type(), named))
			result = b.variables[named]
		}
		b.results = append(b.results, result)
	}
}

// doubtResults is for a path that gets to the end of the body without its results. Only a comparison's
// way does, if it's taken to leave an endless loop.
func (b *builder) doubtResults() {
	for i, result := range b.results {
		if b.current != nil && b.signature.Results().At(i).Name() == "" {
			b.emit(InstructionSet{To: *result, Value: ScalarDecided{}})
		}
	}
}

// On a path that didn't pass a defer, nothing is known of its arguments, so it does nothing.
func (b *builder) invokeDeferred() {
	for _, call := range slices.Backward(b.deferred) {
		b.invoke(call)
	}
}

func (b *builder) returnNamedResults() {
	for i, result := range b.results {
		if b.signature.Results().At(i).Name() != "" {
			b.assign(&Place{Variable: b.parameterCount + i}, result)
		}
	}
}

// linkBlocks turns each jump into the index of its block.
func (b *builder) linkBlocks() {
	// A goto to a label that isn't defined is a type error.
	leadsNowhere := func(next *block) bool { return next == nil || b.blocks[next.index] != next }
	for _, each := range b.blocks {
		each.next = slices.DeleteFunc(each.next, leadsNowhere)
		each.Next = mapped(each.next, func(next *block) int { return next.index })
		if !leadsNowhere(each.afterLoop) {
			each.AfterLoop = &each.afterLoop.index
		}
	}
}

// finish adds the function to the program.
func (b *builder) finish(name string, at *Position) {
	b.enter(&block{})
	b.linkBlocks()
	results := frontend.TypesIn(b.signature.Results())
	b.program.Functions[b.index] = Function{
		Name:           name,
		Position:       at,
		ReturnsError:   len(results) > 0 && frontend.IsError(results[len(results)-1]),
		Receiver:       b.receiver,
		ParameterCount: b.parameterCount,
		ResultCount:    len(results),
		Answers:        b.answers,
		Blocks:         mapped(b.blocks, func(each *block) Block { return each.Block }),
		Dependency:     b.dependency(),
	}
}

func (b *builder) dependency() *Dependency {
	if !b.isDependency {
		return nil
	}
	var unread []int
	parameters := frontend.TypesIn(b.signature.Params())
	for i, parameter := range parameters {
		if !frontend.IsMapOrPlain(parameter) {
			unread = append(unread, b.parameterCount-len(parameters)+i)
		}
	}
	return &Dependency{UnreadParameters: unread}
}

// at returns nil in a dependency, since a report has no line there.
func (b *builder) at(node positioned) *Position {
	if b.isDependency {
		return nil
	}
	position := b.position(node)
	return &position
}

// begin continues in a block that only its own jumps lead to.
func (b *builder) begin(next *block) {
	next.index = len(b.blocks)
	b.blocks = append(b.blocks, next)
	b.current = next
}

// enter continues in a block that also follows the current one.
func (b *builder) enter(next *block) {
	b.jump(next)
	b.begin(next)
}

// jump ends the current block. With no targets, it ends the path.
func (b *builder) jump(targets ...*block) {
	if b.current != nil {
		b.current.next = targets
		b.current = nil
	}
}

// repeat ends a loop's body.
func (b *builder) repeat(after *block, targets ...*block) {
	b.open().afterLoop = after
	b.jump(targets...)
}

// open returns the block to add to. Code after a jump gets one that nothing leads to.
func (b *builder) open() *block {
	if b.current == nil {
		b.begin(&block{})
	}
	return b.current
}

// Temporaries are only forgotten between blocks, so a long block would take quadratic time.
const maxBlockSize = 32

func (b *builder) emit(instruction Instruction) {
	if len(b.open().Instructions) == maxBlockSize {
		b.enter(&block{})
	}
	b.current.Instructions = append(b.current.Instructions, instruction)
}

func (b *builder) temporary() *Place {
	b.variableCount++
	return &Place{Variable: b.variableCount - 1}
}

func (b *builder) scalar(value Scalar) *Place {
	result := b.temporary()
	b.emit(InstructionSet{To: *result, Value: value})
	return result
}

func (b *builder) constant(value Scalar) *Place {
	result := b.scalar(value)
	b.isConstant[result.Variable] = true
	return result
}

func (b *builder) assign(to, from *Place) { b.assignAt(nil, to, from) }

// assignAt hands the value over at this position, if it's assigned to a place out of sight.
func (b *builder) assignAt(at *Position, to, from *Place) {
	switch {
	case to == nil:
		b.handOver(at, from)
	case from == nil:
		b.emit(InstructionSet{To: *to, Value: ScalarUnknown{}})
	default:
		b.emit(InstructionAssign{To: *to, From: *from, HandedAt: at})
	}
}

// release marks a value that goes where it can't be followed, though nobody is taken to call its methods.
func (b *builder) release(value *Place) {
	if value != nil {
		b.emit(InstructionRelease{Value: *value})
	}
}

// handOver marks values that go to code that may call their methods, such as into a slice. With no
// position to report that at, as in a dependency, they're only released.
func (b *builder) handOver(at *Position, values ...*Place) {
	for _, value := range values {
		if value != nil && at != nil {
			b.emit(InstructionHandOver{Place: *value, At: *at})
		} else {
			b.release(value)
		}
	}
}

// snapshot copies the value, so that later assignments don't affect it.
func (b *builder) snapshot(value *Place) *Place {
	if value == nil {
		return nil
	}
	result := b.temporary()
	b.assign(result, value)
	return result
}

// allocate returns a pointer to a new object that holds the value.
func (b *builder) allocate(value *Place) *Place {
	pointer := b.temporary()
	b.emit(InstructionAllocate{To: pointer.Variable})
	b.assign(follow(pointer, StepDeref{}), value)
	return pointer
}

func (b *builder) addressOf(place *Place) *Place {
	if place == nil {
		return b.scalar(ScalarNonzero{})
	}
	// Any variable whose address is taken is on the heap already, so this is a literal.
	if !isOnHeap(place) {
		return b.allocate(place)
	}
	pointer := b.temporary()
	b.emit(InstructionPoint{To: pointer.Variable, At: *place})
	return pointer
}

// A shared variable is put on the heap, so no pointer ever leads to a function's own variables.
func (b *builder) declare(variable *types.Var, value *Place) {
	place := b.temporary()
	if b.survey.IsShared(variable) {
		b.emit(InstructionAllocate{To: place.Variable})
		place = follow(place, StepDeref{})
	}
	if b.survey.IsReplaceable(variable) {
		place = follow(place, StepField{Value: b.fieldID(frontend.Whole)})
	}
	b.variables[variable] = place
	b.assign(place, value)
}

// A parameter that changes is copied, so that what's known at the exit is true of the argument.
func (b *builder) declareParameter(parameter *types.Var, index int) {
	b.variables[parameter] = &Place{Variable: index}
	b.receiveParameter(b.variables[parameter], parameter.Type())
	if b.survey.IsChanged(parameter) {
		b.declare(parameter, b.variables[parameter])
	}
}

func (b *builder) receiveParameter(place *Place, t types.Type) {
	b.receive(place, t)
	b.noteAnswers(place, t)
}

// noteAnswers notes where in a parameter a caller may pass a check's answer.
func (b *builder) noteAnswers(place *Place, t types.Type) {
	target, isPointer := frontend.Pointee(t)
	if frontend.IsAnswer(t) {
		b.answers = append(b.answers, *place)
	}
	if isPointer {
		place = follow(place, StepDeref{})
	}
	if isPointer && frontend.IsAnswer(target) {
		b.answers = append(b.answers, *place)
	}
	for _, field := range b.AnswerFields(target) {
		b.answers = append(b.answers, *follow(place, StepField{Value: b.fieldID(field)}))
	}
}

// noteTested counts a parameter of any other type as an answer, if the function branches on it.
func (b *builder) noteTested(value *Place) {
	isSame := func(answer Place) bool { return answer.Variable == value.Variable && len(answer.Steps) == 0 }
	if value != nil && value.Variable < b.parameterCount && len(value.Steps) == 0 && !slices.ContainsFunc(b.answers, isSame) {
		b.answers = append(b.answers, *value)
	}
}

// receive marks a value that may come from a caller, if it can lead to a struct.
func (b *builder) receive(place *Place, t types.Type) {
	pointee, isPointer := frontend.Pointee(t)
	if !isPointer && frontend.IsMapOrPlain(t) {
		return
	}
	instruction := InstructionReceive{Place: *place}
	if isPointer && b.IsCheckedStruct(pointee) {
		owner, _ := b.structIndex(pointee)
		instruction.Owner = &owner
	}
	b.emit(instruction)
}

func follow(place *Place, step Step) *Place {
	if place == nil {
		return nil
	}
	return &Place{Variable: place.Variable, Steps: append(slices.Clip(place.Steps), step)}
}

// fieldsFrom follows a selector's field indexes, through any embedded pointers.
func (t *translator) fieldsFrom(place *Place, typ types.Type, indexes []int) (*Place, types.Type) {
	for _, index := range indexes {
		owner, isPointer := frontend.Pointee(typ)
		if isPointer {
			place = follow(place, StepDeref{})
		}
		field := owner.Underlying().(*types.Struct).Field(index)
		place, typ = follow(place, StepField{Value: t.fieldID(field)}), field.Type()
	}
	return place, typ
}

// selected does the same, and marks each pointer on the way that may come from a caller.
func (b *builder) selected(place *Place, typ types.Type, indexes []int) (*Place, types.Type) {
	for _, index := range indexes {
		place, typ = b.fieldsFrom(place, typ, []int{index})
		pointee, isPointer := frontend.Pointee(typ)
		if isPointer && b.IsCheckedStruct(pointee) && place != nil && (place.Variable < b.parameterCount || isOnHeap(place)) {
			b.receive(place, typ)
		}
	}
	return place, typ
}

func isOnHeap(place *Place) bool { return slices.Contains(place.Steps, Step(StepDeref{})) }

func (b *builder) operation(hazard Hazard, e ast.Expr) *int {
	index := len(b.program.Operations)
	b.program.Operations = append(b.program.Operations, Operation{Hazard: hazard, Position: b.position(e), Source: sourceOf(e)})
	return &index
}

func sourceOf(e ast.Expr) string { return validText(types.ExprString(e)) }

// Pointers
//
// The source is translated once for its pointer fields and once for the others. All that differs between
// the two is in this section, and nothing outside it tests forPointers.

// wantedPointees returns the types whose pointer methods are read in a dependency.
func (t *translator) wantedPointees() frontend.Pointees {
	if !t.forPointers {
		return nil
	}
	return t.Pointees()
}

// hazardOf returns nil for a field that isn't this program's subject.
func (t *translator) hazardOf(typ types.Type) *Hazard {
	var hazard Hazard
	switch {
	case t.forPointers && frontend.IsPointer(typ):
		hazard = HazardDereference
	case t.forPointers:
		return nil
	case frontend.Is[*types.Map](typ):
		hazard = HazardMapWrite
	case frontend.Is[*types.Signature](typ) || frontend.IsInterface(typ):
		hazard = HazardCall
	case frontend.IsNumber(typ):
		hazard = HazardDivision
	default:
		return nil
	}
	return &hazard
}

// need marks e as failing if the value, which isn't a pointer, is empty.
func (b *builder) need(value *Place, hazard Hazard, e ast.Expr) (operation *int) {
	if value == nil || b.forPointers || b.isDependency && hazard != HazardMapWrite {
		return nil
	}
	operation = b.operation(hazard, e)
	b.emit(InstructionNeed{Place: *value, Operation: *operation})
	return operation
}

// needCallable marks e as calling the value. It returns the operation that fails on the way to the method.
func (b *builder) needCallable(value *Place, e ast.Expr) (operation *int) {
	if b.forPointers {
		// What's called may have to follow a pointer to get to its receiver.
		return b.operation(HazardDereference, e)
	}
	return b.need(value, HazardCall, e)
}

// needPointer marks e as following the value, if that's a pointer.
func (b *builder) needPointer(value *Place, t types.Type, e ast.Expr) {
	if b.forPointers && frontend.IsPointer(t) {
		b.needAlong(value, []Step{StepDeref{}}, e)
	}
}

// needSelected marks e as following each pointer from the base to what's selected in it.
func (b *builder) needSelected(base *Place, selector *ast.SelectorExpr, e ast.Expr) {
	if selection := b.Info.Selections[selector]; base != nil && selection != nil {
		b.needAlong(base, b.wayTo(selection.Obj(), b.TypeOf(selector.X), selection.Index()), e)
	}
}

// needOnce marks a call of sync.Once's Do as following each pointer to the Once, and the one that Do takes.
func (b *builder) needOnce(w writtenCall) {
	if b.forPointers && w.selection != nil {
		base := b.value(w.selector.X)
		b.needAlong(base, append(b.wayTo(w.function, b.TypeOf(w.selector.X), w.selection.Index()), StepDeref{}), w.CallExpr)
	}
}

// needAlong marks e as following each pointer on these steps from the value.
func (b *builder) needAlong(value *Place, steps []Step, e ast.Expr) {
	for _, step := range steps {
		if value != nil && step == Step(StepDeref{}) {
			b.emit(InstructionNeed{Place: *value, Operation: *b.operation(HazardDereference, e)})
		}
		value = follow(value, step)
	}
}

// wayTo returns the steps to a selected field, or to a method's receiver. Only pointers need them.
func (t *translator) wayTo(member types.Object, from types.Type, path []int) []Step {
	if !t.forPointers {
		return nil
	}
	method, isMethod := member.(*types.Func)
	if isMethod {
		path = path[:len(path)-1]
	}
	end, endType := t.fieldsFrom(&Place{}, from, path)
	if _, isPointer := frontend.Pointee(endType); isMethod && isPointer && !frontend.HasPointerReceiver(method) {
		end = follow(end, StepDeref{})
	}
	return end.Steps
}

// replacing returns the value to assign to a variable, having cleared that if it's a pointer.
// Otherwise a nil from elsewhere would be blamed on the field that the variable had a copy of.
func (b *builder) replacing(variable *Place, t types.Type, value *Place) *Place {
	if b.forPointers && variable != nil && frontend.IsPointer(t) {
		value = b.snapshot(value)
		b.assign(variable, nil)
	}
	return value
}

// hasCallFirst says whether an assignment's right side may fill in a pointer that its left follows.
func (b *builder) hasCallFirst(targets, sources []ast.Expr) bool {
	return b.forPointers && b.HasCall(sources...) && !b.HasCall(targets...)
}

// measure translates the operand of unsafe.Sizeof or the like, where Go follows no pointer.
func (b *builder) measure(operands ...ast.Expr) {
	if !b.forPointers {
		b.evaluate(operands...)
	}
}

// ranged evaluates what a loop ranges over. Go needs no array, or pointer to one, for just its indexes.
func (b *builder) ranged(s *ast.RangeStmt) *Place {
	if b.forPointers && b.TakesOnlyIndexes(s) {
		return nil
	}
	items := b.value(s.X)
	if frontend.TakesItems(s) {
		b.needPointer(items, b.TypeOf(s.X), s.X)
	}
	return items
}

// Expressions

func (b *builder) value(e ast.Expr) *Place {
	if e == nil {
		return nil
	}
	if b.IsEmpty(e) {
		return b.constant(ScalarZero{})
	}
	if value := b.Info.Types[e].Value; value != nil {
		return b.constant(ScalarConstant{Value: b.constantNumber(value)})
	}
	if frontend.IsCondition(e) {
		return b.truth(e)
	}
	if function := b.Named(e); function != nil {
		return b.functionValue(e, function)
	}
	switch e := e.(type) {
	case *ast.ParenExpr:
		return b.value(e.X)
	case *ast.Ident:
		if b.survey.IsNamedError(e) {
			return b.scalar(ScalarNonzero{})
		}
		return b.variables[b.Local(e)]
	case *ast.SelectorExpr:
		return b.selector(e)
	case *ast.StarExpr:
		pointer := b.value(e.X)
		b.needPointer(pointer, b.TypeOf(e.X), e)
		return follow(pointer, StepDeref{})
	case *ast.UnaryExpr:
		return b.unary(e)
	case *ast.BinaryExpr:
		return b.arithmetic(e, b.value(e.X))
	case *ast.IndexExpr:
		if _, is := b.MapItem(e); is {
			return b.values(e, 1)[0]
		}
		if list := b.indexed(e, e.X, e.Index); frontend.IsErrorList(b.TypeOf(e.X)) {
			return b.anyErrorFrom(list)
		}
	case *ast.SliceExpr:
		b.indexed(e, e.X, e.Low, e.High, e.Max)
	case *ast.CompositeLit:
		return b.literal(e)
	case *ast.FuncLit:
		return b.closure(e)
	case *ast.CallExpr, *ast.TypeAssertExpr:
		return b.values(e, 1)[0]
	}
	return nil
}

// indexed translates e, which takes some of the items, and returns them all. They may be an array
// behind a pointer.
func (b *builder) indexed(e, items ast.Expr, indexes ...ast.Expr) (all *Place) {
	if !b.IsConstant(items) {
		all = b.value(items)
		b.needPointer(all, b.TypeOf(items), e)
	}
	b.evaluate(indexes...)
	return all
}

// values translates an expression that may have several results, and returns count of them.
func (b *builder) values(e ast.Expr, count int) []*Place {
	var values []*Place
	switch e := ast.Unparen(e).(type) {
	case *ast.CallExpr:
		values = b.call(e)
	case *ast.IndexExpr:
		source := b.value(e.X)
		b.evaluate(e.Index)
		values = []*Place{b.lookUp(source), b.lookUp(source)}
	case *ast.TypeAssertExpr:
		result, ok := b.assert(b.value(e.X), b.TypeOf(e.Type), count > 1)
		values = []*Place{result, ok}
	default:
		b.evaluate(e)
	}
	return append(values, make([]*Place, count)...)[:count]
}

// valueList translates the right side of an assignment, or the like, to a value of each type.
func (b *builder) valueList(sources []ast.Expr, to []types.Type) []*Place {
	return b.convertEach(b.plainValues(sources, len(to)), sources, to, b.converted)
}

func (b *builder) plainValues(sources []ast.Expr, count int) []*Place {
	if len(sources) == 1 && count > 1 {
		return b.values(sources[0], count)
	}
	return append(mapped(sources, b.value), make([]*Place, count)...)[:count]
}

func (b *builder) convertEach(values []*Place, sources []ast.Expr, to []types.Type, convert func(*Place, types.Type, types.Type) *Place) []*Place {
	for i, from := range b.ValueTypes(sources) {
		if i < len(to) {
			values[i] = convert(values[i], from, to[i])
		}
	}
	return values
}

func (b *builder) lookUp(source *Place) *Place {
	if source == nil {
		return nil
	}
	result := b.temporary()
	b.emit(InstructionLookUp{To: result.Variable, From: *source})
	return result
}

// evaluate translates expressions just for their effects.
func (b *builder) evaluate(expressions ...ast.Expr) {
	for _, e := range expressions {
		if !b.IsConstant(e) {
			b.value(e)
		}
	}
}

func (b *builder) selector(e *ast.SelectorExpr) *Place {
	if b.IsPackage(e.X) {
		return b.value(e.Sel)
	}
	base := b.value(e.X)
	if selection := b.Info.Selections[e]; selection != nil && selection.Kind() == types.FieldVal {
		b.needSelected(base, e, e)
		place, _ := b.selected(base, b.TypeOf(e.X), selection.Index())
		return place
	}
	return nil
}

func (b *builder) unary(e *ast.UnaryExpr) *Place {
	operand := b.value(e.X)
	switch e.Op {
	case token.AND:
		// A dependency may write through the pointer.
		if _, isField := ast.Unparen(e.X).(*ast.SelectorExpr); isField && !frontend.Is[*types.Struct](b.TypeOf(e.X)) {
			b.overwrite(e.X, operand, nil)
		}
		return b.addressOf(operand)
	case token.ADD, token.SUB:
		return b.scale(operand)
	}
	return nil
}

// scale returns a number that's zero if any of the factors is.
func (b *builder) scale(factors ...*Place) *Place {
	factors = slices.DeleteFunc(factors, func(factor *Place) bool { return factor == nil })
	if len(factors) == 0 {
		return nil
	}
	result := b.temporary()
	b.emit(InstructionScale{To: result.Variable, Factors: mapped(factors, func(factor *Place) Place { return *factor })})
	return result
}

// arithmetic translates e, whose left operand has been evaluated already.
func (b *builder) arithmetic(e *ast.BinaryExpr, left *Place) *Place {
	right := b.value(e.Y)
	if (e.Op == token.QUO || e.Op == token.REM) && frontend.IsInteger(b.TypeOf(e.Y)) && !b.IsConstant(e.Y) {
		b.need(right, HazardDivision, e)
	}
	switch e.Op {
	case token.MUL, token.AND:
		return b.scale(left, right)
	case token.QUO, token.REM, token.SHL, token.SHR, token.AND_NOT:
		b.noteTerms(right)
		return b.scale(left)
	}
	b.noteTerms(left, right)
	return nil
}

// noteTerms takes the operands that a result doesn't stand for, though a comparison of it depends on them.
func (b *builder) noteTerms(terms ...*Place) {
	if b.terms != nil {
		*b.terms = append(*b.terms, terms...)
	}
}

// least translates min, which is zero if one argument is, and the others can't be negative.
func (b *builder) least(arguments []ast.Expr) *Place {
	signed := slices.DeleteFunc(slices.Clone(arguments), b.IsNeverNegative)
	var factors []*Place
	for _, argument := range arguments {
		if value := b.value(argument); len(signed) == 0 || len(signed) == 1 && signed[0] == argument {
			factors = append(factors, value)
		}
	}
	return b.scale(factors...)
}

// New values

func (b *builder) zero(t types.Type, at positioned) *Place {
	if frontend.Is[*types.Struct](t) {
		return b.build(t, at, nil, nil)
	}
	return b.scalar(ScalarZero{})
}

// build makes a struct whose given fields have these values, and records the site.
func (b *builder) build(t types.Type, at positioned, given []int, values []*Place) *Place {
	owner, _ := b.structIndex(t)
	result := b.temporary()
	b.emit(InstructionBuild{To: result.Variable, Owner: owner})
	for i, field := range given {
		b.assign(follow(result, StepField{Value: field}), values[i])
	}
	if len(b.program.Structs[owner].Fields) > 0 && !b.isDependency {
		b.addSite(at, owner, given, result)
	}
	return result
}

// addSite begins a block, since a search can only start at one.
func (b *builder) addSite(at positioned, owner int, given []int, value *Place) {
	b.enter(&block{})
	b.program.Sites = append(b.program.Sites, Site{
		Position: b.position(at), Owner: owner, Given: given,
		WrittenLater: mapped(b.writes.AtSite[at.Pos()], b.fieldID),
		Function:     b.index, Block: b.current.index, Variable: value.Variable,
	})
}

func (b *builder) literal(e *ast.CompositeLit) *Place {
	// In []*T{{…}}, the inner literal's type is the pointer.
	t, isPointer := frontend.Pointee(b.TypeOf(e))
	var result *Place
	if fields, isStruct := t.Underlying().(*types.Struct); isStruct {
		result = b.structLiteral(e, t, fields)
	} else {
		result = b.collection(e, t)
	}
	if isPointer {
		return b.allocate(result)
	}
	return result
}

func (b *builder) structLiteral(e *ast.CompositeLit, t types.Type, fields *types.Struct) *Place {
	var given []int
	var values []*Place
	for i, element := range e.Elts {
		var field *types.Var
		if pair, isKeyed := element.(*ast.KeyValueExpr); isKeyed {
			name, _ := pair.Key.(*ast.Ident)
			field, _ = b.Info.Uses[name].(*types.Var)
			element = pair.Value
		} else if i < fields.NumFields() {
			field = fields.Field(i)
		}
		// Writing nil or 0 is the same as leaving the field out.
		if field != nil && !b.IsEmptyAs(element, field.Type()) {
			given, values = append(given, b.fieldID(field)), append(values, b.valueAs(element, field.Type()))
		}
	}
	return b.build(t, e, given, values)
}

func (b *builder) collection(e *ast.CompositeLit, t types.Type) *Place {
	var items []*Place
	for _, element := range e.Elts {
		if pair, isKeyed := element.(*ast.KeyValueExpr); isKeyed {
			if !b.IsConstant(pair.Key) {
				b.release(b.value(pair.Key))
			}
			// A key may leave a gap.
			element, items = pair.Value, append(items, nil)
		}
		var item *Place
		if !b.IsConstant(element) {
			item = b.valueAs(element, frontend.ItemType(t))
			b.handOver(b.at(element), item)
		}
		items = append(items, item)
	}
	if frontend.Is[*types.Map](t) || frontend.Is[*types.Slice](t) && len(e.Elts) > 0 {
		return b.listOf(t, items)
	}
	return b.emptyList(t)
}

// Lists
//
// A slice's value stands for its length. One that has an error which isn't nil is a constant instead,
// which says whether its other items may be nil.

// lazy translates a value on just the paths that need it.
type lazy func() *Place

func given(value *Place) lazy { return func() *Place { return value } }

func (b *builder) known(value Scalar) lazy { return func() *Place { return b.scalar(value) } }

// ifEmpty returns one of two values, by whether the tested one is empty.
func (b *builder) ifEmpty(tested *Place, ifSo, otherwise lazy) *Place {
	return b.choose(ifSo, otherwise, func(yes, no *block) { b.branch(tested, TestEmpty{}, yes, TestFilled{}, no) })
}

// ifEquals does the same by whether it's the constant with this number.
func (b *builder) ifEquals(tested *Place, number int, ifSo, otherwise lazy) *Place {
	return b.choose(ifSo, otherwise, func(yes, no *block) {
		b.branch(tested, TestEquals{Value: number}, yes, TestDiffers{Value: number}, no)
	})
}

// eitherOf returns a value that may be either one.
func (b *builder) eitherOf(first, second lazy) *Place {
	return b.choose(first, second, func(yes, no *block) { b.branch(nil, nil, yes, nil, no) })
}

// choose returns ifSo on the paths where decide jumps to yes, and otherwise on the rest.
func (b *builder) choose(ifSo, otherwise lazy, decide func(yes, no *block)) *Place {
	result, yes, no, done := b.temporary(), &block{}, &block{}, &block{}
	decide(yes, no)
	b.begin(yes)
	b.assign(result, ifSo())
	b.jump(done)
	b.begin(no)
	b.assign(result, otherwise())
	b.enter(done)
	return result
}

// ifHasError is like ifEmpty, for whether the list is known to have an error that isn't nil.
func (b *builder) ifHasError(list *Place, ifSo, otherwise lazy) *Place {
	return b.ifEquals(list, onlyErrors, ifSo, func() *Place { return b.ifEquals(list, someErrors, ifSo, otherwise) })
}

// emptyList has no items, but isn't nil either. So all that's known is that it has no error that's nil.
func (b *builder) emptyList(t types.Type) *Place {
	if !frontend.IsErrorList(t) {
		return nil
	}
	return b.eitherOf(b.known(ScalarZero{}), b.known(ScalarConstant{Value: onlyErrors}))
}

// listOf returns a collection of type t with these items, of which a slice has at least one.
func (b *builder) listOf(t types.Type, items []*Place) *Place {
	if !frontend.IsErrorList(t) {
		return b.scalar(ScalarNonzero{})
	}
	list := b.scalar(ScalarZero{})
	for _, item := range items {
		list = b.appended(t, list, b.ifEmpty(item, b.known(ScalarNonzero{}), b.known(ScalarConstant{Value: onlyErrors})))
	}
	return list
}

// appended returns a slice of type t with the items of both.
func (b *builder) appended(t types.Type, first, second *Place) *Place {
	filled, only, some := b.known(ScalarNonzero{}), b.known(ScalarConstant{Value: onlyErrors}), b.known(ScalarConstant{Value: someErrors})
	if !frontend.IsErrorList(t) {
		return b.ifEmpty(first, func() *Place { return b.ifEmpty(second, given(nil), filled) }, filled)
	}
	afterOnly := func() *Place { return b.ifEquals(second, onlyErrors, only, some) }
	afterOther := func() *Place {
		return b.ifEquals(first, someErrors, some, func() *Place { return b.ifHasError(second, some, filled) })
	}
	ofBoth := func() *Place { return b.ifEquals(first, onlyErrors, afterOnly, afterOther) }
	return b.ifEmpty(first, given(second), func() *Place { return b.ifEmpty(second, given(first), ofBoth) })
}

// changeItems forgets what a list of errors has in it.
func (b *builder) changeItems(list *Place) {
	if list != nil {
		b.assign(list, b.ifEmpty(list, given(list), b.known(ScalarNonzero{})))
	}
}

// anyErrorFrom returns an item of a list of errors, which may be any of them.
func (b *builder) anyErrorFrom(list *Place) *Place {
	return b.ifEquals(list, onlyErrors, b.known(ScalarNonzero{}), given(nil))
}

// realErrorFrom returns one that isn't nil, if the list has one.
func (b *builder) realErrorFrom(list *Place) *Place {
	return b.ifHasError(list, b.known(ScalarNonzero{}), given(nil))
}

// Closures

func (t *translator) methodList(methods ...Method) int {
	t.program.MethodLists = append(t.program.MethodLists, methods)
	return len(t.program.MethodLists) - 1
}

// bind makes a closure or an interface.
func (b *builder) bind(methodList int, value *Place) *Place {
	result := b.scalar(ScalarMethods{Value: methodList})
	if value != nil {
		b.assign(follow(result, StepField{Value: payload}), value)
	}
	return result
}

// A closure is bound to a struct that has a field for each variable that it captures.
func (b *builder) closure(e *ast.FuncLit) *Place {
	signature, isValid := b.TypeOf(e).(*types.Signature)
	if !isValid {
		return nil
	}
	inner := b.newBuilder(b.reserveFunction(), signature, true)
	inner.isDependency = b.isDependency
	result := b.bind(b.methodList(Method{Body: inner.asBody(), IsBound: true}), nil)
	for _, variable := range b.survey.Captures[e] {
		b.capture(variable, follow(result, StepField{Value: payload}), inner)
	}
	inner.body("a function literal", e, e.Body)
	return result
}

// capture puts a variable in the struct that a closure is bound to, by its address if it's shared.
func (b *builder) capture(variable *types.Var, bound *Place, inner *builder) {
	field := StepField{Value: b.fieldID(variable)}
	outside, inside := b.variables[variable], follow(&Place{Variable: 0}, field)
	if b.survey.IsShared(variable) {
		inner.receive(inside, types.NewPointer(variable.Type()))
		outside, inside = b.addressOf(outside), follow(inside, StepDeref{})
	}
	inner.receiveParameter(inside, variable.Type())
	b.assign(follow(bound, field), outside)
	inner.variables[variable] = inside
}

func (b *builder) asBody() Body {
	if b.isDependency {
		return BodyOfDependency{Value: b.index}
	}
	return BodyFunction{Value: b.index}
}

// functionValue translates f, x.Method or T.Method where it isn't being called.
func (b *builder) functionValue(e ast.Expr, function *types.Func) *Place {
	selector, _ := ast.Unparen(e).(*ast.SelectorExpr)
	switch selection := b.Info.Selections[selector]; {
	case selection == nil:
		return b.bind(b.methodList(Method{Body: b.bodyOf(function, b.isDependency)}), nil)
	case selection.Kind() == types.MethodVal:
		return b.methodValue(selector, selection, function)
	default:
		body := b.methodBody(selection.Recv(), selection.Index(), function)
		toReceiver := b.wayTo(function, selection.Recv(), selection.Index())
		return b.bind(b.methodList(Method{Body: body, ToReceiver: toReceiver}), nil)
	}
}

// methodValue binds a method to its receiver. Go looks into an interface at once for that.
func (b *builder) methodValue(e *ast.SelectorExpr, selection *types.Selection, method *types.Func) *Place {
	base := b.value(e.X)
	b.needSelected(base, e, e)
	receiver := b.receiverFor(base, b.TypeOf(e.X), selection.Index(), method)
	if frontend.IsInterfaceMethod(selection) {
		b.need(receiver, HazardCall, e)
		return b.bind(b.methodList(Method{Body: forwarded(nil, method), IsBound: true}), receiver)
	}
	return b.bind(b.methodList(Method{Body: b.bodyOf(method, b.isDependency), IsBound: true}), receiver)
}

// adapted returns a body that takes a receiver of type from, and does what the method at path does.
func (t *translator) adapted(from types.Type, path []int, method *types.Func) Body {
	body := t.bodyOf(method, false)
	_, isPointer := frontend.Pointee(from)
	_, isOfPointer := body.(BodyOfPointer)
	if body == (BodyUnread{}) || isOfPointer || len(path) == 1 && isPointer == frontend.HasPointerReceiver(method) {
		return body
	}
	return t.adapter(body, from, path, method)
}

// adapter makes a function that finds the method's receiver in its own, and calls the body.
func (t *translator) adapter(body Body, from types.Type, path []int, method *types.Func) Body {
	b := t.newBuilder(t.reserveFunction(), method.Signature(), true)
	_, b.isDependency = body.(BodyOfDependency)
	b.receiveParameter(&Place{Variable: 0}, from)
	// A call that's in sight fails before it gets here. Any other is shown at the method's name.
	name := &ast.Ident{NamePos: method.Pos(), Name: frontend.FunctionName(method)}
	b.needAlong(&Place{Variable: 0}, t.wayTo(method, from, path), name)
	b.passOn(calleeOf(body), b.receiverFor(&Place{Variable: 0}, from, path, method))
	b.finish(name.Name, nil)
	return b.asBody()
}

// passOn calls a method with this function's other arguments, and returns its results.
func (b *builder) passOn(method Callee, receiver *Place) {
	call := invocation{callee: method, arguments: []*Place{receiver}, resultCount: b.signature.Results().Len()}
	for i, t := range frontend.TypesIn(b.signature.Params()) {
		parameter := &Place{Variable: 1 + i}
		b.receiveParameter(parameter, t)
		call.arguments = append(call.arguments, parameter)
	}
	for i, result := range b.invoke(call) {
		b.assign(&Place{Variable: b.parameterCount + i}, result)
	}
}

// Interfaces

type conversion struct {
	from int
	to   *types.Interface
}

// converted is heldAs, for a value that the checked code keeps. If it's put in an interface, a decoder
// that's given any such interface may find this type there.
func (b *builder) converted(value *Place, from, to types.Type) *Place {
	if frontend.IsBoxing(from, to) && !b.isDependency {
		b.boxed = append(b.boxed, b.types.Number(types.Default(from)))
	}
	return b.heldAs(value, from, to)
}

// heldAs returns the value as it's held by a variable of type to.
func (b *builder) heldAs(value *Place, from, to types.Type) *Place {
	switch {
	case value != nil && frontend.Is[*types.Struct](to) && !types.Identical(from, to) && frontend.AreAlike(from, to):
		return b.rebuilt(value, from, to)
	case !frontend.IsBoxing(from, to):
		return value
	case b.isDependency:
		b.release(value)
		return b.scalar(ScalarNonzero{})
	}
	return b.bind(b.implementation(types.Default(from), to.Underlying().(*types.Interface)), value)
}

// rebuilt copies a struct to another type, whose fields have their own ids.
func (b *builder) rebuilt(value *Place, from, to types.Type) *Place {
	owner, _ := b.structIndex(to)
	result := b.temporary()
	b.emit(InstructionBuild{To: result.Variable, Owner: owner})
	for i := range to.Underlying().(*types.Struct).NumFields() {
		source, sourceType := b.fieldsFrom(value, from, []int{i})
		target, targetType := b.fieldsFrom(result, to, []int{i})
		b.assign(target, b.heldAs(source, sourceType, targetType))
	}
	return result
}

func (b *builder) valueAs(e ast.Expr, to types.Type) *Place {
	return b.converted(b.value(e), b.TypeOf(e), to)
}

// implementation lists the methods by which from implements to.
func (t *translator) implementation(from types.Type, to *types.Interface) int {
	key := conversion{t.types.Number(from), to}
	if list, isKnown := t.methodLists[key]; isKnown {
		return list
	}
	var methods []Method
	for i := range to.NumMethods() {
		object, path, _ := types.LookupFieldOrMethod(from, false, to.Method(i).Pkg(), to.Method(i).Name())
		if method, isMethod := object.(*types.Func); isMethod {
			methods = t.withMethod(methods, from, path, method.Origin())
		}
	}
	t.methodLists[key] = t.methodList(methods...)
	if !frontend.PointsToParameter(from) {
		t.program.HeldTypes[t.methodLists[key]] = key.from
	}
	return t.methodLists[key]
}

func (t *translator) withMethod(methods []Method, from types.Type, path []int, method *types.Func) []Method {
	return append(methods, Method{
		Name: method.Name(), Body: t.methodBody(from, path, method), IsBound: true, ToReceiver: t.wayTo(method, from, path),
	})
}

// methodBody says how the method at path takes a receiver of type from.
func (t *translator) methodBody(from types.Type, path []int, method *types.Func) Body {
	if embedded, embeddedType := t.fieldsFrom(&Place{}, from, path[:len(path)-1]); frontend.IsInterface(embeddedType) {
		return forwarded(embedded.Steps, method)
	}
	return t.adapted(from, path, method)
}

func forwarded(steps []Step, method *types.Func) Body {
	signature := method.Signature()
	return BodyForwarded{Value: Forward{
		Steps: steps, Name: method.Name(),
		ParameterCount: 1 + signature.Params().Len(), ResultCount: signature.Results().Len(),
	}}
}

// assert translates value.(asked). Unless ok is asked for, a value that doesn't pass ends the path.
func (b *builder) assert(value *Place, asked types.Type, isOkAsked bool) (result, ok *Place) {
	if value == nil || b.isDependency {
		return nil, nil
	}
	result, ok = b.temporary(), b.temporary()
	index, _ := b.asserted.of(b.types.Number(asked))
	b.emit(InstructionAssert{Value: Assertion{
		To: result.Variable, Ok: ok.Variable, From: *value, Asked: index, IsOkAsked: isOkAsked,
	}})
	if !isOkAsked {
		b.assume(ok, TestFilled{})
	}
	return result, ok
}

// describeAssertedTypes has to wait until every type that's put in an interface is known.
func (t *translator) describeAssertedTypes() {
	byParameter, arguments := t.TypeArguments()
	t.describeBareStructs(arguments)
	heldTypes := t.heldTypes()
	t.program.AssertedTypes = make([]AssertedType, len(t.asserted))
	for _, number := range slices.Sorted(maps.Keys(t.asserted)) {
		if meanings := byParameter.Meanings(t.types.All[number].Type); meanings != nil {
			t.program.AssertedTypes[t.asserted[number]] = t.assertedType(heldTypes, distinct(mapped(meanings, t.types.Number)))
		}
	}
}

// heldTypes returns, by number and in order, each type that an assertion may find.
func (t *translator) heldTypes() (all []int) {
	for _, byKey := range []map[int]int{t.program.HeldTypes, t.program.BareStructs, t.program.BarePointers} {
		all = slices.AppendSeq(all, maps.Values(byKey))
	}
	return distinct(all)
}

// describeBareStructs leaves out a field that's shared by two of the type arguments.
func (t *translator) describeBareStructs(arguments []types.Type) {
	const shared = -1
	t.program.BareStructs, t.program.BarePointers = map[int]int{}, map[int]int{}
	for _, argument := range arguments {
		owner, isPointer := frontend.Pointee(argument)
		fields, isStruct := owner.Underlying().(*types.Struct)
		byField := t.program.BareStructs
		if isPointer {
			byField = t.program.BarePointers
		}
		for i := 0; isStruct && i < fields.NumFields(); i++ {
			id, number := t.fieldID(fields.Field(i)), t.types.Number(argument)
			if earlier, isKnown := byField[id]; isKnown && earlier != number {
				number = shared
			}
			byField[id] = number
		}
	}
	for _, byField := range []map[int]int{t.program.BareStructs, t.program.BarePointers} {
		maps.DeleteFunc(byField, func(_, number int) bool { return number == shared })
	}
}

// assertedType describes a type that may stand for any of these.
func (t *translator) assertedType(heldTypes, meanings []int) AssertedType {
	described := AssertedType{Matches: &map[int]Match{}}
	for _, meaning := range meanings {
		asked := t.types.All[meaning]
		described.Hazard = cmp.Or(described.Hazard, t.hazardOf(asked.Type))
		for _, number := range heldTypes {
			held := t.types.All[number]
			if may, must := held.Passes(asked); may {
				match := Match{IsCertain: must && len(meanings) == 1}
				if frontend.IsInterface(asked.Type) {
					list := t.implementation(held.Type, asked.Underlying().(*types.Interface))
					match.Methods = &list
				}
				(*described.Matches)[number] = match
			}
		}
	}
	return described
}

// Decoders

// decodedBy returns what the call is given, if it may go to a decoder.
func (b *builder) decodedBy(w writtenCall, leading, values []*Place) (all []Decoded) {
	if b.isDependency || !b.survey.MayDecode(w.CallExpr, w.signature, w.isIndirect()) {
		return nil
	}
	if w.hasReceiver() && !w.isIndirect() {
		all = b.decoded(leading, []types.Type{w.function.Signature().Recv().Type()})
	}
	return append(all, b.decoded(values, b.ValueTypes(w.Args))...)
}

// decoded returns what a decoder is given, where the values have these types.
func (b *builder) decoded(values []*Place, given []types.Type) (all []Decoded) {
	for i, t := range given {
		if frontend.MayLeadToStruct(t) {
			index, _ := b.decodings.of(b.types.Number(t))
			all = append(all, Decoded{Value: values[i], Decoding: index})
		}
	}
	return all
}

// describeDecodings has to wait until every type that's put in an interface is known.
func (t *translator) describeDecodings() {
	held := distinct(slices.Concat(t.boxed, mapped(t.OwnTypeArguments(), t.types.Number)))
	reflection := frontend.NewReflection(mapped(held, func(number int) frontend.NumberedType { return t.types.All[number] }))
	t.program.Decodings, t.program.DecodedFields = make([]Decoding, len(t.decodings)), map[int]struct{}{}
	sets := numbering[*frontend.Reachable]{}
	for _, number := range slices.Sorted(maps.Keys(t.decodings)) {
		t.program.Decodings[t.decodings[number]] = t.decoding(t.types.All[number].Type, reflection, sets)
	}
}

// decoding says what a decoder can set in a value of this type. sets numbers the program's field sets.
func (t *translator) decoding(typ types.Type, reflection *frontend.Reflection, sets numbering[*frontend.Reachable]) Decoding {
	nearest := reflection.Nearest(typ)
	described := Decoding{Fields: t.noteDecoded(nearest.Fields)}
	for _, onward := range nearest.Onward {
		set, isNew := sets.of(onward.To)
		if isNew {
			t.program.FieldSets = append(t.program.FieldSets, t.noteDecoded(reflection.Beyond(onward.To)))
		}
		described.Onward = append(described.Onward, Onward{Steps: t.stepsTo(onward), FieldSet: set})
	}
	return described
}

func (t *translator) stepsTo(onward frontend.Onward) []Step {
	steps := mapped(onward.Path, func(field *types.Var) Step { return StepField{Value: t.fieldID(field)} })
	if onward.IsInTarget {
		return slices.Insert(steps, 0, Step(StepDeref{}))
	}
	return steps
}

// noteDecoded leaves out a dependency's fields, which any of its code may set.
func (t *translator) noteDecoded(fields []*types.Var) map[int]struct{} {
	ids := map[int]struct{}{}
	for _, field := range fields {
		if t.IsChecked[field.Pkg()] {
			id := t.fieldID(field)
			ids[id], t.program.DecodedFields[id] = struct{}{}, struct{}{}
		}
	}
	return ids
}

// Calls

func (b *builder) call(e *ast.CallExpr) []*Place {
	switch kind := b.Info.Types[e.Fun]; {
	case kind.IsType() && len(e.Args) == 1:
		return []*Place{b.conversion(e.Args[0], kind.Type)}
	case kind.IsBuiltin() && len(e.Args) > 0:
		return []*Place{b.builtin(e)}
	}
	return b.functionCall(e)
}

// functionCall goes by what's guessed from the function's name, where there's a guess.
func (b *builder) functionCall(e *ast.CallExpr) []*Place {
	call := b.prepare(e)
	call.neverReturns = b.NeverReturns(e)
	if frontend.IsUnitOfDuration(b.Called(e)) && call.callee != (CalleeMethod{}) && len(call.arguments) > 0 {
		return []*Place{b.scale(call.arguments[0])}
	}
	results := b.invoke(call)
	if guessed := b.guessedError(e, call.arguments); guessed != nil {
		return []*Place{guessed}
	}
	return results
}

// guessedError returns the error that a dependency's call gives, or nil if there's no guess.
func (b *builder) guessedError(e *ast.CallExpr, arguments []*Place) *Place {
	if b.JoinsErrors(e) && len(arguments) == 1 {
		list := arguments[0]
		return b.ifEmpty(list, given(list), func() *Place { return b.realErrorFrom(list) })
	}
	switch guess := b.GuessError(e).(type) {
	case frontend.NewError:
		return b.scalar(ScalarNonzero{})
	case frontend.WrappedError:
		if guess.Cause < len(arguments) {
			return b.ifEmpty(arguments[guess.Cause], given(nil), b.known(ScalarNonzero{}))
		}
	}
	return nil
}

// writtenCall is what's known of a call before anything in it is evaluated.
type writtenCall struct {
	*ast.CallExpr
	function  *types.Func // It's nil for a function value.
	body      Body
	signature *types.Signature  // It's nil after a type error.
	selector  *ast.SelectorExpr // These two are for x.f(…).
	selection *types.Selection
}

func (b *builder) written(e *ast.CallExpr) writtenCall {
	w := writtenCall{CallExpr: e, function: b.Called(e)}
	w.body = b.bodyOf(w.function, b.isDependency)
	w.signature, _ = frontend.Underlying(b.TypeOf(e.Fun)).(*types.Signature)
	w.selector, _ = ast.Unparen(e.Fun).(*ast.SelectorExpr)
	w.selection = b.Info.Selections[w.selector]
	return w
}

func (w writtenCall) hasReceiver() bool {
	return w.selection != nil && w.selection.Kind() == types.MethodVal
}

// isOfValue recognizes a call of a function value, which may be a method expression such as T.Method.
func (w writtenCall) isOfValue() bool {
	return !w.hasReceiver() && (w.selection != nil || w.function == nil)
}

// isIndirect recognizes a call of a function value, or of an interface's method.
func (w writtenCall) isIndirect() bool {
	return w.isOfValue() || w.hasReceiver() && frontend.IsInterfaceMethod(w.selection)
}

func (w writtenCall) callee() Callee {
	switch {
	case w.isOfValue():
		return CalleeMethod{}
	case w.isIndirect():
		return CalleeMethod{Name: w.function.Name()}
	}
	return calleeOf(w.body)
}

func (w writtenCall) resultCount() int {
	if w.signature == nil {
		return 0
	}
	return w.signature.Results().Len()
}

// mayEnterDependency says whether the search may follow the call into a dependency's body.
func (w writtenCall) mayEnterDependency() bool {
	switch w.body.(type) {
	case BodyOfDependency, BodyOfPointer:
		return true
	}
	return w.isIndirect()
}

// invocation is a call whose function and arguments have been evaluated.
type invocation struct {
	callee       Callee
	arguments    []*Place
	resultCount  int
	position     *Position
	source       *int
	operation    *int
	neverReturns bool
	callbacks    map[int]int
	decoded      []Decoded
}

func calleeOf(body Body) Callee {
	switch body := body.(type) {
	case BodyFunction:
		return CalleeFunction{Value: body.Value}
	case BodyOfDependency:
		return CalleeFunction{Value: body.Value}
	case BodyOfPointer:
		return CalleeOfPointer{Value: body.Value}
	}
	return CalleeUnknown{}
}

// prepare evaluates a call's function and arguments.
func (b *builder) prepare(e *ast.CallExpr) invocation {
	w := b.written(e)
	if frontend.IsOnce(w.function) && len(e.Args) == 1 {
		b.needOnce(w)
		return b.callOfValue(e, b.value(e.Args[0]))
	}
	base, leading := b.leadingArgument(w)
	values := b.arguments(w)
	call := invocation{callee: w.callee(), resultCount: w.resultCount(), position: b.at(e)}
	call.callbacks = b.callbacks(w, len(leading))
	call.decoded = b.decodedBy(w, leading, values)
	call.arguments = append(leading, b.packed(w, values)...)
	b.needSelected(base, w.selector, e)
	b.settleReceiver(call)
	call.operation = b.needCalled(w, call.arguments)
	if w.mayEnterDependency() {
		call.source = b.callSource(e)
	}
	return call
}

// callOfValue prepares a call that Go makes at e, of the function value that's its first argument.
func (b *builder) callOfValue(e ast.Expr, arguments ...*Place) invocation {
	return invocation{
		callee:    CalleeMethod{},
		arguments: arguments,
		position:  b.at(e),
		source:    b.callSource(e),
		operation: b.needCallable(arguments[0], e),
	}
}

// leadingArgument evaluates the receiver or the function value, if there is one, which goes before the
// written arguments. A receiver is selected from base.
func (b *builder) leadingArgument(w writtenCall) (base *Place, leading []*Place) {
	switch {
	case w.hasReceiver():
		base = b.value(w.selector.X)
		return base, []*Place{b.receiverFor(base, b.TypeOf(w.selector.X), w.selection.Index(), w.function)}
	case w.isOfValue():
		return nil, []*Place{b.value(w.Fun)}
	}
	return nil, nil
}

// callbacks finds the functions that a dependency is given, and how many arguments each is called with.
// A call of a function value has that value as its first argument.
func (b *builder) callbacks(w writtenCall, firstIndex int) map[int]int {
	if _, isMine := w.body.(BodyFunction); isMine || w.function == nil {
		return nil
	}
	callbacks := map[int]int{}
	for i, parameter := range b.ParameterTypes(w.CallExpr, w.signature) {
		if signature, is := frontend.Underlying(parameter).(*types.Signature); is {
			callbacks[firstIndex+i] = 1 + signature.Params().Len()
		}
	}
	return callbacks
}

// settleReceiver copies a pointer whose method is a dependency's. It's too late to fill that in by way of
// another argument, as in c.mux.Handle("/", c).
func (b *builder) settleReceiver(call invocation) {
	if _, isOfPointer := call.callee.(CalleeOfPointer); isOfPointer && len(call.arguments) > 0 {
		call.arguments[0] = b.snapshot(call.arguments[0])
	}
}

// needCalled marks an indirect call as needing what it calls. It returns the operation that fails if a
// wrapper forwards the call to the missing field.
func (b *builder) needCalled(w writtenCall, arguments []*Place) (operation *int) {
	switch {
	case !w.isIndirect():
		return nil
	case w.signature == nil:
		// After a type error this may not be a call at all. It only fails if it's forwarded to an empty
		// map, which is one of README.md's false reports.
		return b.operation(HazardMapWrite, w.CallExpr)
	}
	return b.needCallable(arguments[0], w.CallExpr)
}

// callSource keeps a call's text, which a report shows in place of an operation inside a dependency.
func (b *builder) callSource(e ast.Expr) *int {
	if b.isDependency {
		return nil
	}
	index := len(b.program.CallSources)
	b.program.CallSources = append(b.program.CallSources, sourceOf(e))
	return &index
}

// receiverFor returns what the selected method is given, which may be an embedded field.
func (b *builder) receiverFor(value *Place, t types.Type, path []int, method *types.Func) *Place {
	value, t = b.selected(value, t, path[:len(path)-1])
	_, isPointer := frontend.Pointee(t)
	switch wantsPointer := frontend.HasPointerReceiver(method); {
	case wantsPointer && !isPointer:
		return b.addressOf(value)
	case isPointer && !wantsPointer:
		return follow(value, StepDeref{})
	}
	return value
}

// arguments returns a value for each that's written.
func (b *builder) arguments(w writtenCall) []*Place {
	parameters := b.ParameterTypes(w.CallExpr, w.signature)
	values := b.plainValues(w.Args, len(parameters))
	if isForDependency := !w.isIndirect() && !b.IsChecked[b.Home(w.CallExpr)]; isForDependency {
		// No other call can get these interfaces, so their types aren't noted as boxed.
		return b.convertEach(values, w.Args, parameters, b.heldAs)
	}
	return b.convertEach(values, w.Args, parameters, b.converted)
}

// packed returns a value for each parameter.
func (b *builder) packed(w writtenCall, values []*Place) []*Place {
	if w.signature == nil && b.OnlyPrints(w.CallExpr) {
		return nil
	}
	if w.signature == nil || !w.signature.Variadic() || w.Ellipsis.IsValid() {
		return values
	}
	fixed := w.signature.Params().Len() - 1
	if len(values) > fixed {
		if !b.OnlyPrints(w.CallExpr) {
			b.handOver(b.at(w), values[fixed:]...)
		}
		return append(values[:fixed], b.listOf(w.signature.Params().At(fixed).Type(), values[fixed:]))
	}
	return append(values, b.constant(ScalarZero{}))
}

func (b *builder) invoke(call invocation) (results []*Place) {
	for range call.resultCount {
		results = append(results, b.temporary())
	}
	var constants []int
	for _, argument := range call.arguments {
		if argument != nil && b.isConstant[argument.Variable] {
			constants = append(constants, argument.Variable)
		}
	}
	b.open().Call = &Call{
		Callee:       call.callee,
		Arguments:    call.arguments,
		Results:      mapped(results, func(result *Place) int { return result.Variable }),
		Position:     call.position,
		Source:       call.source,
		Operation:    call.operation,
		NeverReturns: call.neverReturns,
		Callbacks:    call.callbacks,
		Constants:    constants,
		Decoded:      call.decoded,
	}
	b.enter(&block{})
	return results
}

func (b *builder) conversion(e ast.Expr, to types.Type) *Place {
	value, from := b.value(e), b.TypeOf(e)
	switch {
	case frontend.IsNumber(from) && frontend.IsNumber(to):
		return b.scale(value)
	case frontend.IsInterface(to) || frontend.AreAlike(from, to):
		return b.converted(value, from, to)
	case b.IsEmpty(e) || frontend.PointToAlike(from, to):
		return value
	}
	b.release(value)
	return nil
}

func (b *builder) builtin(e *ast.CallExpr) *Place {
	first, rest := e.Args[0], e.Args[1:]
	switch name := frontend.CalledName(e); {
	case name == "new" && b.Info.Types[first].IsType():
		return b.allocate(b.zero(b.TypeOf(first), e))
	case name == "new":
		return b.allocate(b.value(first))
	case name == "make":
		return b.made(b.TypeOf(first), rest)
	case name == "len" && frontend.Is[*types.Slice](b.TypeOf(first)):
		return b.value(first)
	case name == "len" && frontend.Is[*types.Map](b.TypeOf(first)):
		return b.lookUp(b.value(first))
	case name == "min":
		return b.least(e.Args)
	case name == "append" && len(rest) > 0:
		return b.appendCall(e)
	case name == "Sizeof", name == "Alignof", name == "Offsetof":
		b.measure(e.Args...)
	case (name == "clear" || name == "copy") && frontend.IsErrorList(b.TypeOf(first)):
		b.changeItems(b.value(first))
		b.evaluate(rest...)
	case name == "panic":
		b.evaluate(first)
		b.jump()
	default:
		b.evaluate(e.Args...)
	}
	return nil
}

// made translates make(t, sizes…).
func (b *builder) made(t types.Type, sizes []ast.Expr) *Place {
	b.evaluate(sizes...)
	switch {
	case !frontend.Is[*types.Slice](t):
		return b.scalar(ScalarNonzero{})
	case len(sizes) > 0 && b.IsEmpty(sizes[0]):
		return b.emptyList(t)
	}
	return nil
}

func (b *builder) appendCall(e *ast.CallExpr) *Place {
	t, list := b.TypeOf(e.Args[0]), b.value(e.Args[0])
	if e.Ellipsis.IsValid() {
		return b.appended(t, list, b.value(e.Args[1]))
	}
	more := b.listOf(t, mapped(e.Args[1:], func(argument ast.Expr) *Place {
		item := b.valueAs(argument, frontend.ItemType(t))
		b.handOver(b.at(e), item)
		return item
	}))
	if !frontend.IsErrorList(t) {
		return more
	}
	return b.appended(t, list, more)
}

// Conditions

// truth returns a condition's value.
func (b *builder) truth(e ast.Expr) *Place {
	result, yes, no, done := b.temporary(), &block{}, &block{}, &block{}
	b.condition(e, yes, no)
	b.begin(yes)
	b.emit(InstructionSet{To: *result, Value: ScalarNonzero{}})
	b.jump(done)
	b.begin(no)
	b.emit(InstructionSet{To: *result, Value: ScalarZero{}})
	b.enter(done)
	return result
}

// condition jumps to yes or no.
func (b *builder) condition(e ast.Expr, yes, no *block) {
	e = ast.Unparen(e)
	binary, _ := e.(*ast.BinaryExpr)
	switch {
	case !frontend.IsCondition(e) || b.IsConstant(e):
		b.branch(b.value(e), TestFilled{}, yes, TestEmpty{}, no)
	case binary == nil:
		b.condition(e.(*ast.UnaryExpr).X, no, yes)
	case binary.Op == token.LAND:
		second := &block{}
		b.condition(binary.X, second, no)
		b.begin(second)
		b.condition(binary.Y, yes, no)
	case binary.Op == token.LOR:
		second := &block{}
		b.condition(binary.X, yes, second)
		b.begin(second)
		b.condition(binary.Y, yes, no)
	default:
		b.comparison(binary, yes, no)
	}
}

// comparison jumps to yes or no. One of a length may only ask whether that's zero.
func (b *builder) comparison(e *ast.BinaryExpr, yes, no *block) {
	left, operator, right := b.Oriented(e)
	switch holdsIfEmpty, isEmptinessTest := b.IsEmptinessTest(left, operator, right); {
	case isEmptinessTest && holdsIfEmpty:
		b.branch(b.value(left), TestFilled{}, no, TestEmpty{}, yes)
	case isEmptinessTest:
		b.branch(b.value(left), TestFilled{}, yes, TestEmpty{}, no)
	case b.IsLength(left) && operator == token.GTR && !b.IsConstant(right):
		// As in i < len(x), the other side is taken not to be negative.
		length := b.value(left)
		b.noteCompared(b.operand(right).all()...)
		b.branch(length, TestFilled{}, yes, nil, no)
	default:
		b.compare(b.operand(left), operator, right, yes, no)
	}
}

// operand is one side of a comparison.
type operand struct {
	value *Place
	typ   types.Type
	terms []*Place // of any arithmetic in it
}

func (b *builder) operand(e ast.Expr) operand {
	var terms []*Place
	inner := &builder{draft: b.draft, terms: &terms}
	value := inner.value(e)
	return operand{value, b.TypeOf(e), terms}
}

func (o operand) all() []*Place { return append([]*Place{o.value}, o.terms...) }

// compare jumps to yes or no by `left operator right`.
func (b *builder) compare(left operand, operator token.Token, right ast.Expr, yes, no *block) {
	if operator == token.NEQ {
		operator, yes, no = token.EQL, no, yes
	}
	if isKnown := b.IsConstant(right) || operator == token.EQL && b.IsEmpty(right); !isKnown {
		b.noteCompared(slices.Concat(left.all(), b.operand(right).all())...)
		b.jump(yes, no)
		return
	}
	b.noteCompared(left.terms...)
	b.choice().IsByOrder = operator != token.EQL
	ifSo, otherwise := b.testsAgainst(left.typ, operator, right)
	b.branch(left.value, ifSo, yes, otherwise, no)
}

// testsAgainst returns what's learned of a value of type t on each side of a comparison with a constant
// or nil. A test is nil where nothing is.
func (b *builder) testsAgainst(t types.Type, operator token.Token, right ast.Expr) (ifSo, otherwise Test) {
	switch limit := b.Info.Types[right].Value; {
	case limit != nil && frontend.IsInterface(t):
		return TestFilled{}, nil
	case operator == token.EQL && b.IsEmpty(right):
		return TestEmpty{}, TestFilled{}
	case operator == token.EQL && limit.Kind() == constant.Bool:
		return TestFilled{}, TestEmpty{}
	case operator == token.EQL:
		number := b.constantNumber(limit)
		return TestEquals{Value: number}, TestDiffers{Value: number}
	case frontend.Holds(frontend.Zero(limit), operator, limit):
		return nil, TestFilled{}
	}
	return TestFilled{}, nil
}

// choice returns the condition of the block that's about to end in two ways.
func (b *builder) choice() *Condition {
	if b.open().Condition == nil {
		b.current.Condition = &Condition{}
	}
	return b.current.Condition
}

func (b *builder) noteCompared(values ...*Place) {
	for _, value := range values {
		if value != nil {
			b.choice().Compared = append(b.choice().Compared, *value)
		}
	}
}

// branch jumps to each target on the paths where the value passes its test, if it has one.
func (b *builder) branch(value *Place, yesTest Test, yes *block, noTest Test, no *block) {
	b.choice().Tested = value
	b.noteTested(value)
	from := b.current
	way := func(test Test, target *block) *block {
		if value == nil || test == nil {
			return target
		}
		b.begin(&block{next: []*block{target}})
		b.assume(value, test)
		return b.current
	}
	from.next = []*block{way(yesTest, yes), way(noTest, no)}
	b.current = nil
}

func (b *builder) assume(value *Place, test Test) {
	if value != nil {
		b.emit(InstructionAssume{Place: *value, Test: test})
	}
}

// Statements

func (b *builder) statement(s ast.Stmt) {
	switch s := s.(type) {
	case *ast.BlockStmt:
		b.statements(s.List)
	case *ast.ExprStmt:
		b.evaluate(s.X)
	case *ast.AssignStmt:
		b.assignment(s)
	case *ast.IncDecStmt:
		b.store(s.X, b.destination(s.X), nil)
	case *ast.ReturnStmt:
		b.returnStatement(s)
	case *ast.DeclStmt:
		b.declaration(s.Decl.(*ast.GenDecl))
	case *ast.IfStmt:
		b.ifStatement(s)
	case *ast.SendStmt:
		b.sendStatement(s)
	case *ast.DeferStmt:
		if call, isCall := b.prepareForLater(s.Call); isCall {
			b.deferred = append(b.deferred, call)
		}
	case *ast.GoStmt:
		b.goStatement(s)
	case *ast.BranchStmt:
		b.branchStatement(s)
	case *ast.LabeledStmt:
		b.labeledStatement(s)
	default:
		b.breakable(s, &label{})
	}
}

func (b *builder) sendStatement(s *ast.SendStmt) {
	b.evaluate(s.Chan)
	b.handOver(b.at(s), b.valueAs(s.Value, frontend.ItemType(b.TypeOf(s.Chan))))
	if frontend.MayLeadToStruct(b.TypeOf(s.Value)) {
		b.emit(InstructionWake{})
	}
}

func (b *builder) labeledStatement(s *ast.LabeledStmt) {
	named := b.label(s.Label)
	b.enter(named.start)
	if !b.breakable(s.Stmt, named) {
		b.statement(s.Stmt)
	}
}

func (b *builder) label(name *ast.Ident) *label {
	if b.labels[name.Name] == nil {
		b.labels[name.Name] = &label{start: &block{}}
	}
	return b.labels[name.Name]
}

func (b *builder) branchStatement(s *ast.BranchStmt) {
	to := &b.nearest
	if s.Label != nil {
		to = b.label(s.Label)
	}
	switch s.Tok {
	case token.BREAK:
		b.jump(to.breakTo)
	case token.CONTINUE:
		b.jump(to.continueTo)
	case token.FALLTHROUGH:
		b.jump(to.nextCase)
	case token.GOTO:
		if isBackward := to.start.index > 0; isBackward && to.afterGoto == nil {
			to.afterGoto = &block{}
		}
		b.repeat(to.afterGoto, to.start)
	}
}

// breakable translates a loop, a switch or a select. It returns false for any other statement.
func (b *builder) breakable(s ast.Stmt, named *label) bool {
	named.breakTo, named.continueTo = &block{}, &block{}
	inner := &builder{draft: b.draft, nearest: b.nearest}
	inner.nearest.breakTo = named.breakTo
	switch s := s.(type) {
	case *ast.ForStmt:
		inner.nearest.continueTo = named.continueTo
		inner.forStatement(s)
	case *ast.RangeStmt:
		inner.nearest.continueTo = named.continueTo
		inner.rangeStatement(s)
	case *ast.SwitchStmt:
		inner.switchStatement(s)
	case *ast.TypeSwitchStmt:
		inner.typeSwitch(s)
	case *ast.SelectStmt:
		inner.selectStatement(s)
	default:
		return false
	}
	b.begin(named.breakTo)
	return true
}

func (b *builder) forStatement(s *ast.ForStmt) {
	head, body := &block{}, &block{}
	b.statement(s.Init)
	b.enter(head)
	if counter, limit := b.CountedLoop(s); limit != nil {
		end := b.operand(limit)
		b.noteCompared(append(end.all(), b.value(counter))...)
		b.choice().Limit = end.value
		b.jump(body, b.nearest.breakTo)
	} else if s.Cond != nil {
		b.condition(s.Cond, body, b.nearest.breakTo)
	}
	b.enter(body)
	b.statement(s.Body)
	b.enter(b.nearest.continueTo)
	b.statement(s.Post)
	b.repeat(b.nearest.breakTo, head)
}

func (b *builder) rangeStatement(s *ast.RangeStmt) {
	body, done, items := &block{}, &block{}, b.ranged(s)
	item := b.itemOf(s, items)
	if yield := frontend.YieldOf(b.TypeOf(s.X)); yield != nil {
		// An iterator can't be resumed. It's run up to its first item here, and in full at the end.
		iterator := b.snapshot(items)
		b.branch(b.iterate(s.X, iterator, yield, ScalarZero{}), TestFilled{}, body, TestEmpty{}, done)
		b.rangeBody(s, item, body, done)
		b.iterate(s.X, iterator, yield, ScalarNonzero{})
	} else {
		b.ifHasItem(items, b.TypeOf(s.X), body, done)
		b.rangeBody(s, item, body, done)
	}
	b.jump(b.nearest.breakTo)
}

// itemOf returns what's known of a loop's item, which is nothing unless it's from a list of errors.
func (b *builder) itemOf(s *ast.RangeStmt, items *Place) *Place {
	switch {
	case !frontend.IsErrorList(b.TypeOf(s.X)) || s.Value == nil:
		return nil
	case b.PassesOverNil(s):
		return b.realErrorFrom(items)
	}
	return b.anyErrorFrom(items)
}

// ifHasItem jumps to yes or no, for a collection of type t.
func (b *builder) ifHasItem(items *Place, t types.Type, yes, no *block) {
	switch frontend.Underlying(t).(type) {
	case *types.Slice:
		// A slice's value stands for its length, so one that's filled has an item.
		b.branch(items, TestFilled{}, yes, TestEmpty{}, no)
	case *types.Map, *types.Basic:
		b.branch(items, TestFilled{}, yes, nil, no)
	default:
		b.jump(yes, no)
	}
}

// rangeBody translates the loop's body, and goes on in done.
func (b *builder) rangeBody(s *ast.RangeStmt, item *Place, body, done *block) {
	b.begin(body)
	if s.Key != nil {
		b.store(s.Key, b.destination(s.Key), nil)
	}
	if s.Value != nil {
		b.store(s.Value, b.destination(s.Value), item)
	}
	b.statement(s.Body)
	b.enter(b.nearest.continueTo)
	b.repeat(done, body, done)
	b.begin(done)
}

// iterate calls an iterator, and returns whether that had an item.
func (b *builder) iterate(e ast.Expr, iterator *Place, yield *types.Signature, goesOn Scalar) *Place {
	hasItem := b.allocate(b.scalar(ScalarZero{}))
	b.invoke(b.callOfValue(e, iterator, b.bind(b.yielder(yield, goesOn), hasItem)))
	return follow(hasItem, StepDeref{})
}

// yielder lists a function that sets the flag that it's bound to, and always returns goesOn. Its
// items go out of sight, as those of a slice do.
func (t *translator) yielder(yield *types.Signature, goesOn Scalar) int {
	b := t.newBuilder(t.reserveFunction(), yield, true)
	for item := 1; item < b.parameterCount; item++ {
		b.release(&Place{Variable: item})
	}
	b.emit(InstructionSet{To: *follow(&Place{Variable: 0}, StepDeref{}), Value: ScalarNonzero{}})
	b.emit(InstructionSet{To: Place{Variable: b.parameterCount}, Value: goesOn})
	b.finish("a loop's body", nil)
	return t.methodList(Method{Body: BodyFunction{Value: b.index}, IsBound: true})
}

// matcher jumps to yes or no for one item of a clause's list.
type matcher func(item ast.Expr, yes, no *block)

// cases translates a switch's clauses. The subject is a type switch's.
func (b *builder) cases(list []ast.Stmt, subject *Place, match matcher) {
	clauses := mapped(list, func(s ast.Stmt) *ast.CaseClause { return s.(*ast.CaseClause) })
	bodies := append(b.chooseClause(clauses, match), nil)
	for i, clause := range clauses {
		b.begin(bodies[i])
		b.declareSwitched(clause, subject)
		b.nearest.nextCase = bodies[i+1]
		b.statements(clause.Body)
		b.jump(b.nearest.breakTo)
	}
}

// chooseClause jumps to the first clause that matches. It returns the block at which each begins.
func (b *builder) chooseClause(clauses []*ast.CaseClause, match matcher) (bodies []*block) {
	otherwise := b.nearest.breakTo
	for _, clause := range clauses {
		body := &block{}
		bodies = append(bodies, body)
		if clause.List == nil {
			otherwise = body
		}
		for _, item := range clause.List {
			no := &block{}
			match(item, body, no)
			b.begin(no)
		}
	}
	b.jump(otherwise)
	return bodies
}

// declareSwitched declares a clause's v, if the switch is on v := x.(type).
func (b *builder) declareSwitched(clause *ast.CaseClause, subject *Place) {
	if variable, _ := b.Info.Implicits[clause].(*types.Var); variable != nil {
		if len(clause.List) == 1 && !b.IsEmpty(clause.List[0]) {
			subject, _ = b.assert(subject, variable.Type(), true)
		}
		b.declare(variable, subject)
	}
}

func (b *builder) switchStatement(s *ast.SwitchStmt) {
	b.statement(s.Init)
	if s.Tag == nil || b.IsConstant(s.Tag) && b.Info.Types[s.Tag].Value.ExactString() == "true" {
		b.cases(s.Body.List, nil, b.condition)
		return
	}
	tag := b.operand(s.Tag)
	b.cases(s.Body.List, nil, func(item ast.Expr, yes, no *block) {
		b.compare(tag, token.EQL, item, yes, no)
	})
}

func (b *builder) typeSwitch(s *ast.TypeSwitchStmt) {
	b.statement(s.Init)
	subject := b.value(frontend.SubjectOf(s))
	b.cases(s.Body.List, subject, func(item ast.Expr, yes, no *block) {
		if b.IsEmpty(item) {
			b.branch(subject, TestEmpty{}, yes, TestFilled{}, no)
			return
		}
		filled := &block{}
		b.branch(subject, TestFilled{}, filled, TestEmpty{}, no)
		b.begin(filled)
		_, ok := b.assert(subject, b.TypeOf(item), true)
		b.branch(ok, TestFilled{}, yes, TestEmpty{}, no)
	})
}

func (b *builder) selectStatement(s *ast.SelectStmt) {
	bodies := mapped(s.Body.List, func(ast.Stmt) *block { return &block{} })
	b.jump(bodies...)
	for i, clause := range s.Body.List {
		b.begin(bodies[i])
		b.statement(clause.(*ast.CommClause).Comm)
		b.statements(clause.(*ast.CommClause).Body)
		b.jump(b.nearest.breakTo)
	}
}

func (b *builder) returnStatement(s *ast.ReturnStmt) {
	if len(s.Results) > 0 {
		values := b.valueList(b.WithoutPlaceholders(s.Results), frontend.TypesIn(b.signature.Results()))
		if len(s.Results) > 1 {
			values = mapped(values, b.snapshot)
		}
		for i, result := range b.results {
			b.assign(result, b.replacing(result, b.signature.Results().At(i).Type(), values[i]))
		}
	}
	b.jump(b.leave)
}

// prepareForLater returns false for a builtin, which it translates on the spot.
func (b *builder) prepareForLater(e *ast.CallExpr) (call invocation, isCall bool) {
	if b.Info.Types[e.Fun].IsBuiltin() {
		b.evaluate(e.Args...)
		return call, false
	}
	call = b.prepare(e)
	call.arguments = mapped(call.arguments, b.snapshot)
	for i, each := range call.decoded {
		call.decoded[i].Value = b.snapshot(each.Value)
	}
	return call, true
}

// One path follows the goroutine. The other goes on without knowing how far that has got.
func (b *builder) goStatement(s *ast.GoStmt) {
	call, isCall := b.prepareForLater(s.Call)
	if !isCall {
		return
	}
	goroutine, rest := &block{}, &block{}
	b.jump(goroutine, rest)
	b.begin(goroutine)
	b.invoke(call)
	b.jump()
	b.begin(rest)
	b.emit(InstructionStart{Value: Call{Callee: call.callee, Arguments: call.arguments, Decoded: call.decoded}})
}

func (b *builder) ifStatement(s *ast.IfStmt) {
	yes, no, done := &block{}, &block{}, &block{}
	b.statement(s.Init)
	b.condition(s.Cond, yes, no)
	b.begin(yes)
	b.statement(s.Body)
	b.jump(done)
	b.begin(no)
	b.statement(s.Else)
	b.enter(done)
}

func (b *builder) statements(list []ast.Stmt) {
	var labels []*label
	for _, s := range list {
		if labeled, isLabeled := s.(*ast.LabeledStmt); isLabeled {
			labels = append(labels, b.label(labeled.Label))
		}
		b.statement(s)
		for _, each := range labels {
			if each.afterGoto != nil {
				b.enter(each.afterGoto)
				each.afterGoto = nil
			}
		}
	}
}

// Assignments

// destination evaluates the left side of an assignment. For a map's item, it returns the map.
func (b *builder) destination(target ast.Expr) *Place {
	if item, is := b.MapItem(target); is {
		place := b.value(item.X)
		b.release(b.value(item.Index))
		return place
	}
	if item, is := ast.Unparen(target).(*ast.IndexExpr); is && frontend.IsErrorList(b.TypeOf(item.X)) {
		b.changeItems(b.indexed(item, item.X, item.Index))
		return nil
	}
	return b.value(target)
}

// store assigns to the target, whose destination has been evaluated already.
func (b *builder) store(target ast.Expr, destination, value *Place) {
	item, isMapItem := b.MapItem(target)
	name, isName := ast.Unparen(target).(*ast.Ident)
	global := b.Variable(target)
	switch {
	case isMapItem:
		b.need(destination, HazardMapWrite, item)
		b.handOver(b.at(target), value)
	case isName && name.Name == "_":
	case isName && b.Info.Defs[name] != nil && b.Local(name) != nil:
		b.declare(b.Local(name), value)
	case destination == nil && global != nil && b.survey.IsReplaced(global):
		// There's no telling which of its values a global has when it's used.
		b.overwrite(target, nil, value)
		b.release(value)
	case isName:
		b.write(target, destination, b.replacing(destination, b.TypeOf(name), value))
	default:
		b.write(target, destination, value)
	}
}

func (b *builder) write(target ast.Expr, destination, value *Place) {
	b.overwrite(target, destination, value)
	b.assignAt(b.at(target), destination, value)
}

// overwrite marks a write that another pointer may see.
func (b *builder) overwrite(target ast.Expr, destination, value *Place) {
	if destination != nil && !isOnHeap(destination) {
		return
	}
	if fields := b.survey.WrittenBy(target); len(fields) > 0 {
		b.emit(InstructionOverwrite{Place: destination, Fields: mapped(fields, b.fieldID), Value: value})
	}
}

func (b *builder) assignment(s *ast.AssignStmt) {
	if s.Tok == token.ASSIGN || s.Tok == token.DEFINE {
		b.assignAll(s.Lhs, s.Rhs)
	} else {
		b.update(s)
	}
}

// update translates x += y and the like.
func (b *builder) update(s *ast.AssignStmt) {
	if b.hasCallFirst(s.Lhs, s.Rhs) {
		b.evaluate(s.Rhs...)
		b.store(s.Lhs[0], b.destination(s.Lhs[0]), nil)
		return
	}
	// go/token lists the operators such as += in the same order as the plain ones.
	e := &ast.BinaryExpr{X: s.Lhs[0], Op: s.Tok - token.ADD_ASSIGN + token.ADD, Y: s.Rhs[0]}
	destination := b.destination(e.X)
	left := destination
	if _, is := b.MapItem(e.X); is {
		left = nil
	}
	b.store(e.X, destination, b.arithmetic(e, left))
}

func (b *builder) assignAll(targets, sources []ast.Expr) {
	var destinations, values []*Place
	if b.hasCallFirst(targets, sources) {
		values, destinations = b.valueList(sources, mapped(targets, b.TypeOf)), mapped(targets, b.destination)
	} else {
		destinations, values = mapped(targets, b.destination), b.valueList(sources, mapped(targets, b.TypeOf))
	}
	if len(sources) > 1 {
		values = mapped(values, b.snapshot)
	}
	for i := 1; i < len(targets); i++ {
		destinations[i] = b.settled(targets[i], destinations[i])
	}
	for i, target := range targets {
		b.store(target, destinations[i], values[i])
	}
}

// settled copies the map or the pointer that a destination depends on, in case that's assigned first.
func (b *builder) settled(target ast.Expr, destination *Place) *Place {
	if _, is := b.MapItem(target); is || destination == nil {
		return b.snapshot(destination)
	}
	for at, step := range slices.Backward(destination.Steps) {
		if step == Step(StepDeref{}) {
			pointer := b.snapshot(&Place{Variable: destination.Variable, Steps: destination.Steps[:at]})
			return &Place{Variable: pointer.Variable, Steps: destination.Steps[at:]}
		}
	}
	return destination
}

func (b *builder) declaration(d *ast.GenDecl) {
	if d.Tok != token.VAR {
		return
	}
	for _, spec := range d.Specs {
		spec := spec.(*ast.ValueSpec)
		names := mapped(spec.Names, func(name *ast.Ident) ast.Expr { return name })
		if len(spec.Values) > 0 {
			b.assignAll(names, spec.Values)
			continue
		}
		for _, name := range names {
			b.store(name, nil, b.zero(b.TypeOf(name), name))
		}
	}
}
