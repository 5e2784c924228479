package frontend

import (
	"go/types"
	"slices"
)

// IsAnswer recognizes what checks usually give back: an error, a flag, or a list of errors or of texts.
func IsAnswer(t types.Type) bool {
	_, isParameter := types.Unalias(t).(*types.TypeParam)
	isList := Is[*types.Slice](t) && (isAnyError(ItemType(t)) || isBasic(ItemType(t), types.IsString))
	return isParameter || isList || isAnyError(t) || isBasic(t, types.IsBoolean)
}

// AnswerFields returns the fields in which a struct may keep such an answer.
func (c *Code) AnswerFields(t types.Type) []*types.Var {
	return slices.DeleteFunc(fieldsIn(t), func(field *types.Var) bool { return !c.IsChecked[field.Pkg()] || !IsAnswer(field.Type()) })
}

func isAnyError(t types.Type) bool {
	return IsValid(t.Underlying()) && types.Implements(t, errorType.Underlying().(*types.Interface))
}
