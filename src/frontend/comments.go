package frontend

import (
	"go/scanner"
	"go/token"
	"strings"
)

type Comment struct {
	Text        string
	Line        int
	Column      int
	IsAfterCode bool
}

// Comments returns the file's comments in order. Check reports any syntax error among them.
func Comments(file File) (comments []Comment) {
	positions := token.NewFileSet().AddFile(file.Name, -1, len(file.Contents))
	var tokens scanner.Scanner
	tokens.Init(positions, file.Contents, nil, scanner.ScanComments)
	lastLineOfCode := 0
	for {
		start, kind, text := tokens.Scan()
		// As in the reports, a //line directive doesn't move a position.
		at := positions.PositionFor(start, false)
		switch {
		case kind == token.EOF:
			return comments
		case kind == token.COMMENT:
			comments = append(comments, Comment{text, at.Line, at.Column, at.Line == lastLineOfCode})
		case text != "\n": // That's a semicolon which the scanner has added.
			lastLineOfCode = at.Line + strings.Count(text, "\n")
		}
	}
}
