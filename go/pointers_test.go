package typhoon

import (
	"go/ast"
	"go/importer"
	"go/parser"
	"go/token"
	"go/types"
	"os/exec"
	"strings"
	"testing"
)

// An absent optional's value is whatever was in that memory before. If Go copies one that has a pointer,
// its collector may follow that pointer and kill the process. Whether it does depends on timing and on
// the build, so this looks for such a copy in the package's source.
func TestAnOptionalWithAPointerIsNeverCopied(t *testing.T) {
	fset, files, info := typedSource()
	inPlace := map[ast.Expr]bool{}
	checked := 0
	for _, file := range files {
		ast.Inspect(file, func(node ast.Node) bool {
			switch parent := node.(type) {
			case *ast.SelectorExpr:
				inPlace[parent.X] = true
			case *ast.UnaryExpr:
				inPlace[parent.X] = parent.Op == token.AND
			}

			expr, _ := node.(ast.Expr)
			name, _ := node.(*ast.Ident)
			variable, _ := info.Defs[name].(*types.Var)
			isDeclared := variable != nil && !variable.IsField()
			if (isDeclared || info.Types[expr].IsValue()) && mayHaveStrayPointer(info.TypeOf(expr), false) {
				checked++
				if !inPlace[expr] {
					t.Errorf("%v: %s is a copy of a %v", fset.Position(expr.Pos()), types.ExprString(expr), info.TypeOf(expr))
				}
			}
			return true
		})
	}
	if checked == 0 {
		t.Error("no optional was found, so the header must have renamed its is_some")
	}
}

// typedSource returns this package's files as the compiler gets them, after cgo.
func typedSource() (*token.FileSet, []*ast.File, *types.Info) {
	paths := must(exec.Command("go", "list", "-compiled", "-f", `{{join .CompiledGoFiles "\n"}}`).Output())
	fset := token.NewFileSet()
	files := convert(strings.Split(strings.TrimSpace(string(paths)), "\n"), func(path string) *ast.File {
		return must(parser.ParseFile(fset, path, nil, 0))
	})
	info := &types.Info{Types: map[ast.Expr]types.TypeAndValue{}, Defs: map[*ast.Ident]types.Object{}}
	config := types.Config{Importer: importer.Default()}
	must(config.Check("typhoon", fset, files, info))
	return fset, files, info
}

func mayHaveStrayPointer(t types.Type, isOptional bool) bool {
	switch t := t.Underlying().(type) {
	case *types.Pointer:
		return isOptional
	case *types.Struct:
		for field := range t.Fields() {
			if mayHaveStrayPointer(field.Type(), isOptional || t.Field(0).Name() == "is_some") {
				return true
			}
		}
	}
	return false
}
