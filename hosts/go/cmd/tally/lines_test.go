package main

import (
	"fmt"
	"strings"
	"testing"
)

var lineEnds = []string{"\n", "\r", "\r\n"}

func TestAHashInsideAWordStartsNoComment(t *testing.T) {
	args := withManifest(t, "P1 1 0 city # first\nP1#2 50 0 city\n")
	expectRun(t, "desk withdraw P1#2 #sent away\n"+stackOfP1, args, true, `desk withdrew P1#2: 50 listed, 0 set aside
north released P1: 1 counted, 0 flipped
counted city: 1
sheets: 1 listed, 1 released, 0 set aside, 0 outstanding
`)
}

func TestAByteOrderMarkAndEachKindOfLineEnd(t *testing.T) {
	const report = `north released P1: 1 counted, 0 flipped
counted city: 1
not fed: P2
sheets: 2 listed, 1 released, 0 set aside, 1 outstanding
`
	for _, end := range lineEnds {
		file := func(lines string) string { return "\ufeff" + strings.ReplaceAll(lines, "\n", end) }
		args := withManifest(t, file("# county\nP1 1 0 city # a\nP2 1 0 city\n"))
		expectRun(t, file(stackOfP1), args, false, report)

		var out strings.Builder
		_, err := run(strings.NewReader(file(stackOfP1+"north oops\n")), &out, args)
		if fmt.Sprint(err) != `line 5: "oops" isn't a record` || out.String() != report {
			t.Errorf("%q gave %v and:\n%s", end, err, out.String())
		}
	}
}
