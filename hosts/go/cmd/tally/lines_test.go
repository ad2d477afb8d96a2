package main

import (
	"fmt"
	"io"
	"math/rand/v2"
	"strings"
	"testing"
	"testing/iotest"
)

var lineEnds = []string{"\n", "\r", "\r\n"}

func TestAHashInsideAWordStartsNoComment(t *testing.T) {
	args := withManifest(t, "P1 1 0 city # first\nP1#2 50 0 city\n")
	expectRun(t, "desk withdraw P1#2 #sent away\n"+stackOfP1, args, settled(`desk withdrew P1#2: 50 listed, 0 set aside
north released P1: 1 counted, 0 flipped
counted city: 1
sheets: 1 listed, 1 released, 0 set aside, 0 outstanding
`))
}

func TestNamesMayBeTheCallersOwnKeywords(t *testing.T) {
	input := "list list end 1 0 city\nwithdraw withdraw jam\n" +
		"end 0 card end 1\nend 1 front city 280\nend 1 back city 280\nend end\n"
	expectRun(t, input, withManifest(t, "jam 2 1 city\n"), settled(`list listed end 1 0 city
withdraw withdrew jam: 2 listed, 1 set aside
end released end: 1 counted, 0 flipped
counted city: 1
sheets: 1 listed, 1 released, 0 set aside, 0 outstanding
`))
}

func TestEveryKindOfLineCountsTowardABadLinesNumber(t *testing.T) {
	input := stackOfP1 + "desk list P1 1 0 town\n\n\xff end\ndesk list P2 1 0 city\n"
	const err = `line 7: collator: invalid argument: scanner "\xff" isn't UTF-8`
	expectRun(t, input, withManifest(t, "P1 1 0 city\n"), stopped(err, `north released P1: 1 counted, 0 flipped
desk list P1 1 0 town: this entry names a style that isn't in this election
counted city: 1
sheets: 1 listed, 1 released, 0 set aside, 0 outstanding
`))
}

func TestAByteOrderMarkAndEachKindOfLineEnd(t *testing.T) {
	const report = `north released P1: 1 counted, 0 flipped
counted city: 1
not fed: P2
sheets: 2 listed, 1 released, 0 set aside, 1 outstanding
`
	for _, end := range lineEnds {
		file := func(lines string) string { return "\ufeff" + strings.ReplaceAll(lines, "\n", end) }
		args := withManifest(t, file("# county\nP1 1 0 city # a\nP2 1 0 city\n"))
		expectRun(t, file(stackOfP1), args, unsettled(report))
		expectRun(t, file(stackOfP1+"north oops\n"), args, stopped(`line 5: "oops" isn't a record`, report))
	}
}

// A scanner's pipe may have nothing more to read for minutes.
func TestALineIsObeyedAsSoonAsItEnds(t *testing.T) {
	for _, end := range lineEnds {
		expectAtOnce(t, "ann withdraw P1"+end+"ann withdraw P1O"+end, withManifest(t, mislisted),
			"ann withdrew P1: 1 listed, 0 set aside\nann withdrew P1O: 3 listed, 1 set aside\n")
	}
}

// writeAnyhow writes these lines with random spaces, comments, blank lines and line ends. It also
// returns the number of the last line that has words.
func writeAnyhow(random *rand.Rand, lines []string) (file string, lastNumber int) {
	oneOf := func(choices ...string) string { return choices[random.IntN(len(choices))] }
	file = oneOf("", "\ufeff")
	for _, line := range lines {
		for range random.IntN(3) {
			file += oneOf("", "\t", "#", "#X 1 0 city", " # a # b")
			if strings.HasSuffix(file, "\r") {
				file += oneOf("\r", "\r\n") // A line feed would only finish the last line's end.
			} else {
				file += oneOf(lineEnds...)
			}
			lastNumber++
		}
		file += oneOf("", " ") + strings.ReplaceAll(line, " ", oneOf(" ", "\t", " \u00a0"))
		file += oneOf("", " ", " #", "\t#rural", " # a#b") + oneOf(lineEnds...)
		lastNumber++
	}
	return oneOf(file, strings.TrimRight(file, "\r\n")), lastNumber
}

func TestEveryWordIsReadHoweverItsFileIsWritten(t *testing.T) {
	entries := []string{"A 1 0 city", "A# 2 0 city", "A#2 3 0 city rural", "A\ufeff#3 4 0 rural"}
	records := []string{"d#1 list A## 5 0 city", "\ufeff#2 withdraw A#2", "n 0 card A#2 3", "n oops#"}
	const report = "d#1 listed A## 5 0 city\n\ufeff#2 withdrew A#2: 3 listed, 0 set aside\n" +
		"n 0 card A#2 3: this batch isn't on the manifest, so its sheets won't be counted\n" +
		"not fed: A\nnot fed: A#\nnot fed: A##\nnot fed: A\ufeff#3\n" +
		"sheets: 12 listed, 0 released, 0 set aside, 12 outstanding\n"

	random := rand.New(rand.NewPCG(1, 2))
	for range 1000 {
		manifest, _ := writeAnyhow(random, entries)
		input, badLine := writeAnyhow(random, records)
		args := withManifest(t, manifest)
		want := stopped(fmt.Sprintf(`line %d: "oops#" isn't a record`, badLine), report)
		for _, in := range []io.Reader{strings.NewReader(input), iotest.OneByteReader(strings.NewReader(input))} {
			if got := resultOf(in, args); got != want {
				t.Fatalf("%q and %q gave:\n%+v", manifest, input, got)
			}
		}
	}
}
