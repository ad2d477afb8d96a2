package main

import (
	_ "embed"
	"errors"
	"fmt"
	"io"
	"strings"
	"testing"
	"testing/iotest"
)

//go:embed night.txt
var night string

func expectRun(t *testing.T, input string, counted []string, wantSettled bool, want string) {
	t.Helper()
	var out strings.Builder
	isSettled, err := run(strings.NewReader(input), &out, counted)
	if err != nil || isSettled != wantSettled || out.String() != want {
		t.Errorf("got %v, %v and:\n%s", isSettled, err, out.String())
	}
}

func TestTheSampleNight(t *testing.T) {
	expectRun(t, night, nil, false, `north released P1: 2 counted, 1 flipped
south HELD P3: 1 fed, and the card says 2
  inspect position 1: only one side was read
  inspect positions 1 to 2: the scanner jammed here
north HELD P2: 2 fed, and the card says 3
  inspect positions 2 to 3: suspected double feed: too long for its style
south 3 card P2 3: this rescan replaces the batch's earlier attempt
south released P2: 3 counted, 0 flipped
north 7 card P1 2: this batch was already released, so its sheets won't be counted again
north 8 front city 280: no batch is open on this scanner, so this reading won't be counted
counted city: 4
counted rural: 1
still held: P3
readings in no batch: 1
`)
}

func TestOneCleanBatch(t *testing.T) {
	expectRun(t, "n 0 card A 1\nn 1 front city 280\nn 1 back city 280\nn end\n", nil, true,
		"n released A: 1 counted, 0 flipped\ncounted city: 1\n")
}

func TestInputThatStopsEarlyCountsNothing(t *testing.T) {
	expectRun(t, "n 0 card A 1\nn 1 front city 280\nn 1 back city 280\n", nil, false, "still open: A\n")
}

func TestACounterThatStartsAgain(t *testing.T) {
	expectRun(t, "n 7 card A 1\nn 1 front city 280\nn 1 back city 280\nn end\n", nil, false,
		`n HELD A: at least 0 fed, and the card says 1
  inspect position 1: a feed number is repeated, or isn't after the separator card's
still held: A
`)
}

func TestCountedInAnEarlierRun(t *testing.T) {
	expectRun(t, "n 0 card A 1\nn end\n", []string{"A"}, true,
		"n 0 card A 1: this batch was already released, so its sheets won't be counted again\n")
}

func TestACardThatCountsNothing(t *testing.T) {
	expectRun(t, "north 0 card P1 0\nnorth 1 front city 280\n", nil, false,
		`north 0 card P1 0: this card's name or count is unreadable, so its sheets won't be counted
north 1 front city 280: no batch is open on this scanner, so this reading won't be counted
readings in no batch: 1
`)
}

func TestABadLineStopsTheRun(t *testing.T) {
	for input, want := range map[string]string{
		"n":                     `line 1: "" isn't a record`,
		"\nn 1 top city 280":    `line 2: "1 top city 280" isn't a record`,
		"n -1 front city 280":   `line 1: "-1" isn't a number from 0 to 4294967295`,
		"n 1 card A 4294967296": `line 1: "4294967296" isn't a number from 0 to 4294967295`,
	} {
		if _, err := run(strings.NewReader(input), io.Discard, nil); fmt.Sprint(err) != want {
			t.Errorf("%q gave %v", input, err)
		}
	}
}

func TestABadLineLosesNoCount(t *testing.T) {
	var out strings.Builder
	_, err := run(strings.NewReader("n 0 card A 1\nn 1 front city 280\nn 1 back city 280\nn 2 card B 1\nn 3 fro"), &out, nil)
	if err == nil || out.String() != "n released A: 1 counted, 0 flipped\ncounted city: 1\nstill open: B\n" {
		t.Errorf("got %v and:\n%s", err, out.String())
	}
}

func TestARunThatStopsReportsAllThatCameBefore(t *testing.T) {
	var before string
	for line := range strings.Lines(night) {
		before += line
		var want strings.Builder
		if _, err := run(strings.NewReader(before), &want, nil); err != nil {
			t.Fatal(err)
		}
		for cause, rest := range map[string]io.Reader{
			"a bad record":  strings.NewReader("north 9 fro\nnorth end\n"),
			"a bad scanner": strings.NewReader("\xff end\n"),
			"a huge line":   strings.NewReader(strings.Repeat("x", 1<<20)),
			"a failed read": iotest.ErrReader(io.ErrUnexpectedEOF),
		} {
			var got strings.Builder
			isSettled, err := run(io.MultiReader(strings.NewReader(before), rest), &got, nil)
			if isSettled || err == nil || got.String() != want.String() {
				t.Fatalf("%s after %q gave %v, %v and:\n%s", cause, line, isSettled, err, got.String())
			}
		}
	}
}

var errFull = errors.New("the disk is full")

// A disk fails the one write that would take it past room, and then has room again.
type disk struct {
	room    int
	wasFull bool
}

func (d *disk) Write(bytes []byte) (int, error) {
	if len(bytes) > d.room && !d.wasFull {
		d.wasFull = true
		return d.room, errFull
	}
	d.room -= len(bytes)
	return len(bytes), nil
}

func TestLosingAnyOfTheOutputFailsTheRun(t *testing.T) {
	for room := 0; ; room++ {
		out := disk{room: room}
		_, err := run(strings.NewReader(night), &out, nil)
		if errors.Is(err, errFull) != out.wasFull {
			t.Fatalf("room for %d bytes gave %v", room, err)
		}
		if !out.wasFull {
			return
		}
	}
}

func TestReadingsWithNoCardFailTheRun(t *testing.T) {
	expectRun(t, "north 1 front city 280\nnorth 1 back city 280\nnorth end\n", nil, false,
		`north 1 front city 280: no batch is open on this scanner, so this reading won't be counted
north 1 back city 280: no batch is open on this scanner, so this reading won't be counted
readings in no batch: 2
`)
}

// These steps have each way for a scanner to be left with no batch: no card yet, an unreadable or
// released one, the end of a stack, a jam, and a rescan on another scanner.
func TestEveryShortNightEndsByOwningUpToItsStrayReadings(t *testing.T) {
	steps := []string{
		"n 0 card A 1\n", "s 0 card A 1\n", "n 0 card A 0\n", "n 0 card \ufffd 1\n", "n 0 card counted 1\n",
		"n 1 front city 280\n", "n 1 front city 280\nn 1 back city 280\n", "n end\n", "n jam\n",
	}
	var play func(input string, stepsLeft int)
	play = func(input string, stepsLeft int) {
		var out strings.Builder
		isSettled, err := run(strings.NewReader(input), &out, []string{"counted"})
		report := out.String()

		strays := strings.Count(report, "this reading won't be counted")
		isOwnedUp := !strings.Contains(report, "readings in no batch")
		if strays > 0 {
			isOwnedUp = strings.HasSuffix(report, fmt.Sprintf("\nreadings in no batch: %d\n", strays))
		}
		if err != nil || !isOwnedUp || isSettled != (strays == 0 && !strings.Contains(report, "still ")) {
			t.Fatalf("%q gave %v, %v and:\n%s", input, isSettled, err, report)
		}

		if stepsLeft > 0 {
			for _, step := range steps {
				play(input+step, stepsLeft-1)
			}
		}
	}
	play("", 4)
}
