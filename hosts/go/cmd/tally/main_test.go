package main

import (
	"errors"
	"fmt"
	"io"
	"strings"
	"testing"
	"testing/iotest"
)

// README.md begins with this night.
func TestADoubleFeedAndItsRescan(t *testing.T) {
	const input = `north 1 card P1 1
north 2 back city 280
north 2 front city 280
north 3 card P2 2
north 4 front city 402
north 4 back city 402
north end
north 5 card P2 2
north 6 front city 280
north 6 back city 280
north 7 front rural 356
north 7 back rural 356
north end
`
	expectRun(t, input, nil, settled(`north released P1: 1 counted, 1 flipped
north HELD P2: 1 fed, and the card says 2
  inspect positions 1 to 2: suspected double feed: too long for its style
north 5 card P2 2: this rescan replaces the batch's earlier attempt
north released P2: 2 counted, 0 flipped
counted city: 2
counted rural: 1
`))
}

func TestTheSampleNight(t *testing.T) {
	expectRun(t, night, nil, unsettled(`north released P1: 2 counted, 1 flipped
south HELD P3: 1 fed, and the card says 2
  inspect position 1: only one side was read
  inspect positions 1 to 2: the scanner jammed here
north HELD P2: 2 fed, and the card says 3
  inspect positions 2 to 3: suspected double feed: too long for its style
south 3 card P2 3: this rescan replaces the batch's earlier attempt
south released P2: 3 counted, 0 flipped
north 7 card P1 2: this batch was already released, so its sheets won't be counted again
north 8 front city 280: no batch is open on this scanner, so this reading won't be counted
counted city: 4
counted rural: 1
still held: P3
readings in no batch: 1
`))
}

func TestOneCleanBatch(t *testing.T) {
	expectRun(t, "n 0 card A 1\nn 1 front city 280\nn 1 back city 280\nn end\n", nil,
		settled("n released A: 1 counted, 0 flipped\ncounted city: 1\n"))
}

func TestInputThatStopsEarlyCountsNothing(t *testing.T) {
	expectRun(t, "n 0 card A 1\nn 1 front city 280\nn 1 back city 280\n", nil, unsettled("still open: A\n"))
}

func TestACounterThatStartsAgain(t *testing.T) {
	expectRun(t, "n 7 card A 1\nn 1 front city 280\nn 1 back city 280\nn end\n", nil,
		unsettled(`n HELD A: at least 0 fed, and the card says 1
  inspect position 1: a feed number is repeated, or isn't after the separator card's
still held: A
`))
}

func TestACounterThatWraps(t *testing.T) {
	input := "north 4294967294 card P1 2\nnorth 4294967295 front city 280\nnorth 4294967295 back city 280\n" +
		"north 0 front city 280\nnorth 0 back city 280\nnorth end\n"
	expectRun(t, input, nil, unsettled(`north HELD P1: at least 1 fed, and the card says 2
  inspect positions 1 to 2: a feed number is repeated, or isn't after the separator card's
still held: P1
`))
}

func TestThreeSidesOfTwoStylesAreNotASuspectedDoubleFeed(t *testing.T) {
	input := "north 0 card P1 3\nnorth 1 front city 280\nnorth 1 back city 280\nnorth 1 front rural 356\n" +
		"north 2 front city 200\nnorth 2 back city 200\nnorth end\n"
	expectRun(t, input, nil, unsettled(`north HELD P1: 2 fed, and the card says 3
  inspect position 1: more than two sides were read
  inspect position 2: too short for its style, so it may be torn or folded
  inspect positions 1 to 3: fewer sheets than the separator card says
still held: P1
`))
}

func TestCountedInAnEarlierRun(t *testing.T) {
	expectRun(t, "n 0 card A 1\nn end\n", []string{"A"},
		settled("n 0 card A 1: this batch was already released, so its sheets won't be counted again\n"))
}

func TestACardThatCountsNothing(t *testing.T) {
	expectRun(t, "north 0 card P1 0\nnorth 1 front city 280\n", nil,
		unsettled(`north 0 card P1 0: this card's name or count is unreadable, so its sheets won't be counted
north 1 front city 280: no batch is open on this scanner, so this reading won't be counted
readings in no batch: 1
`))
}

func TestABadLineStopsTheRun(t *testing.T) {
	for input, want := range map[string]string{
		"n":                     `line 1: "" isn't a record`,
		"\nn 1 top city 280":    `line 2: "1 top city 280" isn't a record`,
		"n -1 front city 280":   `line 1: "-1" isn't a number from 0 to 4294967295`,
		"n 1 card A 4294967296": `line 1: "4294967296" isn't a number from 0 to 4294967295`,
	} {
		expectRun(t, input, nil, stopped(want, ""))
	}
}

func TestABadLineLosesNoCount(t *testing.T) {
	expectRun(t, "n 0 card A 1\nn 1 front city 280\nn 1 back city 280\nn 2 card B 1\nn 3 fro", nil,
		stopped(`line 5: "3 fro" isn't a record`, "n released A: 1 counted, 0 flipped\ncounted city: 1\nstill open: B\n"))
}

func TestARunThatStopsReportsAllThatCameBefore(t *testing.T) {
	var before string
	for line := range strings.Lines(night) {
		before += line
		want := resultOf(strings.NewReader(before), nil)
		if want.err != "" {
			t.Fatal(want.err)
		}
		for cause, rest := range map[string]io.Reader{
			"a bad record":  strings.NewReader("north 9 fro\nnorth end\n"),
			"a bad scanner": strings.NewReader("\xff end\n"),
			"a huge line":   strings.NewReader(strings.Repeat("x", 1<<20)),
			"a failed read": iotest.ErrReader(io.ErrUnexpectedEOF),
		} {
			got := resultOf(io.MultiReader(strings.NewReader(before), rest), nil)
			if got.isSettled || got.err == "" || got.report != want.report {
				t.Fatalf("%s after %q gave:\n%+v", cause, line, got)
			}
		}
	}
}

func TestLosingAnyOfTheOutputFailsTheRun(t *testing.T) {
	const listedNight = "desk list P3 0 0 city\ndesk withdraw P10\ndesk withdraw P9\n" + oneSetAside
	for input, args := range map[string][]string{night: nil, listedNight: withManifest(t, countyManifest, "X")} {
		for room := 0; ; room++ {
			out := disk{room: room}
			_, err := run(strings.NewReader(input), &out, args)
			if errors.Is(err, errFull) != out.wasFull {
				t.Fatalf("with %q, room for %d bytes gave %v", args, room, err)
			}
			if !out.wasFull {
				break
			}
		}
	}
}

func TestAFailedWriteNamesTheLineOfAListingOrAWithdrawal(t *testing.T) {
	for input, want := range map[string]string{
		"desk list P2 1 0 city": "line 1: the disk is full",
		"desk withdraw P1":      "line 1: the disk is full",
		"desk withdraw P9":      "line 1: the disk is full",
		stackOfP1:               "the disk is full",
	} {
		if _, err := run(strings.NewReader(input), &disk{}, withManifest(t, mislisted)); fmt.Sprint(err) != want {
			t.Errorf("%q gave %v", input, err)
		}
	}
}

func TestReadingsWithNoCardFailTheRun(t *testing.T) {
	expectRun(t, "north 1 front city 280\nnorth 1 back city 280\nnorth end\n", nil,
		unsettled(`north 1 front city 280: no batch is open on this scanner, so this reading won't be counted
north 1 back city 280: no batch is open on this scanner, so this reading won't be counted
readings in no batch: 2
`))
}

// These steps have each way for a scanner to be left with no batch: no card yet, an unreadable or
// released one, the end of a stack, a jam, and a rescan on another scanner.
func TestEveryShortNightEndsByOwningUpToItsStrayReadings(t *testing.T) {
	steps := []string{
		"n 0 card A 1\n", "s 0 card A 1\n", "n 0 card A 0\n", "n 0 card \ufffd 1\n", "n 0 card counted 1\n",
		"n 1 front city 280\n", "n 1 front city 280\nn 1 back city 280\n", "n end\n", "n jam\n",
	}
	var play func(input string, stepsLeft int)
	play = func(input string, stepsLeft int) {
		got := resultOf(strings.NewReader(input), []string{"counted"})
		report := got.report

		strays := strings.Count(report, "this reading won't be counted")
		isOwnedUp := !strings.Contains(report, "readings in no batch")
		if strays > 0 {
			isOwnedUp = strings.HasSuffix(report, fmt.Sprintf("\nreadings in no batch: %d\n", strays))
		}
		if got.err != "" || !isOwnedUp || got.isSettled != (strays == 0 && !strings.Contains(report, "still ")) {
			t.Fatalf("%q gave:\n%+v", input, got)
		}

		if stepsLeft > 0 {
			for _, step := range steps {
				play(input+step, stepsLeft-1)
			}
		}
	}
	play("", 4)
}
