package main

import (
	"fmt"
	"path/filepath"
	"regexp"
	"strconv"
	"strings"
	"testing"
)

func TestANightWithAManifest(t *testing.T) {
	expectRun(t, oneSetAside+"north 2 front city 280\nsouth 0 card P2 3\n", withManifest(t, countyManifest, "X"),
		unsettled(`desk listed P1 2 1 city, in place of P1 2 0 city
north released P1: 1 counted, 0 flipped
north 2 front city 280: no batch is open on this scanner, so this reading won't be counted
counted city: 1
still open: P2
not fed: P10
set aside from P1: 1
counted but not listed: X
sheets: 6 listed, 1 released, 1 set aside, 4 outstanding
readings in no batch: 1
`))
}

func TestANightThatReconciles(t *testing.T) {
	expectRun(t, oneSetAside, withManifest(t, "# The county's.\r\n\r\n  P1 2 0 city  # Two arrived."),
		settled(`desk listed P1 2 1 city, in place of P1 2 0 city
north released P1: 1 counted, 0 flipped
counted city: 1
set aside from P1: 1
sheets: 2 listed, 1 released, 1 set aside, 0 outstanding
`))
	expectRun(t, "", withManifest(t, ""), settled("sheets: 0 listed, 0 released, 0 set aside, 0 outstanding\n"))
}

func TestOutstandingSheetsOrAnUnlistedBatchAloneFailTheRun(t *testing.T) {
	expectRun(t, "", withManifest(t, "B 9 2 city\nA 4 1 city\n"), unsettled(`not fed: A
not fed: B
set aside from A: 1
set aside from B: 2
sheets: 13 listed, 0 released, 3 set aside, 10 outstanding
`))
	expectRun(t, "", withManifest(t, "A 4 0 city\n", "Y", "A", "X"), unsettled(`counted but not listed: X
counted but not listed: Y
sheets: 4 listed, 4 released, 0 set aside, 0 outstanding
`))
}

func TestAListingIsReportedWithTheEntryThatItReplaced(t *testing.T) {
	input := "desk list P1 1 0 city\ndesk list P2 2 1 city rural\n" + stackOfP1
	expectRun(t, input, withManifest(t, "P1 50 0 city\n"), unsettled(`desk listed P1 1 0 city, in place of P1 50 0 city
desk listed P2 2 1 city rural
north released P1: 1 counted, 0 flipped
counted city: 1
not fed: P2
set aside from P2: 1
sheets: 3 listed, 1 released, 1 set aside, 1 outstanding
`))
}

func TestAListingIsReportedAtOnceAndInItsOwnWords(t *testing.T) {
	expectAtOnce(t, "ann  list P1\u200b 007 01 city city  # Recounted.\n", withManifest(t, "P1\x00 050 2 rural city\n"),
		"ann listed P1\u200b 007 01 city city, in place of P1 50 2 rural city\n")
}

func TestARefusedEntryIsReportedAndTheRunGoesOn(t *testing.T) {
	input := "desk  list A 1 0  # No style.\ndesk list A 1 0 city\nn 0 card A 1\ndesk list A 2 0 city\n" +
		"n 1 front city 280\nn 1 back city 280\nn end\n"
	expectRun(t, input, withManifest(t, ""), settled(`desk list A 1 0: this entry names no style
desk listed A 1 0 city
desk list A 2 0 city: this batch is open, so it can't be listed now
n released A: 1 counted, 0 flipped
counted city: 1
sheets: 1 listed, 1 released, 0 set aside, 0 outstanding
`))
	expectRun(t, "desk list A 1 0 city\n", nil, settled("desk list A 1 0 city: there's no manifest\n"))
}

func TestABadListLineStopsTheRunAndLosesNoReconciliation(t *testing.T) {
	const report = "not fed: A\nsheets: 2 listed, 0 released, 0 set aside, 2 outstanding\n"
	for input, want := range map[string]string{
		"desk list":                     `line 1: "" isn't an entry`,
		"\ndesk list A 1":               `line 2: "A 1" isn't an entry`,
		"desk list A 1 city":            `line 1: "city" isn't a number from 0 to 4294967295`,
		"desk list A 4294967296 0 city": `line 1: "4294967296" isn't a number from 0 to 4294967295`,
	} {
		expectRun(t, input, withManifest(t, "A 2 0 city"), stopped(want, report))
	}
}

func TestANightReconcilesOnceAMistakeIsWithdrawn(t *testing.T) {
	expectRun(t, withdrawals, withManifest(t, mislisted), settled(`desk withdrew P1O: 3 listed, 1 set aside
desk withdraw P9: this batch isn't on the manifest
north released P1: 1 counted, 0 flipped
counted city: 1
sheets: 1 listed, 1 released, 0 set aside, 0 outstanding
`))
}

func TestAWithdrawalIsReportedAtOnceAndWithoutPadding(t *testing.T) {
	expectAtOnce(t, "ann withdraw \ufeffP1O\x00  # A typo.\n", withManifest(t, mislisted),
		"ann withdrew P1O: 3 listed, 1 set aside\n")
}

func TestARefusedWithdrawalIsReportedAndTheRunGoesOn(t *testing.T) {
	input := "n 0 card A 1\ndesk  withdraw A\nn 1 front city 280\nn 1 back city 280\nn end\ndesk withdraw A\n"
	expectRun(t, input, withManifest(t, "A 1 0 city"), settled(`desk withdraw A: this batch is open, so it can't be withdrawn
n released A: 1 counted, 0 flipped
desk withdraw A: this batch was already released, so it can't be withdrawn
counted city: 1
sheets: 1 listed, 1 released, 0 set aside, 0 outstanding
`))
	expectRun(t, "desk withdraw A\n", nil, settled("desk withdraw A: there's no manifest\n"))
}

func TestABadWithdrawLineStopsTheRunAndWithdrawsNothing(t *testing.T) {
	const report = `not fed: P1
not fed: P1O
set aside from P1O: 1
sheets: 4 listed, 0 released, 1 set aside, 3 outstanding
`
	for line, want := range map[string]string{
		"desk withdraw\n":        `line 1: "" isn't one batch's name`,
		"desk withdraw P1 P1O\n": `line 1: "P1 P1O" isn't one batch's name`,
	} {
		expectRun(t, line+withdrawals, withManifest(t, mislisted), stopped(want, report))
	}
}

// An auditor who has only the manifest's file and the report can work out the totals.
func TestEveryShortNightsReportAccountsForEachEntry(t *testing.T) {
	steps := []string{
		"desk list P1 50 0 city\n", "desk list P1\u200b 1 0 city\n", "desk list P2 7 2 city rural\n", "desk list P1 3 0\n",
		"desk withdraw P1\n", "desk withdraw P2\n", "north 0 card P1 1\n", "north jam\n", stackOfP1,
	}
	added := regexp.MustCompile(`desk listed \S+ (\d+)`)
	removed := regexp.MustCompile(`(?:in place of|desk withdrew) \S+ (\d+)`)
	sheetsIn := func(report string, pattern *regexp.Regexp) (total int) {
		for _, match := range pattern.FindAllStringSubmatch(report, -1) {
			sheets, _ := strconv.Atoi(match[1])
			total += sheets
		}
		return total
	}

	args := withManifest(t, "P1 50 0 city\n")
	for _, input := range sequences(steps, 4) {
		got := resultOf(strings.NewReader(strings.Join(input, "")), args)
		listed := 50 + sheetsIn(got.report, added) - sheetsIn(got.report, removed)
		if got.err != "" || !strings.Contains(got.report, fmt.Sprintf("sheets: %d listed", listed)) {
			t.Fatalf("%q gave:\n%+v", input, got)
		}
	}
}

func TestABadManifestStopsTheRunBeforeAnyRecord(t *testing.T) {
	for want, args := range map[string][]string{
		"--manifest needs a file":                            {"--manifest"},
		"no such file":                                       {"--manifest", filepath.Join(t.TempDir(), "missing")},
		"is a directory":                                     {"--manifest", t.TempDir()},
		`manifest: line 3: "P2 3" isn't an entry`:            withManifest(t, "P1 2 0 city\n\nP2 3\n"),
		`manifest: line 1: "-1" isn't a number`:              withManifest(t, "P1 2 -1 city\n"),
		`entry 1, "P1": this entry names no style`:           withManifest(t, "P1 2 0\n"),
		`entry 4, "P1": this batch is on the manifest twice`: withManifest(t, countyManifest+countyManifest),
		"token too long":                                     withManifest(t, countyManifest+strings.Repeat("x", 1<<20)),
	} {
		expectNoStart(t, args, want)
	}
}
