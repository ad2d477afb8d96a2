package main

import (
	"errors"
	"fmt"
	"io"
	"maps"
	"slices"
	"strings"

	"collator"
)

func showRelease(out io.Writer, batch *collator.Batch) {
	flipped := 0
	for _, sheet := range batch.Sheets {
		if sheet.IsFlipped {
			flipped++
		}
	}
	fmt.Fprintf(out, "%s released %s: %d counted, %d flipped\n",
		batch.Scanner, batch.Card.Batch, len(batch.Sheets), flipped)
}

func showHold(out io.Writer, hold *collator.Hold) {
	fed := fmt.Sprint(hold.Fed)
	if slices.ContainsFunc(hold.Findings, func(f collator.Finding) bool { return f.Fault == collator.OutOfSequence }) {
		fed = "at least " + fed
	}
	fmt.Fprintf(out, "%s HELD %s: %s fed, and the card says %d\n",
		hold.Scanner, hold.Card.Batch, fed, hold.Card.Count)
	for _, finding := range hold.Findings {
		if finding.First == finding.Last {
			fmt.Fprintf(out, "  inspect position %d: %s\n", finding.First, finding.Fault)
		} else {
			fmt.Fprintf(out, "  inspect positions %d to %d: %s\n", finding.First, finding.Last, finding.Fault)
		}
	}
}

// showRemark repeats a line, with its notice or the reason that it was refused.
func showRemark(out io.Writer, words []string, remark string) {
	fmt.Fprintf(out, "%s: %s\n", strings.Join(words, " "), remark)
}

// showListing shows the new entry in its line's own words, and any replaced one as it was kept.
func showListing(out io.Writer, who string, listed []string, replaced *collator.Entry) {
	fmt.Fprintf(out, "%s listed %s", who, strings.Join(listed, " "))
	if replaced != nil {
		fmt.Fprintf(out, ", in place of %s %d %d %s",
			replaced.Batch, replaced.Sheets, replaced.SetAside, strings.Join(replaced.Styles, " "))
	}
	fmt.Fprintln(out)
}

func showWithdrawal(out io.Writer, who string, entry collator.Entry) {
	fmt.Fprintf(out, "%s withdrew %s: %d listed, %d set aside\n", who, entry.Batch, entry.Sheets, entry.SetAside)
}

func showTally(out io.Writer, tally map[string]int) {
	for _, style := range slices.Sorted(maps.Keys(tally)) {
		fmt.Fprintf(out, "counted %s: %d\n", style, tally[style])
	}
}

func showUnsettled(out io.Writer, c *collator.Collator) (isSettled bool, err error) {
	holds, err := c.Holds()
	if err != nil {
		return false, err
	}
	open, err := c.OpenBatches()
	if err != nil {
		return false, err
	}
	for _, hold := range holds {
		fmt.Fprintln(out, "still held:", hold.Card.Batch)
	}
	for _, batch := range open {
		fmt.Fprintln(out, "still open:", batch)
	}
	return len(holds)+len(open) == 0, nil
}

// showReconciliation shows nothing if there's no manifest.
func showReconciliation(out io.Writer, c *collator.Collator) (isReconciled bool, err error) {
	report, err := c.Reconcile()
	if errors.Is(err, collator.NoManifest) {
		return true, nil
	}
	if err != nil {
		return false, err
	}
	for _, batch := range report.Batches {
		if batch.State == collator.NotFed {
			fmt.Fprintln(out, "not fed:", batch.Entry.Batch)
		}
	}
	for _, batch := range report.Batches {
		if batch.Entry.SetAside > 0 {
			fmt.Fprintf(out, "set aside from %s: %d\n", batch.Entry.Batch, batch.Entry.SetAside)
		}
	}
	for _, batch := range report.Unlisted {
		fmt.Fprintln(out, "counted but not listed:", batch)
	}
	totals := report.Totals
	fmt.Fprintf(out, "sheets: %d listed, %d released, %d set aside, %d outstanding\n",
		totals.Listed, totals.Released, totals.SetAside, totals.Outstanding)
	return totals.Outstanding == 0 && len(report.Unlisted) == 0, nil
}
