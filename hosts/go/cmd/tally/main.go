// Tally is a small caller of the collator. It reads scanners' records from standard input, tells
// staff what to inspect, and counts the released sheets by style. night.txt shows the format.
//
// Usage:
//
//	tally [--manifest FILE] [COUNTED...] [-- COUNTED...]
//
// COUNTED names a batch that was counted in an earlier run. It has to be one word, and may start with
// "-" only after --. Tally exits with 1 if a batch is left held or open, or a reading came with no batch
// open. It exits with 2 instead if it couldn't go on, after it has reported what it counted.
//
// If its first two arguments are --manifest FILE, it checks each batch against that file's lines,
// which are BATCH SHEETS ASIDE STYLE..., and the input line WHO list BATCH SHEETS ASIDE STYLE...
// lists another. It then also exits with 1 if a sheet is outstanding, or a counted batch isn't listed.
// The input line WHO withdraw BATCH takes a batch off the manifest.
package main

import (
	"bufio"
	"cmp"
	"errors"
	"fmt"
	"io"
	"maps"
	"os"
	"slices"
	"strings"

	"collator"
)

// Lengths are in millimeters.
var election = []collator.Style{
	{Name: "city", MinLength: 275, MaxLength: 285},
	{Name: "rural", MinLength: 351, MaxLength: 361},
}

func main() {
	isSettled, err := run(os.Stdin, os.Stdout, os.Args[1:])
	if err != nil {
		fmt.Fprintln(os.Stderr, "tally:", err)
		os.Exit(2)
	}
	if !isSettled {
		os.Exit(1)
	}
}

func run(in io.Reader, report io.Writer, args []string) (isSettled bool, err error) {
	c, err := newCollator(args)
	if err != nil {
		return false, err
	}
	defer c.Close()

	// This remembers a write that failed, so only each Flush has to be checked.
	out := bufio.NewWriter(report)
	tally := map[string]int{}
	strays, stopErr := pushAll(c, in, out, tally)

	// What was released won't be released again, so it's reported even if the run stopped early.
	for _, style := range slices.Sorted(maps.Keys(tally)) {
		fmt.Fprintf(out, "counted %s: %d\n", style, tally[style])
	}
	isSettled, err = showUnsettled(out, c)
	isReconciled, reconcileErr := showReconciliation(out, c)
	if strays > 0 {
		fmt.Fprintln(out, "readings in no batch:", strays)
	}
	err = cmp.Or(stopErr, err, reconcileErr, out.Flush())
	return isSettled && isReconciled && strays == 0 && err == nil, err
}

func newCollator(args []string) (*collator.Collator, error) {
	manifestPath, counted, err := parseArgs(args)
	if err != nil {
		return nil, err
	}
	if manifestPath == nil {
		return collator.New(election, counted)
	}
	manifest, err := readManifest(*manifestPath)
	if err != nil {
		return nil, fmt.Errorf("manifest: %w", err)
	}
	return collator.NewWithManifest(election, counted, manifest)
}

// pushAll pushes each record, and reports its outcome at once. It returns how many readings came
// with no batch open, even if it stops early.
func pushAll(c *collator.Collator, in io.Reader, out *bufio.Writer, tally map[string]int) (strays int, err error) {
	lines := linesOf(in)
	for lines.next() {
		words := lines.words
		if len(words) > 1 && words[1] == "list" {
			if err := list(c, out, words); err != nil {
				return strays, lines.numbered(err)
			}
			continue
		}
		if len(words) > 1 && words[1] == "withdraw" {
			if err := withdraw(c, out, words); err != nil {
				return strays, lines.numbered(err)
			}
			continue
		}
		record, err := parseRecord(words[1:])
		if err != nil {
			return strays, lines.numbered(err)
		}
		outcome, err := c.Push(words[0], record)
		if err != nil {
			return strays, lines.numbered(err)
		}

		if batch := outcome.Released; batch != nil {
			// A real tally saves the votes and the batch's name together, for the next run's counted.
			count(out, tally, batch)
		}
		if hold := outcome.Held; hold != nil {
			showHold(out, hold)
		}
		if notice := outcome.Notice; notice != nil {
			fmt.Fprintf(out, "%s: %s\n", strings.Join(words, " "), notice)
			if *notice == collator.StrayPage {
				strays++
			}
		}
		if err := out.Flush(); err != nil {
			return strays, err
		}
	}
	return strays, lines.err()
}

// list lists the entry on an input line, and reports at once what it replaced or why it was refused.
func list(c *collator.Collator, out *bufio.Writer, words []string) error {
	entry, err := parseEntry(words[2:])
	if err != nil {
		return err
	}
	replaced, err := c.List(entry)
	if err != nil {
		return showRefusal(out, words, err)
	}
	fmt.Fprintf(out, "%s listed %s", words[0], strings.Join(words[2:], " "))
	if replaced != nil {
		fmt.Fprintf(out, ", in place of %s %d %d %s",
			replaced.Batch, replaced.Sheets, replaced.SetAside, strings.Join(replaced.Styles, " "))
	}
	fmt.Fprintln(out)
	return out.Flush()
}

// withdraw withdraws the batch on an input line, and reports at once its entry or why it was refused.
func withdraw(c *collator.Collator, out *bufio.Writer, words []string) error {
	if len(words) != 3 {
		return fmt.Errorf("%q isn't one batch's name", strings.Join(words[2:], " "))
	}
	entry, err := c.Withdraw(words[2])
	if err != nil {
		return showRefusal(out, words, err)
	}
	fmt.Fprintf(out, "%s withdrew %s: %d listed, %d set aside\n", words[0], entry.Batch, entry.Sheets, entry.SetAside)
	return out.Flush()
}

// showRefusal reports the line if err is a refusal, which doesn't stop the run. Otherwise it returns err.
func showRefusal(out *bufio.Writer, words []string, err error) error {
	var refusal collator.Refusal
	if !errors.As(err, &refusal) {
		return err
	}
	fmt.Fprintf(out, "%s: %s\n", strings.Join(words, " "), refusal)
	return out.Flush()
}

func count(out io.Writer, tally map[string]int, batch *collator.Batch) {
	flipped := 0
	for _, sheet := range batch.Sheets {
		tally[sheet.Style]++
		if sheet.IsFlipped {
			flipped++
		}
	}
	fmt.Fprintf(out, "%s released %s: %d counted, %d flipped\n",
		batch.Scanner, batch.Card.Batch, len(batch.Sheets), flipped)
}

func showHold(out io.Writer, hold *collator.Hold) {
	fed := fmt.Sprint(hold.Fed)
	if slices.ContainsFunc(hold.Findings, func(f collator.Finding) bool { return f.Fault == collator.OutOfSequence }) {
		fed = "at least " + fed
	}
	fmt.Fprintf(out, "%s HELD %s: %s fed, and the card says %d\n",
		hold.Scanner, hold.Card.Batch, fed, hold.Card.Count)
	for _, finding := range hold.Findings {
		if finding.First == finding.Last {
			fmt.Fprintf(out, "  inspect position %d: %s\n", finding.First, finding.Fault)
		} else {
			fmt.Fprintf(out, "  inspect positions %d to %d: %s\n", finding.First, finding.Last, finding.Fault)
		}
	}
}

func showUnsettled(out io.Writer, c *collator.Collator) (isSettled bool, err error) {
	holds, err := c.Holds()
	if err != nil {
		return false, err
	}
	open, err := c.OpenBatches()
	if err != nil {
		return false, err
	}
	for _, hold := range holds {
		fmt.Fprintln(out, "still held:", hold.Card.Batch)
	}
	for _, batch := range open {
		fmt.Fprintln(out, "still open:", batch)
	}
	return len(holds)+len(open) == 0, nil
}

// showReconciliation shows nothing if there's no manifest.
func showReconciliation(out io.Writer, c *collator.Collator) (isReconciled bool, err error) {
	report, err := c.Reconcile()
	if errors.Is(err, collator.NoManifest) {
		return true, nil
	}
	if err != nil {
		return false, err
	}
	for _, batch := range report.Batches {
		if batch.State == collator.NotFed {
			fmt.Fprintln(out, "not fed:", batch.Entry.Batch)
		}
	}
	for _, batch := range report.Batches {
		if batch.Entry.SetAside > 0 {
			fmt.Fprintf(out, "set aside from %s: %d\n", batch.Entry.Batch, batch.Entry.SetAside)
		}
	}
	for _, batch := range report.Unlisted {
		fmt.Fprintln(out, "counted but not listed:", batch)
	}
	totals := report.Totals
	fmt.Fprintf(out, "sheets: %d listed, %d released, %d set aside, %d outstanding\n",
		totals.Listed, totals.Released, totals.SetAside, totals.Outstanding)
	return totals.Outstanding == 0 && len(report.Unlisted) == 0, nil
}
