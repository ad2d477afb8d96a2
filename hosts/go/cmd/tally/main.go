// Tally is a small caller of the collator. It reads scanners' records from standard input, tells
// staff what to inspect, and counts the released sheets by style. night.txt shows the format.
//
// Its arguments name any batches that were counted in an earlier run. It exits with 1 if a batch is
// left held or open, or a reading came with no batch open. It exits with 2 instead if it couldn't go
// on, after it has reported what it counted.
package main

import (
	"bufio"
	"cmp"
	"fmt"
	"io"
	"maps"
	"os"
	"slices"
	"strings"

	"collator"
)

// Lengths are in millimeters.
var election = []collator.Style{
	{Name: "city", MinLength: 275, MaxLength: 285},
	{Name: "rural", MinLength: 351, MaxLength: 361},
}

func main() {
	isSettled, err := run(os.Stdin, os.Stdout, os.Args[1:])
	if err != nil {
		fmt.Fprintln(os.Stderr, "tally:", err)
		os.Exit(2)
	}
	if !isSettled {
		os.Exit(1)
	}
}

func run(in io.Reader, report io.Writer, counted []string) (isSettled bool, err error) {
	c, err := collator.New(election, counted)
	if err != nil {
		return false, err
	}
	defer c.Close()

	// This remembers a write that failed, so only each Flush has to be checked.
	out := bufio.NewWriter(report)
	tally := map[string]int{}
	strays, stopErr := pushAll(c, in, out, tally)

	// What was released won't be released again, so it's reported even if the run stopped early.
	for _, style := range slices.Sorted(maps.Keys(tally)) {
		fmt.Fprintf(out, "counted %s: %d\n", style, tally[style])
	}
	isSettled, err = showUnsettled(out, c)
	if strays > 0 {
		fmt.Fprintln(out, "readings in no batch:", strays)
	}
	err = cmp.Or(stopErr, err, out.Flush())
	return isSettled && strays == 0 && err == nil, err
}

// pushAll pushes each record, and reports its outcome at once. It returns how many readings came
// with no batch open, even if it stops early.
func pushAll(c *collator.Collator, in io.Reader, out *bufio.Writer, tally map[string]int) (strays int, err error) {
	lines := bufio.NewScanner(in)
	for number := 1; lines.Scan(); number++ {
		line, _, _ := strings.Cut(lines.Text(), "#")
		words := strings.Fields(line)
		if len(words) == 0 {
			continue
		}
		record, err := parseRecord(words[1:])
		if err != nil {
			return strays, fmt.Errorf("line %d: %w", number, err)
		}
		outcome, err := c.Push(words[0], record)
		if err != nil {
			return strays, fmt.Errorf("line %d: %w", number, err)
		}

		if batch := outcome.Released; batch != nil {
			// A real tally saves the votes and the batch's name together, for the next run's counted.
			count(out, tally, batch)
		}
		if hold := outcome.Held; hold != nil {
			showHold(out, hold)
		}
		if notice := outcome.Notice; notice != nil {
			fmt.Fprintf(out, "%s: %s\n", strings.Join(words, " "), notice)
			if *notice == collator.StrayPage {
				strays++
			}
		}
		if err := out.Flush(); err != nil {
			return strays, err
		}
	}
	return strays, lines.Err()
}

func count(out io.Writer, tally map[string]int, batch *collator.Batch) {
	flipped := 0
	for _, sheet := range batch.Sheets {
		tally[sheet.Style]++
		if sheet.IsFlipped {
			flipped++
		}
	}
	fmt.Fprintf(out, "%s released %s: %d counted, %d flipped\n",
		batch.Scanner, batch.Card.Batch, len(batch.Sheets), flipped)
}

func showHold(out io.Writer, hold *collator.Hold) {
	fed := fmt.Sprint(hold.Fed)
	if slices.ContainsFunc(hold.Findings, func(f collator.Finding) bool { return f.Fault == collator.OutOfSequence }) {
		fed = "at least " + fed
	}
	fmt.Fprintf(out, "%s HELD %s: %s fed, and the card says %d\n",
		hold.Scanner, hold.Card.Batch, fed, hold.Card.Count)
	for _, finding := range hold.Findings {
		if finding.First == finding.Last {
			fmt.Fprintf(out, "  inspect position %d: %s\n", finding.First, finding.Fault)
		} else {
			fmt.Fprintf(out, "  inspect positions %d to %d: %s\n", finding.First, finding.Last, finding.Fault)
		}
	}
}

func showUnsettled(out io.Writer, c *collator.Collator) (isSettled bool, err error) {
	holds, err := c.Holds()
	if err != nil {
		return false, err
	}
	open, err := c.OpenBatches()
	if err != nil {
		return false, err
	}
	for _, hold := range holds {
		fmt.Fprintln(out, "still held:", hold.Card.Batch)
	}
	for _, batch := range open {
		fmt.Fprintln(out, "still open:", batch)
	}
	return len(holds)+len(open) == 0, nil
}
