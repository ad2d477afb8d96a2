// Tally is a small caller of the collator. It reads scanners' records from standard input, tells
// staff what to inspect, and counts the released sheets by style.
//
// Usage:
//
//	tally [--manifest FILE] [COUNTED...] [-- COUNTED...]
//
// FILE is the manifest that each batch is checked against, and its lines are BATCH SHEETS ASIDE
// STYLE... Each COUNTED names a batch that was counted in an earlier run. It has to be one readable
// word, and may start with "-" only after the first --. Any other argument is refused.
//
// Each line of the input is a scanner's record, or a change that staff make to the manifest:
//
//	SCANNER FEED card BATCH COUNT
//	SCANNER FEED front|back STYLE LENGTH
//	SCANNER end|jam
//	WHO list BATCH SHEETS ASIDE STYLE...
//	WHO withdraw BATCH
//
// Tally exits with 2 if it couldn't start, or couldn't go on, though it still reports what it had
// counted. Otherwise it exits with 1 if a batch is left held or open, a reading came with no batch open,
// a listed sheet is outstanding, or a counted batch isn't on its manifest.
package main

import (
	"cmp"
	"fmt"
	"io"
	"os"

	"collator"
)

// The ballot styles that this caller knows. Lengths are in millimeters.
var styles = []collator.Style{
	{Name: "city", MinLength: 275, MaxLength: 285},
	{Name: "rural", MinLength: 351, MaxLength: 361},
}

func main() {
	isSettled, err := run(os.Stdin, os.Stdout, os.Args[1:])
	if err != nil {
		fmt.Fprintln(os.Stderr, "tally:", err)
		os.Exit(2)
	}
	if !isSettled {
		os.Exit(1)
	}
}

func run(in io.Reader, report io.Writer, args []string) (isSettled bool, err error) {
	c, err := newCollator(args)
	if err != nil {
		return false, err
	}
	defer c.Close()

	s := newSession(c, report)
	stopErr := s.obeyAll(linesOf(in))

	// What was released won't be released again, so it's reported even if the run stopped early.
	isSettled, err = s.finish()
	return isSettled && stopErr == nil, cmp.Or(stopErr, err)
}

func newCollator(args []string) (*collator.Collator, error) {
	manifestPath, counted, err := parseArgs(args)
	if err != nil {
		return nil, err
	}
	if manifestPath == nil {
		return collator.New(styles, counted)
	}
	manifest, err := readManifest(*manifestPath)
	if err != nil {
		return nil, fmt.Errorf("manifest: %w", err)
	}
	return collator.NewWithManifest(styles, counted, manifest)
}
