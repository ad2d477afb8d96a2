package main

import (
	"bufio"
	"cmp"
	"errors"
	"fmt"
	"io"
	"strings"

	"collator"
)

// A session obeys the lines of one run, and keeps its tally.
type session struct {
	collator *collator.Collator
	out      *bufio.Writer  // This remembers a write that failed, so only each Flush has to be checked.
	tally    map[string]int // The released sheets, by style.
	strays   int            // How many readings came with no batch open.
}

func newSession(c *collator.Collator, report io.Writer) *session {
	return &session{collator: c, out: bufio.NewWriter(report), tally: map[string]int{}}
}

// obeyAll obeys each line and reports on it at once, until one fails.
func (s *session) obeyAll(lines *lineReader) error {
	for lines.next() {
		if err := s.obey(lines.words); err != nil {
			return lines.numbered(err)
		}
		if err := s.out.Flush(); err != nil {
			return err
		}
	}
	return lines.err()
}

// obey goes by a line's second word. The first names a scanner or one of the staff.
func (s *session) obey(words []string) error {
	if len(words) > 1 {
		switch words[1] {
		case "list":
			return s.changeManifest(words, s.list)
		case "withdraw":
			return s.changeManifest(words, s.withdraw)
		}
	}
	return s.push(words)
}

// push obeys a scanner's record.
func (s *session) push(words []string) error {
	record, err := parseRecord(words[1:])
	if err != nil {
		return err
	}
	outcome, err := s.collator.Push(words[0], record)
	if err != nil {
		return err
	}

	if batch := outcome.Released; batch != nil {
		s.count(batch)
		showRelease(s.out, batch)
	}
	if hold := outcome.Held; hold != nil {
		showHold(s.out, hold)
	}
	if notice := outcome.Notice; notice != nil {
		showRemark(s.out, words, notice.String())
		if *notice == collator.StrayPage {
			s.strays++
		}
	}
	return nil
}

// A real tally saves the votes and the batch's name together, for the next run's counted names.
func (s *session) count(batch *collator.Batch) {
	for _, sheet := range batch.Sheets {
		s.tally[sheet.Style]++
	}
}

// changeManifest makes a listing or a withdrawal. A refusal is reported, and doesn't stop the run.
func (s *session) changeManifest(words []string, change func(who string, details []string) error) error {
	if err := change(words[0], words[2:]); err != nil {
		var refusal collator.Refusal
		if !errors.As(err, &refusal) {
			return err
		}
		showRemark(s.out, words, refusal.Error())
	}

	// The report is the only record of a change, so one that can't be written fails its line.
	return s.out.Flush()
}

func (s *session) list(who string, details []string) error {
	entry, err := parseEntry(details)
	if err != nil {
		return err
	}
	replaced, err := s.collator.List(entry)
	if err != nil {
		return err
	}
	showListing(s.out, who, details, replaced)
	return nil
}

func (s *session) withdraw(who string, details []string) error {
	if len(details) != 1 {
		return fmt.Errorf("%q isn't one batch's name", strings.Join(details, " "))
	}
	entry, err := s.collator.Withdraw(details[0])
	if err != nil {
		return err
	}
	showWithdrawal(s.out, who, entry)
	return nil
}

// finish ends the report with the tally, and with whatever is still to be settled.
func (s *session) finish() (isSettled bool, err error) {
	showTally(s.out, s.tally)
	isSettled, err = showUnsettled(s.out, s.collator)
	isReconciled, reconcileErr := showReconciliation(s.out, s.collator)
	if s.strays > 0 {
		fmt.Fprintln(s.out, "readings in no batch:", s.strays)
	}
	err = cmp.Or(err, reconcileErr, s.out.Flush())
	return isSettled && isReconciled && s.strays == 0 && err == nil, err
}
