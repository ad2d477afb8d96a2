package collator_test

import (
	"errors"
	"fmt"
	"math"
	"sync"
	"sync/atomic"
	"testing"

	. "collator"
)

// Every scanner feeds every batch, so they take open batches from each other.
func TestScannersRaceForTheSameBatches(t *testing.T) {
	c := start(t)
	var releases [1000]atomic.Int32
	feedAll := func(scanner string) {
		for batch := range releases {
			name := fmt.Sprint(batch)
			if released := last(t, c, scanner, cleanStack(name, 2)...).Released; released != nil {
				same(t, released.Card.Batch, name)
				same(t, released.Sheets, []Sheet{{1, "city", false}, {2, "city", false}})
				releases[batch].Add(1)
			}
			same(t, must(c.Holds()), []Hold{})
		}
	}

	var scanners sync.WaitGroup
	for scanner := range 8 {
		scanners.Add(1)
		go func() {
			defer scanners.Done()
			feedAll(fmt.Sprint(scanner))
		}()
	}
	scanners.Wait()

	// The last scanner to feed a batch's card has nobody to lose it to, so each one was released.
	for batch := range releases {
		same(t, releases[batch].Load(), 1)
	}
	same(t, must(c.OpenBatches()), []string{})
}

// Each desk lists every batch with a count of its own, and feeds it that way.
func TestDesksRaceToListAndFeedTheSameBatches(t *testing.T) {
	c := startListed(t, nil)
	var tally [200]atomic.Uint32
	var desks sync.WaitGroup
	for desk := range uint32(8) {
		desks.Add(1)
		go func() {
			defer desks.Done()
			for batch := range tally {
				name := fmt.Sprintf("%03d", batch)
				_, err := c.List(Entry{name, 10, desk, city})
				same(t, err == nil || errors.Is(err, BatchOpen) || errors.Is(err, BatchReleased), true)
				if released := last(t, c, fmt.Sprint(desk), cleanStack(name, 10-desk)...).Released; released != nil {
					tally[batch].Add(uint32(len(released.Sheets)))
				}
				totals := must(c.Reconcile()).Totals
				same(t, totals.Listed, totals.Released+totals.SetAside+totals.Outstanding)
			}
		}()
	}
	desks.Wait()

	// The last desk to list a batch has the right card for it, so each was released, as it's listed.
	batches := must(c.Reconcile()).Batches
	same(t, len(batches), len(tally))
	for batch, standing := range batches {
		same(t, standing.State, Released)
		same(t, tally[batch].Load(), standing.Entry.Sheets-standing.Entry.SetAside)
	}
}

// Each of one batch's entries has a number of sheets of its own, which shows who got it back.
func TestEachEntryComesBackOnceInARace(t *testing.T) {
	const each = 500
	c := startListed(t, nil)
	var returns [8 * each]atomic.Int32
	var desks sync.WaitGroup
	for desk := range uint32(8) {
		desks.Add(1)
		go func() {
			defer desks.Done()
			for turn := range uint32(each) {
				if replaced := must(c.List(Entry{"P1", desk*each + turn + 1, 0, city})); replaced != nil {
					returns[replaced.Sheets-1].Add(1)
				}
			}
			if withdrawn, err := c.Withdraw("P1"); err == nil {
				returns[withdrawn.Sheets-1].Add(1)
			}
		}()
	}
	desks.Wait()

	for entry := range returns {
		same(t, returns[entry].Load(), 1)
	}
}

// Four desks try to withdraw each batch while four scanners feed it.
func TestABatchIsEitherWithdrawnOrReleasedInARace(t *testing.T) {
	c := startListed(t, nil)
	want := []Standing{}
	for batch := range 500 {
		entry := Entry{fmt.Sprintf("%03d", batch), 3, 1, city}
		same(t, must(c.List(entry)), nil)

		var withdrawals, releases atomic.Int32
		var staff sync.WaitGroup
		for scanner := range 4 {
			staff.Add(2)
			go func() {
				defer staff.Done()
				if _, err := c.Withdraw(entry.Batch); err == nil {
					withdrawals.Add(1)
				}
			}()
			go func() {
				defer staff.Done()
				if last(t, c, fmt.Sprint(scanner), cleanStack(entry.Batch, 2)...).Released != nil {
					releases.Add(1)
				}
			}()
		}
		staff.Wait()

		same(t, withdrawals.Load()+releases.Load(), 1)
		if releases.Load() == 1 {
			want = append(want, Standing{entry, Released})
		}
	}
	same(t, must(c.Reconcile()).Batches, want)
}

// Half a million sheets go through 20 scanners, and every tenth batch jams once.
func TestACountysNight(t *testing.T) {
	c := start(t)
	var sheets atomic.Int64
	var scanners sync.WaitGroup
	for scanner := range 20 {
		scanners.Add(1)
		go func() {
			defer scanners.Done()
			name := fmt.Sprint(scanner)
			for batch := range 100 {
				records := cleanStack(fmt.Sprint(scanner, "-", batch), 250)
				if batch%10 == 0 {
					last(t, c, name, records[:101]...)
					same(t, last(t, c, name, Jam{}).Held.Findings, []Finding{{Jammed, 50, 51}})
				}
				sheets.Add(int64(len(last(t, c, name, records...).Released.Sheets)))
			}
		}()
	}
	scanners.Wait()

	same(t, sheets.Load(), 500_000)
	same(t, must(c.Holds()), []Hold{})
}

func TestAHugeStackReadInReverse(t *testing.T) {
	const count = 200_000
	c := start(t)
	last(t, c, "north", Card{Batch: "A", Count: count, Feed: math.MaxUint32 - count})
	for i := range uint32(count) {
		last(t, c, "north", front(math.MaxUint32-i), back(math.MaxUint32-i))
	}

	sheets := last(t, c, "north", EndOfStack{}).Released.Sheets
	same(t, len(sheets), count)
	same(t, sheets[count-1].Feed, math.MaxUint32)
}

func TestAHugeManifestListedOneEntryAtATime(t *testing.T) {
	c := startListed(t, nil)
	for batch := range 100_000 {
		same(t, must(c.List(Entry{fmt.Sprint("P", batch), math.MaxUint32, 1, city})), nil)
	}

	report := must(c.Reconcile())
	same(t, len(report.Batches), 100_000)
	same(t, report.Totals, Totals{429496729500000, 0, 100000, 429496729400000})
}

func TestAHugeManifestWithdrawnOneEntryAtATime(t *testing.T) {
	entries := make([]Entry, 100_000)
	for batch := range entries {
		entries[batch] = Entry{fmt.Sprint("P", batch), 1, 0, city}
	}
	c := startListed(t, entries)
	for _, entry := range entries[:99_999] {
		same(t, must(c.Withdraw(entry.Batch)), entry)
	}

	report := must(c.Reconcile())
	same(t, report.Batches, []Standing{{entries[99_999], NotFed}})
	same(t, report.Totals, Totals{1, 0, 0, 1})
}

// A call that overlaps Close either finishes first or is refused, and never sees freed memory.
func TestClosingWhileScannersRun(t *testing.T) {
	for range 50 {
		c := start(t)
		var started, scanners sync.WaitGroup
		for scanner := range 4 {
			started.Add(1)
			scanners.Add(1)
			go func() {
				defer scanners.Done()
				name := fmt.Sprint(scanner)
				last(t, c, name, Card{Batch: name, Count: 1})
				started.Done()
				var err error
				for round := 0; err == nil && round < 1_000_000; round++ {
					_, err = c.Push(name, Card{Batch: name, Count: 1})
				}
				same(t, err, ErrClosed)
			}()
		}
		started.Wait()
		c.Close()
		scanners.Wait()
	}
}
