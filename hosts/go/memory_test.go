package collator_test

import (
	"errors"
	"fmt"
	"maps"
	"os"
	"slices"
	"strings"
	"testing"

	. "collator"
)

func residentBytes(t *testing.T) int {
	statm, err := os.ReadFile("/proc/self/statm")
	if err != nil {
		t.Skip("this system doesn't report a process's memory: ", err)
	}
	var total, resident int
	must(fmt.Sscan(string(statm), &total, &resident))
	return resident * os.Getpagesize()
}

func lost(t *testing.T, err error, reason string) {
	t.Helper()
	same(t, errors.Is(err, ErrLost), true)
	same(t, fmt.Sprint(err), "collator: lost: "+reason)
}

func longNames() (names []string) {
	for batch := range 100 {
		names = append(names, strings.Repeat("x", 100+batch))
	}
	return names
}

// startInLeastMemory raises the heap's limit in small steps until newLimited gives a collator, and
// then lifts it. Each try before that has to give ErrLost and no collator.
func startInLeastMemory(t *testing.T, newLimited func(limit int) (*Collator, error)) *Collator {
	t.Helper()
	for limit, losses := 1, 0; ; limit, losses = limit+128, losses+1 {
		c, err := newLimited(limit)
		if err == nil {
			t.Cleanup(c.Close)
			c.LimitHeap(0)
			same(t, losses > 100, true) // The longNames alone take more than 100 such steps.
			return c
		}
		if c != nil || !errors.Is(err, ErrLost) {
			t.Fatalf("a limit of %d gave %v and %v", limit, c, err)
		}
	}
}

func TestResultsAreFreed(t *testing.T) {
	c := start(t)
	rescan := func(times int) {
		for range times {
			last(t, c, "north", Card{Batch: "A", Count: 2}, front(1))
			same(t, len(must(c.OpenBatches())), 1)
			same(t, last(t, c, "north", Jam{}).Held.Fed, 1)
			same(t, len(must(c.Holds())), 1)
		}
	}
	rescan(10)
	before := c.HeapSize()
	rescan(2000)
	same(t, c.HeapSize(), before)
}

func TestEntriesAndReconciliationsAreFreed(t *testing.T) {
	c := startListed(t, manifest, "X")
	relist := func(times int) {
		for range times {
			same(t, must(c.List(manifest[1])), &manifest[1])
			same(t, must(c.List(must(c.Withdraw("P1")))), nil)
			listRefused(t, c, Entry{"X", 1, 0, city}, BatchReleased)
			same(t, last(t, c, "north", Card{Batch: "P2", Count: 3}, Jam{}).Held.Fed, 0)
			same(t, len(must(c.Reconcile()).Batches), 3)
		}
	}
	relist(10)
	before := c.HeapSize()
	relist(2000)
	same(t, c.HeapSize(), before)
}

func TestOnlyAReleasedBatchsNameIsKept(t *testing.T) {
	const batches, sheets = 200, 100
	c := start(t)
	release := func(batch int) {
		same(t, len(last(t, c, "north", cleanStack(fmt.Sprint(batch), sheets)...).Released.Sheets), sheets)
	}
	release(-1)
	before := c.HeapSize()
	for batch := range batches {
		release(batch)
	}

	// A batch's sheets would take thousands of bytes.
	if each := (c.HeapSize() - before) / batches; each > 256 {
		t.Errorf("each released batch kept %d bytes", each)
	}
}

// The heap is gone after Close, so only the process's size can show a leak.
func TestCloseFreesTheHeap(t *testing.T) {
	const megabyte = 1 << 20
	long := []Style{{strings.Repeat("x", 4*megabyte), 1, 2}}
	before := residentBytes(t)
	for range 100 {
		must(New(long, nil)).Close()
	}
	if grown := (residentBytes(t) - before) / megabyte; grown > 100 {
		t.Errorf("the process grew by %d MB", grown)
	}
}

func TestEachCallReportsALoss(t *testing.T) {
	long := strings.Repeat("x", 1<<20)
	pushing := func(record Record) func(*Collator) error {
		return func(c *Collator) error {
			outcome, err := c.Push("north", record)
			same(t, outcome, Outcome{})
			return err
		}
	}

	// Each call has to copy a long name, which is its argument or is in one of these collators.
	fed := func(t *testing.T) *Collator {
		c := start(t, "counted")
		last(t, c, "north", Card{Batch: long + "held", Count: 1}, Jam{}, Card{Batch: long + "open", Count: 1})
		return c
	}
	listed := func(t *testing.T) *Collator { return startListed(t, []Entry{{long, 1, 0, city}}, "counted") }
	cases := map[string]struct {
		start func(*testing.T) *Collator
		call  func(*Collator) error
	}{
		"page":         {fed, pushing(Page{1, Front, long, 280})},
		"card":         {fed, pushing(Card{Batch: long + "next", Count: 1})},
		"end of stack": {fed, pushing(EndOfStack{})},
		"jam":          {fed, pushing(Jam{})},
		"holds":        {fed, func(c *Collator) error { return errorOf(c.Holds()) }},
		"open batches": {fed, func(c *Collator) error { return errorOf(c.OpenBatches()) }},
		"is released":  {fed, func(c *Collator) error { return errorOf(c.IsReleased(long)) }},
		"list":         {listed, func(c *Collator) error { return errorOf(c.List(Entry{long + "late", 1, 0, city})) }},
		"withdraw":     {listed, func(c *Collator) error { return errorOf(c.Withdraw(long)) }},
		"reconcile":    {listed, func(c *Collator) error { return errorOf(c.Reconcile()) }},
	}
	for name, first := range cases {
		t.Run(name, func(t *testing.T) {
			c := first.start(t)
			c.LimitHeap(c.HeapSize())
			lost(t, first.call(c), "Memory")

			// It stays lost even with memory to spare, since it has forgotten what was released.
			c.LimitHeap(0)
			for _, later := range cases {
				lost(t, later.call(c), "an earlier call was cut short")
			}
			lost(t, errorOf(c.IsReleased("counted")), "an earlier call was cut short")
		})
	}
}

func TestAManifestIsWholeOrLostWhereverMemoryRunsOut(t *testing.T) {
	var entries []Entry
	for _, batch := range longNames() {
		entries = append(entries, Entry{batch, 1, 0, city})
	}

	c := startInLeastMemory(t, func(limit int) (*Collator, error) {
		return NewLimitedWithManifest(cityOnly, nil, entries, limit)
	})
	same(t, must(c.Reconcile()).Totals, Totals{Listed: 100, Outstanding: 100})
}

// A collator that had only some of the counted names would release the others again.
func TestNewGivesAWholeCollatorOrNoneWhereverMemoryRunsOut(t *testing.T) {
	counted := longNames()
	c := startInLeastMemory(t, func(limit int) (*Collator, error) { return NewLimited(cityOnly, counted, limit) })
	for _, batch := range counted {
		same(t, must(c.IsReleased(batch)), true)
	}
	same(t, len(last(t, c, "north", cleanStack("A", 1)...).Released.Sheets), 1)
}

// This recovers as ErrLost's comment says to, with memory running out later and later in the night.
func TestEachBatchIsCountedOnceWhereverMemoryRunsOut(t *testing.T) {
	want := map[string]int{}
	var night []Record
	for _, count := range []uint32{1, 10, 40, 160} {
		name := strings.Repeat("x", int(count)*20)
		stack := cleanStack(name, count)
		night = append(append(append(night, stack[:2]...), Jam{}), stack...)
		want[name] = int(count)
	}

	lostAfter := map[int]bool{}
	for limit := 1; !lostAfter[len(want)]; limit += 128 {
		tally := map[string]int{}
		play := func(c *Collator) error {
			defer c.Close()
			for _, record := range night {
				outcome, err := c.Push("north", record)
				if batch := outcome.Released; batch != nil {
					tally[batch.Card.Batch] += len(batch.Sheets)
				}
				if err != nil {
					return err
				}
			}
			return nil
		}

		limited := must(New(cityOnly, nil))
		limited.LimitHeap(limit)
		if err := play(limited); errors.Is(err, ErrLost) != (len(tally) < len(want)) {
			t.Fatalf("a limit of %d counted %d batches, and gave %v", limit, len(tally), err)
		}
		lostAfter[len(tally)] = true
		same(t, play(must(New(cityOnly, slices.Collect(maps.Keys(tally))))), nil)
		same(t, tally, want)
	}

	// Memory ran out in each of the batches, and at last in none.
	same(t, len(lostAfter), len(want)+1)
}
