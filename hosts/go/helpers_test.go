package collator_test

// The samples and helpers that more than one file of tests uses.

import (
	"errors"
	"reflect"
	"testing"

	. "collator"
)

// Three elections. In the second, a city sheet has a length that a rural one may have too.
var (
	cityOnly          = []Style{{"city", 275, 285}}
	overlappingStyles = []Style{{"city", 275, 285}, {"rural", 275, 360}}
	disjointStyles    = []Style{{"city", 275, 285}, {"rural", 351, 361}}
)

var manifest = []Entry{{"P1", 2, 0, city}, {"P2", 3, 0, []string{"city", "rural"}}, {"P10", 1, 0, []string{"rural"}}}

// city is the styles of most entries.
var city = []string{"city"}

// start makes a collator for cityOnly, with no manifest.
func start(t *testing.T, counted ...string) *Collator {
	t.Helper()
	c, err := New(cityOnly, counted)
	if err != nil {
		t.Fatal(err)
	}
	t.Cleanup(c.Close)
	return c
}

// startListed makes a collator for disjointStyles, with these entries as its manifest.
func startListed(t *testing.T, entries []Entry, counted ...string) *Collator {
	t.Helper()
	c := must(NewWithManifest(disjointStyles, counted, entries))
	t.Cleanup(c.Close)
	return c
}

func front(feed uint32) Page { return Page{Feed: feed, Side: Front, Style: "city", Length: 280} }
func back(feed uint32) Page  { return Page{Feed: feed, Side: Back, Style: "city", Length: 280} }

// sheet is both sides of one feed, front first.
func sheet(feed uint32, style string, frontLength, backLength uint32) []Record {
	return []Record{Page{feed, Front, style, frontLength}, Page{feed, Back, style, backLength}}
}

// cleanStack is a card, its good sheets, and the end of the stack.
func cleanStack(batch string, count uint32) []Record {
	records := []Record{Card{Batch: batch, Count: count}}
	for feed := uint32(1); feed <= count; feed++ {
		records = append(records, front(feed), back(feed))
	}
	return append(records, EndOfStack{})
}

// last pushes the records, and returns the outcome of the last one.
func last(t *testing.T, c *Collator, scanner string, records ...Record) (outcome Outcome) {
	t.Helper()
	for _, record := range records {
		var err error
		if outcome, err = c.Push(scanner, record); err != nil {
			t.Error(err)
		}
	}
	return outcome
}

func notice(n Notice) *Notice { return &n }

func must[T any](value T, err error) T {
	if err != nil {
		panic(err)
	}
	return value
}

func errorOf[T any](_ T, err error) error { return err }

func same[T any](t *testing.T, got, want T) {
	t.Helper()
	if !reflect.DeepEqual(got, want) {
		t.Errorf("got %+v, want %+v", got, want)
	}
}

func refused(t *testing.T, err error, want Refusal) {
	t.Helper()
	var got Refusal
	if !errors.Is(err, ErrInvalid) || !errors.As(err, &got) || got != want {
		t.Errorf("got %v, want %v", err, want)
	}
}

func listRefused(t *testing.T, c *Collator, entry Entry, want Refusal) {
	t.Helper()
	replaced, err := c.List(entry)
	refused(t, err, want)
	same(t, replaced, nil)
}
