package collator_test

import (
	"fmt"
	"math"
	"testing"

	. "collator"
)

// startWith makes a collator for a row of a table, which has no manifest if its entries are nil.
func startWith(t *testing.T, styles []Style, entries []Entry, counted ...string) (c *Collator) {
	t.Helper()
	if entries == nil {
		c = must(New(styles, counted))
	} else {
		c = must(NewWithManifest(styles, counted, entries))
	}
	t.Cleanup(c.Close)
	return c
}

// judged feeds a card and then the records, and returns what came of the batch.
func judged(t *testing.T, c *Collator, card Card, records ...Record) Outcome {
	t.Helper()
	last(t, c, "north", card)
	if outcome := last(t, c, "north", records...); outcome != (Outcome{}) {
		return outcome
	}
	return last(t, c, "north", EndOfStack{})
}

func TestEachStyleAllowsExactlyItsOwnLengths(t *testing.T) {
	styles := []Style{
		{"stub", 1, 1},
		{"city", 275, 285},
		{"rural", 352, 360},
		{"in microns", 279_401, 279_999},
		{"longest", math.MaxUint32 - 2, math.MaxUint32 - 1},
	}
	card := Card{Batch: "A", Count: 1}
	for _, style := range styles {
		t.Run(style.Name, func(t *testing.T) {
			expect := func(length uint32, want Outcome) {
				t.Helper()
				same(t, judged(t, startWith(t, styles, nil), card, sheet(1, style.Name, length, style.MinLength)...), want)
				same(t, judged(t, startWith(t, styles, nil), card, sheet(1, style.Name, style.MaxLength, length)...), want)
			}
			released := Outcome{Released: &Batch{card, "north", []Sheet{{1, style.Name, false}}}}
			torn := Outcome{Held: &Hold{card, "north", 1, []Finding{{TooShort, 1, 1}}}}
			overlapped := Outcome{Held: &Hold{card, "north", 1, []Finding{{TooLong, 1, 2}}}}

			expect(0, torn)
			expect(style.MinLength-1, torn)
			expect(style.MinLength, released)
			expect(style.MaxLength, released)
			expect(style.MaxLength+1, overlapped)
			expect(math.MaxUint32, overlapped)
		})
	}
}

// Each case's card counts two sheets, and its records follow one good sheet.
func TestEachFaultHasItsConstantAndItsWords(t *testing.T) {
	card := Card{Batch: "A", Count: 2}
	cases := []struct {
		manifest     []Entry
		records      []Record
		want         Finding
		isDoubleFeed bool
		words        string
	}{
		{nil, sheet(2, "city", 400, 400), Finding{TooLong, 2, 3}, true,
			"suspected double feed: too long for its style"},
		{nil, []Record{front(2), Page{2, Back, "rural", 280}}, Finding{MixedStyles, 2, 3}, true,
			"suspected double feed: its sides have different styles"},
		{nil, []Record{back(2), back(2)}, Finding{SameSide, 2, 3}, true,
			"suspected double feed: two fronts or two backs"},
		{nil, sheet(2, "city", 200, 200), Finding{TooShort, 2, 2}, false,
			"too short for its style, so it may be torn or folded"},
		{nil, sheet(2, "City", 280, 280), Finding{UnknownStyle, 2, 2}, false,
			"its style is unreadable, or isn't in this election"},
		{nil, []Record{front(2)}, Finding{MissingSide, 2, 2}, false,
			"only one side was read"},
		{nil, []Record{front(2), back(2), back(2)}, Finding{ExtraSide, 2, 2}, false,
			"more than two sides were read"},
		{nil, []Record{Card{Batch: "B", Count: 1, Feed: 3}}, Finding{Unread, 2, 2}, false,
			"a sheet was fed, but neither side was read"},
		{nil, []Record{front(2), back(2), back(0)}, Finding{OutOfSequence, 1, 2}, false,
			"a feed number is repeated, or isn't after the separator card's"},
		{nil, nil, Finding{TooFew, 1, 2}, false,
			"fewer sheets than the separator card says"},
		{nil, []Record{front(2), back(2), front(3), back(3)}, Finding{TooMany, 3, 3}, false,
			"more sheets than the separator card says, or a card was missed"},
		{nil, []Record{Jam{}}, Finding{Jammed, 1, 2}, false,
			"the scanner jammed here"},
		{[]Entry{{"A", 2, 0, city}}, sheet(2, "rural", 280, 280), Finding{ForeignStyle, 2, 2}, false,
			"this style doesn't belong in this batch"},
	}
	for _, test := range cases {
		t.Run(test.words, func(t *testing.T) {
			c := startWith(t, overlappingStyles, test.manifest)
			outcome := judged(t, c, card, append([]Record{front(1), back(1)}, test.records...)...)
			same(t, outcome.Released, nil)
			same(t, outcome.Held.Findings, []Finding{test.want})
			same(t, test.want.Fault.String(), test.words)
			same(t, test.want.Fault.IsDoubleFeed(), test.isDoubleFeed)
		})
	}

	// A fault that's added to the library needs a constant, and a case above.
	for _, unknown := range []int{len(cases), 99} {
		same(t, Fault(unknown).String(), fmt.Sprintf("Fault(%d)", unknown))
		same(t, Fault(unknown).IsDoubleFeed(), false)
	}
}

func TestEachNoticeHasItsConstantAndItsWords(t *testing.T) {
	cases := []struct {
		manifest []Entry
		records  []Record
		want     Notice
		words    string
	}{
		{nil, []Record{Card{Batch: "A", Count: 1}, Card{Batch: "A", Count: 1}}, Rescan,
			"this rescan replaces the batch's earlier attempt"},
		{nil, []Record{Card{Batch: "counted", Count: 1}}, AlreadyReleased,
			"this batch was already released, so its sheets won't be counted again"},
		{nil, []Record{Card{Batch: " ", Count: 1}}, UnreadableCard,
			"this card's name or count is unreadable, so its sheets won't be counted"},
		{nil, []Record{front(1)}, StrayPage,
			"no batch is open on this scanner, so this reading won't be counted"},
		{nil, []Record{Card{Batch: "A", Count: 3}, Card{Batch: "A", Count: 2}}, ChangedCount,
			"this rescan replaces the batch's earlier attempt, whose card had a different count"},
		{manifest, []Record{Card{Batch: "P1O", Count: 1}}, UnlistedBatch,
			"this batch isn't on the manifest, so its sheets won't be counted"},
		{manifest, []Record{Card{Batch: "P10", Count: 2}}, UnexpectedCount,
			"this card's count isn't the manifest's, so its sheets won't be counted"},
	}
	for _, test := range cases {
		c := startWith(t, disjointStyles, test.manifest, "counted")
		same(t, last(t, c, "north", test.records...), Outcome{Notice: &test.want})
		same(t, test.want.String(), test.words)
	}

	// A notice that's added to the library needs a constant, and a case above.
	for _, unknown := range []int{len(cases), 99} {
		same(t, Notice(unknown).String(), fmt.Sprintf("Notice(%d)", unknown))
	}
}

func TestTheLargestNumbersComeBackWhole(t *testing.T) {
	const most = math.MaxUint32
	card := Card{Batch: "A", Count: most}
	same(t, judged(t, start(t), card, back(most), back(most), Jam{}).Held, &Hold{card, "north", most, []Finding{
		{Unread, 1, most - 1},
		{SameSide, most, most + 1},
		{Jammed, most, most + 2},
	}})

	card = Card{Batch: "A", Count: 1, Feed: most - 1}
	same(t, judged(t, start(t), card, back(most), front(most)).Released,
		&Batch{card, "north", []Sheet{{most, "city", true}}})
}
