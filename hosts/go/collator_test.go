package collator_test

import (
	"errors"
	"fmt"
	"testing"

	. "collator"
)

func TestJamAndRescan(t *testing.T) {
	c := start(t)
	card := Card{Batch: "Peña 7", Count: 2, Feed: 10}
	hold := Hold{Card: card, Scanner: "north", Fed: 2, Findings: []Finding{{MissingSide, 2, 2}, {Jammed, 2, 3}}}
	same(t, last(t, c, "north", card, front(11), back(11), front(12), Jam{}), Outcome{Held: &hold})
	same(t, must(c.Holds()), []Hold{hold})

	same(t, last(t, c, "south", card), Outcome{Notice: notice(Rescan)})
	same(t, must(c.Holds()), []Hold{})
	same(t, must(c.OpenBatches()), []string{"Peña 7"})
	same(t, must(c.IsReleased("Peña 7")), false)

	batch := Batch{Card: card, Scanner: "south", Sheets: []Sheet{{11, "city", false}, {12, "city", true}}}
	same(t, last(t, c, "south", front(11), back(11), back(12), front(12), EndOfStack{}), Outcome{Released: &batch})
	same(t, must(c.IsReleased("Peña 7")), true)
	same(t, last(t, c, "north", card), Outcome{Notice: notice(AlreadyReleased)})
}

func TestCountedBeforeARestart(t *testing.T) {
	c := start(t, "A", fmt.Sprint("B", 2))
	same(t, last(t, c, "", Card{Batch: "B2", Count: 1}), Outcome{Notice: notice(AlreadyReleased)})
	same(t, last(t, c, "", front(1)), Outcome{Notice: notice(StrayPage)})
}

func TestAnUnreadableCountedNameIsRefused(t *testing.T) {
	for _, name := range []string{"Pe\ufffda", "", " "} {
		want := fmt.Sprintf("collator: invalid argument: counted name 2, %q, would be unreadable on a card", name)
		c, err := New(cityOnly, []string{"P0", name})
		same(t, c, nil)
		same(t, errors.Is(err, ErrInvalid), true)
		same(t, fmt.Sprint(err), want)

		c, err = NewWithManifest(cityOnly, []string{"P0", name}, []Entry{{"P0", 1, 0, city}})
		same(t, c, nil)
		same(t, fmt.Sprint(err), want)
	}

	c := start(t, " Peña ", "Peña")
	same(t, last(t, c, "north", Card{Batch: "Peña", Count: 1}), Outcome{Notice: notice(AlreadyReleased)})
}

func TestGarbledNamesAreUnreadable(t *testing.T) {
	c := start(t)
	garbled := Page{Feed: 1, Side: Back, Style: "ci\xffty", Length: 280}
	outcome := last(t, c, "north", Card{Batch: "A", Count: 1}, front(1), garbled, Card{Batch: "\xc3", Count: 1})
	same(t, outcome.Held.Findings, []Finding{{UnknownStyle, 1, 1}})
	same(t, outcome.Notice, notice(UnreadableCard))
}

// Decoders such as encoding/json put U+FFFD for a bad byte, and an empty field may be all zeros.
func TestAStackUnderAGarbledCardIsCountedOnce(t *testing.T) {
	for _, garbled := range []string{"P\xff", "P\ufffd", "\x00\x00\x00\x00"} {
		c := start(t)
		same(t, last(t, c, "north", Card{Batch: garbled, Count: 1}).Notice, notice(UnreadableCard))
		same(t, last(t, c, "north", front(1), back(1), EndOfStack{}).Released, nil)
		same(t, len(last(t, c, "north", cleanStack("P1", 1)...).Released.Sheets), 1)
	}
}

func TestInvalidArgumentsChangeNothing(t *testing.T) {
	c := start(t)
	last(t, c, "north", Card{Batch: "A", Count: 1}, front(1), back(1))
	for _, record := range []Record{nil, &Jam{}, Page{Feed: 1}, Page{Feed: 1, Side: 3}} {
		_, err := c.Push("north", record)
		same(t, errors.Is(err, ErrInvalid), true)
	}
	_, err := c.Push("\xff", Jam{})
	same(t, errors.Is(err, ErrInvalid), true)
	_, err = c.IsReleased("\xff")
	same(t, errors.Is(err, ErrInvalid), true)
	same(t, last(t, c, "north", EndOfStack{}).Released.Sheets, []Sheet{{1, "city", false}})
}

func TestInvalidElections(t *testing.T) {
	for want, styles := range map[string][]Style{
		`style "" has a blank name`:                     {{}},
		`style "city" is listed twice`:                  {cityOnly[0], cityOnly[0]},
		`style "a" has a MinLength above its MaxLength`: {{"a", 2, 1}},
		`style "\xff" isn't UTF-8`:                      {{"\xff", 1, 2}},
	} {
		_, err := New(styles, nil)
		same(t, fmt.Sprint(err), "collator: invalid argument: "+want)
	}
	_, err := New(nil, []string{"\xff"})
	same(t, errors.Is(err, ErrInvalid), true)
}

func TestStylesAreCheckedFirstThenCountedNamesThenTheManifest(t *testing.T) {
	expect := func(styles []Style, counted []string, want string) {
		t.Helper()
		_, err := NewWithManifest(styles, counted, []Entry{{"P1", 0, 0, city}})
		same(t, fmt.Sprint(err), "collator: invalid argument: "+want)
	}
	expect([]Style{disjointStyles[0], disjointStyles[1], disjointStyles[0]}, []string{"P0", " "}, `style "city" is listed twice`)
	expect(disjointStyles, []string{"P0", " "}, `counted name 2, " ", would be unreadable on a card`)
	expect(disjointStyles, []string{"P0"}, `entry 1, "P1": this entry leaves no sheet to expect`)
}

func TestClosed(t *testing.T) {
	c := start(t)
	c.Close()
	same(t, errorOf(c.Push("north", Jam{})), ErrClosed)
	same(t, errorOf(c.Holds()), ErrClosed)
	same(t, errorOf(c.OpenBatches()), ErrClosed)
	same(t, errorOf(c.IsReleased("A")), ErrClosed)
	same(t, errorOf(c.List(manifest[0])), ErrClosed)
	same(t, errorOf(c.Withdraw("A")), ErrClosed)
	same(t, errorOf(c.Reconcile()), ErrClosed)
}

func TestOnlyABatchsNameLosesItsPadding(t *testing.T) {
	names := []string{" p1", "p1", "p1\x00", "p1 "}
	var styles []Style
	for _, name := range names {
		styles = append(styles, Style{name, 280, 280})
	}

	for i, name := range names {
		c := must(New(styles, nil))
		defer c.Close()
		last(t, c, name, Card{Batch: name, Count: 1})
		same(t, must(c.OpenBatches()), []string{"p1"})
		last(t, c, name, sheet(1, name, 280, 280)...)
		for j, other := range names {
			if j != i {
				same(t, last(t, c, other, front(1)), Outcome{Notice: notice(StrayPage)})
			}
		}
		same(t, last(t, c, name, EndOfStack{}).Released, &Batch{Card{"p1", 1, 0}, name, []Sheet{{1, name, false}}})

		restarted := start(t, name)
		for _, other := range names {
			same(t, must(c.IsReleased(other)), true)
			same(t, last(t, restarted, "north", Card{Batch: other, Count: 1}).Notice, notice(AlreadyReleased))
		}
	}
}

func TestPaddingIsWhatANameLoses(t *testing.T) {
	c := start(t, "P")
	for _, char := range []rune("\x00\r \u00a0\u200b\ufeff\U000e0001#ñ區\ufffd\U0010ffff") {
		same(t, IsPadding(char), must(c.IsReleased("P"+string(char))))
	}
	for _, invalid := range []rune{-1, 0xd800, 0x110000} {
		same(t, IsPadding(invalid), false)
	}
}

// Names that were folded, squeezed or cut at a zero byte would make two batches or scanners into one.
func TestNamesCrossUnchanged(t *testing.T) {
	names := []string{"P1", "p 1", "p1", "p1\x00b", "p1\ufffc"} // In order.
	var styles []Style
	for _, name := range names {
		styles = append(styles, Style{name, 280, 280})
	}
	c := must(New(styles, nil))
	defer c.Close()

	var holds []Hold
	for _, name := range names {
		card := Card{Batch: name, Count: 1}
		same(t, last(t, c, name, card), Outcome{})
		holds = append(holds, Hold{card, name, 0, []Finding{{Jammed, 1, 1}}})
	}
	same(t, must(c.OpenBatches()), names)

	for _, name := range names {
		last(t, c, name, Jam{})
	}
	same(t, must(c.Holds()), holds)

	for i, name := range names {
		card := Card{Batch: name, Count: 1}
		last(t, c, name, card)
		last(t, c, name, sheet(1, name, 280, 280)...)
		same(t, last(t, c, name, EndOfStack{}).Released, &Batch{card, name, []Sheet{{1, name, false}}})

		restarted := start(t, names[:i+1]...)
		for j, other := range names {
			same(t, must(c.IsReleased(other)), j <= i)
			same(t, must(restarted.IsReleased(other)), j <= i)
		}
	}
}

func TestACardGivesTheLastBatchsVerdictWithItsOwnNotice(t *testing.T) {
	c := start(t, "counted")
	card := Card{Batch: "A", Count: 1}
	same(t, last(t, c, "north", card, front(1), back(1), Card{Batch: "counted", Count: 1}),
		Outcome{Released: &Batch{card, "north", []Sheet{{1, "city", false}}}, Notice: notice(AlreadyReleased)})
}
