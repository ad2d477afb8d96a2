package collator_test

import (
	"fmt"
	"testing"

	. "collator"
)

func TestACardHasToCountWhatIsNotSetAside(t *testing.T) {
	c := startListed(t, []Entry{{fmt.Sprint(" P", 1), 3, 1, []string{fmt.Sprint("ci", "ty")}}})
	same(t, last(t, c, "north", Card{Batch: "P1", Count: 3}), Outcome{Notice: notice(UnexpectedCount)})
	same(t, len(last(t, c, "north", cleanStack("P1", 2)...).Released.Sheets), 2)
}

// A caller who read no entries into a nil slice mustn't end up with no manifest.
func TestAnEmptyManifestListsNothing(t *testing.T) {
	for _, entries := range [][]Entry{nil, {}} {
		same(t, last(t, startListed(t, entries), "north", Card{Batch: "P1", Count: 2}).Notice, notice(UnlistedBatch))
	}
}

var badEntries = []struct {
	entry Entry
	want  Refusal
}{
	{Entry{" ", 2, 0, city}, UnreadableName},
	{Entry{"P\xff", 2, 0, city}, UnreadableName},
	{Entry{"P1", 0, 0, city}, NoSheets},
	{Entry{"P1", 2, 2, city}, NoSheets},
	{Entry{"P1", 2, 3, city}, NoSheets},
	{Entry{"P1", 2, 0, nil}, NoStyle},
	{Entry{"P1", 2, 0, []string{"City"}}, StyleNotInElection},
	{Entry{"P1", 2, 0, []string{"city", "ci\xffty"}}, StyleNotInElection},
}

func TestInvalidManifests(t *testing.T) {
	for _, test := range badEntries {
		c, err := NewWithManifest(disjointStyles, nil, []Entry{manifest[1], test.entry, manifest[2]})
		same(t, c, nil)
		refused(t, err, test.want)
	}

	_, err := NewWithManifest(disjointStyles, nil, []Entry{{"P1", 2, 0, city}, {"P1 ", 2, 0, city}})
	refused(t, err, RepeatedName)
	same(t, fmt.Sprint(err), `collator: invalid argument: entry 2, "P1 ": this batch is on the manifest twice`)

	_, err = NewWithManifest([]Style{{}}, nil, manifest)
	same(t, fmt.Sprint(err), `collator: invalid argument: style "" has a blank name`)
}

func TestListingDuringTheNight(t *testing.T) {
	c := startListed(t, manifest, "X")
	for _, test := range badEntries {
		listRefused(t, c, test.entry, test.want)
	}
	listRefused(t, c, Entry{"X", 1, 0, city}, BatchReleased)
	listRefused(t, start(t), manifest[0], NoManifest)

	same(t, last(t, c, "north", Card{Batch: "P1", Count: 2}), Outcome{})
	_, err := c.List(Entry{"P1 ", 1, 0, city})
	same(t, fmt.Sprint(err), `collator: invalid argument: entry "P1 ": this batch is open, so it can't be listed now`)

	// The collator keeps its own copy of an entry.
	styles := []string{"rural", fmt.Sprint("ci", "ty")}
	same(t, must(c.List(Entry{fmt.Sprint("P", 9), 3, 2, styles})), nil)
	styles[1] = "rural"
	same(t, len(last(t, c, "south", cleanStack("P9", 1)...).Released.Sheets), 1)
}

func TestAReplacedEntryComesBackWhole(t *testing.T) {
	c := startListed(t, []Entry{{"P1", 50, 0, city}})
	both := []string{"city", "rural"}
	same(t, must(c.List(Entry{" P1 ", 50, 1, both})), &Entry{"P1", 50, 0, city})
	same(t, must(c.List(Entry{" P1 ", 50, 1, both})), &Entry{"P1", 50, 1, both})
	same(t, must(c.List(Entry{"P2", 1, 0, []string{"rural"}})), nil)
	listRefused(t, c, Entry{"P1", 50, 0, nil}, NoStyle)
	same(t, must(c.Reconcile()).Totals, Totals{51, 0, 1, 50})
	same(t, must(c.List(must(c.Withdraw("P2")))), nil)
}

func TestAWithdrawnEntryComesBackWhole(t *testing.T) {
	c := startListed(t, []Entry{{"P1O\x00", 3, 1, []string{"rural", "city"}}, manifest[0]})
	same(t, must(c.Withdraw(" P1O ")), Entry{"P1O", 3, 1, []string{"rural", "city"}})
	same(t, must(c.Reconcile()).Batches, []Standing{{manifest[0], NotFed}})
	same(t, last(t, c, "north", Card{Batch: "P1O", Count: 2}).Notice, notice(UnlistedBatch))
}

func TestRefusedWithdrawalsChangeNothing(t *testing.T) {
	c := startListed(t, manifest, "P10")
	last(t, c, "north", Card{Batch: "P1", Count: 2}, Jam{}, Card{Batch: "P2", Count: 3})
	before := must(c.Reconcile())
	for batch, want := range map[string]Refusal{
		"P9":     NotListed,
		"":       NotListed,
		"P1\xff": NotListed,
		"P1":     WithdrawingHeld,
		"P2":     WithdrawingOpen,
		"P10":    WithdrawingReleased,
	} {
		entry, err := c.Withdraw(batch)
		refused(t, err, want)
		same(t, entry, Entry{})
		same(t, must(c.Reconcile()), before)
	}

	_, err := start(t).Withdraw("P1 ")
	refused(t, err, NoManifest)
	same(t, fmt.Sprint(err), `collator: invalid argument: batch "P1 ": there's no manifest`)
}

func TestAHoldDoesNotOutlastARestart(t *testing.T) {
	entry := Entry{"P1", 1, 0, city}
	c := startListed(t, []Entry{entry})
	last(t, c, "north", Card{Batch: "P1", Count: 1}, Jam{})
	refused(t, errorOf(c.Withdraw("P1")), WithdrawingHeld)

	restarted := startListed(t, []Entry{entry})
	same(t, must(restarted.Holds()), []Hold{})
	same(t, must(restarted.Reconcile()).Batches, []Standing{{entry, NotFed}})
	same(t, must(restarted.Withdraw("P1")), entry)
}

func TestEachRefusalHasItsConstantAndItsWords(t *testing.T) {
	words := map[Refusal]string{
		UnreadableName:     "this entry's name would be unreadable on a card",
		NoSheets:           "this entry leaves no sheet to expect",
		NoStyle:            "this entry names no style",
		StyleNotInElection: "this entry names a style that isn't in this election",
		RepeatedName:       "this batch is on the manifest twice",
		NoManifest:         "there's no manifest",
		BatchOpen:          "this batch is open, so it can't be listed now",
		BatchReleased:      "this batch was already released, so it can't be listed",

		NotListed:           "this batch isn't on the manifest",
		WithdrawingOpen:     "this batch is open, so it can't be withdrawn",
		WithdrawingHeld:     "this batch is held, so it can't be withdrawn",
		WithdrawingReleased: "this batch was already released, so it can't be withdrawn",
	}
	for refusal, want := range words {
		same(t, refusal.Error(), want)
	}
	same(t, Refusal(len(words)).Error(), fmt.Sprintf("Refusal(%d)", len(words)))
}

func TestTheReconciliationComesBackWhole(t *testing.T) {
	both := []string{"rural", "city"}
	c := startListed(t, []Entry{{"d", 4000, 40, city}, {"c ", 300, 30, both}, {"b", 20, 2, city}, {"a", 3, 1, city}},
		"Y", "X ")
	last(t, c, "north", cleanStack("a", 2)...)
	last(t, c, "north", Card{Batch: "b", Count: 18}, Jam{}, Card{Batch: "c", Count: 270})
	same(t, must(c.Reconcile()), Reconciliation{
		Batches: []Standing{
			{Entry{"a", 3, 1, city}, Released},
			{Entry{"b", 20, 2, city}, Held},
			{Entry{"c", 300, 30, both}, Open},
			{Entry{"d", 4000, 40, city}, NotFed},
		},
		Unlisted: []string{"X", "Y"},
		Totals:   Totals{Listed: 4323, Released: 2, SetAside: 73, Outstanding: 4248},
	})

	_, err := start(t).Reconcile()
	refused(t, err, NoManifest)
}
