# Scanned ballot side collator

A library for Go that assembles scanners' page readings into two-sided ballot sheets. It releases a
batch that balances, once. It holds any other until a rescan, and says which stack positions to
inspect. Given the county's manifest, it checks each batch against that, and accounts for every
sheet. It keeps nothing on disk, and your program keeps the scanners and the tally.

## Build and try it
You need Stet, Go 1.24 or later, and a C compiler.

    stet release collator.stet --lib c -o hosts/go/lib
    cd hosts/go
    go test ./...
    go run ./cmd/tally < cmd/tally/night.txt

cmd/tally is a small caller. Its sample night has a flipped sheet, a double feed, a jam and a rescan,
and it exits with 1 because one batch is still held and one reading was in no batch.

    tally [--manifest FILE] [COUNTED...] [-- COUNTED...]

Each COUNTED names a batch that's already counted. It has to be one readable word, and may start with
"-" only after the first `--`. The caller refuses any other argument: it names it on standard error,
and exits with 2 before it reads a record.

Each line of FILE is `BATCH SHEETS ASIDE STYLE...`, and the input line
`WHO list BATCH SHEETS ASIDE STYLE...` lists an entry for that run. The caller prints that entry at
once, with any that it replaced. The input line `WHO withdraw BATCH` withdraws one. The caller doesn't
write to the file, so make the same changes there before a restart.

In both the file and the input, a word that starts with "#" starts a comment. A line ends at a line
feed, a carriage return, or the two together, and a byte order mark at the very start is ignored.

**A file that's cut short can look whole,** and the caller can't tell. A manifest that's cut at the end
of a line or a style just lists less, and the night can balance without the rest. A last line that's cut
from `desk withdraw P10` to `desk withdraw P1` withdraws P1. So check that each file is complete, and
compare the report's listed total with the county's.

Ship hosts/go/lib/collator.licenses.txt with your program, since the library has Unicode's tables.

## Call it
Add `require collator v0.0.0` and `replace collator => PATH/hosts/go` to your go.mod, and import
`"collator"`. Use one Collator for all the scanners, and push each scanner's records in order. A
separator `Card` opens a batch, and the next card, an `EndOfStack` or a `Jam` closes it.

```go
styles := []collator.Style{{Name: "city", MinLength: 275, MaxLength: 285}}
counted := []string{"P0"} // The batches that your tally already has.
c, err := collator.New(styles, counted)
if err != nil {
	log.Fatal(err)
}
defer c.Close()

for _, record := range []collator.Record{
	collator.Card{Batch: "P1", Count: 1, Feed: 40},
	collator.Page{Feed: 41, Side: collator.Back, Style: "city", Length: 280},
	collator.Page{Feed: 41, Side: collator.Front, Style: "city", Length: 280},
	collator.EndOfStack{},
} {
	outcome, err := c.Push("north", record)
	if err != nil {
		log.Fatal(err)
	}
	if batch := outcome.Released; batch != nil {
		fmt.Println("count", batch.Card.Batch, batch.Sheets)
	}
	if hold := outcome.Held; hold != nil {
		fmt.Println("inspect", hold.Card.Batch, hold.Findings)
	}
	if notice := outcome.Notice; notice != nil {
		fmt.Println(notice)
	}
}
// Output: count P1 [{41 city true}]
```

Padding is no part of a batch's name, so "P1 " is "P1", and comes back as that. `IsPadding` says which
characters those are.

A released sheet names its feed number, which you match to that scanner's images. Save a batch's name
together with its votes, and pass those names to `New` after a restart. It refuses one that's blank,
all padding or has U+FFFD, and says which. Batches that were open or held then have to be rescanned.
`Holds` and `OpenBatches` list what's still uncounted. If the library runs out of memory, that call and
each later one give `ErrLost`, and you recover as from a restart.

| What was read | What happens |
|-|-|
| The back before the front | Accepted, and marked as flipped |
| A sheet that's too long for its style (for all, if its own is unknown), sides of different styles, two fronts or two backs | Held as a suspected double feed |
| A sheet that's too short, an unknown style, a missing or extra side | Held |
| A skipped or repeated feed number, or one that isn't after the card's | Held |
| More or fewer sheets than the card says, or a jam | Held |
| The card of a batch that's held or still open, on any scanner | A rescan, which starts the batch from nothing. Its notice says if the count has changed |
| The card of a released batch, or one that counts 0, or whose name is blank or garbled | A notice, and no batch is opened |
| A reading with no batch open | A notice, and it isn't counted |

## Use a manifest
Make the collator with `NewWithManifest`. An entry has a batch's name, how many sheets arrived, how
many of those are set aside, and the styles that belong in it. It expects the sheets that aren't set
aside.

```go
manifest := []collator.Entry{{Batch: "P1", Sheets: 3, Styles: []string{"city"}}}
c, err := collator.NewWithManifest(styles, nil, manifest)
if err != nil {
	log.Fatal(err)
}
defer c.Close()

// One of P1's sheets turns out to be torn, so its card now has to count 2.
replaced, err := c.List(collator.Entry{Batch: "P1", Sheets: 3, SetAside: 1, Styles: []string{"city"}})
if refusal := collator.Refusal(0); errors.As(err, &refusal) {
	fmt.Println("tell staff:", refusal)
} else if err != nil {
	log.Fatal(err)
} else if replaced != nil {
	fmt.Println("log the old entry:", *replaced)
}

report, err := c.Reconcile()
if err != nil {
	log.Fatal(err)
}
fmt.Printf("%+v\n", report.Totals)
// Output:
// log the old entry: {P1 3 0 [city]}
// {Listed:3 Released:0 SetAside:1 Outstanding:2}
```

`List` adds a late batch or replaces an entry, unless that batch is open or released. It gives back
the entry that it replaced, for the county's log, or else nil. Save each entry that it accepts, for the
manifest after a restart. `Reconcile` gives every entry with its state, the totals, and the names that
were counted but aren't listed.

`Withdraw` takes a batch off the manifest, as when it was listed by mistake or sent to another center,
and gives back its entry for the county's log. The name may be listed again, and then starts afresh.
It's refused if the batch isn't listed, or is open, held or released, and the error wraps a `Refusal`
as above. Leave a withdrawn entry out of the manifest after a restart.

| What was read | What happens |
|-|-|
| The card of a batch that isn't listed, or one that doesn't count what its entry expects | A notice, and no batch is opened or replaced |
| A good sheet whose style isn't in its batch's entry | Held |

NOTES.md has the rules that must always hold, and the finer ones.

## What's proved
These hold for one collator in the Stet library, for any records, in any order, from any number of
scanners. They take the scanners' readings on trust, so see "What the library can't know" below.

Releases
- A batch is released only if each sheet that its card counts was read as one front and one back of
  the same style, at a length that you allowed, and nothing else was read for it.
- Such a batch is released when it's closed, unless it jammed, the next card's feed number shows that
  more sheets went through, or a sheet's style isn't in its batch's entry. If the next card starts a
  rescan of that same batch, it's replaced and not closed.
- Each released sheet has its readings' feed number and style, and is marked as flipped if the back
  came first.
- No name is released twice, however it's padded, and nor is one that you gave as already counted.
- No collator starts with a counted name that would be unreadable on a card, and no other counted name
  is refused.
- No batch is released empty, or under an unreadable card.

Holds
- A batch that's closed and isn't released is held, with at least one finding. The hold has its card,
  its scanner and the number of feeds.
- The findings name each bad feed's fault and each run of unread feeds. They also name a jam, too many
  sheets, a feed number out of sequence, and too few sheets if nothing else may explain that. There
  are no other findings, and none is repeated.
- A feed with a side that's longer than all of the election's styles is a suspected double feed, even
  if its style is unknown.
- If the feed numbers are in sequence, each finding has exactly the positions that NOTES.md gives. They
  cover the bad feed's paper, whichever of the suspected double feeds were really two sheets. If the
  numbers are out of sequence, one finding covers at least the card's count.
- No finding points deeper than the card's count or the feed numbers allow. That's two sheets for each
  feed, read or not, one for each two readings that are out of sequence, and one more for a jam.

Rescans and notices
- A rescan starts from nothing, and the earlier attempt is gone, whichever scanner it was on. No other
  batch that's open on another scanner is touched.
- A card that counts 0, or disagrees with the manifest, takes away no hold.
- Each reading joins its scanner's open batch, or gets a notice.
- A card gets the first of these notices that applies, and otherwise none: it's unreadable, its batch
  is released, its batch isn't listed, its count isn't the manifest's, it's a rescan with a changed
  count, or it's a rescan. Nothing else gets a notice.
- A batch that was opened is always released, held or open. The lists of held and open batches have
  just those batches, in order of name.

The manifest
- With a manifest, a batch is released only if it's listed, with as many sheets as its entry expects,
  each of a style that belongs. That entry never changes afterwards.
- An entry is refused exactly when its name is unreadable, it leaves no sheet to expect, or it names
  no style or an unknown one. A manifest is also refused for a repeated name, however it's padded.
  `List` also refuses if there's no manifest, or the batch is open, released or counted.
- An entry is kept as it was given, less its name's padding. Listing it changes nothing else, not even
  its batch's hold.
- A listing gives back the entry that it replaced, as it stood, or none if there was none. Nothing but a
  listing or a withdrawal changes an entry, so none leaves the manifest without being given back.
- A withdrawal is refused exactly when there's no manifest, the name isn't listed, or the batch is
  open, held, released or counted.
- Any other withdrawal removes the entry, and gives it back as it stood. It touches no other entry or
  batch. Withdrawing the last entry leaves an empty manifest.
- A refused entry or withdrawal changes nothing.
- Only a withdrawal removes an entry, and a batch that's open or held always has one.
- The reconciliation has each listed batch once, in order of name, with its entry and its real state.
  Each total adds up just its own sheets, and listed equals released plus set aside plus outstanding.
  The names that are counted but not listed are given apart, once each and in order.

Everything else
- A name loses the padding at its ends, and nothing else.
- An election's styles are refused exactly when one has a blank or repeated name, or allows no length.
- The library doesn't panic, though it can run out of memory.

## What's only tested
The proofs stop at the library's C interface, so none of the Go code is proved.
- The order of a hold's findings. tests/election_night.tests compares whole nights, and every stack of
  up to three feeds, with a model that follows the paper. It does so with a manifest and without.
- That findings go deep enough for the sheets that went through after a counter started again.
- Which characters are padding, and which cards and names are unreadable.
- The words for each fault and notice, the answer of `IsDoubleFeed`, and the reason that's given for
  refusing a style, an entry or a withdrawal.
- Which counted name an error points at.
- That the Go package passes values on unchanged. Its tests try both ends of each style's lengths,
  every fault and notice, the largest numbers, and names that differ only slightly.
- That it frees results, and gives `ErrLost` when memory runs out, in `New` or later.
- Its lock. The tests race eight goroutines to list, replace, withdraw and feed the same batches, close
  a collator that's in use, feed 500,000 sheets, and list and withdraw 100,000 batches. Each takes about
  a second at most.
- The caller's output and exit codes, and how it reads its arguments and files.

At run time, the Go package checks that a record's kind and side are valid, and that names are UTF-8.

## What the library can't know
- What happened before a restart. A batch is counted only once if your program saves its name, and a
  name that's changed into another readable one can't be told from a real one. The reconciliation takes a
  counted batch to have had the sheets that its entry expects.
- That two names are one stack. A stack that's fed again under another name, even one that differs by
  a capital, looks like new ballots. A manifest stops that unless the other name is listed, with a
  count and styles that fit.
- That a sheet went through unseen. Two sheets of one style that overlap exactly show up only in the
  count. So does a last sheet with no readings, unless the next card closes the batch and its feed
  number shows the gap. If the card's count leaves that sheet out too, the batch is released without it.
- Where the paper really lies. Positions go by feed numbers, and each number that's skipped is taken
  for a sheet. So a number that's far too high, on a reading or the next card, gives findings far below
  the real stack. A feed is taken for one sheet, or at most two if it's a suspected double feed. If a
  counter starts again within a batch, only the sheets that left two readings are allowed for.
