# Scanned ballot side collator

This is a library for the Go program that counts a county's ballots on election night. Scanners report
each side of a sheet separately, and the library pairs those readings into sheets and batches. It
releases a batch for counting if the batch matches its separator card, and never releases it twice. It
holds any other batch until a rescan, and tells staff which positions in the stack to inspect.

Given the county's manifest, which lists the batches that arrived, it also accounts for every sheet. It
keeps nothing on disk, and your program keeps the scanners and the tally.

## Try it
You need Stet, Go 1.24 or later, and a C compiler. These commands build the library, and give a short
night to tally, which is a small sample caller. Batch P1's only sheet is upside down. P2's two sheets go
through together, so staff separate them and scan P2 again.

```sh
stet release collator.stet --lib c -o hosts/go/lib
cd hosts/go
go run ./cmd/tally <<END
north 1 card P1 1
north 2 back city 280
north 2 front city 280
north 3 card P2 2
north 4 front city 402
north 4 back city 402
north end
north 5 card P2 2
north 6 front city 280
north 6 back city 280
north 7 front rural 356
north 7 back rural 356
north end
END
```

The caller prints this:

```
north released P1: 1 counted, 1 flipped
north HELD P2: 1 fed, and the card says 2
  inspect positions 1 to 2: suspected double feed: too long for its style
north 5 card P2 2: this rescan replaces the batch's earlier attempt
north released P2: 2 counted, 0 flipped
counted city: 2
counted rural: 1
```

Each line of the input is one record from a scanner, in one of these forms.

| Record | What it means |
|-|-|
| `SCANNER FEED card BATCH COUNT` | A separator card was fed, and COUNT sheets should follow it. |
| `SCANNER FEED front STYLE LENGTH` | The front of a sheet was read, with its ballot style and its measured length. |
| `SCANNER FEED back STYLE LENGTH` | The back of a sheet was read. |
| `SCANNER end` | The operator has no more sheets for the batch. |
| `SCANNER jam` | The scanner jammed. |

FEED is the number that the scanner gave to that piece of paper, and a card's first sheet has the next
number after the card's. So a scanner that starts again at 1 for each batch gives its cards 0. The front
and the back are the sides as they're printed, and the scanner reports the one that was up first.

The caller knows two styles: city is 275 to 285 millimeters long, and rural is 351 to 361. There's a
longer night, on two scanners, in hosts/go/cmd/tally/night.txt.

## Call it from Go
Add `require collator v0.0.0` and `replace collator => PATH/hosts/go` to your go.mod, and import
`"collator"`. Use one Collator for all the scanners, and push each scanner's records in order. A
separator `Card` opens a batch, and the next card, an `EndOfStack` or a `Jam` closes it.

```go
styles := []collator.Style{{Name: "city", MinLength: 275, MaxLength: 285}}
counted := []string{"P0"} // The batches that your tally already has.
c, err := collator.New(styles, counted)
if err != nil {
	log.Fatal(err)
}
defer c.Close()

for _, record := range []collator.Record{
	collator.Card{Batch: "P1", Count: 1, Feed: 40},
	collator.Page{Feed: 41, Side: collator.Back, Style: "city", Length: 280},
	collator.Page{Feed: 41, Side: collator.Front, Style: "city", Length: 280},
	collator.EndOfStack{},
} {
	outcome, err := c.Push("north", record)
	if err != nil {
		log.Fatal(err)
	}
	if batch := outcome.Released; batch != nil {
		fmt.Println("count", batch.Card.Batch, batch.Sheets)
	}
	if hold := outcome.Held; hold != nil {
		fmt.Println("inspect", hold.Card.Batch, hold.Findings)
	}
	if notice := outcome.Notice; notice != nil {
		fmt.Println(notice)
	}
}
// Output: count P1 [{41 city true}]
```

Padding is no part of a batch's name, so "P1 " is "P1", and comes back as that. `IsPadding` says which
characters those are.

A released sheet names its feed number, which you match to that scanner's images. `Holds` and
`OpenBatches` list what's still uncounted. Ship hosts/go/lib/collator.licenses.txt with your program,
since the library has Unicode's tables.

| What was read | What happens |
|-|-|
| The back before the front | Accepted, and marked as flipped |
| A sheet that's too long for its style (for all, if its own is unknown), sides of different styles, two fronts or two backs | Held as a suspected double feed |
| A sheet that's too short, an unknown style, a missing or extra side | Held |
| A skipped or repeated feed number, or one that isn't after the card's | Held |
| More or fewer sheets than the card says, or a jam | Held |
| The card of a batch that's held or still open, on any scanner | A rescan, which starts the batch from nothing. Its notice says if the count has changed |
| The card of a released batch, or one that counts 0, or whose name is blank or garbled | A notice, and no batch is opened |
| A reading with no batch open | A notice, and it isn't counted |

## Use a manifest
Make the collator with `NewWithManifest`. An entry has a batch's name, how many sheets arrived, how
many of those are set aside, and the styles that belong in it. It expects the sheets that aren't set
aside.

```go
manifest := []collator.Entry{{Batch: "P1", Sheets: 3, Styles: []string{"city"}}}
c, err := collator.NewWithManifest(styles, nil, manifest)
if err != nil {
	log.Fatal(err)
}
defer c.Close()

// One of P1's sheets turns out to be torn, so its card now has to count 2.
replaced, err := c.List(collator.Entry{Batch: "P1", Sheets: 3, SetAside: 1, Styles: []string{"city"}})
if refusal := collator.Refusal(0); errors.As(err, &refusal) {
	fmt.Println("tell staff:", refusal)
} else if err != nil {
	log.Fatal(err)
} else if replaced != nil {
	fmt.Println("log the old entry:", *replaced)
}

report, err := c.Reconcile()
if err != nil {
	log.Fatal(err)
}
fmt.Printf("%+v\n", report.Totals)
// Output:
// log the old entry: {P1 3 0 [city]}
// {Listed:3 Released:0 SetAside:1 Outstanding:2}
```

`List` adds a late batch or replaces an entry, unless that batch is open or released. It gives back
the entry that it replaced, for the county's log, or else nil. `Reconcile` gives every entry with its
state, the totals, and the names that were counted but aren't listed.

`Withdraw` takes a batch off the manifest, as when it was listed by mistake or sent to another center,
and gives back its entry for the county's log. The name may be listed again, and then starts afresh.
It's refused if the batch isn't listed, or is open, held or released, and the error wraps a `Refusal`
as above.

| What was read | What happens |
|-|-|
| The card of a batch that isn't listed, or one that doesn't count what its entry expects | A notice, and no batch is opened or replaced |
| A good sheet whose style isn't in its batch's entry | Held |

## Restart
A new collator knows only what you give it. So save each released batch's name together with its votes,
and pass those names as the counted ones. A name that's blank, all padding or has U+FFFD is refused, and
the error says which. With a manifest, save each entry that `List` accepts, and leave out each one that
was withdrawn.

Batches that were open or held have to be rescanned. **A hold doesn't outlast a restart.** Its batch is
then "not fed" and can be withdrawn, and with no manifest it's on no list at all. So the county should
keep the earlier run's report.

If the library runs out of memory, that call and each later one give `ErrLost`, and you recover as from a
restart.

## The sample caller

    tally [--manifest FILE] [COUNTED...] [-- COUNTED...]

Each COUNTED names a batch that's already counted. It has to be one readable word, and may start with
"-" only after the first `--`. The manifest has to come first. The caller refuses any other argument, and
names it on standard error.

Each line of FILE is `BATCH SHEETS ASIDE STYLE...`, and the input line
`WHO list BATCH SHEETS ASIDE STYLE...` lists an entry for that run. The caller prints that entry at
once, with any that it replaced. The input line `WHO withdraw BATCH` withdraws one. The caller doesn't
write to the file, so make the same changes there before a restart.

In both the file and the input, a word that starts with "#" starts a comment. A line ends at a line
feed, a carriage return, or the two together, and a byte order mark at the very start is ignored.

The caller exits with 2, before it reads a record, if an argument is refused or FILE is bad, missing or
not named. It also exits with 2 if it can't go on, as after a bad line, but it first reports what it has
counted. Otherwise it exits with 1 if a batch is left held or open, a reading came with no batch open, a
listed sheet is outstanding, or a counted batch isn't on its manifest.

**A file that's cut short can look whole,** and the caller can't tell. A manifest that's cut at the end
of a line or a style just lists less, and the night can balance without the rest. A last line that's cut
from `desk withdraw P10` to `desk withdraw P1` withdraws P1. So check that each file is complete, and
compare the report's listed total with the county's.

## What's proved
These hold for one collator in the Stet library, for any records, in any order, from any number of
scanners. They take the scanners' readings on trust, so see "What the library can't know" below. NOTES.md
has the rules that must always hold, and the finer ones. `stet prove --thorough` checks the proofs.

### Releases
- A batch is released only if each sheet that its card counts was read as one front and one back of
  the same style, at a length that you allowed, and nothing else was read for it.
- Such a batch is released when it's closed, unless it jammed, the next card's feed number shows that
  more sheets went through, or a sheet's style isn't in its batch's entry. If the next card starts a
  rescan of that same batch, it's replaced and not closed.
- Each released sheet has its readings' feed number and style, and is marked as flipped if the back
  came first.
- No name is released twice, however it's padded, and nor is one that you gave as already counted.
- No collator starts with a counted name that would be unreadable on a card, and no other counted name
  is refused.
- No batch is released empty, or under an unreadable card.

### Holds
- A batch that's closed and isn't released is held, with at least one finding. The hold has its card,
  its scanner and the number of feeds.
- The findings name each bad feed's fault and each run of unread feeds. They also name a jam, too many
  sheets, a feed number out of sequence, and too few sheets if nothing else may explain that. There
  are no other findings, and none is repeated.
- A feed with a side that's longer than all of the election's styles is a suspected double feed, even
  if its style is unknown.
- If the feed numbers are in sequence, each finding has exactly the positions that NOTES.md gives. They
  cover the bad feed's paper, whichever of the suspected double feeds were really two sheets. If the
  numbers are out of sequence, one finding covers at least the card's count.
- No finding points deeper than the card's count or the feed numbers allow. That's two sheets for each
  feed, read or not, one for each two readings that are out of sequence, and one more for a jam.

### Rescans and notices
- A rescan starts from nothing, and the earlier attempt is gone, whichever scanner it was on. No other
  batch that's open on another scanner is touched.
- A card that counts 0, or disagrees with the manifest, takes away no hold.
- Each reading joins its scanner's open batch, or gets a notice.
- A card gets the first of these notices that applies, and otherwise none: it's unreadable, its batch
  is released, its batch isn't listed, its count isn't the manifest's, it's a rescan with a changed
  count, or it's a rescan. Nothing else gets a notice.
- A batch that was opened is always released, held or open. The lists of held and open batches have
  just those batches, in order of name.

### The manifest
- With a manifest, a batch is released only if it's listed, with as many sheets as its entry expects,
  each of a style that belongs. That entry never changes afterwards.
- An entry is refused exactly when its name is unreadable, it leaves no sheet to expect, or it names
  no style or an unknown one. A manifest is also refused for a repeated name, however it's padded.
  `List` also refuses if there's no manifest, or the batch is open, released or counted.
- An entry is kept as it was given, less its name's padding. Listing it changes nothing else, not even
  its batch's hold.
- A listing gives back the entry that it replaced, as it stood, or none if there was none. Nothing but a
  listing or a withdrawal changes an entry, so none leaves the manifest without being given back.
- A withdrawal is refused exactly when there's no manifest, the name isn't listed, or the batch is
  open, held, released or counted.
- Any other withdrawal removes the entry, and gives it back as it stood. It touches no other entry or
  batch. Withdrawing the last entry leaves an empty manifest.
- A refused entry or withdrawal changes nothing.
- Only a withdrawal removes an entry, and a batch that's open or held always has one.
- The reconciliation has each listed batch once, in order of name, with its entry and its real state.
  Each total adds up just its own sheets, and listed equals released plus set aside plus outstanding.
  The names that are counted but not listed are given apart, once each and in order.

### Everything else
- A name loses the padding at its ends, and nothing else.
- An election's styles are refused exactly when one has a blank or repeated name, or allows no length.
- The library doesn't panic, though it can run out of memory.

## What's only tested
The proofs stop at the library's C interface, so none of the Go code is proved.
`stet test --thorough --scripts` runs all of the tests, including those in Go.
- The order of a hold's findings is only tested. tests/election_night.tests compares whole nights, and
  every stack of up to three feeds, with a model that follows the paper. It does so with a manifest and
  without.
- Tests check that findings go deep enough for the sheets that went through after a counter started again.
- Tests check which characters are padding, and which cards and names are unreadable.
- Tests check the words for each fault and notice, the answer of `IsDoubleFeed`, the reason that's given
  for refusing a style, an entry or a withdrawal, and which counted name an error points at.
- The Go package is tested to pass values on unchanged. Its tests try both ends of each style's lengths,
  every fault and notice, the largest numbers, and names that differ only slightly.
- It's tested to free results, and to give `ErrLost` when memory runs out, in `New` or later.
- Its lock is tested under load. The tests race eight goroutines to list, replace, withdraw and feed the
  same batches, close a collator that's in use, feed 500,000 sheets, and list and withdraw 100,000
  batches. Each takes about a second at most.
- The caller's tests check its output and exit codes, and how it reads its arguments and files.

At run time, the Go package checks that a record's kind and side are valid, and that names are UTF-8.

## What the library can't know
- It doesn't know what happened before a restart. A batch is counted only once if your program saves its
  name, and a name that's changed into another readable one can't be told from a real one. The
  reconciliation takes a counted batch to have had the sheets that its entry expects.
- It can't tell that two names are one stack. A stack that's fed again under another name, even one that
  differs by a capital, looks like new ballots. A manifest stops that unless the other name is listed,
  with a count and styles that fit.
- It can't always tell that a sheet went through unseen. Two sheets of one style that overlap exactly
  show up only in the count. So does a last sheet with no readings, unless the next card closes the batch
  and its feed number shows the gap. If the card's count leaves that sheet out too, the batch is released
  without it.
- It doesn't know where the paper really lies. Positions go by feed numbers, and each number that's
  skipped is taken for a sheet. So a number that's far too high, on a reading or the next card, gives
  findings far below the real stack. A feed is taken for one sheet, or at most two if it's a suspected
  double feed. If a counter starts again within a batch, only the sheets that left two readings are
  allowed for.
- It doesn't suspect every double feed, so later findings can be too shallow, and the stack may be called
  short. That's so for two fronts of which one has no readable style, for three sides of two styles, and
  for a feed with no readable style that's too long only for its own batch's styles. It's also so for a
  feed of three sheets, and for any feed after a counter starts again. Each such batch is still held.
- It can't tell a late side from a new one, if the scanner numbers each batch from 1. A side from before
  a rescan that arrives after the rescan's card can then reach the count, if the rescan also loses its
  own reading of that side. A scanner whose numbers run on gets that batch held.

## Other limits
- A reading that's refused with `ErrInvalid`, as when it has no `Side`, holds nothing. The library never
  sees it, so its batch is released if the rest balances. There's no way to report an unreadable side.
- A manifest whose entries each name thousands of styles is slow to load. With 10,000 entries that each
  named 4,000 styles, `NewWithManifest` took 37 seconds and 3.4 GB. Listing them one at a time took 7
  seconds and 1.5 GB.
- The Go package can't be vendored, since `go mod vendor` leaves out lib/collator.h. The `replace` line
  above works without vendoring.
