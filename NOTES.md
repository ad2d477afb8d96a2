# Notes

## Rules that must always hold
1. A batch is released only when it has as many sheets as its separator card says.
2. A batch is released only when every sheet has one front and one back of the same style, at that
   style's length. Nothing that was read for it is left out, and nothing is made up.
3. No batch is ever released twice, whichever scanner it's fed through and however its name is
   padded, and also after a restart.
4. A rescan replaces the earlier attempt entirely. Nothing of that attempt reaches the count.
5. A batch that was fed cleanly, with only styles that belong in it, is released. Any other is held,
   and staff are told where to look.
6. No reading is dropped silently, and no batch is forgotten.
7. A card that counts 0 never releases its batch or takes away its hold. No batch is released empty.
8. A rescan never changes a batch's count without staff being told.
9. A finding never points deeper than the card's count or the feed numbers allow. The limit goes by
   those numbers, and not by the real paper.
10. With a manifest, a batch is released only if it's listed, with just the sheets that its entry
    expects, each of a style that belongs. That entry never changes afterwards.
11. The reconciliation is always true: each listed batch appears once, in its real state, and listed
    equals released plus set aside plus outstanding.
12. A withdrawal touches no other entry or batch.
13. A refused withdrawal changes nothing.
14. No collator starts with an unreadable counted name.
15. No entry leaves the manifest, by replacement or withdrawal, without being given back as it stood.

## Other rules
These are the ones that neither SPEC.md nor README.md gives.

### Names
- Padding is the spaces, control characters and invisible ones at either end of a batch's name. It's
  ignored wherever a batch is named. Capitals and inner characters matter, and the names of styles and
  scanners are compared exactly.
- A card is unreadable if it counts 0, or if its name is all padding, isn't UTF-8, or has U+FFFD, which
  decoders put for bad bytes. The same names are unreadable in an entry, and so are never listed.
- A style that isn't UTF-8 is unreadable in a reading, and unknown in an entry. Any other invalid
  argument from Go is refused, and changes nothing.

### Cards and readings
- Sides are paired by feed number, so different sheets' readings may be interleaved. A sheet's second
  side may arrive any time before its batch closes.
- A blank back still has to be reported, with its sheet's style. Each sheet of a longer ballot is
  counted by itself.
- Feed numbers, lengths and numbers of sheets have 32 bits. A counter that wraps within a batch holds it.
- If a scanner's numbers jump ahead between batches, push the end of the stack before the next card.
  Otherwise the jump counts as unread sheets.
- A card that opens no batch replaces nothing, but it still closes the batch that's open on its scanner.
  That batch is judged by the card that opened it, even if the two have the same name. A stack that no
  card opened is in neither list of batches.
- A card's notice goes by how things stood before it, and so before the batch that it closes.
- A jam with no batch open does nothing.

### Holds and rescans
- Only a rescan of the whole batch that balances releases a held batch, even after a jam. Staff can't
  do it by hand. So a sheet that never scans well has to be duplicated, or taken out and the card's count
  corrected. With a manifest, its entry has to set it aside too.
- A batch's own card replaces its open attempt even if that would have balanced. If the attempt was on
  another scanner, that scanner's further readings are strays.
- A restart forgets every attempt, so the next card of a batch that was open or held gets neither
  notice of a rescan.

### Findings
- A feed gets one fault, the first that applies of: too long, a missing or extra side, an unknown
  style, different styles, two fronts or two backs, too short, a style that doesn't belong in the
  batch. The last isn't a suspected double feed, and is also named past the card's count. In an election
  with no styles, no side is too long.
- Position 1 is the sheet after the card. A finding's last position is one deeper for each suspected
  double feed down to it, since each may have put a second sheet in the stack. Its first position
  doesn't move, since each may have been one sheet. A run of unread feeds makes one finding.
- A feed number is out of sequence if it isn't after the card's, or has four readings or more, as when
  a counter starts again. Each two readings that it has no position for are taken for one more sheet,
  which moves down the last position of a jam, a long count and the whole stack. Such sheets aren't
  in the hold's number of feeds, and their own faults aren't named.
- A number that's out of sequence points at the whole stack. So does a short count, which is left out
  if the batch jammed, has such a number, or has a suspected double feed for each missing sheet. The
  whole stack goes down to the card's count or the last sheet, whichever is deeper.
- A long count points at the sheets past the card's count. A jam points at the last feed and the next,
  or at position 1 if nothing was fed.

### The manifest, and refusals
- A new collator's styles are checked first, then its counted names, and then its manifest. It's
  refused whole, for the first one that's bad. A counted name may be given twice, and may be listed.
- A manifest may be empty, and then no card opens a batch. With no manifest, there's no reconciliation.
- An entry is refused for the first that applies of: no manifest, an unreadable name, no sheet to
  expect, no style, an unknown style, a batch that's released, counted or open. It may name a style twice.
- An entry that's replaced is given back even if the new one is the same. A refusal gives back none.
- A withdrawal is refused for the first that applies of: no manifest, a name that isn't listed, a
  batch that's released or counted (rule 10), held (rules 6 and 8) or open (rules 5 and 10).
- A held batch can't be withdrawn even if its paper goes to another center. Its hold is a discrepancy
  that has to stay in the report, and its sheets stay outstanding.
- In the reconciliation, a batch is not fed, open, held or released, and one that was already counted
  is released. Sheets that are set aside are in that total whatever their batch's state. Outstanding
  sheets are expected, but not released. Names that were counted but aren't listed are in no total.

### The sample caller
- FILE is whatever follows `--manifest`, even if it starts with "-". A counted name's padding is no
  part of its one word. The caller stops at one refused argument, so it may take several runs to see
  them all.
- A `list` line that's accepted prints "WHO listed BATCH SHEETS ASIDE STYLE...", in the line's own
  words. If it replaced an entry, that follows ", in place of ", in the same form but as it was kept,
  with no padding or leading zeros. A `withdraw` line prints its entry's name and numbers at once.
- A `list` or `withdraw` line that's refused, even for having no style or no manifest, is printed with
  its reason, and doesn't change the exit code. A `list` line that lacks a number or has a bad one is a
  bad line, which stops the run. So is a `withdraw` line with no name, or more than one.
- With a manifest, the report has the reconciliation, even if the run stops early. A batch has a "set
  aside" line only if that's above 0. If any reading came with no batch open, for any reason, the report
  ends with "readings in no batch: N".
