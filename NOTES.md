# Notes

## Open questions
- Should a hold outlast a restart? A held batch can't be withdrawn, since its hold has to stay in the
  report. But a new collator knows of no earlier attempt, so after a restart that batch is "not fed", and
  staff can withdraw it.

## Rules that must always hold
1. A batch is released only when it has as many sheets as its separator card says.
2. A batch is released only when every sheet has one front and one back of the same style, at that
   style's length. Nothing that was read for it is left out, and nothing is made up.
3. No batch is ever released twice, whichever scanner it's fed through and however its name is
   padded, and also after a restart.
4. A rescan replaces the earlier attempt entirely. Nothing of that attempt reaches the count.
5. A batch that was fed cleanly, with only styles that belong in it, is released. Any other is held,
   and staff are told where to look.
6. No reading is dropped silently, and no batch is forgotten.
7. A card that counts 0 never releases its batch or takes away its hold. No batch is released empty.
8. A rescan never changes a batch's count without staff being told.
9. A finding never points deeper than paper could lie.
10. With a manifest, a batch is released only if it's listed, with just the sheets that its entry
    expects, each of a style that belongs. That entry never changes afterwards.
11. The reconciliation is always true: each listed batch appears once, in its real state, and listed
    equals released plus set aside plus outstanding.
12. A withdrawal touches no other entry or batch.
13. A refused withdrawal changes nothing.
14. No collator starts with an unreadable counted name.
15. No entry leaves the manifest, by replacement or withdrawal, without being given back as it stood.

## Other rules
- A separator card comes before its sheets. The next card, the end of the stack or a jam closes the
  batch.
- A card has a feed number, and its first sheet has the next one. A scanner that starts again at 1 for
  each batch gives its cards 0.
- A reading's side is the printed side, and the scanner reports the face that was up first. So a sheet
  is flipped if its back comes before its front. It's marked, and doesn't hold its batch.
- Staff can't release a held batch by hand. Only a rescan that balances releases it. So a sheet that
  never scans well has to be duplicated, or taken out and the card's count corrected. With a
  manifest, its entry has to set it aside too.
- The caller remembers releases over a restart, since it keeps the tally. It has to save a batch's name
  together with its votes, and give those names to the new collator.
- A collator is refused for its first counted name that would be unreadable on a card. Its styles are
  checked before that, and its manifest after. A counted name may be given twice.
- The sample caller also refuses a counted name that's more than one word once its padding is gone.
- Padding at either end of a batch's name is no part of it: spaces, control characters and invisible
  ones. That goes for a card, an entry, a withdrawal, the names that are already counted, and asking
  whether one is released. Names come back without it. Capitals and inner characters matter.
- Names of styles and scanners are compared exactly.
- A style, or a card's or an entry's name, that isn't UTF-8 counts as unreadable. Any other invalid
  argument from Go is refused, and changes nothing.
- A card is also unreadable if its name has U+FFFD, which decoders put for bad bytes, or is all
  padding.
- A blank back still has to be reported, with its sheet's style. Each sheet of a longer ballot is
  counted by itself.
- Sides are paired by feed number, so different sheets' readings may be interleaved. A sheet's second
  side may arrive any time before its batch closes.
- Feed numbers, lengths and counts have 32 bits. A counter that wraps within a batch holds it.
- A feed number is out of sequence if it isn't after the card's, or has four readings or more, as when
  a counter starts again. Each two readings that it has no position for are taken for one more sheet,
  which moves down the last position of a jam, a long count and the whole stack. Such sheets aren't
  in the hold's number of feeds, and their own faults aren't named.
- If a scanner's numbers jump ahead between batches, push the end of the stack before the next card.
  Otherwise the jump counts as unread sheets.
- A last sheet that left no readings shows only in the count, unless the next card's feed number
  follows on from it. So if it's one more than the card counts, the batch is released without it.
- A batch's own card replaces its open attempt even if that would have balanced. If the attempt was on
  another scanner, that scanner's further readings are strays.
- A rescan's card may have a different count from that of the attempt it replaces, held or open. It
  then gets the notice of a changed count in place of the usual one, and the rescan goes on. A new
  collator knows of no earlier attempt, so after a restart a card gets neither.
- A card that counts 0 is unreadable, whatever it names. It opens nothing and replaces nothing, but
  like any card it closes the batch that's open on its scanner. That batch is judged by the card that
  opened it, even if the two have the same name, and so is released if it was fed cleanly.
- A stack that no card opened is in neither list of batches, and its card and readings each get a
  notice. If any reading came with no batch open, for any reason, the sample caller's report ends with
  "readings in no batch: N", and it exits with 1, unless it has cause to exit with 2.
- After a jam, the whole batch is rescanned. A jam with no batch open does nothing.
- A side whose style is unreadable or unknown is too long if the election has styles and it's longer
  than all of them allow.
- A feed that's long enough for three sheets is taken for two at most. Its batch is held, but later
  positions may be too shallow, and the stack may be called short.
- A feed gets one fault, the first that applies of: too long, a missing or extra side, an unknown
  style, different styles, two fronts or two backs, too short, a style that doesn't belong in the
  batch. The last isn't a suspected double feed, and is also named past the card's count.
- An election is refused if a style's name is blank or repeated, or its range of lengths is empty.
- Position 1 is the sheet after the card. A finding's last position is one deeper for each suspected
  double feed down to it, since each may have put a second sheet in the stack. Its first position
  doesn't move, since each may have been one sheet. A run of unread feeds makes one finding.
- A number that's out of sequence points at the whole stack. So does a short count, which is left out
  if the batch jammed, has such a number, or has a suspected double feed for each missing sheet. The
  whole stack goes down to the card's count or the last sheet, whichever is deeper.
- A long count points at the sheets past the card's count. A jam points at the last feed and the next,
  or at position 1 if nothing was fed.

## Other rules, for the manifest
- A manifest may be empty, and then no card opens a batch. A collator that was made without one
  refuses entries, withdrawals and reconciliation.
- An entry expects the sheets that arrived and aren't set aside. Both numbers have 32 bits.
- An entry is refused for the first that applies of: no manifest, a name that would be unreadable on
  a card, no sheet to expect, no style, an unknown style. It may name a style twice.
- A manifest is refused whole, for its first entry that's refused or repeats a name. It may list a
  batch that's already counted.
- During the night, an entry adds a batch or replaces the entry of that name. A good one is still
  refused while its batch is open, or once it's released or counted. A refusal changes nothing.
- An entry that's replaced is given back even if the new one is the same. A refusal gives back none.
- A held batch keeps its hold when its entry is replaced, until it's rescanned.
- Staff may withdraw an entry by its batch's name, and get it back as it stood. The batch is then as if
  it had never been listed, and starts afresh if it's listed again. Withdrawing the last entry leaves
  an empty manifest.
- A withdrawal is refused for the first that applies of: no manifest, a name that isn't listed, a
  batch that's released or counted (rule 10), held (rules 6 and 8) or open (rules 5 and 10). A name
  that isn't UTF-8 isn't listed.
- A held batch can't be withdrawn even if its paper goes to another center. Its hold is a discrepancy
  that has to stay in the report, and its sheets stay outstanding.
- The caller keeps entries and withdrawals over a restart. A new collator knows of no earlier attempt,
  so it lets staff withdraw a batch that was open or held before the restart.
- A card gets the first notice that applies, as things stood before it: unreadable, already released,
  not on the manifest, not the count that its entry expects, and then those of a rescan. A card with
  one of the manifest's notices opens and replaces nothing, and closes its scanner's batch, just as
  one that counts 0 does.
- The reconciliation gives every entry, in order of name, as not fed, open, held or released. A batch
  that was already counted is released, with the sheets that its entry expects.
- Sheets that are set aside are in that total whatever their batch's state. Outstanding sheets are
  expected, but not released. Names that were counted but aren't listed are given apart, once each and
  in order, and are in no total.
- The sample caller takes `--manifest FILE` only as its first two arguments. It exits with 2, before
  it reads a record, if the file is bad or missing or isn't named. FILE is whatever comes second, even if
  it starts with "-".
- The sample caller stops at one refused argument, so it may take several runs to see them all.
- A `list` line that's accepted prints "WHO listed BATCH SHEETS ASIDE STYLE..." at once, in the line's
  own words. If it replaced an entry, that follows ", in place of ", in the same form but as it was kept,
  with no padding or leading zeros.
- A `list` line that's refused, even for having no style or no manifest, is printed with its reason,
  and doesn't change the exit code. One that lacks a number, or has a bad one, stops the run like any
  bad line.
- A `withdraw` line prints its entry's name and numbers at once. One that's refused is printed like a
  `list` line, and doesn't change the exit code. One with no name, or more than one, is a bad line.
- With a manifest, the sample caller's report has the reconciliation, even if its run stops early. A
  batch has a "set aside" line only if that's above 0. It exits with 1 if any sheet is outstanding, or
  any batch is counted but not listed.
