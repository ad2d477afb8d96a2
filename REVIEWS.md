# Reviews
Gaps 4, 9, 10 and 12 have since been mended, and so have the `#` in gap 6 and the silent `list` line in
gap 11. On gap 3, the owner has decided that a held batch can't be withdrawn.

## 2027-01-07, after withdrawals were added
No bug was found.

### What was tried
All of it was on a release build, made as README.md says, and called from another Go module or through
the sample caller.
- 20,000 random nights on two scanners, against a model written for this review. They mixed padded
  names, counted batches, listings, withdrawals, misfeeds, jams and rescans. Each release, hold, notice,
  refusal and reconciliation agreed, though the model didn't check findings' positions. Every string
  was overwritten after its call, and the library had kept none of Go's memory.
- Eight goroutines listing, withdrawing and feeding 300 batches, with the race detector and cgo's
  strict checks. Each batch was released once.
- Every Unicode character as padding, names that aren't UTF-8, a 3 MB name, nil and pointer records,
  and a closed collator.
- 400,000 withdrawals in either order (0.6 s), 400,000 batches on 200 scanners (4 s), 400,000 readings
  with one feed number or widely spaced ones, and 20,000 styles. None was slow. The ticket's
  case 7 took 0.8 s through the caller.
- The caller with restarts, a counter that wraps, files cut short, byte order marks, batches and
  scanners named like its keywords, an overlong line, and its own output as input.

### For the owner to decide
Each of these was seen, and could hurt a user, but looks deliberate. The worst come first. "A sheet" is
a city front and back of 280.

1. **A batch can be released with a ballot uncounted, and nobody is told.** Card P1 at feed 0 counts 1,
   then come sheet 1, `end`, and card P2 at feed 3. Feed 2 left no readings, but P1 is released and the
   caller exits with 0. Without the `end`, P1 is held. Should a jump after an `end` get a notice?
2. **A batch that's listed under two names can be counted twice.** With P1O and P10 both listed as 1
   city sheet, the same stack is released under each card, and the night balances. With no manifest,
   so is "Peña" when one scanner sends the ñ as one character and another as two. Should names that
   look the same be one batch?
3. **A mistaken entry whose card was fed can't be withdrawn.** With P1O and P10 listed, feed card P1O
   alone and `end`, and then feed P10 cleanly. `desk withdraw P1O` is refused as held, though it has no
   readings, and `list` can't set all its sheets aside. So the night never balances, which is what the
   ticket set out to cure. The same goes for a batch that jams and is sent to another center, which is
   the open question in NOTES.md. After a restart, the same withdrawal is accepted.
4. **A misplaced `--manifest` turns the manifest off without a word.** `tally P0 --manifest FILE` and
   `tally --manifest=FILE` take those words for counted batches. An unlisted batch is then released,
   unfed ones aren't reported, and the exit code is 0. Should the caller refuse such arguments?
5. **After a restart, an out-of-date manifest still balances.** The file says `P1 1 0 city`, staff list
   P1 with 3 sheets, and it's released with 3. Run again with P1 counted, the caller reports "1 listed,
   1 released" and exits with 0. Should the counted names come with their counts?
6. **The caller acts on the front part of a name or a file.** A `#` starts a comment even within a word,
   which neither README.md nor NOTES.md says. So `desk withdraw P1#2` withdraws P1, and the night can
   balance without P1's sheets. A last line that's cut from `desk withdraw P1O` to `desk withdraw P1`
   does the same. Both do print "withdrew P1". A manifest that's cut within its last style is refused,
   but one that's cut at a line's end just lists fewer batches.
7. **One wrong feed number sends staff far below the stack.** Card P1 at feed 0 counts 2, and its sheets
   are numbered 1 and 4000000000. The hold says "inspect positions 2 to 3999999999", since each skipped
   number is taken for a sheet. Rule 9 in NOTES.md holds only in that sense. Should a jump far past the
   card's count be out of sequence?
8. **Three sheets in one feed make later findings too shallow.** Card P1 counts 4, feed 1 measures 800,
   and feed 2 has one side. That sheet is at position 4, but its finding says 2 to 3, and the stack is
   called short. The batch is held.

## 2027-01-07, a second look where that review didn't go
No bug was found.

### What was tried
This too was on a release build, called from another Go module or through the sample caller.
- Findings' positions, on 300,000 random stacks of up to 25 feeds, with every fault, interleaved sides,
  wrong counts, jams, and counters that wrap or start again. Each verdict, and each finding with its
  positions and its order, agreed with a model of NOTES.md. Where the numbers were in sequence and no
  reading was lost, the findings also covered where the bad paper really lay.
- 9,600 collators on 32 goroutines, with constant garbage collection, the profiler's signals, and
  invalid faults, notices and refusals being put into words. Names in read-only memory, at a page's edge.
- Really running out of memory, three times in one process. Each gave `ErrLost`, `Close` gave the memory
  back, and another collator was unharmed. A night of 20,000 batches and 5 million sheets took 13 MB.
- 300,000 feeds, and as many holds, in five orders that are hard to sort (2 s at most). 200,000
  withdrawals and listings at each of twelve manifest sizes (about 1 s), and a million counted names.
- The caller built static, as PIE, with the address sanitizer, and under a path with a space. It was
  given CRLF lines, and a manifest that's a link, a pipe, a folder or its own input.

### For the owner to decide
Each of these was seen, and could hurt a user, but no rule forbids it. The worst come first, and the
numbers go on from the list above.

9. **Listing a late batch under a name that's in use drops the first one's sheets.** The manifest has
   `P1 50 0 city`. After `desk list P1 1 0 city` and a stack of 1, the caller reports "1 listed, 1
   released" and exits with 0. Nothing shows that 50 were listed. A withdrawal gives back its entry for
   the log. Should a replacement do so too?
10. **A garbled counted name lets its batch be released again.** With no manifest, `New` accepts "Peña"
    with U+FFFD for its ñ, or a blank name, though neither could ever have been released. Peña is then
    released. The same name in Latin-1 is refused. The caller likewise takes one argument that has P0 and
    P1 on two lines, as from `"$(cat counted)"`, and releases P1. Should unreadable counted names be
    refused?
11. **A restart can turn an unfinished night into a clean one.** After `desk list P2 50 0 city` and a
    restart with the same file, P2 is on no list, and the night balances with exit code 0. With no
    manifest, the same goes for a batch that was held. README.md tells the caller to save entries, but
    an accepted `list` line prints nothing to save.
12. **A manifest with bare carriage returns can lose entries.** A comment then runs to the file's end.
    With `P1 1 0 city # a`, a CR and `P2 1 0 city`, only P1 is listed, and the night balances without
    P2. If the file starts with a comment, nothing is listed.
13. **A reading whose side is unreadable doesn't hold its batch.** Card P1 counts 1, and after sheet 1
    come two readings of feed 2 with no `Side`, and the end. Both get `ErrInvalid`, and P1 is released.
    An unreadable style does hold it. The caller has no way to say an unreadable side. Should there be one?
14. **A late side from before a rescan can reach the count,** if the scanner numbers each batch from 1.
    Card P1 counts 2, then come sheet 1, the front of 2, and P1's card again. The old back of 2 arrives
    next, and the rescan loses its own back of 2. P1 is released, with sheet 2 marked as flipped. It takes
    two faults, and a scanner whose numbers run on holds the batch.
15. **Some double feeds aren't suspected, so findings are too shallow.** Card P1 counts 3, feed 1 takes two
    sheets, and feed 2 is torn. The torn sheet is at position 3, but its finding says 2, and the stack is
    called short. That's so if feed 1 is two fronts of which one has no readable style, or three sides of
    two styles, or 340 long with no readable style in a batch that's listed as city alone. After a counter
    starts again, even a feed of 500 is taken for one sheet. Each such batch is held.
16. **A manifest whose entries each name thousands of styles is slow to load.** With 10,000 entries that
    each name all 4,000 styles, as for unsorted mail ballots, `NewWithManifest` took 37 s and 3.4 GB.
    Listing them one at a time took 7 s and 1.5 GB. Should an entry be able to admit any style?
17. **The Go package can't be vendored.** After `go mod vendor`, a program's build fails for want of
    lib/collator.h. README.md's `replace` line works without vendoring.
