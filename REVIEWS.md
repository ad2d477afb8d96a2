# Reviews

## 2027-01-07, after withdrawals were added
No bug was found.

### What was tried
All of it was on a release build, made as README.md says, and called from another Go module or through
the sample caller.
- 20,000 random nights on two scanners, against a model written for this review. They mixed padded
  names, counted batches, listings, withdrawals, misfeeds, jams and rescans. Each release, hold, notice,
  refusal and reconciliation agreed, though the model didn't check findings' positions. Every string
  was overwritten after its call, and the library had kept none of Go's memory.
- Eight goroutines listing, withdrawing and feeding 300 batches, with the race detector and cgo's
  strict checks. Each batch was released once.
- Every Unicode character as padding, names that aren't UTF-8, a 3 MB name, nil and pointer records,
  and a closed collator.
- 400,000 withdrawals in either order (0.6 s), 400,000 batches on 200 scanners (4 s), 400,000 readings
  with one feed number or widely spaced ones, and 20,000 styles. None was slow. The ticket's
  case 7 took 0.8 s through the caller.
- The caller with restarts, a counter that wraps, files cut short, byte order marks, batches and
  scanners named like its keywords, an overlong line, and its own output as input.

### For the owner to decide
Each of these was seen, and could hurt a user, but looks deliberate. The worst come first. "A sheet" is
a city front and back of 280.

1. **A batch can be released with a ballot uncounted, and nobody is told.** Card P1 at feed 0 counts 1,
   then come sheet 1, `end`, and card P2 at feed 3. Feed 2 left no readings, but P1 is released and the
   caller exits with 0. Without the `end`, P1 is held. Should a jump after an `end` get a notice?
2. **A batch that's listed under two names can be counted twice.** With P1O and P10 both listed as 1
   city sheet, the same stack is released under each card, and the night balances. With no manifest,
   so is "Peña" when one scanner sends the ñ as one character and another as two. Should names that
   look the same be one batch?
3. **A mistaken entry whose card was fed can't be withdrawn.** With P1O and P10 listed, feed card P1O
   alone and `end`, and then feed P10 cleanly. `desk withdraw P1O` is refused as held, though it has no
   readings, and `list` can't set all its sheets aside. So the night never balances, which is what the
   ticket set out to cure. The same goes for a batch that jams and is sent to another center, which is
   the open question in NOTES.md. After a restart, the same withdrawal is accepted.
4. **A misplaced `--manifest` turns the manifest off without a word.** `tally P0 --manifest FILE` and
   `tally --manifest=FILE` take those words for counted batches. An unlisted batch is then released,
   unfed ones aren't reported, and the exit code is 0. Should the caller refuse such arguments?
5. **After a restart, an out-of-date manifest still balances.** The file says `P1 1 0 city`, staff list
   P1 with 3 sheets, and it's released with 3. Run again with P1 counted, the caller reports "1 listed,
   1 released" and exits with 0. Should the counted names come with their counts?
6. **The caller acts on the front part of a name or a file.** A `#` starts a comment even within a word,
   which neither README.md nor NOTES.md says. So `desk withdraw P1#2` withdraws P1, and the night can
   balance without P1's sheets. A last line that's cut from `desk withdraw P1O` to `desk withdraw P1`
   does the same. Both do print "withdrew P1". A manifest that's cut within its last style is refused,
   but one that's cut at a line's end just lists fewer batches.
7. **One wrong feed number sends staff far below the stack.** Card P1 at feed 0 counts 2, and its sheets
   are numbered 1 and 4000000000. The hold says "inspect positions 2 to 3999999999", since each skipped
   number is taken for a sheet. Rule 9 in NOTES.md holds only in that sense. Should a jump far past the
   card's count be out of sequence?
8. **Three sheets in one feed make later findings too shallow.** Card P1 counts 4, feed 1 measures 800,
   and feed 2 has one side. That sheet is at position 4, but its finding says 2 to 3, and the stack is
   called short. The batch is held.
