# Notes

## Open questions
SPEC.md is silent on these. Each has the answer that the library gives today.

- **Does a separator card come before its sheets, or after them?** Before. The next card, the end of
  the stack or a jam closes the batch.
- **How does a flipped sheet show?** A reading's side is the printed side, and the scanner reports the
  face that was up first. So a sheet is flipped if its back comes before its front. It's marked, and
  doesn't hold its batch.
- **Does a card have a feed number?** Yes, and its first sheet has the next one. A scanner that starts
  again at 1 for each batch gives its cards 0.
- **May staff release a held batch by hand?** No, only a rescan that balances releases it. So a sheet
  that never scans well has to be duplicated, or taken out and the card's count corrected.
- **Who remembers releases over a restart?** The caller, since it keeps the tally. It has to save a
  batch's name together with its votes, and give those names to the new collator.

## Rules that must always hold
1. A batch is released only when it has as many sheets as its separator card says.
2. A batch is released only when every sheet has one front and one back of the same style, at that
   style's length. Nothing that was read for it is left out, and nothing is made up.
3. No batch is ever released twice, whichever scanner it's fed through.
4. A rescan replaces the earlier attempt entirely. Nothing of that attempt reaches the count.
5. A batch that was fed cleanly is released. Any other is held, and staff are told where to look.
6. No reading is dropped silently, and no batch is forgotten.
