// The county's list of the batches that arrived, and of what belongs in each.

must not panic

import ./names { is_readable, unpadded }
import ./sheets { Styles }

// A batch that arrived with `sheets` sheets, of which `set_aside` won't be fed.
pub data Entry { batch: Text, sheets: u32, set_aside: u32, styles: List<Text> }

// How many sheets the batch's card has to count.
pub fn Entry.expected(self) -> Int { Int(@sheets) - @set_aside }

pub fn Entry.unpadded(self) -> Entry {
  // Other claims use this, so they'd miss a slip in it.
  claim result.batch == unpadded(@batch) and result.styles == @styles
  claim result.sheets == @sheets and result.set_aside == @set_aside

  Entry { ..self, batch: unpadded(@batch) }
}

// Why an entry, a withdrawal or a reconciliation was refused.
pub table Refusal      | description: Str {
  unreadable_name      | "this entry's name would be unreadable on a card"
  no_sheets            | "this entry leaves no sheet to expect"
  no_style             | "this entry names no style"
  unknown_style        | "this entry names a style that isn't in this election"
  repeated_name        | "this batch is on the manifest twice"
  no_manifest          | "there's no manifest"
  batch_open           | "this batch is open, so it can't be listed now"
  batch_released       | "this batch was already released, so it can't be listed"
  not_listed           | "this batch isn't on the manifest"
  withdrawing_open     | "this batch is open, so it can't be withdrawn"
  withdrawing_held     | "this batch is held, so it can't be withdrawn"
  withdrawing_released | "this batch was already released, so it can't be withdrawn"
}

// The first entry that a manifest was refused for, and its index.
pub data BadEntry { at: Int, reason: Refusal }

// The entries, by their batches' names, which have no padding.
pub type Manifest = Map<Text, Entry>

// Whether a card could name the batch, and a stack could balance it.
pub spec fn Entry.is_usable(self, styles: Styles) -> Bool {
  is_readable(unpadded(@batch))
    and @set_aside < @sheets
    and @styles.size > 0
    and every style in @styles { styles.has(style) }
}

// Whether each entry is usable, and is for a batch of its own.
pub spec fn are_listable(entries: [Entry], styles: Styles) -> Bool {
  every at, entry in entries {
    entry.is_usable(styles)
      and every earlier in 0..at { unpadded(entries[earlier].batch) != unpadded(entry.batch) }
  }
}

// Whether the manifest has these entries, and no others.
pub spec fn is_manifest_of(manifest: Manifest, entries: [Entry]) -> Bool {
  (every entry in entries { manifest.get(unpadded(entry.batch)) == entry.unpadded() })
    and every batch, _ in manifest {
      any entry in entries { unpadded(entry.batch) == batch }
    }
}

// Whether each entry is under its own name, which has no padding, and expects some sheets.
pub spec fn is_well_formed(manifest: Manifest) -> Bool {
  every batch, entry in manifest {
    entry.batch == batch and batch == unpadded(batch) and entry.set_aside < entry.sheets
  }
}

// What's wrong with the entry itself, whatever has become of its batch.
pub fn Entry.refusal(self, styles: Styles) -> Refusal? {
  claim (result is none) == @is_usable(styles)

  if not is_readable(unpadded(@batch)) { return :unreadable_name }
  if @expected() <= 0 { return :no_sheets }
  if @styles.is_empty() { return :no_style }
  if @styles.all(style => styles.has(style)) { none } else { :unknown_style }
}

pub fn index_entries(entries: [Entry], styles: Styles) -> Manifest fails BadEntry {
  claim succeeds == are_listable(entries, styles)
  claim if succeeds { is_manifest_of(result, entries) and is_well_formed(result) }

  var manifest = Manifest()
  for at, given in entries {
    if given.refusal(styles) is some(reason) { fail BadEntry { at, reason } }
    entry = given.unpadded()
    if manifest.has(entry.batch) { fail BadEntry { at, reason: :repeated_name } }
    manifest[entry.batch] = entry
  }

  manifest
}
