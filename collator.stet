// Assembles scanners' page readings into two-sided ballot sheets and balanced batches.

// A panic would cost the caller every batch that's open or held.
must not panic

part terms

import ./attempts { Attempt, Card, Ending, Hold, Verdict }
import ./manifest {
  BadEntry, Entry, Manifest, Refusal, are_listable, index_entries, is_manifest_of, is_well_formed,
}
import ./names { is_readable, unpadded }
import ./reconciliation { BatchState, Reconciliation, Standing, add_up, are_totals_of }
import ./sheets { BadStyle, Fault, Page, Style, Styles, are_usable, index_styles, is_index_of }

// What a scanner reports. Push `end_of_stack` when the operator has no more sheets for the batch,
// and not when the hopper merely needs filling.
pub type Record = page(Page) | separator(Card) | end_of_stack | jam

// What staff should know about the record that was just pushed.
pub table Notice   | description: Str {
  rescan           | "this rescan replaces the batch's earlier attempt"
  already_released | "this batch was already released, so its sheets won't be counted again"
  unreadable_card  | "this card's name or count is unreadable, so its sheets won't be counted"
  stray_page       | "no batch is open on this scanner, so this reading won't be counted"
  changed_count    | "this rescan replaces the batch's earlier attempt, whose card had a different count"
  unlisted_batch   | "this batch isn't on the manifest, so its sheets won't be counted"
  unexpected_count | "this card's count isn't the manifest's, so its sheets won't be counted"
}

// `verdict` is on the batch that the record closed. For a card, that's the batch before it.
pub data Outcome { verdict: Verdict? = none, notice: Notice? = none }

// The index of the first counted name that would be unreadable on a card.
pub data BadCounted { at: Int }

// One election's batches, on all of its scanners. It keeps and gives their names without padding.
pub type Collator {
  styles: Styles,
  manifest: Manifest?,
  released: Set<Text>,
  open: Map<Text, Attempt> = Map(),  // By scanner.
  held: Map<Text, Hold> = Map(),     // By batch.
}
  // A batch is in one state at most, and open on one scanner at most.
  claim every scanner, attempt in @open {
    attempt.scanner == scanner
      and attempt.card.is_readable()
      and attempt.card.batch == unpadded(attempt.card.batch)
      and not @released.has(attempt.card.batch)
      and not @held.has(attempt.card.batch)
  }
  claim every one, a in @open {
    every other, b in @open { one == other or a.card.batch != b.card.batch }
  }
  claim every batch, hold in @held {
    hold.card.batch == batch and hold.card.is_readable() and not @released.has(batch)
  }
  // A released name that no card could have would keep no stack from being counted again.
  claim every batch in @released { is_readable(batch) }
  claim if @manifest is some(manifest) { is_well_formed(manifest) }
  // With a manifest, a batch is only fed under a card that agrees with its entry, and admits
  // just that entry's styles.
  claim every _, attempt in @open { agrees_with(@manifest, attempt.card) }
  claim every _, attempt in @open {
    every style: Text {
      attempt.admits(style) == belongs_in(@manifest, attempt.card.batch, style)
    }
  }
  // No batch that's waiting for a rescan is missing from the reconciliation.
  claim if @manifest is some(manifest) {
    every batch, _ in @held { manifest.has(batch) }
  }
  // No release is forgotten, and the styles never change.
  claim every method {
    identical(@styles, old @styles) and every batch in old @released { @released.has(batch) }
  }
  // An entry stays as it is, except in a method that claims to give it back.
  claim every method except [list, withdraw] {
    every batch: Text {
      if (old self).entry_of(batch) is some(entry) { @entry_of(batch) == entry }
    }
  }
  // Only a withdrawal removes an entry, and a released batch's never changes.
  claim every method except [withdraw] {
    every batch: Text {
      if (old self).entry_of(batch) is not none { @entry_of(batch) is not none }
    }
  }
  claim every method {
    every batch in old @released { @entry_of(batch) == (old self).entry_of(batch) }
  }

// `counted` names the batches that the tally already has, which this collator will never release.
// `entries` is the manifest, if there is one.
export fn Collator.new(styles: [Style], counted: [Text], entries: [Entry]? = none) -> Collator
    fails BadStyle | BadCounted | BadEntry {
  claim succeeds
    == (are_usable(styles)
      and (every name in counted { is_readable(unpadded(name)) })
      and are_listable(entries else [], index_styles(styles)))

  claim if succeeds {
    every batch: Text {
      result.is_released(batch) == any name in counted { unpadded(name) == unpadded(batch) }
    }
  }

  claim if succeeds { is_index_of(result.styles, styles) }
  claim if succeeds { result.open.is_empty() and result.held.is_empty() }
  claim if succeeds {
    if entries is some(given) {
      result.manifest is some(manifest) and is_manifest_of(manifest, given)
    } else {
      result.manifest is none
    }
  }

  index = index_styles(styles)
  names = counted.map(unpadded)
  if names.find_where(name => not is_readable(name)) is some(at) { fail BadCounted { at } }

  manifest: Manifest? = if entries is some(given) { index_entries(given, index) } else { none }
  Collator { styles: index, manifest, released: Set.of(names) }
}

export fn Collator.is_released(self, batch: Str) -> Bool { @released.has(unpadded(batch)) }

// The batches that are waiting for a rescan, in order of name.
export fn Collator.holds(self) -> List<Hold> {
  claim result.size == @held.size and every _, hold in @held { result.has(hold) }
  claim every at in 1..result.size { result[at - 1].card.batch <= result[at].card.batch }

  @held.values().sorted_by(hold => hold.card.batch[..])
}

// The names of the batches that are still being fed, in order.
export fn Collator.open_batches(self) -> List<Text> {
  claim result.size == @open.size and every _, attempt in @open { result.has(attempt.card.batch) }
  claim result.is_sorted()

  @open.map((_, attempt) => attempt.card.batch).sorted()
}

// What has become of each batch on the manifest, and of its sheets.
export fn Collator.reconcile(self) -> Reconciliation fails Refusal {
  claim succeeds == (@manifest is not none)

  // Each listed batch appears once, in order of name, and no other does.
  claim if succeeds and @manifest is some(manifest) {
    every _, entry in manifest {
      any batch in result.batches { batch.entry == entry }
    }
  }

  claim if succeeds {
    every batch in result.batches { @entry_of(batch.entry.batch) == batch.entry }
  }

  claim if succeeds {
    every at in 1..result.batches.size {
      result.batches[at - 1].entry.batch < result.batches[at].entry.batch
    }
  }

  // Each is in its real state.
  claim if succeeds {
    every batch in result.batches {
      (batch.state is :released) == @is_released(batch.entry.batch)
        and (batch.state is :held) == @held.has(batch.entry.batch)
        and (batch.state is :open) == @is_open(batch.entry.batch)
    }
  }

  // No sheet goes missing from the totals, or is in two of them.
  claim if succeeds { are_totals_of(result.totals, result.batches) }
  claim if succeeds {
    totals = result.totals
    totals.listed == totals.released + totals.set_aside + totals.outstanding
  }

  claim if succeeds {
    every name: Text {
      result.unlisted.has(name) == (@released.has(name) and @entry_of(name) is none)
    }
  }

  claim if succeeds {
    every at in 1..result.unlisted.size { result.unlisted[at - 1] < result.unlisted[at] }
  }

  manifest = @manifest else fail :no_manifest
  open = Set.of(@open_batches())
  prove every name: Text { open.has(name) == @is_open(name) }

  names = manifest.keys().sorted()
  prove every at in 1..names.size { names[at - 1] < names[at] }
  batches = names.map(name => {
    Standing { entry: manifest[name], state: @state_by(name, batch => open.has(batch)) }
  })

  unlisted = @released.keys().filter(name => not manifest.has(name)).sorted()
  prove every name: Text {
    unlisted.has(name) == (@released.has(name) and not manifest.has(name))
  }

  prove every at in 1..unlisted.size { unlisted[at - 1] < unlisted[at] }
  Reconciliation { totals: add_up(batches), batches, unlisted }
}

fn Collator.state_of(self, batch: Str) -> BatchState {
  @state_by(batch, name => @open.any((_, attempt) => attempt.card.batch == name))
}

// The caller says how to tell that a batch is open, since looking through every scanner for each
// batch of a manifest would be slow.
fn Collator.state_by(self, batch: Str, is_open: fn(Str) -> Bool) -> BatchState {
  if @released.has(batch) { return :released }
  if @held.has(batch) { return :held }
  if is_open(batch) { :open } else { :not_fed }
}

// Adds a late batch to the manifest, or replaces the entry of that name and returns it.
export fn Collator.list(edit self, entry: Entry) -> Entry? fails Refusal {
  spec before = old self
  spec batch = unpadded(entry.batch)

  claim succeeds
    == (before.manifest is not none
      and entry.is_usable(@styles)
      and not before.released.has(batch)
      and not before.is_open(batch))

  claim if fails { identical(self, before) }
  claim if succeeds { @entry_of(batch) == entry.unpadded() }
  claim if succeeds { result == before.entry_of(batch) }
  claim every other: Text { other == batch or @entry_of(other) == before.entry_of(other) }

  // Listing opens and releases nothing, and a held batch keeps its hold.
  claim identical(@open, before.open) and identical(@held, before.held)
  claim identical(@released, before.released)

  if @manifest is none { fail :no_manifest }
  if entry.refusal(@styles) is some(reason) { fail reason }

  listed = entry.unpadded()
  match @state_of(listed.batch) {
    :not_fed | :held => @manifest?.put(listed.batch, listed)
    :open => fail :batch_open
    :released => fail :batch_released
  }
}

// Takes a batch that hasn't been fed off the manifest, and returns its entry.
export fn Collator.withdraw(edit self, name: Str) -> Entry fails Refusal {
  spec before = old self
  spec batch = unpadded(name)

  claim succeeds == (before.entry_of(batch) is not none and not before.accounts_for(batch))
  claim if fails { identical(self, before) }
  claim if succeeds { before.entry_of(batch) == result }

  // Nothing is left of the batch, and even an empty manifest still keeps its card out.
  claim if succeeds {
    @manifest is some(manifest) and not manifest.has(batch) and not @accounts_for(batch)
  }

  // No other entry is touched, and no batch is opened, released or forgotten.
  claim every other: Text { other == batch or @entry_of(other) == before.entry_of(other) }
  claim identical(@open, before.open) and identical(@held, before.held)
  claim identical(@released, before.released)

  manifest = @manifest else fail :no_manifest
  key = unpadded(name)
  entry = manifest.get(key) else fail :not_listed

  // Once a batch has been fed, its entry is what accounts for those sheets.
  match @state_of(key) {
    :not_fed => {}
    :open => fail :withdrawing_open
    :held => fail :withdrawing_held
    :released => fail :withdrawing_released
  }

  _ = @manifest?.swap_remove(key)
  entry
}

// Takes a scanner's next record. A released batch is given out once, here, and isn't kept.
export fn Collator.push(edit self, scanner: Str, record: Record) -> Outcome {
  spec before = old self

  // A batch is released exactly when this record closes it and it was fed cleanly.
  claim (result.verdict is some(:released(_)))
    == (before.closed_by(scanner, record) is some(attempt)
      and attempt.is_clean(ending_of(record), @styles))

  // A released batch has just the sheets that were read for it.
  claim if result.verdict is some(:released(batch)) {
    before.open.get(scanner) is some(attempt) and attempt.is_source_of(batch)
  }

  // With a manifest, it's listed, and has just the sheets that its entry expects, each of a style
  // that belongs.
  claim if result.verdict is some(:released(batch)) and @manifest is some(manifest) {
    manifest.get(batch.card.batch) is some(entry)
      and batch.sheets.size + entry.set_aside == entry.sheets
      and every sheet in batch.sheets { entry.styles.has(sheet.style) }
  }

  // No batch is released twice, however its name was padded, then or now.
  claim if result.verdict is some(:released(batch)) {
    every name: Text {
      if unpadded(name) == unpadded(batch.card.batch) {
        not before.is_released(name) and @is_released(name)
      }
    }
  }

  // Nor is one released under a name that was misread, since it could be fed again under its own.
  claim if result.verdict is some(:released(batch)) { batch.card.is_readable() }

  // A release locks out any later stack of that name, so it never happens with no ballots.
  claim if result.verdict is some(:released(batch)) { batch.sheets.size > 0 }

  // No batch is marked as released without being given out.
  claim every name: Text {
    @is_released(name)
      == (before.is_released(name)
        or result.verdict is some(:released(batch)) and batch.card.batch == unpadded(name))
  }

  // Any other batch that this record closes is held.
  claim (result.verdict is not none) == (before.closed_by(scanner, record) is not none)

  // A hold is kept, and names every fault of its attempt at just its positions, and nothing else.
  claim if result.verdict is some(:held(hold)) {
    @held.get(hold.card.batch) == hold
      and hold.findings.size > 0
      and before.open.get(scanner) is some(attempt)
      and hold.card == attempt.card
      and hold.scanner == scanner
      and attempt.has_fed(hold.fed, ending_of(record))
      and attempt.is_reported_by(hold, ending_of(record), @styles)
      and attempt.is_within_reach(hold)
  }

  // The only new hold is the one that's given out.
  claim every batch, hold in @held {
    before.held.get(batch) == hold or result.verdict is some(:held(given)) and given == hold
  }

  // A hold stays until its own card is fed again, and gives way only to an attempt that has ballots
  // to count.
  claim every batch, hold in before.held {
    before.is_card_of(record, hold.card) or @held.get(batch) == hold
  }

  claim every batch, hold in before.held {
    @held.get(batch) == hold
      or @open.get(scanner) is some(attempt)
        and attempt.card.batch == batch
        and attempt.card.count > 0
        and agrees_with(@manifest, attempt.card)
  }

  // A card starts its batch from nothing, so a rescan keeps nothing of an earlier attempt.
  claim if @accepted_card(record) is some(card) and not @is_released(card.batch) {
    @open.get(scanner) is some(attempt) and attempt.card == card and attempt.is_empty()
  } else if record is not :page(_) {
    not @open.has(scanner)
  }

  // A reading joins the batch that's open on its scanner, or else is reported.
  claim if record is :page(page) {
    if before.open.get(scanner) is some(earlier) {
      @open.get(scanner) is some(attempt) and attempt.is_extension_of(earlier, page)
    } else {
      result.notice == :stray_page and not @open.has(scanner)
    }
  }

  // Other scanners' attempts stay as they are, until their own card is fed again.
  claim every other: Text {
    other == scanner
      or if before.open.get(other) is some(attempt) and before.is_card_of(record, attempt.card) {
        not @open.has(other)
      } else {
        identical(@open.get(other), before.open.get(other))
      }
  }

  // A card that opens no batch says why, and a rescan is announced. There are no other notices.
  claim result.notice == before.notice_for(scanner, record)

  // No batch's count changes without staff being told.
  claim every _, attempt in @open {
    if before.has_other_count_than(attempt.card) { result.notice == :changed_count }
  }

  claim every _, hold in @held { not before.has_other_count_than(hold.card) }

  // No batch is forgotten, and no entry changes.
  claim every batch: Text {
    if before.accounts_for(batch) { @accounts_for(batch) }
  }

  claim identical(@manifest, before.manifest)

  match record {
    :page(page) => {
      edit attempt = @open.get(scanner) else return Outcome { notice: :stray_page }
      attempt.add(page)
      Outcome {}
    }
    :separator(card) => @start(scanner, card.unpadded())
    :end_of_stack => Outcome { verdict: @close(scanner, :end_of_stack) }
    :jam => Outcome { verdict: @close(scanner, :jam) }
  }
}

fn Collator.start(edit self, scanner: Str, card: Card) -> Outcome {
  proved require card.batch == unpadded(card.batch)
  claim every batch: Text {
    if (old self).accounts_for(batch) { @accounts_for(batch) }
  }

  if @objection_to(card) is some(notice) {
    return Outcome { verdict: @close(scanner, :next_card(card.feed)), notice }
  }

  // This comes first, since staff who start a batch again don't want its open attempt released.
  earlier_count = @discard(card.batch)
  verdict = @close(scanner, :next_card(card.feed))

  @open[scanner] = Attempt(card, scanner, @styles_of(card.batch))
  count = earlier_count else return Outcome { verdict }
  Outcome { verdict, notice: if count == card.count { :rescan } else { :changed_count } }
}

// Why the card may not open its batch.
fn Collator.objection_to(self, card: Card) -> Notice? {
  // A stack that was released under a garbled name could be counted again under its real one, and
  // an empty release would lock a batch's ballots out.
  if not card.is_readable() { return :unreadable_card }
  if @released.has(card.batch) { return :already_released }

  manifest = @manifest else return none
  entry = manifest.get(card.batch) else return :unlisted_batch
  if card.count == entry.expected() { none } else { :unexpected_count }
}

// The styles in the batch's entry.
fn Collator.styles_of(self, batch: Str) -> [Text]? {
  manifest = try @manifest
  entry = try manifest.get(batch)
  entry.styles[..]
}

// Drops the batch's held or open attempt, and returns its card's count.
fn Collator.discard(edit self, batch: Str) -> u32? {
  claim not @held.has(batch) and every _, attempt in @open { attempt.card.batch != batch }
  claim every other: Text {
    if other != batch and (old self).accounts_for(other) { @accounts_for(other) }
  }

  if @held.swap_remove(batch) is some(hold) { return hold.card.count }
  for scanner, attempt in @open {
    if attempt.card.batch == batch {
      count = attempt.card.count
      _ = @open.swap_remove(copy scanner)
      return count
    }
  }

  none
}

fn Collator.close(edit self, scanner: Str, ending: Ending) -> Verdict? {
  claim (result is some(:released(_)))
    == ((old @open).get(scanner) is some(attempt) and attempt.is_clean(ending, @styles))

  claim every batch: Text {
    if (old self).accounts_for(batch) { @accounts_for(batch) }
  }

  attempt = try @open.swap_remove(scanner)
  verdict = attempt.judge(ending, @styles)
  match verdict {
    :released(_) => _ = @released.add(attempt.card.batch)
    :held(hold) => @held[attempt.card.batch] = hold
  }

  verdict
}

// Says what a fault means, in words for staff.
export fn describe_fault(fault: Fault) -> Str { fault.description }

// Whether a fault suggests that two sheets went through together.
export fn is_double_feed(fault: Fault) -> Bool { fault.is_double_feed }

// Says what a notice means, in words for staff.
export fn describe_notice(notice: Notice) -> Str { notice.description }

// Says what a refusal means, in words for staff.
export fn describe_refusal(refusal: Refusal) -> Str { refusal.description }
