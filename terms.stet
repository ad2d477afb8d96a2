// The terms that collator.stet's claims are written in. None of them is built, and the code that
// they check doesn't use them.

part of collator

spec fn Collator.accounts_for(self, batch: Str) -> Bool {
  @released.has(batch) or @held.has(batch) or @is_open(batch)
}

spec fn Collator.is_open(self, batch: Str) -> Bool {
  any _, attempt in @open { attempt.card.batch == batch }
}

spec fn Collator.entry_of(self, batch: Str) -> Entry? {
  manifest = @manifest else return none
  manifest.get(batch)
}

// Whether the card's batch is held or open under a card with a different count.
spec fn Collator.has_other_count_than(self, card: Card) -> Bool {
  (@held.get(card.batch) is some(hold) and hold.card.count != card.count)
    or any _, attempt in @open {
      attempt.card.batch == card.batch and attempt.card.count != card.count
    }
}

// The record's card, with no padding on its name.
spec fn card_in(record: Record) -> Card? {
  :separator(card) = record else return none
  Card { batch: unpadded(card.batch), count: card.count, feed: card.feed }
}

// Whether the card's batch is listed and the card counts what it expects, if there's a manifest.
spec fn agrees_with(manifest: Manifest?, card: Card) -> Bool {
  entries = manifest else return true
  entries.get(card.batch) is some(entry) and card.count + entry.set_aside == entry.sheets
}

// With no manifest, any style belongs in any batch.
spec fn belongs_in(manifest: Manifest?, batch: Str, style: Str) -> Bool {
  entries = manifest else return true
  entries.get(batch) is some(entry) and entry.styles.has(style)
}

// A card that's unreadable, or disagrees with the manifest, is no batch's, whatever it names.
spec fn Collator.accepted_card(self, record: Record) -> Card? {
  card = card_in(record) else return none
  if card.is_readable() and agrees_with(@manifest, card) { card } else { none }
}

spec fn Collator.is_card_of(self, record: Record, card: Card) -> Bool {
  @accepted_card(record) is some(fed) and fed.batch == card.batch
}

spec fn ending_of(record: Record) -> Ending {
  match record {
    :separator(card) => :next_card(card.feed)
    :jam => :jam
    :end_of_stack | :page(_) => :end_of_stack
  }
}

// The attempt that this record brings to a verdict. Its own card replaces it instead.
spec fn Collator.closed_by(self, scanner: Str, record: Record) -> Attempt? {
  attempt = @open.get(scanner) else return none
  if record is :page(_) or @is_card_of(record, attempt.card) { none } else { attempt }
}

// The notice that staff are owed for this record, as things stand before it's pushed.
spec fn Collator.notice_for(self, scanner: Str, record: Record) -> Notice? {
  match card_in(record) {
    some(card) if not card.is_readable() => :unreadable_card
    some(card) if @is_released(card.batch) => :already_released
    some(card) if @manifest is some(manifest) and not manifest.has(card.batch) => :unlisted_batch
    some(card) if not agrees_with(@manifest, card) => :unexpected_count
    some(card) if @has_other_count_than(card) => :changed_count
    some(card) if @accounts_for(card.batch) => :rescan
    none if record is :page(_) and not @open.has(scanner) => :stray_page
    else => none
  }
}
