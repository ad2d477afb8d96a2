// What the collator's tests feed to it, and how they read what came of that.

import ../attempts { Card }
import ../collator { Collator, Record }
import ../manifest { Entry }
import ../samples { back, clean, disjoint_styles, entry, front }
import ../sheets { Page }

pub fn card(batch: Str, count: u32, feed: u32 = 0) -> Record {
  :separator(Card { batch, count, feed })
}

pub fn pages(readings: [Page]) -> List<Record> { readings.map(page => Record.page(page)) }

// A card, followed by good sheets at these feeds.
pub fn stack(batch: Str, count: u32, feeds: [u32]) -> List<Record> {
  [card(batch, count)] + pages(clean(feeds))
}

pub fn city(feed: u32, length: u32 = 280) -> List<Record> {
  pages([front(feed, "city", length), back(feed, "city", length)])
}

pub fn rural(feed: u32, length: u32 = 356) -> List<Record> {
  pages([front(feed, "rural", length), back(feed, "rural", length)])
}

pub const end: List<Record> = [:end_of_stack]

pub const county_manifest: List<Entry> = [
  entry("P1", 2),
  entry("P2", 3, 0, ["city", "rural"]),
  entry("P10", 1, 0, ["rural"]),
]

pub fn listed() -> Collator { Collator(disjoint_styles, [], county_manifest) }

// P1O, with a letter O, is a mistake for P10.
pub fn mislisted(counted: [Text] = []) -> Collator {
  Collator(disjoint_styles, counted, [
    entry("P1", 2),
    entry("P10", 1, 0, ["rural"]),
    entry("P1O", 3, 1),
  ])
}

// Pushes the records, and returns a line for each verdict and notice.
pub fn feed(edit collator: Collator, records: [Record], scanner: Str = "north") -> List<Text> {
  var lines = List<Text>()
  for record in records {
    outcome = collator.push(scanner, record)
    match outcome.verdict {
      some(:released(batch)) => {
        lines.push("released {batch.card.batch} {batch.sheets.map(sheet => sheet.style).join(",")}")
      }
      some(:held(hold)) => {
        findings = hold.findings.map(found => "{found.fault.name} {found.first}-{found.last}")
        lines.push("held {hold.card.batch} {findings.join(",")}")
      }
      none => {}
    }

    if outcome.notice is some(notice) { lines.push(notice.name) }
  }

  lines
}

pub fn held_batches(collator: Collator) -> List<Text> {
  collator.holds().map(hold => hold.card.batch)
}

// Each batch's state, and then the sheets that are listed, released, set aside and outstanding.
pub fn summary(collator: Collator) -> Text {
  report = collator.reconcile()
  states = report.batches.map(batch => "{batch.entry.batch} {batch.state.name}").join(", ")
  totals = report.totals
  "{states}: {totals.listed} {totals.released} {totals.set_aside} {totals.outstanding}"
}

// What may stand in a name's field where nothing was read.
pub table Filler | chars: Str {
  zero           | "\u{0}"
  escape         | "\u{1b}"
  delete         | "\u{7f}"
  space          | " "
  line_end       | "\r\n"
  no_break       | "\u{a0}"
  wide_space     | "\u{3000}"
  soft_hyphen    | "\u{ad}"
  direction      | "\u{200e}"
  byte_order     | "\u{feff}"
}

pub data Padding { left: List<Filler>, right: List<Filler> }

pub fn Padding.around(self, name: Str) -> Text {
  @left.map(filler => filler.chars).join("") + name + @right.map(filler => filler.chars).join("")
}
