// One pass of a batch through a scanner, and the verdict on it.

must not panic

part findings

import ./names { is_readable, unpadded }
import ./sheets {
  Fault, Page, Pairing, Sheet, Styles, are_matching_sides, fault_of, is_sheet_of, pair,
}

// A separator card, which is fed ahead of its batch's `count` sheets. Its first sheet's feed number
// is `feed + 1`.
pub data Card { batch: Text, count: u32, feed: u32 }

pub fn Card.is_readable(self) -> Bool { @count > 0 and is_readable(@batch) }

pub fn Card.unpadded(self) -> Card { Card { ..self, batch: unpadded(@batch) } }

// A batch that may be counted. Its sheets are in stack order.
pub data Batch { card: Card, scanner: Text, sheets: List<Sheet> }

// The stack positions to inspect for one fault, including both ends. The sheet after the card is 1.
pub data Finding { fault: Fault, first: Int, last: Int }

// A batch that mustn't be counted. `fed` is how many feeds the scanner made for it, going by their
// numbers. There may have been more if they're out of sequence.
pub data Hold { card: Card, scanner: Text, fed: Int, findings: List<Finding> }

pub type Verdict = released(Batch) | held(Hold)

// What closed an attempt. `next_card` holds that card's feed number.
pub type Ending = next_card(u32) | end_of_stack | jam

pub type Attempt {
  pub readonly card: Card,
  pub readonly scanner: Text,
  belonging: Set<Text>?,  // The styles that belong in the batch. With no manifest, they all do.
  readings: Map<Int, List<Page>> = Map(),
}
  claim @card.count > 0
  claim every position, pages in @readings {
    pages.size > 0 and every page in pages { page.feed == @card.feed + position }
  }

pub fn Attempt.admits(self, style: Str) -> Bool {
  belonging = @belonging else return true
  belonging.has(style)
}

// The readings for a position, in the order that they arrived.
pub spec fn Attempt.pages_at(self, position: Int) -> [Page] { @readings.get(position) else [] }

pub spec fn Attempt.is_empty(self) -> Bool {
  every position: Int { @pages_at(position).size == 0 }
}

// Whether this is the earlier attempt with just that one reading added.
pub spec fn Attempt.is_extension_of(self, earlier: Attempt, page: Page) -> Bool {
  @card == earlier.card
    and @scanner == earlier.scanner
    and identical(@belonging, earlier.belonging)
    and every position: Int {
      @pages_at(position)
        == earlier.pages_at(position) + if page.feed == @card.feed + position { [page] } else { [] }
    }
}

// Whether the position was read with matching sides, of a style that belongs in the batch.
spec fn Attempt.is_good_at(self, position: Int, styles: Styles) -> Bool {
  are_matching_sides(@pages_at(position), styles) and @admits(@pages_at(position)[0].style)
}

// Whether each sheet that the card counts is good, and nothing else was read.
pub spec fn Attempt.is_balanced(self, styles: Styles) -> Bool {
  every position: Int {
    if 1 <= position <= @card.count {
      @is_good_at(position, styles)
    } else {
      @pages_at(position).size == 0
    }
  }
}

// Whether the attempt balances, with no jam, and with no more feeds before the next card.
pub spec fn Attempt.is_clean(self, ending: Ending, styles: Styles) -> Bool {
  @is_balanced(styles) and match ending {
    :next_card(feed) => feed <= @card.feed + @card.count + 1
    :end_of_stack => true
    :jam => false
  }
}

// Whether the batch is this attempt's, with a sheet for each position that its card counts.
pub spec fn Attempt.is_source_of(self, batch: Batch) -> Bool {
  batch.card == @card
    and batch.scanner == @scanner
    and batch.sheets.size == @card.count
    and every at, sheet in batch.sheets { is_sheet_of(sheet, @pages_at(at + 1)) }
}

// Whether the scanner made this many feeds, going by the deepest reading and the next card's
// number.
pub spec fn Attempt.has_fed(self, fed: Int, ending: Ending) -> Bool {
  before_card = if ending is :next_card(feed) { max(feed - @card.feed - 1, 0) } else { 0 }
  fed >= before_card
    and (fed == before_card or @pages_at(fed).size > 0)
    and every position: Int { position <= fed or @pages_at(position).size == 0 }
}

pub fn Attempt.new(card: Card, scanner: Str, belonging: [Text]? = none) -> Attempt {
  require card.count > 0
  claim result.card == card and result.scanner == scanner and result.is_empty()
  claim every style: Text {
    result.admits(style) == if belonging is some(styles) { styles.has(style) } else { true }
  }

  Attempt { card, scanner, belonging: belonging.map(styles => Set.of(styles)) }
}

pub fn Attempt.add(edit self, page: Page) {
  claim @is_extension_of(old self, page)

  @readings.get_or_insert(Int(page.feed) - @card.feed, []).push(page)
}

pub fn Attempt.judge(self, ending: Ending, styles: Styles) -> Verdict {
  claim (result is :released(_)) == @is_clean(ending, styles)
  claim if result is :released(batch) { @is_source_of(batch) }
  claim if result is :released(batch) {
    every sheet in batch.sheets { @admits(sheet.style) }
  }

  claim if result is :held(hold) { hold.card == @card and hold.findings.size > 0 }
  claim if result is :held(hold) { hold.scanner == @scanner and @has_fed(hold.fed, ending) }
  claim if result is :held(hold) { @is_reported_by(hold, ending, styles) }
  claim if result is :held(hold) { @is_within_reach(hold) }

  var stack = @pair_all(styles)
  prove if stack.fed < @card.count { @pages_at(@card.count).size == 0 }

  // The next card's number gives away sheets at the bottom of the stack that left no readings.
  if ending is :next_card(feed) and feed > @card.feed { stack.skip_to(feed - @card.feed - 1) }

  is_out_of_sequence = @readings.any((position, pages) => position <= 0 or pages.size >= 4)
  bottom = stack.fed + stack.double_feeds + @unplaced_sheets()

  if stack.fed > @card.count {
    stack.findings.push(Finding { fault: :too_many, first: Int(@card.count) + 1, last: bottom })
  }

  if ending is :jam {
    // It's either the last sheet that was read, or the one after it.
    stack.findings.push(Finding { fault: :jammed, first: max(stack.fed, 1), last: bottom + 1 })
  } else if bottom < @card.count and not is_out_of_sequence {
    // A missing sheet could be anywhere, so staff are spared this if a jam, double feeds or a
    // counter that started again may explain it.
    stack.findings.push(Finding { fault: :too_few, first: 1, last: @card.count })
  }

  if is_out_of_sequence {
    // Such numbers hide unread feeds and double feeds, so the card may know of a deeper stack.
    last = max(bottom, Int(@card.count))
    stack.findings.push(Finding { fault: :out_of_sequence, first: 1, last })
  }

  if stack.findings.is_empty() {
    :released(Batch { card: @card, scanner: @scanner, sheets: stack.sheets })
  } else {
    :held(Hold { card: @card, scanner: @scanner, fed: stack.fed, findings: stack.findings })
  }
}

// How many sheets were read with no position of their own, as when a counter starts again. Each
// two readings make a sheet, and a number that's after the card's has room for one.
fn Attempt.unplaced_sheets(self) -> Size {
  claim if not @is_out_of_sequence() { result == 0 }
  claim 2 * result <= @unplaced_readings()

  // They're listed, since a list's size is known not to overflow and a sum isn't.
  var unplaced = List<Int>()
  for position, pages in @readings {
    invariant 2 * unplaced.size
        + _rest.entry_list().sum(entry => unplaced_among(entry.value.size, entry.key))
      <= @unplaced_readings()

    for _ in Int(position > 0)..pages.size / 2 { unplaced.push(position) }
  }

  unplaced.size
}

fn Attempt.pair_all(self, styles: Styles) -> Stack {
  claim @is_paired_in(result, styles)
  claim @is_flagged_in(result, styles)
  claim result.fed == 0 or @pages_at(result.fed).size > 0
  claim every position: Int {
    if position > result.fed { @pages_at(position).size == 0 }
  }

  positions = @readings.keys().filter(position => position > 0).sorted()
  var stack = Stack {}
  for at, position in positions {
    invariant stack.fed == if at == 0 { 0 } else { positions[at - 1] }
    invariant @is_paired_in(stack, styles)
    invariant @is_flagged_in(stack, styles)

    prove @readings.has(position)
    prove stack.fed < position <= u32.max_value()
    prove every skipped in stack.fed + 1..position { not @readings.has(skipped) }
    proof @unread_feeds_move_nothing(stack.fed, position - 1, styles)
    prove if position - 1 > stack.fed { not @is_good_at(position - 1, styles) }
    stack.skip_to(position - 1)
    prove @is_paired_in(stack, styles)
    prove @is_flagged_in(stack, styles)
    stack.add(@screen(pair(@readings[position], styles)))
  }

  stack
}

// A sheet with no other fault still holds a batch that it doesn't belong in.
fn Attempt.screen(self, take pairing: Pairing) -> Pairing {
  if pairing is :sheet(sheet) and not @admits(sheet.style) { return :fault(:foreign_style) }
  pairing
}

// Whether the stack has a sheet for each of its feeds if they're all good, and otherwise a finding.
spec fn Attempt.is_paired_in(self, stack: Stack, styles: Styles) -> Bool {
  if stack.findings.is_empty() {
    stack.double_feeds == 0
      and stack.sheets.size == stack.fed
      and (every position in 1..=stack.fed { @is_good_at(position, styles) })
      and every at, sheet in stack.sheets { is_sheet_of(sheet, @pages_at(at + 1)) }
  } else {
    any position in 1..=stack.fed { not @is_good_at(position, styles) }
  }
}

// Whether the stack has the findings for its feeds, and no others.
spec fn Attempt.is_flagged_in(self, stack: Stack, styles: Styles) -> Bool {
  stack.double_feeds == @double_feeds_to(stack.fed, styles)
    and (every finding in stack.findings { @has_bad_feeds(finding, stack.fed, styles) })
    and @has_each_bad_feed_in(stack.findings, stack.fed, styles)
    and has_no_repeats(stack.findings)
}

proof fn Attempt.unread_feeds_move_nothing(self, above: Int, end: Int, styles: Styles) {
  require 0 <= above, every position in above + 1..=end { @pages_at(position).size == 0 }
  claim every position in above..=end {
    @double_feeds_to(position, styles) == @double_feeds_to(above, styles)
  }
}

// A number of feeds after a card.
type Depth = Int where 0 <= it <= u32.max_value()

// What's known of a stack, as far down as its first `fed` feeds.
type Stack {
  fed: Depth = 0,
  double_feeds: Depth = 0,
  sheets: List<Sheet> = [],
  findings: List<Finding> = [],
}
  claim @double_feeds <= @fed

// Each double feed so far may have put a second sheet in the stack, which moves the rest down one.
fn Stack.flag(edit self, fault: Fault, first: Size, last: Size) {
  @findings.push(Finding { fault, first, last: last + @double_feeds })
}

// Accounts for feeds that left no readings. They make one finding, however many there are.
fn Stack.skip_to(edit self, position: Depth) {
  if position <= @fed { return }
  @flag(:unread, @fed + 1, position)
  @fed = position
}

fn Stack.add(edit self, pairing: Pairing) {
  require @fed < u32.max_value()

  @fed += 1
  match pairing {
    :sheet(sheet) => @sheets.push(sheet)
    :fault(fault) => {
      if fault.is_double_feed { @double_feeds += 1 }
      @flag(fault, @fed, @fed)
    }
  }
}
