// Plays generated nights on two scanners. The model follows the paper and not the readings, so it
// knows what really went through, and where each bad sheet lies in its stack.

import ../attempts { Card, Finding, Verdict }
import ../collator { Collator, Outcome, Record }
import ../manifest { Entry, Refusal }
import ../reconciliation { BatchState, Standing, Totals }
import ../samples { back, entry, front, overlapping_styles }
import ../sheets { Fault, Page, Sheet }

type Scanner = north | south
type Name = a | b | c
type Count = u32 where it <= 3

table Feed      | sheets: Int | fault: Fault? {
  upright       | 1           | none
  flipped       | 1           | none
  rural         | 1           | none
  overlapped    | 2           | :too_long
  style_hidden  | 2           | :too_long
  stuck_pair    | 2           | :mixed_styles
  back_to_back  | 2           | :same_side
  torn          | 1           | :too_short
  smudged       | 1           | :unknown_style
  side_lost     | 1           | :missing_side
  side_repeated | 1           | :extra_side
  both_lost     | 1           | :unread
}

// The style of a feed that has no fault.
fn Feed.style(self) -> Str {
  if self is :rural { "rural" } else { "city" }
}

// The styles in an entry.
type Mix = city | rural | both

table styles_in(mix: Mix) -> List<Text> {
  :city  => ["city"]
  :rural => ["rural"]
  :both  => ["city", "rural"]
}

// `stack` is a card and then its count of good sheets, flipped or not, which makes releases common.
// `echo` is a reading with the card's own feed number, which has no paper behind it.
// `expected` is a stack with the count in its entry, whose last sheet may be of any kind.
// `list` has how many sheets are to be fed, and how many more are set aside.
type Step =
  | card(Name, Count)
  | stack(Name, Count, Bool)
  | expected(Name, Feed?)
  | feed(Feed)
  | list(Name, Count, Count, Mix)
  | withdraw(Name)
  | echo
  | end
  | jam
  | restart

fn readings(kind: Feed, feed: u32) -> List<Page> {
  match kind {
    :upright => [front(feed), back(feed)]
    :flipped => [back(feed), front(feed)]
    :rural => [front(feed, "rural"), back(feed, "rural")]
    :overlapped => [front(feed, length: 390), back(feed, length: 390)]
    :style_hidden => [front(feed, "", 390), back(feed, "", 390)]
    :stuck_pair => [front(feed), back(feed, "rural")]
    :back_to_back => [front(feed), front(feed)]
    :torn => [front(feed, length: 200), back(feed, length: 200)]
    :smudged => [front(feed), back(feed, "")]
    :side_lost => [back(feed)]
    :side_repeated => [front(feed), back(feed), back(feed)]
    :both_lost => []
  }
}

// The paper that has gone through a scanner since a card.
type Pile { card: Card, styles: List<Text>, feeds: List<Feed> = [], echoes: Int = 0 }

fn Pile.fault_of(self, kind: Feed) -> Fault? {
  if kind.fault is none and not @styles.has(kind.style()) { :foreign_style } else { kind.fault }
}

// What staff should be told. Each finding runs from where its first sheet would lie if no feed had
// taken two, down to where its last sheet really lies.
fn Pile.findings(self, is_jammed: Bool) -> List<Finding> {
  var findings = List<Finding>(), depth = 0
  for at, kind in @feeds {
    depth += kind.sheets
    fault = @fault_of(kind) else continue
    if kind is :both_lost and @feeds.get(at - 1) == :both_lost {
      findings[findings.size - 1].last = depth
    } else {
      findings.push(Finding { fault, first: at + 1, last: depth })
    }
  }

  // Two echoes look just like a sheet whose counter started again.
  depth += @echoes / 2
  count = Int(@card.count)
  if @feeds.size > count {
    findings.push(Finding { fault: :too_many, first: count + 1, last: depth })
  }

  if is_jammed {
    findings.push(Finding { fault: :jammed, first: max(@feeds.size, 1), last: depth + 1 })
  }

  if depth < count and not is_jammed and @echoes == 0 {
    findings.push(Finding { fault: :too_few, first: 1, last: count })
  }

  if @echoes > 0 {
    findings.push(Finding { fault: :out_of_sequence, first: 1, last: max(depth, count) })
  }

  findings
}

type Night {
  collator: Collator,
  counters: Map<Scanner, u32> = Map(),
  piles: Map<Scanner, Pile> = Map(),
  held: Set<Text> = Set(),
  last_counts: Map<Text, u32> = Map(),  // What each batch's latest card said.
  counted: List<Text> = [],
  tally: Int = 0,  // How many sheets were given out.
  has_manifest: Bool = false,
  entries: Map<Text, Entry> = Map(),
}

fn Night.restart(edit self) {
  collator = if @has_manifest {
    Collator(overlapping_styles, @counted, @entries.values())
  } else {
    Collator(overlapping_styles, @counted)
  }

  self = Night {
    collator,
    counted: @counted,
    tally: @tally,
    has_manifest: @has_manifest,
    entries: @entries,
  }
}

fn Night.state_of(self, batch: Str) -> BatchState {
  if @piles.any((_, pile) => pile.card.batch == batch) { return :open }
  if @held.has(batch) { return :held }
  if @counted.has(batch) { :released } else { :not_fed }
}

fn Night.expected(self, batch: Str) -> u32? {
  listed = try @entries.get(batch)
  listed.sheets - listed.set_aside
}

fn Night.list(edit self, listed: Entry) {
  refusal: Refusal? = match @state_of(listed.batch) {
    _ if not @has_manifest => :no_manifest
    _ if listed.sheets == listed.set_aside => :no_sheets
    :open => :batch_open
    :released => :batch_released
    :held | :not_fed => none
  }

  if refusal is some(reason) {
    expect @collator.list(listed) fails reason
  } else {
    expect @collator.list(listed) == @entries.get(listed.batch)
    @entries[listed.batch] = listed
  }
}

fn Night.withdraw(edit self, batch: Str) {
  refusal: Refusal? = match @state_of(batch) {
    _ if not @has_manifest => :no_manifest
    _ if not @entries.has(batch) => :not_listed
    :open => :withdrawing_open
    :held => :withdrawing_held
    :released => :withdrawing_released
    :not_fed => none
  }

  if refusal is some(reason) {
    expect @collator.withdraw(batch) fails reason
  } else {
    expect @collator.withdraw(batch) == @entries[batch]
    @entries.retain((name, _) => name != batch)
  }
}

// The released total is compared with the sheets that were really given out.
fn Night.check_reconciliation(self) {
  if not @has_manifest {
    expect @collator.reconcile() fails :no_manifest
    return
  }

  report = @collator.reconcile()
  entries = @entries.values().sorted_by(listed => listed.batch[..])
  expect report.batches
    == entries.map(listed => Standing { entry: listed, state: @state_of(listed.batch) })
  expect report.unlisted == []

  arrived = entries.sum(listed => listed.sheets)
  set_aside = entries.sum(listed => listed.set_aside)
  expect report.totals == Totals {
    listed: u64(arrived),
    released: u64(@tally),
    set_aside: u64(set_aside),
    outstanding: u64(arrived - set_aside - @tally),
  }
}

fn Night.next_feed(edit self, scanner: Scanner) -> u32 {
  @counters.get_or_insert(scanner, 0) += 1
  @counters[scanner]
}

fn Night.feed(edit self, scanner: Scanner, kind: Feed) {
  if edit @piles.get(scanner) is some(pile) { pile.feeds.push(kind) }
  for page in readings(kind, @next_feed(scanner)) {
    outcome = @collator.push(scanner.name, :page(page))
    expect outcome.verdict is none
    expect outcome.notice == if @piles.has(scanner) { none } else { :stray_page }
  }
}

fn Night.echo(edit self, scanner: Scanner) {
  edit pile = @piles.get(scanner) else return
  pile.echoes += 1
  expect @collator.push(scanner.name, :page(back(pile.card.feed))) == Outcome {}
}

fn Night.card(edit self, scanner: Scanner, batch: Str, count: u32) {
  card = Card { batch, count, feed: @next_feed(scanner) }
  was_counted = @counted.has(batch)
  if count > 0 and (not @has_manifest or @expected(batch) == count) {
    @held.retain(name => name != batch)
    @piles.retain((_, pile) => pile.card.batch != batch)
  }

  outcome = @collator.push(scanner.name, :separator(card))
  @settle(scanner, outcome.verdict, is_jammed: false)
  if count == 0 {
    expect outcome.notice == :unreadable_card
  } else if was_counted {
    expect outcome.notice == :already_released
  } else if @has_manifest and not @entries.has(batch) {
    expect outcome.notice == :unlisted_batch
  } else if @has_manifest and @expected(batch) != count {
    expect outcome.notice == :unexpected_count
  } else {
    expect outcome.notice == match @last_counts.get(batch) {
      some(last) if last == count => :rescan
      some(_) => :changed_count
      none => none
    }

    @last_counts[batch] = count
    @piles[scanner] = Pile { card, styles: @entries.get(batch)?.styles else styles_in(:both) }
  }
}

fn Night.stop(edit self, scanner: Scanner, record: Record) {
  // With no later feed number, nothing shows that the last sheets went through unread.
  if edit @piles.get(scanner) is some(pile) {
    while pile.feeds.last() == :both_lost { _ = pile.feeds.pop() }
  }

  outcome = @collator.push(scanner.name, record)
  expect outcome.notice is none
  @settle(scanner, outcome.verdict, is_jammed: record is :jam)
}

// Takes the pile off the scanner, and compares it with the verdict.
fn Night.settle(edit self, scanner: Scanner, verdict: Verdict?, is_jammed: Bool = false) {
  pile = @piles.swap_remove(scanner) else {
    expect verdict is none
    return
  }

  var depth = 0, bad_positions = List<Int>()
  for kind in pile.feeds {
    for _ in 0..kind.sheets {
      depth += 1
      if pile.fault_of(kind) is not none { bad_positions.push(depth) }
    }
  }

  if not is_jammed and pile.echoes == 0 and bad_positions.is_empty() and depth == pile.card.count {
    some(:released(batch)) = verdict else panic("a clean batch wasn't released")
    expect batch.card == pile.card and batch.scanner == scanner.name
    expect batch.sheets == List.filled_by(depth, at => Sheet {
      feed: pile.card.feed + u32(at) + 1,
      style: pile.feeds[at].style(),
      is_flipped: pile.feeds[at] == :flipped,
    })

    expect not @counted.has(batch.card.batch)
    @counted.push(batch.card.batch)
    @tally += batch.sheets.size
  } else {
    some(:held(hold)) = verdict else panic("a bad batch wasn't held")
    expect hold.card == pile.card and hold.scanner == scanner.name and hold.fed == pile.feeds.size
    expect hold.findings == pile.findings(is_jammed)
    expect hold.findings.all(found => 1 <= found.first <= found.last)
    expect hold.findings.any(found => found.fault == :jammed) == is_jammed
    for position in bad_positions {
      expect hold.findings.any(found => found.first <= position <= found.last)
    }

    @held.add(hold.card.batch)
  }
}

test "exactly the clean stacks are counted, once each, and every bad sheet is pointed at" (
  steps: List<(Scanner, Step)>,
) {
  var night = Night { collator: Collator(overlapping_styles, []) }
  if each(false, true) {
    night.has_manifest = true
    night.entries = Map.of_pairs([("b", entry("b", 3, 1, styles_in(:both))), ("a", entry("a", 1))])
    night.restart()
  }

  for (scanner, step) in steps {
    match step {
      :card(name, count) => night.card(scanner, name.name, count)
      :stack(name, count, is_flipped) => {
        night.card(scanner, name.name, count)
        for _ in 0..count {
          night.feed(scanner, if is_flipped { :flipped } else { :upright })
        }
      }
      :expected(name, last) => {
        count = night.expected(name.name) else 1
        night.card(scanner, name.name, count)
        for _ in 1..count { night.feed(scanner, :upright) }
        night.feed(scanner, last else :rural)
      }
      :list(name, count, set_aside, mix) => {
        night.list(entry(name.name, count + set_aside, set_aside, styles_in(mix)))
      }
      :withdraw(name) => night.withdraw(name.name)
      :feed(kind) => night.feed(scanner, kind)
      :echo => night.echo(scanner)
      :end => night.stop(scanner, :end_of_stack)
      :jam => night.stop(scanner, :jam)
      :restart => night.restart()
    }

    expect night.collator.holds().map(hold => hold.card.batch) == night.held.keys().sorted()
    expect night.collator.open_batches() == night.piles.map((_, pile) => pile.card.batch).sorted()
    night.check_reconciliation()
  }
}

test "every stack of up to three feeds gets the right verdict and findings" {
  var night = Night { collator: Collator(overlapping_styles, []), has_manifest: each(false, true) }
  night.restart()
  var stacks: List<List<Feed>> = [[]]
  for size in 0..3 {
    shorter = stacks.filter(feeds => feeds.size == size)
    stacks += shorter.flat_map(feeds => Feed.all.map(kind => feeds + [kind]))
  }

  count: u32 = each(0, 1, 2, 3, 4, 5, 6, 7)
  closer = each(Step.card(:a, 0), Step.end, Step.jam)
  has_echo = each(false, true)
  for at, feeds in stacks {
    night.list(entry("stack {at}", count))
    night.card(:north, "stack {at}", count)
    for kind in feeds { night.feed(:north, kind) }
    if has_echo { night.echo(:north) }
    if closer is :end { night.stop(:north, :end_of_stack) }
    if closer is :jam { night.stop(:north, :jam) }
  }
}

// With fewer readings than two, a feed may leave no sign that its number was used twice.
type Read = Feed where it is not (:side_lost | :both_lost)

test "wherever a counter starts again, staff are sent to the paper, and none is called missing" (
  top: Read,
  above: List<Read>,
  next: Read,
  below: List<Read>,
  card_feed: u8,
  missing: Count,
  extra: Count,
) {
  before = [top] + above
  after = [next] + below
  feeds = before + after
  depth = feeds.sum(kind => kind.sheets)
  card = Card { batch: "a", count: u32(max(depth + missing - extra, 1)), feed: each(0, card_feed) }
  ending = each(Record.jam, :end_of_stack, :separator(Card { ..card, batch: "b", feed: 0 }))

  var collator = Collator(overlapping_styles, [])
  _ = collator.push("north", :separator(card))
  for (counter, run) in [(card.feed, before), (0, after)] {
    for at, kind in run {
      for page in readings(kind, u32(counter + at + 1)) { _ = collator.push("north", :page(page)) }
    }
  }

  some(:held(hold)) = collator.push("north", ending).verdict else panic("it wasn't held")
  if depth >= card.count { expect hold.findings.all(found => found.fault != :too_few) }
  if depth <= card.count { expect hold.findings.all(found => found.fault != :too_many) }

  // Double feeds with no position of their own show only in the card's count.
  known = max(feeds.size, min(depth, Int(card.count)))
  expect hold.findings.any(found => found.first == 1 and found.last >= known)
  if hold.findings.first_where(found => found.fault == :jammed) is some(jam) {
    expect jam.first <= feeds.size < jam.last
  }
}
