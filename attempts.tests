import ./samples { back, clean, front, overlapping_styles }
import ./sheets { index_styles }

// The card's feed number is 100, so 101 is at position 1.
fn judged(count: u32, pages: [Page], ending: Ending = :end_of_stack) -> Verdict {
  var attempt = Attempt(Card { batch: "A", count, feed: 100 }, "north")
  for page in pages { attempt.add(page) }
  attempt.judge(ending, index_styles(overlapping_styles))
}

fn found(verdict: Verdict) -> List<(Fault, Int, Int)> {
  :held(hold) = verdict else return []
  hold.findings.map(finding => (finding.fault, finding.first, finding.last))
}

test "a balanced batch is released in stack order, however its sides were interleaved" {
  pages = [back(102, "rural"), front(101), front(102, "rural"), back(101)]
  expect judged(2, pages) == :released(Batch {
    card: Card { batch: "A", count: 2, feed: 100 },
    scanner: "north",
    sheets: [
      Sheet { feed: 101, style: "city", is_flipped: false },
      Sheet { feed: 102, style: "rural", is_flipped: true },
    ],
  })
}

test "a short stack has to be counted again, and a long one is inspected past its count" {
  expect found(judged(3, clean([101, 102]))) == [(:too_few, 1, 3)]
  expect found(judged(3, [])) == [(:too_few, 1, 3)]
  expect found(judged(1, clean([101, 102, 103]))) == [(:too_many, 2, 3)]
}

test "a bad sheet holds a batch whose count is right" {
  verdict = judged(3, clean([101, 103]) + [front(102)])
  expect found(verdict) == [(:missing_side, 2, 2)]
  expect verdict is :held(Hold { fed: 3, .. })
}

test "feeds that left no readings are found, even if the rest match the count" {
  expect found(judged(4, clean([102, 104]))) == [(:unread, 1, 1), (:unread, 3, 3)]
  expect found(judged(2, clean([101, 104]))) == [(:unread, 2, 3), (:too_many, 3, 4)]
}

test "a double feed explains one missing sheet, and may move the later ones down" {
  pages = clean([101, 103]) + [front(102, length: 410), back(102, length: 410), back(104)]
  expect found(judged(5, pages)) == [(:too_long, 2, 3), (:missing_side, 4, 5)]
  expect found(judged(6, pages)) == [(:too_long, 2, 3), (:missing_side, 4, 5), (:too_few, 1, 6)]
}

// Four feeds that may be six sheets.
const two_double_feeds: List<Page> =
  [front(101), front(101), back(103), back(103)] + clean([102, 104])

const their_findings: List<(Fault, Int, Int)> = [(:same_side, 1, 2), (:same_side, 3, 5)]

test "two double feeds explain two missing sheets, and no more" {
  expect found(judged(each(4, 5, 6), two_double_feeds)) == their_findings
  expect found(judged(7, two_double_feeds)) == their_findings + [(:too_few, 1, 7)]
}

test "double feeds move down the findings about the rest of the stack" {
  expect found(judged(9, two_double_feeds, :jam)) == their_findings + [(:jammed, 4, 7)]
  expect found(judged(3, two_double_feeds)) == their_findings + [(:too_many, 4, 6)]
  expect found(judged(6, two_double_feeds, :next_card(107))) == their_findings + [(:unread, 5, 8)]
  expect found(judged(4, two_double_feeds + [back(100)]))
    == their_findings + [(:out_of_sequence, 1, 6)]
}

test "a reading from before the card holds the whole stack" {
  expect found(judged(2, clean([101, 102]) + [back(each(0, 100))])) == [(:out_of_sequence, 1, 2)]
  expect found(judged(1, [back(100)])) == [(:out_of_sequence, 1, 1)]
}

test "a counter that starts again points at the whole stack, and not just the feeds before that" {
  pages = clean([101, 1, 2, 3])
  expect found(judged(4, pages, :jam)) == [(:jammed, 1, 5), (:out_of_sequence, 1, 4)]
  expect found(judged(4, pages)) == [(:out_of_sequence, 1, 4)]
}

test "the sheets since a counter started again are part of the stack" {
  expect found(judged(3, clean([101, 1, 2, 3, 4, 5]))) == [(:out_of_sequence, 1, 6)]
  expect found(judged(9, clean([101, 1, 2, 3]), :jam))
    == [(:jammed, 1, 5), (:out_of_sequence, 1, 9)]
}

test "a feed number that two sheets have puts every position in doubt" {
  pages = clean([101, 102, 103, 101, 102])
  repeats: List<(Fault, Int, Int)> = [(:extra_side, 1, 1), (:extra_side, 2, 2)]
  expect found(judged(5, pages)) == repeats + [(:out_of_sequence, 1, 5)]
  expect found(judged(9, pages, :jam)) == repeats + [(:jammed, 3, 6), (:out_of_sequence, 1, 9)]
}

test "a jam holds a batch even if it balances, and points at where it stopped" {
  expect found(judged(2, clean([101, 102]), :jam)) == [(:jammed, 2, 3)]
  expect found(judged(9, [], :jam)) == [(:jammed, 1, 1)]
  expect found(judged(9, clean([101]) + [front(102)], :jam))
    == [(:missing_side, 2, 2), (:jammed, 2, 3)]
}

test "the next card shows whether the last sheets went through unread" {
  expect judged(2, clean([101, 102]), :next_card(each(0, 100, 103))) is :released(_)
  expect found(judged(3, clean([101, 102]), :next_card(104))) == [(:unread, 3, 3)]
  expect found(judged(2, clean([101, 102]), :next_card(104)))
    == [(:unread, 3, 3), (:too_many, 3, 3)]
}

test "the largest numbers take no longer than small ones" {
  last = u32.max_value()
  expect found(judged(last, clean([last]))) == [(:unread, 1, last - 101), (:too_few, 1, last)]
}
