// How batches are closed, released, held and rescanned. The collator's other subjects each have a
// file in tests/.

import ./samples { back, clean, disjoint_styles, front, overlapping_styles }
import ./tests/feeding { card, end, feed, held_batches, pages, stack }

// A card that counts 5, two good feeds, one of this length with no style, and one that's torn.
fn stack_with_no_style_at_2(length: u32) -> List<Record> {
  stack("P1", 5, [1])
    + pages([front(2, "", length), back(2, "", length)] + clean([3]))
    + pages([front(4, length: 200), back(4, length: 200)])
    + end
}

// Closing a batch.

test "a batch is closed by the next card or the end of the stack, and not by reaching its count" {
  var collator = Collator(overlapping_styles, [])
  expect feed(edit collator, stack("A", 2, [1, 2])) == []
  expect collator.open_batches() == ["A"] and not collator.is_released("A")
  expect feed(edit collator, stack("B", 1, [1])) == ["released A city,city"]
  expect feed(edit collator, pages(clean([2])) + end) == ["held B too_many 2-2"]
  expect collator.is_released("A") and not collator.is_released("B")
  expect collator.open_batches() == [] and held_batches(collator) == ["B"]
}

test "scanners that run at the same time don't share sheets" {
  var collator = Collator(overlapping_styles, [])
  expect feed(edit collator, [card("B", 1), :page(front(1))], "north") == []
  expect feed(edit collator, [card("A", 1), :page(back(1))], "south") == []
  expect collator.open_batches() == ["A", "B"]
  expect feed(edit collator, end, "north") == ["held B missing_side 1-1"]
  expect feed(edit collator, end, "south") == ["held A missing_side 1-1"]
  expect held_batches(collator) == ["A", "B"]
}

test "a jam touches only the batch that's open on its scanner" {
  var collator = Collator(overlapping_styles, [])
  expect feed(edit collator, stack("A", 1, [1]), "north") == []
  expect feed(edit collator, [:jam], "south") == []
  expect feed(edit collator, [:end_of_stack, :jam], "north") == ["released A city"]
}

// Releasing a batch just once.

test "a released batch isn't released again, on any scanner" {
  var collator = Collator(overlapping_styles, [])
  expect feed(edit collator, stack("A", 1, [1]) + end) == ["released A city"]
  expect feed(edit collator, stack("A", 1, [1]) + end, each("north", "south"))
    == ["already_released", "stray_page", "stray_page"]
  expect held_batches(collator) == [] and collator.open_batches() == []
}

test "a batch that was counted before a restart isn't released again" {
  var collator = Collator(overlapping_styles, ["A"])
  expect feed(edit collator, stack("B", 1, [1]) + stack("A", 1, [1]) + end)
    == ["released B city", "already_released", "stray_page", "stray_page"]
}

// Holds and their findings.

test "a jam holds the batch at once, and only a whole rescan releases it" {
  var collator = Collator(overlapping_styles, [])
  expect feed(edit collator, stack("A", 2, [1]) + [Record.jam]) == ["held A jammed 1-2"]
  expect feed(edit collator, pages(clean([2])) + end) == ["stray_page", "stray_page"]
  expect feed(edit collator, [card("A", 2, feed: 3)] + pages(clean([4, 5])) + end)
    == ["rescan", "released A city,city"]
}

test "an unread sheet just before the next card holds the batch" {
  var collator = Collator(overlapping_styles, [])
  expect feed(edit collator, stack("A", 1, [1]) + [card("B", 1, feed: 3)])
    == ["held A unread 2-2,too_many 2-2"]
}

test "a feed that's longer than any style moves the later findings down, though it has no style" {
  var collator = Collator(disjoint_styles, [])
  expect feed(edit collator, stack_with_no_style_at_2(362))
    == ["held P1 too_long 2-3,too_short 4-5"]
  collator = Collator(disjoint_styles, [])
  expect feed(edit collator, stack_with_no_style_at_2(361))
    == ["held P1 unknown_style 2-2,too_short 4-4,too_few 1-5"]
}

test "sheets that all have one feed number lie no deeper than there are sheets" {
  var collator = Collator(disjoint_styles, [])
  expect feed(edit collator, stack("P1", 1, [0, 0, 0, 0]) + end) == ["held P1 out_of_sequence 1-4"]
}

// Rescans.

test "a rescan replaces the held attempt, and its card's count too" {
  var collator = Collator(overlapping_styles, [])
  expect feed(edit collator, stack("A", 3, [1, 2]) + end) == ["held A too_few 1-3"]
  expect feed(
    edit collator,
    [card("A", 1)] + pages([front(1, "rural"), back(1, "rural")]) + end,
    "south",
  ) == ["changed_count", "released A rural"]
  expect held_batches(collator) == []
}

test "two bad attempts don't add up to a good one" {
  var collator = Collator(overlapping_styles, [])
  expect feed(edit collator, stack("A", 2, [1]) + end) == ["held A too_few 1-2"]
  expect feed(edit collator, stack("A", 2, [2]) + end) == ["rescan", "held A unread 1-1"]
  expect collator.holds().map(hold => hold.fed) == [2]
}

test "a batch's own card replaces its open attempt, even one that would balance" {
  var collator = Collator(overlapping_styles, [])
  expect feed(edit collator, stack("A", 1, [1]) + stack("A", 1, []) + end)
    == ["rescan", "held A too_few 1-1"]
}

test "a rescan on another scanner takes the batch from the first" {
  var collator = Collator(overlapping_styles, [])
  expect feed(edit collator, stack("A", 1, [1]), "north") == []
  expect feed(edit collator, stack("A", 1, [1]), "south") == ["rescan"]
  expect feed(edit collator, pages([front(2)]) + end, "north") == ["stray_page"]
  expect feed(edit collator, end, "south") == ["released A city"]
}

test "staff are told when a rescan's card has a different count" {
  var collator = Collator(disjoint_styles, [])
  expect feed(edit collator, stack("P1", 3, [1, 2]) + end) == ["held P1 too_few 1-3"]
  expect feed(edit collator, [card("P1", 3)]) == ["rescan"]
  expect feed(edit collator, [card("P1", 2)], "south") == ["changed_count"]
  expect feed(edit collator, pages(clean([1, 2])) + end, "south") == ["released P1 city,city"]
}
