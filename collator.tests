// How batches are closed, released, held and rescanned. The collator's other subjects each have a
// file in tests/.

import ./samples { back, clean, disjoint_styles, entry, front, overlapping_styles }
import ./tests/feeding { card, city, end, feed, held_batches, listed, pages, rural, stack, summary }

test "a batch is closed by the next card or the end of the stack, and not by reaching its count" {
  var collator = Collator(overlapping_styles, [])
  expect feed(edit collator, stack("A", 2, [1, 2])) == []
  expect collator.open_batches() == ["A"] and not collator.is_released("A")
  expect feed(edit collator, stack("B", 1, [1])) == ["released A city,city"]
  expect feed(edit collator, pages(clean([2])) + end) == ["held B too_many 2-2"]
  expect collator.is_released("A") and not collator.is_released("B")
  expect collator.open_batches() == [] and held_batches(collator) == ["B"]
}

test "scanners that run at the same time don't share sheets" {
  var collator = Collator(overlapping_styles, [])
  expect feed(edit collator, [card("B", 1), :page(front(1))], "north") == []
  expect feed(edit collator, [card("A", 1), :page(back(1))], "south") == []
  expect collator.open_batches() == ["A", "B"]
  expect feed(edit collator, end, "north") == ["held B missing_side 1-1"]
  expect feed(edit collator, end, "south") == ["held A missing_side 1-1"]
  expect held_batches(collator) == ["A", "B"]
}

test "a released batch isn't released again, on any scanner" {
  var collator = Collator(overlapping_styles, [])
  expect feed(edit collator, stack("A", 1, [1]) + end) == ["released A city"]
  expect feed(edit collator, stack("A", 1, [1]) + end, each("north", "south"))
    == ["already_released", "stray_page", "stray_page"]
  expect held_batches(collator) == [] and collator.open_batches() == []
}

test "a batch that was counted before a restart isn't released again" {
  var collator = Collator(overlapping_styles, ["A"])
  expect feed(edit collator, stack("B", 1, [1]) + stack("A", 1, [1]) + end)
    == ["released B city", "already_released", "stray_page", "stray_page"]
}

test "a rescan replaces the held attempt, and its card's count too" {
  var collator = Collator(overlapping_styles, [])
  expect feed(edit collator, stack("A", 3, [1, 2]) + end) == ["held A too_few 1-3"]
  expect feed(
    edit collator,
    [card("A", 1)] + pages([front(1, "rural"), back(1, "rural")]) + end,
    "south",
  ) == ["changed_count", "released A rural"]
  expect held_batches(collator) == []
}

test "two bad attempts don't add up to a good one" {
  var collator = Collator(overlapping_styles, [])
  expect feed(edit collator, stack("A", 2, [1]) + end) == ["held A too_few 1-2"]
  expect feed(edit collator, stack("A", 2, [2]) + end) == ["rescan", "held A unread 1-1"]
  expect collator.holds().map(hold => hold.fed) == [2]
}

test "a batch's own card replaces its open attempt, even one that would balance" {
  var collator = Collator(overlapping_styles, [])
  expect feed(edit collator, stack("A", 1, [1]) + stack("A", 1, []) + end)
    == ["rescan", "held A too_few 1-1"]
}

test "a rescan on another scanner takes the batch from the first" {
  var collator = Collator(overlapping_styles, [])
  expect feed(edit collator, stack("A", 1, [1]), "north") == []
  expect feed(edit collator, stack("A", 1, [1]), "south") == ["rescan"]
  expect feed(edit collator, pages([front(2)]) + end, "north") == ["stray_page"]
  expect feed(edit collator, end, "south") == ["released A city"]
}

test "a jam holds the batch at once, and only a whole rescan releases it" {
  var collator = Collator(overlapping_styles, [])
  expect feed(edit collator, stack("A", 2, [1]) + [Record.jam]) == ["held A jammed 1-2"]
  expect feed(edit collator, pages(clean([2])) + end) == ["stray_page", "stray_page"]
  expect feed(edit collator, [card("A", 2, feed: 3)] + pages(clean([4, 5])) + end)
    == ["rescan", "released A city,city"]
}

test "a jam touches only the batch that's open on its scanner" {
  var collator = Collator(overlapping_styles, [])
  expect feed(edit collator, stack("A", 1, [1]), "north") == []
  expect feed(edit collator, [:jam], "south") == []
  expect feed(edit collator, [:end_of_stack, :jam], "north") == ["released A city"]
}

test "an unread sheet just before the next card holds the batch" {
  var collator = Collator(overlapping_styles, [])
  expect feed(edit collator, stack("A", 1, [1]) + [card("B", 1, feed: 3)])
    == ["held A unread 2-2,too_many 2-2"]
}

test "staff are told when a rescan's card has a different count" {
  var collator = Collator(disjoint_styles, [])
  expect feed(edit collator, stack("P1", 3, [1, 2]) + end) == ["held P1 too_few 1-3"]
  expect feed(edit collator, [card("P1", 3)]) == ["rescan"]
  expect feed(edit collator, [card("P1", 2)], "south") == ["changed_count"]
  expect feed(edit collator, pages(clean([1, 2])) + end, "south") == ["released P1 city,city"]
}

// A card that counts 5, two good feeds, one of this length with no style, and one that's torn.
fn stack_with_no_style_at_2(length: u32) -> List<Record> {
  stack("P1", 5, [1])
    + pages([front(2, "", length), back(2, "", length)] + clean([3]))
    + pages([front(4, length: 200), back(4, length: 200)])
    + end
}

test "a feed that's longer than any style moves the later findings down, though it has no style" {
  var collator = Collator(disjoint_styles, [])
  expect feed(edit collator, stack_with_no_style_at_2(362))
    == ["held P1 too_long 2-3,too_short 4-5"]
  collator = Collator(disjoint_styles, [])
  expect feed(edit collator, stack_with_no_style_at_2(361))
    == ["held P1 unknown_style 2-2,too_short 4-4,too_few 1-5"]
}

test "sheets that all have one feed number lie no deeper than there are sheets" {
  var collator = Collator(disjoint_styles, [])
  expect feed(edit collator, stack("P1", 1, [0, 0, 0, 0]) + end) == ["held P1 out_of_sequence 1-4"]
}

test "a stack under a misread name isn't counted, and is counted once under its own" {
  var collator = listed()
  expect feed(edit collator, [card("P1O", 1)] + rural(1) + end)
    == ["unlisted_batch", "stray_page", "stray_page"]
  expect held_batches(collator) == [] and not collator.is_released("P1O")
  expect feed(edit collator, [card(" P10 ", 1)] + rural(1) + end) == ["released P10 rural"]
  expect summary(collator) == "P1 not_fed, P10 released, P2 not_fed: 6 1 0 5"
  expect feed(edit collator, [card("P10", 7)]) == ["already_released"]
}

test "a card that the manifest rejects closes its scanner's batch, and touches no other" {
  var collator = listed()
  expect feed(edit collator, stack("P1", 2, [1, 2]), "north") == []
  expect feed(edit collator, stack("P2", 3, [1]), "south") == []
  expect feed(edit collator, [card("P1", 1), card("P2", 4)], "east")
    == ["unexpected_count", "unexpected_count"]
  expect collator.open_batches() == ["P1", "P2"]

  // The notice is for things as they stood before the card, when P1 wasn't released.
  expect feed(edit collator, [card("P1", 3)] + pages([front(1)]), "north")
    == ["released P1 city,city", "unexpected_count", "stray_page"]
  expect feed(edit collator, [card("P2", 1)], "south")
    == ["held P2 too_few 1-3", "unexpected_count"]
  expect feed(edit collator, [card("P2", 1)], "south") == ["unexpected_count"]
  expect held_batches(collator) == ["P2"] and collator.open_batches() == []
  expect feed(edit collator, [card("P2", 3)], "south") == ["rescan"]
}

test "an empty manifest lists nothing, and with none any batch may open" {
  var collator = Collator(disjoint_styles, [], List<Entry>())
  expect feed(edit collator, [card("P1", 2), card("P1", 0)])
    == ["unlisted_batch", "unreadable_card"]
  expect collator.open_batches() == [] and summary(collator) == ": 0 0 0 0"

  collator = Collator(disjoint_styles, [])
  expect feed(edit collator, [card("P1", 2)]) == [] and collator.open_batches() == ["P1"]
  expect collator.reconcile() fails :no_manifest
}

test "no collator is made from a bad manifest" {
  expect Collator(disjoint_styles, [], [entry("P1", 2), entry("P1 ", 2)]) fails BadEntry {
    at: 1,
    reason: :repeated_name,
  }
}

test "a sheet whose style isn't in its batch's entry holds the batch, if it has no other fault" {
  verdicts = [
    (city(1) + rural(2), "held P1 foreign_style 2-2"),
    (city(1) + rural(2, 300), "held P1 too_short 2-2"),
    (city(1, 400) + rural(2), "held P1 too_long 1-2,foreign_style 2-3"),
    (rural(1).reversed() + rural(2), "held P1 foreign_style 1-1,foreign_style 2-2"),
    (rural(1), "held P1 foreign_style 1-1,too_few 1-2"),
    (city(1) + city(2) + rural(3), "held P1 foreign_style 3-3,too_many 3-3"),
  ]
  for (sheets, verdict) in verdicts {
    var collator = listed()
    expect feed(edit collator, [card("P1", 2)] + sheets + end) == [verdict]
  }
}

test "a batch may mix the styles of its entry" {
  var collator = listed()
  expect feed(edit collator, [card("P2", 3)] + city(1) + rural(2) + rural(3) + end)
    == ["released P2 city,rural,rural"]
}

test "after a restart, a counted batch is released with what its entry expects, or is given apart" {
  entries = [entry("P1", 2), entry("P2", 3, 1, ["city", "rural"]), entry("P10", 1, 0, ["rural"])]
  collator = Collator(disjoint_styles, ["P2 ", "X"], entries)
  expect summary(collator) == "P1 not_fed, P10 not_fed, P2 released: 6 2 1 3"
  expect collator.reconcile().batches[2].entry == entries[1]
  expect collator.reconcile().unlisted == ["X"]
  expect Collator(disjoint_styles, ["Y", " X", "P1", "X "], entries).reconcile().unlisted
    == ["X", "Y"]
}
