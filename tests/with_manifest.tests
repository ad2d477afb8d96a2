// How cards and sheets are checked against a manifest, and then reconciled with it.

import ../collator { Collator }
import ../manifest { BadEntry, Entry }
import ../samples { disjoint_styles, entry, front }
import ./feeding { card, city, end, feed, held_batches, listed, pages, rural, stack, summary }

test "no collator is made from a bad manifest" {
  expect Collator(disjoint_styles, [], [entry("P1", 2), entry("P1 ", 2)]) fails BadEntry {
    at: 1,
    reason: :repeated_name,
  }
}

test "an empty manifest lists nothing, and with none any batch may open" {
  var collator = Collator(disjoint_styles, [], List<Entry>())
  expect feed(edit collator, [card("P1", 2), card("P1", 0)])
    == ["unlisted_batch", "unreadable_card"]
  expect collator.open_batches() == [] and summary(collator) == ": 0 0 0 0"

  collator = Collator(disjoint_styles, [])
  expect feed(edit collator, [card("P1", 2)]) == [] and collator.open_batches() == ["P1"]
  expect collator.reconcile() fails :no_manifest
}

test "a stack under a misread name isn't counted, and is counted once under its own" {
  var collator = listed()
  expect feed(edit collator, [card("P1O", 1)] + rural(1) + end)
    == ["unlisted_batch", "stray_page", "stray_page"]
  expect held_batches(collator) == [] and not collator.is_released("P1O")
  expect feed(edit collator, [card(" P10 ", 1)] + rural(1) + end) == ["released P10 rural"]
  expect summary(collator) == "P1 not_fed, P10 released, P2 not_fed: 6 1 0 5"
  expect feed(edit collator, [card("P10", 7)]) == ["already_released"]
}

test "a card that the manifest rejects closes its scanner's batch, and touches no other" {
  var collator = listed()
  expect feed(edit collator, stack("P1", 2, [1, 2]), "north") == []
  expect feed(edit collator, stack("P2", 3, [1]), "south") == []
  expect feed(edit collator, [card("P1", 1), card("P2", 4)], "east")
    == ["unexpected_count", "unexpected_count"]
  expect collator.open_batches() == ["P1", "P2"]

  // The notice is for things as they stood before the card, when P1 wasn't released.
  expect feed(edit collator, [card("P1", 3)] + pages([front(1)]), "north")
    == ["released P1 city,city", "unexpected_count", "stray_page"]
  expect feed(edit collator, [card("P2", 1)], "south")
    == ["held P2 too_few 1-3", "unexpected_count"]
  expect feed(edit collator, [card("P2", 1)], "south") == ["unexpected_count"]
  expect held_batches(collator) == ["P2"] and collator.open_batches() == []
  expect feed(edit collator, [card("P2", 3)], "south") == ["rescan"]
}

test "a sheet whose style isn't in its batch's entry holds the batch, if it has no other fault" {
  verdicts = [
    (city(1) + rural(2), "held P1 foreign_style 2-2"),
    (city(1) + rural(2, 300), "held P1 too_short 2-2"),
    (city(1, 400) + rural(2), "held P1 too_long 1-2,foreign_style 2-3"),
    (rural(1).reversed() + rural(2), "held P1 foreign_style 1-1,foreign_style 2-2"),
    (rural(1), "held P1 foreign_style 1-1,too_few 1-2"),
    (city(1) + city(2) + rural(3), "held P1 foreign_style 3-3,too_many 3-3"),
  ]
  for (sheets, verdict) in verdicts {
    var collator = listed()
    expect feed(edit collator, [card("P1", 2)] + sheets + end) == [verdict]
  }
}

test "a batch may mix the styles of its entry" {
  var collator = listed()
  expect feed(edit collator, [card("P2", 3)] + city(1) + rural(2) + rural(3) + end)
    == ["released P2 city,rural,rural"]
}

test "after a restart, a counted batch is released with what its entry expects, or is given apart" {
  entries = [entry("P1", 2), entry("P2", 3, 1, ["city", "rural"]), entry("P10", 1, 0, ["rural"])]
  collator = Collator(disjoint_styles, ["P2 ", "X"], entries)
  expect summary(collator) == "P1 not_fed, P10 not_fed, P2 released: 6 2 1 3"
  expect collator.reconcile().batches[2].entry == entries[1]
  expect collator.reconcile().unlisted == ["X"]
  expect Collator(disjoint_styles, ["Y", " X", "P1", "X "], entries).reconcile().unlisted
    == ["X", "Y"]
}
