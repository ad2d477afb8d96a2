// Entries that staff add or replace during the night.

import ../collator { Collator }
import ../samples { bad_entries, disjoint_styles, entry }
import ./feeding { card, city, county_manifest, end, feed, listed, rural, stack, summary }

test "a late batch may be listed, and one that's open or released may not" {
  var collator = listed()
  expect feed(edit collator, stack("P1", 2, [1]), "north") == []
  expect collator.list(entry(each("P1", " P1"), 1)) fails :batch_open
  expect feed(edit collator, [card("P1", 5)], "south") == ["unexpected_count"]
  expect collator.open_batches() == ["P1"]
  expect feed(edit collator, city(2) + [card("P9", 1, feed: 3)], "north")
    == ["released P1 city,city", "unlisted_batch"]
  expect collator.list(entry("P1 ", 2)) fails :batch_released

  _ = collator.list(entry(each("P9", "P9 "), 1))
  expect feed(edit collator, [card("P9", 1)]) == [] and collator.open_batches() == ["P9"]
  expect summary(collator) == "P1 released, P10 not_fed, P2 not_fed, P9 open: 7 2 0 5"
}

test "a listing gives back the entry that it replaced, even if the two are the same" {
  var collator = Collator(disjoint_styles, [], [entry("P1", 50)])
  both: List<Text> = ["city", "rural"]
  expect collator.list(entry(" P1 ", 50, 1, both)) == entry("P1", 50)
  expect collator.list(entry(" P1 ", 50, 1, both)) == entry("P1", 50, 1, both)
  expect collator.list(entry("P2", 1, 0, ["rural"])) is none
  expect collator.list(entry("P1", 50, 0, [])) fails :no_style
  expect summary(collator) == "P1 not_fed, P2 not_fed: 51 0 1 50"

  _ = collator.withdraw("P2")
  expect collator.list(entry("P2", 1, 0, ["rural"])) is none
}

test "a damaged sheet is set aside by a new entry, and its batch stays held until it's rescanned" {
  var collator = listed()
  expect feed(edit collator, [card("P2", 3)] + city(1) + city(2, 200) + city(3) + end)
    == ["held P2 too_short 2-2"]
  holds = collator.holds()
  expect feed(edit collator, [card("P2", 2)]) == ["unexpected_count"] and collator.holds() == holds

  _ = collator.list(entry("P2", 3, 1, ["city", "rural"]))
  expect collator.holds() == holds
  expect summary(collator) == "P1 not_fed, P10 not_fed, P2 held: 6 0 1 5"
  expect feed(edit collator, [card("P2", 3)]) == ["unexpected_count"] and collator.holds() == holds
  expect feed(edit collator, stack("P2", 2, [1, 2]) + end)
    == ["changed_count", "released P2 city,city"]
  expect summary(collator) == "P1 not_fed, P10 not_fed, P2 released: 6 2 1 3"
}

test "a rescan goes by the styles of the new entry alone" {
  var collator = listed()
  expect feed(edit collator, [card("P1", 2)] + city(1) + rural(2) + end)
    == ["held P1 foreign_style 2-2"]
  _ = collator.list(entry("P1", 2, 0, ["rural"]))
  expect feed(edit collator, [card("P1", 2)] + city(1) + rural(2) + end)
    == ["rescan", "held P1 foreign_style 1-1"]
}

test "a bad entry is refused during the night too, and changes nothing" {
  var collator = listed()
  for (bad, reason) in bad_entries {
    expect collator.list(bad) fails reason
    expect collator.reconcile() == listed().reconcile()
  }
}

test "an entry is refused with no manifest, or for a batch that was counted before a restart" {
  var collator = Collator(disjoint_styles, [])
  expect collator.list(entry("P2", 3)) fails :no_manifest

  collator = Collator(disjoint_styles, ["P2 ", "X"], county_manifest)
  expect feed(edit collator, [card("X", 1)]) == ["already_released"]
  expect collator.list(entry(each("X", "P2"), 1)) fails :batch_released
}
