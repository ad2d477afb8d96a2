// Entries that staff take off the manifest.

import ../collator { Collator }
import ../samples { disjoint_styles, entry }
import ./feeding { card, city, end, feed, mislisted, rural, stack, summary }

test "a withdrawal gives back the entry, and its batch is then off the manifest" {
  var collator = mislisted()
  expect summary(collator) == "P1 not_fed, P10 not_fed, P1O not_fed: 6 0 1 5"
  expect collator.withdraw(" P1O ") == entry("P1O", 3, 1)
  expect summary(collator) == "P1 not_fed, P10 not_fed: 3 0 0 3"
  expect feed(edit collator, stack("P1O", 2, [1]) + end)
    == ["unlisted_batch", "stray_page", "stray_page"]
}

test "a withdrawn name that's listed again starts afresh" {
  var collator = mislisted()
  _ = collator.withdraw("P1O")
  _ = collator.list(entry("P1O", 1, 0, ["rural"]))
  expect feed(edit collator, [card("P1O", 1)]) == [] and collator.open_batches() == ["P1O"]
  expect feed(edit collator, rural(1) + end) == ["released P1O rural"]
  expect summary(collator) == "P1 not_fed, P10 not_fed, P1O released: 4 1 0 3"
}

test "a withdrawal leaves other batches open or held" {
  var collator = mislisted()
  expect feed(edit collator, stack("P1", 2, [1]), "north") == []
  expect feed(edit collator, [card("P10", 1), :jam], "south") == ["held P10 jammed 1-1"]
  holds = collator.holds()
  _ = collator.withdraw("P1O")
  expect collator.holds() == holds
  expect feed(edit collator, city(2) + end, "north") == ["released P1 city,city"]
  expect summary(collator) == "P1 released, P10 held: 3 2 0 1"
}

test "withdrawing the last entry leaves an empty manifest" {
  var collator = mislisted()
  for name in ["P1", "P10", "P1O"] { expect collator.withdraw(name).batch == name }
  expect summary(collator) == ": 0 0 0 0"
  expect feed(edit collator, [card("P1", 2)]) == ["unlisted_batch"]
}

test "a withdrawal is refused for a name that isn't listed, or with no manifest" {
  var collator = mislisted(["X"])
  _ = collator.withdraw("P1O")
  expect collator.withdraw(each("P1O", "p1", "P9", " ", "X")) fails :not_listed
  expect summary(collator) == "P1 not_fed, P10 not_fed: 3 0 0 3"

  collator = Collator(disjoint_styles, [])
  expect collator.withdraw("P1") fails :no_manifest
}

test "a batch that's open, held, released or counted can't be withdrawn, and goes on as it was" {
  name = each("P1", " P1 ")
  var collator = mislisted(["P10"])
  expect feed(edit collator, stack("P1", 2, [1])) == []
  expect collator.withdraw(name) fails :withdrawing_open
  expect feed(edit collator, [:jam]) == ["held P1 jammed 1-2"]

  holds = collator.holds()
  expect collator.withdraw(name) fails :withdrawing_held
  expect collator.holds() == holds
  expect feed(edit collator, stack("P1", 2, [1, 2]) + end) == ["rescan", "released P1 city,city"]

  expect collator.withdraw(name) fails :withdrawing_released
  expect collator.withdraw("P10") fails :withdrawing_released
  expect summary(collator) == "P1 released, P10 released, P1O not_fed: 6 3 1 2"
}
