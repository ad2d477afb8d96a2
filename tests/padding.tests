// Padding is no part of a batch's name, wherever that's given.

import ../collator { Collator }
import ../samples { disjoint_styles, entry, overlapping_styles }
import ./feeding { Filler, Padding, card, end, feed, held_batches, mislisted, stack }

test "a stack isn't counted again on a scanner that pads its name" {
  var collator = Collator(disjoint_styles, [])
  expect feed(edit collator, stack("P1", 1, [1]) + end) == ["released P1 city"]
  expect feed(edit collator, [card("P1 ", 1), card(" P1", 1), card("P1\u{0}\u{0}", 1)], "south")
    == ["already_released", "already_released", "already_released"]
  expect feed(edit collator, [card("p1", 1)], "south") == []
  expect feed(edit collator, [card("P 1", 1)], "east") == []
  expect collator.open_batches() == ["P 1", "p1"]
}

test "padding is no part of a name that's counted, asked about or held" {
  var collator = Collator(disjoint_styles, ["P2 "])
  expect feed(edit collator, [card("P2", 1)]) == ["already_released"]
  expect collator.is_released(" P2")
  expect feed(edit collator, [card(" P3 ", 1), :jam]) == ["held P3 jammed 1-1"]
  expect held_batches(collator) == ["P3"]
  expect feed(edit collator, [card("P3", 1)]) == ["rescan"]
}

test "a batch is one batch under any padding, whether it's open, held, released or counted" (
  pads: [Padding; 7],
  inner: Filler,
) {
  name = each("P", "區", "P{inner.chars}1")
  written = pads.map(padding => padding.around(name))
  var collator = Collator(overlapping_styles, [])
  expect feed(edit collator, stack(written[0], 1, [1])) == [] and collator.open_batches() == [name]
  expect feed(edit collator, [card(written[1], 1), :jam]) == ["rescan", "held {name} jammed 1-1"]
  expect held_batches(collator) == [name]
  expect feed(edit collator, stack(written[2], 1, [1]) + end, "south")
    == ["rescan", "released {name} city"]

  if each(false, true) { collator = Collator(overlapping_styles, [written[3]]) }
  expect collator.is_released(written[4])
  expect feed(edit collator, [card(written[5], 1)]) == ["already_released"]
  for other in ["p", "P1", "{name}{inner.chars}2"] {
    expect not collator.is_released(pads[6].around(other))
  }
}

test "a withdrawal gives back the latest entry, under any padding" (padding: Padding) {
  var collator = mislisted()
  _ = collator.list(entry("P1O", 5, 2, ["rural", "city"]))
  expect collator.withdraw(padding.around("P1O")) == entry("P1O", 5, 2, ["rural", "city"])
}
