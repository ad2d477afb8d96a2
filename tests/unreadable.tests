// Cards and counted names that weren't read, or were misread.

import ../collator { BadCounted, Collator, Record }
import ../samples { disjoint_styles, entry, front, overlapping_styles }
import ./feeding { Filler, card, end, feed, held_batches, listed, pages, stack }

test "readings with no usable card are reported" {
  var collator = Collator(overlapping_styles, [])
  expect feed(edit collator, pages([front(1)]) + end) == ["stray_page"]
  expect feed(edit collator, stack("A", 1, [1]) + stack(each("", " "), 1, [1]) + end)
    == ["released A city", "unreadable_card", "stray_page", "stray_page"]
}

test "a stack is counted once if its card is unread or garbled, and then read" (
  fillers: List<Filler>,
  before: Text,
  after: Text,
) {
  nothing = fillers.map(filler => filler.chars).join("")
  name = each("P", "7", "#", "ñ", "區")
  var collator = Collator(overlapping_styles, [])
  expect feed(edit collator, stack(each(nothing, "{before}\u{fffd}{after}"), 1, [1]) + end)
    == ["unreadable_card", "stray_page", "stray_page"]
  expect feed(edit collator, stack("{nothing}{name}", 1, [1]) + end) == ["released {name} city"]
}

test "no collator is made with a counted name that's unread or garbled" (
  fillers: List<Filler>,
  before: Text,
  after: Text,
) {
  name = each(fillers.map(filler => filler.chars).join(""), "{before}\u{fffd}{after}")
  expect Collator(disjoint_styles, ["P0", name, ""]) fails BadCounted { at: 1 }
  expect Collator(disjoint_styles, ["P0", name], [entry("P0", 1)]) fails BadCounted { at: 1 }
}

test "a card that's read as 0 doesn't lock its batch's ballots out" {
  var collator = Collator(disjoint_styles, [])
  expect feed(edit collator, stack("P1", 2, [1]) + [Record.jam]) == ["held P1 jammed 1-2"]
  holds = collator.holds()
  expect feed(edit collator, [card("P1", 0)] + end) == ["unreadable_card"]
  expect collator.holds() == holds and not collator.is_released("P1")
  expect feed(edit collator, stack("P1", 2, [1, 2]) + end) == ["rescan", "released P1 city,city"]
}

test "a card that counts 0 closes its scanner's batch and touches no other, whatever it names" {
  zero = card(each("A", "B", "counted", "new"), 0)
  var collator = Collator(overlapping_styles, ["counted"])
  expect feed(edit collator, stack("A", 1, [1]), "north") == []
  expect feed(edit collator, stack("B", 2, [1]), "south") == []
  expect feed(edit collator, [zero] + pages([front(1)]), "north")
    == ["released A city", "unreadable_card", "stray_page"]
  expect collator.open_batches() == ["B"]
  expect feed(edit collator, [zero], "south") == ["held B too_few 1-2", "unreadable_card"]
  expect held_batches(collator) == ["B"] and collator.open_batches() == []
}

test "a card that's misread gets a notice that mentions the part to check" {
  (misread, subject) = each(
    (card("P1", each(0, 1, 3)), "count"),
    (card(each("", " ", "P\u{fffd}"), 2), "name"),
    (card("P1O", 2), "manifest"),
  )

  var collator = listed()
  notice = collator.push("north", misread).notice else panic("the card was accepted")
  expect notice.description.replace(",", "").words().has(subject)
}
