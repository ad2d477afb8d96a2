import ./samples { bad_entries, disjoint_styles, entry }
import ./sheets { index_styles }

fn indexed(entries: [Entry]) -> Manifest { index_entries(entries, index_styles(disjoint_styles)) }

test "an entry expects the sheets that aren't set aside, and is kept without padding" {
  manifest = indexed([entry(" P1\u{0}", 3, 2, ["rural", "city", "rural"])])
  expect manifest.keys() == ["P1"]
  expect manifest["P1"] == entry("P1", 3, 2, ["rural", "city", "rural"])
  expect manifest["P1"].expected() == 1
}

test "a manifest is refused whole for one bad entry" {
  for (bad, reason) in bad_entries {
    expect indexed([entry("P2", 1), bad, entry("P3", 1)]) fails BadEntry { at: 1, reason }
  }
}

test "a manifest is refused for a repeated name, however it's padded" {
  expect indexed([entry("P1", 2), entry("P2", 1), entry(each("P1", "P1 "), 2)]) fails BadEntry {
    at: 2,
    reason: :repeated_name,
  }

  expect indexed([entry("P1", 2), entry("p1", 2), entry("P 1", 2)]).size == 3
}
