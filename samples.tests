// The elections, readings and entries that the tests share. Lengths are in millimeters.

import ./manifest { Entry, Refusal }
import ./sheets { Page, Style }

// An election in which a city sheet has a length that a rural one may have too.
pub const overlapping_styles: List<Style> = [
  Style { name: "city", min_length: 275, max_length: 285 },
  Style { name: "rural", min_length: 275, max_length: 360 },
]

// An election whose styles have no length in common.
pub const disjoint_styles: List<Style> = [
  Style { name: "city", min_length: 275, max_length: 285 },
  Style { name: "rural", min_length: 351, max_length: 361 },
]

pub fn front(feed: u32, style: Str = "city", length: u32 = 280) -> Page {
  Page { feed, side: :front, style, length }
}

pub fn back(feed: u32, style: Str = "city", length: u32 = 280) -> Page {
  Page { feed, side: :back, style, length }
}

// Both sides of a good sheet, for each of these feeds.
pub fn clean(feeds: [u32]) -> List<Page> { feeds.flat_map(feed => [front(feed), back(feed)]) }

pub fn entry(batch: Str, sheets: u32, set_aside: u32 = 0, styles: List<Text> = ["city"]) -> Entry {
  Entry { batch, sheets, set_aside, styles }
}

// Entries that are refused whatever has become of their batch, and why.
pub const bad_entries: List<(Entry, Refusal)> = [
  (entry(" ", 2), :unreadable_name),
  (entry("P\u{fffd}", 2), :unreadable_name),
  (entry("P1", 0), :no_sheets),
  (entry("P1", 2, 2), :no_sheets),
  (entry("P1", 2, 3), :no_sheets),
  (entry("P1", 2, 0, []), :no_style),
  (entry("P1", 2, 0, ["City"]), :unknown_style),
  (entry("P1", 2, 0, ["city", "rural "]), :unknown_style),
  (entry("", 0, 0, []), :unreadable_name),
  (entry("P1", 0, 0, []), :no_sheets),
]
