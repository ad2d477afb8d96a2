// The election and the readings that the tests share. Lengths are in millimeters.

import ./sheets { Page, Style }

pub const election: List<Style> = [
  Style { name: "city", min_length: 275, max_length: 285 },
  Style { name: "rural", min_length: 275, max_length: 360 },
]

pub fn front(feed: u32, style: Str = "city", length: u32 = 280) -> Page {
  Page { feed, side: :front, style, length }
}

pub fn back(feed: u32, style: Str = "city", length: u32 = 280) -> Page {
  Page { feed, side: :back, style, length }
}

// Both sides of a good sheet, for each of these feeds.
pub fn clean(feeds: [u32]) -> List<Page> { feeds.flat_map(feed => [front(feed), back(feed)]) }
