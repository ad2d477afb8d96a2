// Pairs the readings of one feed into a sheet, or says what's wrong with them.

must not panic

// The side as it's printed, whichever way up the sheet was fed.
pub type Side = front | back

// One side of a sheet, as a scanner read it. `style` is empty if the scanner couldn't read it.
pub data Page { feed: u32, side: Side, style: Text, length: u32 }

// A ballot style, and the lengths that one sheet of it may measure, in the scanners' own unit.
pub data Style { name: Text, min_length: u32, max_length: u32 }

// A feed that had one front and one back. It's flipped if the back was read first.
pub data Sheet { feed: u32, style: Text, is_flipped: Bool }

// A reason to hold a batch.
pub table Fault   | is_double_feed: Bool | description: Str {
  too_long        | true                 | "suspected double feed: too long for its style"
  mixed_styles    | true                 | "suspected double feed: its sides have different styles"
  same_side       | true                 | "suspected double feed: two fronts or two backs"
  too_short       | false                | "too short for its style, so it may be torn or folded"
  unknown_style   | false                | "its style is unreadable, or isn't in this election"
  missing_side    | false                | "only one side was read"
  extra_side      | false                | "more than two sides were read"
  unread          | false                | "a sheet was fed, but neither side was read"
  out_of_sequence | false                | "a feed number is repeated, or isn't after the separator card's"
  too_few         | false                | "fewer sheets than the separator card says"
  too_many        | false                | "more sheets than the separator card says, or a card was missed"
  jammed          | false                | "the scanner jammed here"
  foreign_style   | false                | "this style doesn't belong in this batch"
}

pub type Pairing = sheet(Sheet) | fault(Fault)

// Each holds the name of the style that was refused.
pub type BadStyle = blank_name(Text) | repeated_name(Text) | empty_range(Text)

// An election's styles, by name.
pub type Styles = Map<Text, Style>

// Whether the index has these styles, and no others.
pub spec fn is_index_of(styles: Styles, listed: [Style]) -> Bool {
  (every style in listed { styles.get(style.name) == style })
    and every name, style in styles { style.name == name and listed.has(style) }
}

// Whether each style has a name of its own, and allows some length.
pub spec fn are_usable(listed: [Style]) -> Bool {
  every at, style in listed {
    not style.name.is_blank()
      and style.min_length <= style.max_length
      and every earlier in 0..at { listed[earlier].name != style.name }
  }
}

pub fn index_styles(listed: [Style]) -> Styles fails BadStyle {
  claim succeeds == are_usable(listed)
  claim if succeeds { is_index_of(result, listed) }

  var styles = Styles()
  for style in listed {
    // A blank name would make an unreadable side pass for a ballot.
    if style.name.is_blank() { fail :blank_name(style.name) }
    if styles.has(style.name) { fail :repeated_name(style.name) }
    if style.min_length > style.max_length { fail :empty_range(style.name) }
    styles[style.name] = style
  }

  styles
}

// Whether these readings are one front and one back of the same known style, each at its length.
pub spec fn are_matching_sides(pages: [Page], styles: Styles) -> Bool {
  pages.size == 2
    and pages[0].side != pages[1].side
    and pages[0].style == pages[1].style
    and styles.get(pages[0].style) is some(style)
    and style.min_length <= pages[0].length <= style.max_length
    and style.min_length <= pages[1].length <= style.max_length
}

// Whether the sheet says what these readings do.
pub spec fn is_sheet_of(sheet: Sheet, pages: [Page]) -> Bool {
  pages.size == 2
    and sheet.feed == pages[0].feed
    and sheet.style == pages[0].style
    and sheet.is_flipped == (pages[0].side == :back)
}

// The one fault that staff are told of, if these readings don't make a sheet.
pub spec fn fault_of(pages: [Page], styles: Styles) -> Fault? {
  if pages.size == 0 { return :unread }
  if are_matching_sides(pages, styles) { return none }
  if any page in pages {
    if styles.has(page.style) {
      page.length > styles[page.style].max_length
    } else {
      is_longer_than_any_sheet(page, styles)
    }
  } {
    return :too_long
  }

  if pages.size == 1 { return :missing_side }
  if pages.size > 2 { return :extra_side }
  if any page in pages { not styles.has(page.style) } { return :unknown_style }
  if pages[0].style != pages[1].style { return :mixed_styles }
  if pages[0].side == pages[1].side { :same_side } else { :too_short }
}

spec fn is_longer_than_any_sheet(page: Page, styles: Styles) -> Bool {
  styles.size > 0 and every _, style in styles { page.length > style.max_length }
}

// `pages` has the readings of one feed, in the order that they arrived.
pub fn pair(pages: [Page], styles: Styles) -> Pairing {
  claim (result is :sheet(_)) == are_matching_sides(pages, styles)
  claim if pages.size > 0 and result is :fault(fault) { fault_of(pages, styles) == fault }
  claim if result is :sheet(sheet) { is_sheet_of(sheet, pages) }

  // What no one sheet could measure is never taken for one sheet, whatever else was read.
  claim if any page in pages { is_longer_than_any_sheet(page, styles) } {
    result is :fault(fault) and fault.is_double_feed
  }

  // Overlapping sheets often spoil a side too, so their length is looked at first.
  if pages.any(page => is_too_long(page, styles)) { return :fault(:too_long) }
  if pages.size > 2 { return :fault(:extra_side) }
  [first, second] = pages else return :fault(:missing_side)

  style = styles.get(first.style) else return :fault(:unknown_style)
  if not styles.has(second.style) { return :fault(:unknown_style) }
  if first.style != second.style { return :fault(:mixed_styles) }
  if first.side == second.side { return :fault(:same_side) }
  if min(first.length, second.length) < style.min_length { return :fault(:too_short) }

  :sheet(Sheet { feed: first.feed, style: first.style, is_flipped: first.side == :back })
}

fn is_too_long(page: Page, styles: Styles) -> Bool {
  if styles.get(page.style) is some(style) { return page.length > style.max_length }

  // Overlapping sheets can hide the style, and then it could have been any of them.
  not styles.is_empty() and styles.all((_, style) => page.length > style.max_length)
}
