import ./samples { back, front, overlapping_styles }

fn paired(pages: [Page]) -> Pairing { pair(pages, index_styles(overlapping_styles)) }

test "a front and a back make a sheet, which is flipped if the back came first" {
  expect paired([front(7), back(7)]) == :sheet(Sheet { feed: 7, style: "city", is_flipped: false })
  expect paired([back(7), front(7)]) == :sheet(Sheet { feed: 7, style: "city", is_flipped: true })
}

test "each side has to be within its style's lengths, which include both ends" {
  expect paired([front(1, length: 275), back(1, length: 285)]) is :sheet(_)
  expect paired([front(1, length: 286), back(1)]) == :fault(:too_long)
  expect paired([front(1), back(1, length: 286)]) == :fault(:too_long)
  expect paired([front(1, length: 274), back(1)]) == :fault(:too_short)
  expect paired([front(1), back(1, length: 274)]) == :fault(:too_short)
  expect paired([front(1, "rural", 356), back(1, "rural", 356)]) is :sheet(_)
}

test "sides of two different sheets are a suspected double feed" {
  expect paired([front(1), back(1, "rural")]) == :fault(:mixed_styles)
  expect paired([front(1), front(1)]) == :fault(:same_side)
  expect paired([back(1), back(1)]) == :fault(:same_side)
  expect Fault.all.filter(fault => fault.is_double_feed) == [:too_long, :mixed_styles, :same_side]
}

test "a long feed is a suspected double feed, whatever became of its other side" {
  expect paired([front(1, length: 400)]) == :fault(:too_long)
  expect paired([front(1, ""), back(1, length: 400)]) == :fault(:too_long)
}

test "a side with no known style is too long if the election has styles, and none allows it" {
  style = each("", "last year's")
  expect paired([front(1, style, 361)]) == :fault(:too_long)
  expect paired([front(1), back(1, style, 361)]) == :fault(:too_long)
  expect paired([front(1), back(1, style, 360)]) == :fault(:unknown_style)
  expect pair([front(1, style, 361), back(1, style, 361)], Styles()) == :fault(:unknown_style)
}

test "a sheet has exactly two readings" {
  expect paired([each(front(1), back(1))]) == :fault(:missing_side)
  expect paired([front(1), back(1), back(1)]) == :fault(:extra_side)
}

test "a style has to be one of the election's" {
  style = each("", "CITY", "last year's")
  expect paired([front(1, style), back(1, style)]) == :fault(:unknown_style)
  expect paired([front(1), back(1, style)]) == :fault(:unknown_style)
}

test "styles that would make a reading ambiguous or impossible are refused" {
  expect index_styles([Style { name: " ", min_length: 1, max_length: 2 }]) fails :blank_name(" ")
  expect index_styles(overlapping_styles + [overlapping_styles[0]]) fails :repeated_name("city")
  expect index_styles([Style { name: "a", min_length: 3, max_length: 2 }]) fails :empty_range("a")
  expect index_styles([Style { name: "a", min_length: 2, max_length: 2 }]).size == 1
}
