// Proves that a file's name can only be read in one way.
part of pages

proof fn names_match(one: Page, other: Page) {
  require one.file_name() == other.file_name()
  claim one.sheet.seed == other.sheet.seed and one.sheet.place == other.sheet.place
  claim one.sheet.winner.name == other.sheet.winner.name
  claim one.sheet.paper == other.sheet.paper and one.sheet.present == other.sheet.present
  claim one.sheet.present is none or (one.row == other.row and one.column == other.column)

  is_spelled(one)
  is_spelled(other)  // The two names are then matched part by part, from the left.
  numbers_match(one.sheet.seed, other.sheet.seed, '-', from_place(one), from_place(other))
  numbers_match(one.sheet.place, other.sheet.place, '-', from_map(one), from_map(other))
  maps_match(one, other)  // Every map's name has twelve letters.
  papers_match(one, other)
  if one.sheet.present is some(present) and other.sheet.present is some(other_present) {
    presents_match(present, other_present, from_row(one), from_row(other))
    rows_match(one, other)
  }
}

proof fn is_spelled(page: Page) {
  claim page.file_name().bytes == "wrap-" + number(page.sheet.seed, '-', from_place(page))
}

// Each of these is the rest of a name, from one of its parts on.
spec fn from_place(page: Page) -> [u8] { "place" + number(page.sheet.place, '-', from_map(page)) }

spec fn from_map(page: Page) -> [u8] {
  page.sheet.winner.name.letters().bytes + "-" + from_paper(page)
}

spec fn from_paper(page: Page) -> [u8] { page.sheet.paper.name.bytes + after_paper(page) }

spec fn after_paper(page: Page) -> [u8] {
  if page.sheet.present is some(present) {
    "-" + from_sides(present, from_row(page))
  } else {
    ".png"
  }
}

spec fn from_sides(present: Present, rest: [u8]) -> [u8] {
  number(present.long, 'x', number(present.middle, 'x', number(present.short, '-', rest)))
}

spec fn from_row(page: Page) -> [u8] { "r" + number(page.row + 1, 'c', from_column(page)) }
spec fn from_column(page: Page) -> [u8] { number(page.column + 1, '.', "png") }

spec fn number(value: Int, mark: u8, rest: [u8]) -> [u8] { signed_decimal(value) + [mark] + rest }

// The mark isn't a digit, so it shows where each number ends.
proof fn numbers_match(one: Int, other: Int, mark: u8, rest: [u8], other_rest: [u8]) {
  require one >= 0, other >= 0, mark is not '0'..='9'
  require number(one, mark, rest) == number(other, mark, other_rest)
  claim one == other and rest == other_rest
}

proof fn maps_match(one: Page, other: Page) {
  require from_map(one) == from_map(other)
  claim one.sheet.winner.name == other.sheet.winner.name and from_paper(one) == from_paper(other)
}

proof fn papers_match(one: Page, other: Page) {
  require from_paper(one) == from_paper(other)
  claim one.sheet.paper == other.sheet.paper and after_paper(one) == after_paper(other)
}

proof fn presents_match(one: Present, other: Present, rest: [u8], other_rest: [u8]) {
  require from_sides(one, rest) == from_sides(other, other_rest)
  claim one == other and rest == other_rest
}

proof fn rows_match(one: Page, other: Page) {
  require from_row(one) == from_row(other)
  claim one.row == other.row and one.column == other.column
}
