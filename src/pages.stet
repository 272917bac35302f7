// The files that a sheet is printed from. Each is a window on the sheet's one unbroken pattern.
part file_names

import ./papers
import ./pattern { Tile }
import ./png
import ./presents { Present }
import ./sheets { Sheet }
import ./winners

// Rows and columns are counted from 0, at the top left.
pub data Page { sheet: Sheet, row: Size, column: Size }

// Lists them sheet by sheet, and row by row.
pub fn of(sheets: [Sheet]) -> List<Page> {
  claim every page in result {
    page.is_in_grid() and any sheet in sheets { identical(page.sheet, sheet) }
  }

  sheets.flat_map(of_sheet)
}

spec fn Page.is_in_grid(self) -> Bool {
  @row < @sheet.grid().down and @column < @sheet.grid().across
}

fn of_sheet(sheet: Sheet) -> List<Page> {
  claim result.size == sheet.grid().across * sheet.grid().down
  claim every i, page in result {
    identical(page.sheet, sheet)
      and page.column < sheet.grid().across
      and page.row * sheet.grid().across + page.column == i
  }

  grid = sheet.grid()
  List.filled_by(grid.pages(), i => Page { sheet, row: i / grid.across, column: i % grid.across })
}

// A file of this name gets replaced, so the name has to give all that decides the page's bytes.
pub fn Page.file_name(self) -> Text {
  stem = "wrap-{@sheet.seed}-place{@sheet.place}-{@sheet.winner.name.letters()}-{@sheet.paper.name}"
  present = @sheet.present else return "{stem}.png"
  "{stem}-{present}-r{@row + 1}c{@column + 1}.png"
}

// Whichever runs two pages came from, if they have the same name, they're the same in every way.
pub proof fn name_decides_page(one: Page, other: Page) {
  require one.sheet.is_as_designed(), one.is_in_grid()
  require other.sheet.is_as_designed(), other.is_in_grid()
  require one.sheet.winner.route.points == other.sheet.winner.route.points
  claim if one.file_name() == other.file_name() { identical(one, other) } by {
    names_match(one, other)
    winners.name_decides_winner(one.sheet.winner, other.sheet.winner)
  }
}

// What to print once it's saved. A present's own line comes with its first page's.
pub fn Page.report(self) -> Text {
  line = "{@file_name()}: {@sheet.caption()}"
  present = @sheet.present else return line
  if @row > 0 or @column > 0 { return line }

  (cut, grid) = (present.cut(), @sheet.grid())
  "box {present}: cut {cut.around} x {cut.along} mm, "
    + "pages {grid.across} across by {grid.down} down, repeat {@sheet.repeat_inches()} in\n{line}"
}

// How many dots the page's edges are from the first page's.
fn Page.left(self) -> Int { @column * papers.stride(@sheet.paper.width) }
fn Page.top(self) -> Int { @row * papers.stride(@sheet.paper.height) }

// The pattern starts at the first page's corner. Each other page starts 180 dots before its
// neighbor ends, and is level with it.
pub proof fn neighbors_share_a_strip(page: Page, next: Page) {
  require identical(next.sheet, page.sheet)
  claim if page.row == 0 and page.column == 0 { page.left() == 0 and page.top() == 0 }
  claim if next.row == page.row and next.column == page.column + 1 {
    next.left() == page.left() + page.sheet.paper.width - 180 and next.top() == page.top()
  }

  claim if next.row == page.row + 1 and next.column == page.column {
    next.top() == page.top() + page.sheet.paper.height - 180 and next.left() == page.left()
  }
}

// Fills in one tile's width of the page's row y. The rest of that row repeats it.
fn Page.draw(self, tile: Tile, y: Size, edit rgb: [u8]) {
  tile.draw((@top() + y) % tile.side, edit rgb)

  // Even a rotation by nothing takes time, which would slow plain sheets.
  if @column > 0 { rgb.rotate_left(3 * (@left() % tile.side)) }
}

pub fn Page.piece(self, tile: Tile, number: Size) -> png.Piece {
  @sheet.plan().piece(number, (y, edit rgb) => @draw(tile, y, edit rgb))
}

pub fn Page.image(self, tile: Tile, take pieces: List<png.Piece>) -> png.Image {
  comment = "seed {@sheet.seed}, {@sheet.caption()}"
  @sheet.plan().image(pieces, comment, (y, edit rgb) => @draw(tile, y, edit rgb))
}
