// The files that a sheet is printed from. Each is a window on the sheet's one unbroken pattern.
import ./papers
import ./pattern { Tile }
import ./png
import ./sheets { Sheet }

// Rows and columns are counted from 0, at the top left.
pub data Page { sheet: Sheet, row: Size, column: Size }

// Lists them sheet by sheet, and row by row.
pub fn of(designs: [Sheet]) -> List<Page> { designs.flat_map(of_sheet) }

fn of_sheet(sheet: Sheet) -> List<Page> {
  grid = sheet.grid()
  List.filled_by(grid.pages(), i => Page { sheet, row: i / grid.across, column: i % grid.across })
}

pub fn Page.file_name(self) -> Text {
  stem = "wrap-{@sheet.seed}-{@sheet.winner.code.letters()}-{@sheet.paper.name}"
  present = @sheet.present else return "{stem}.png"
  "{stem}-{present}-r{@row + 1}c{@column + 1}.png"
}

// What to print once it's saved. A present's own line comes with its first page's.
pub fn Page.report(self) -> Text {
  line = "{@file_name()}: {@sheet.caption()}"
  present = @sheet.present else return line
  if @row > 0 or @column > 0 { return line }

  (cut, grid) = (present.cut(), @sheet.grid())
  "box {present}: cut {cut.around} x {cut.along} mm, "
    + "pages {grid.across} across by {grid.down} down, repeat {present.repeat_inches()} in\n{line}"
}

// Which of the tile's columns is x dots from the page's left edge, and which row is y from its top.
fn Page.tile_column(self, x: Size) -> Size {
  (@column * papers.stride(@sheet.paper.width) + x) % @sheet.tile_side
}

fn Page.tile_row(self, y: Size) -> Size {
  (@row * papers.stride(@sheet.paper.height) + y) % @sheet.tile_side
}

// Fills in one tile's width of the page's row y. The rest of that row repeats it.
fn Page.draw(self, tile: Tile, y: Size, edit rgb: [u8]) {
  tile.draw(@tile_row(y), edit rgb)
  rgb.rotate_left(3 * @tile_column(0))
}

pub fn Page.piece(self, tile: Tile, number: Size) -> png.Piece {
  @sheet.plan().piece(number, (y, edit rgb) => @draw(tile, y, edit rgb))
}

pub fn Page.image(self, tile: Tile, take pieces: List<png.Piece>) -> png.Image {
  comment = "seed {@sheet.seed}, {@sheet.caption()}"
  @sheet.plan().image(pieces, comment, (y, edit rgb) => @draw(tile, y, edit rgb))
}
