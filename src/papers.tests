import ./presents { Side }
import ./samples

fn grid_of(sides: Str, paper: Paper) -> (Int, Int) {
  grid = paper.grid(samples.present(sides).cut())
  (grid.across, grid.down)
}

expect grid_of("1x1x1", :a4) == (1, 1)
expect grid_of("198x129x20", :a4) == (2, 1)
expect grid_of("198x129x20", :a3) == (1, 1)
expect grid_of("330x200x120", :a4) == (4, 2)
expect grid_of("330x200x120", :a3) == (2, 2)
expect grid_of("2000x2000x2000", :a2) == (10, 14)

test "210 mm is rounded up to one dot more than an A4 page" {
  expect grid_of("159x110x20", :a4) == (1, 1)
  expect grid_of("160x110x20", :a4) == (2, 1)
}

test "a tie goes to the fewest across" { expect grid_of("150x120x25", :a4) == (1, 2) }

// Adds one page at a time.
fn plain_line(millimeters: Int, page_length: Int) -> Int {
  var pages = 1
  while (pages * page_length - (pages - 1) * 180) * 254 < millimeters * 3000 { pages += 1 }
  pages
}

test "any present gets the grid that counting pages gives" (
  a: Side,
  b: Side,
  c: Side,
  paper: Paper,
) {
  [short, middle, long] = [a, b, c].sorted() else panic("there are three")
  (around, along) = (2 * (middle + short) + 30, long + short + 30)
  grids = [(around, along), (along, around)].map(((width, height)) => {
    (plain_line(width, paper.width), plain_line(height, paper.height))
  })

  expect grid_of("{a}x{b}x{c}", paper) == grids.min_by(((across, down)) => (across * down, across))
}
