// The sizes of paper, and the grids of pages that are joined to cover a larger cut.
import ./png
import ./presents { Cut }

pub const dots_per_inch: u16 = 300

// The sizes are in dots.
pub table Paper | width: png.Length | height: png.Length {
  a4            | 2480              | 3508
  a3            | 3508              | 4961
  a2            | 4961              | 7016
  letter        | 2550              | 3300
  tabloid       | 3300              | 5100
}

// Printers can't reach the edge, so neighbors share a strip this many dots wide, to trim and glue.
const strip = 180

// How far each page begins from the one before it, in dots.
pub fn stride(page_length: png.Length) -> Int { page_length - strip }

// Every page is upright.
pub data Grid { across: Count, down: Count }
type Count = Int where it >= 1

pub fn Grid.pages(self) -> Count { @across * @down }

// The cut may lie either way round. This takes the fewest pages, and on a tie, the fewest across.
pub fn Paper.grid(self, cut: Cut) -> Grid {
  claim @covers(result.across, result.down, cut)
  claim every across: Count {
    every down: Count {
      if @covers(across, down, cut) {
        across * down > result.across * result.down
          or (across * down == result.across * result.down and across >= result.across)
      }
    }
  }

  (one, other) = (@grid_over(cut.around, cut.along), @grid_over(cut.along, cut.around))
  if (one.pages(), one.across) <= (other.pages(), other.across) { one } else { other }
}

// The lengths are in millimeters.
fn Paper.grid_over(self, width: Size, height: Size) -> Grid {
  Grid { across: pages_in_line(width, @width), down: pages_in_line(height, @height) }
}

fn pages_in_line(millimeters: Size, page_length: png.Length) -> Count {
  dots = (millimeters * dots_per_inch * 10).ceil_div(254)
  if dots <= page_length { 1 } else { (dots - strip).ceil_div(stride(page_length)) }
}

pub spec fn Paper.covers(self, across: Int, down: Int, cut: Cut) -> Bool {
  (line_covers(across, @width, cut.around) and line_covers(down, @height, cut.along))
    or (line_covers(across, @width, cut.along) and line_covers(down, @height, cut.around))
}

// This compares true lengths, with nothing rounded. There are 3,000 dots in 254 mm.
spec fn line_covers(pages: Int, page_length: Int, millimeters: Int) -> Bool {
  (pages * page_length - (pages - 1) * 180) * 254 >= millimeters * 3000
}
