// Many maps side by side, one in each lane of a row of vectors.
import ./quadratic { Point, Quadratic }

// One vector's step has to wait for its last, so a row is several vectors wide.
pub const width = 16

pub type Row = [F64; width]
pub data Points { x: Row = [0.0; width], y: Row = [0.0; width] }
pub data Maps { a: [Row; 12] = [[0.0; width]; 12] }

pub inline fn Points.get(self, lane: Int) -> Point { Point { x: @x[lane], y: @y[lane] } }

pub inline fn Points.set(edit self, lane: Int, p: Point) { (@x[lane], @y[lane]) = (p.x, p.y) }

pub inline fn Maps.set(edit self, lane: Int, map: Quadratic) {
  for i in 0..12 { @a[i][lane] = map.a[i] }
}

// Takes one step in every lane. It has to round exactly as `Quadratic.next` does.
pub inline fn Maps.advance(self, edit xs: Row, edit ys: Row) {
  for k in 0..width {
    (x, y) = (xs[k], ys[k])
    xs[k] = @a[2][k]
      .mul_add(x, @a[3][k].mul_add(y, @a[1][k]))
      .mul_add(x, @a[5][k].mul_add(y, @a[4][k]).mul_add(y, @a[0][k]))
    ys[k] = @a[8][k]
      .mul_add(x, @a[9][k].mul_add(y, @a[7][k]))
      .mul_add(x, @a[11][k].mul_add(y, @a[10][k]).mul_add(y, @a[6][k]))
  }
}
