// Many maps side by side, one in each of a row's `n` lanes.
import ./quadratic { Number, Point, Quadratic }
import ./trial { is_bounded, position, stays_bounded }

pub data Points<n> { x: [F64; n], y: [F64; n] }
pub data Maps<n> { a: [[F64; n]; 12] }

pub inline fn Points.all<n>(p: Point) -> Points<n> { Points { x: [p.x; n], y: [p.y; n] } }

pub inline fn Points.get<n>(self, lane: Int) -> Point { Point { x: @x[lane], y: @y[lane] } }

pub inline fn Points.set<n>(edit self, lane: Int, p: Point) { (@x[lane], @y[lane]) = (p.x, p.y) }

// Every lane holds the map that takes everything to the origin.
pub inline fn Maps.blank<n>() -> Maps<n> { Maps { a: [[0.0; n]; 12] } }

// The map in lane k.
pub spec fn Maps.lane<n>(self, k: Int) -> Quadratic {
  require 0 <= k < n

  Quadratic {
    a: [
      @a[0][k],
      @a[1][k],
      @a[2][k],
      @a[3][k],
      @a[4][k],
      @a[5][k],
      @a[6][k],
      @a[7][k],
      @a[8][k],
      @a[9][k],
      @a[10][k],
      @a[11][k],
    ],
  }
}

pub inline fn Maps.get<n>(self, lane: Int) -> Quadratic {
  claim identical(result, @lane(lane))

  var a = [0.0; 12]
  for i in 0..12 { a[i] = @a[i][lane] }
  Quadratic { a }
}

const half_names = 25.pow(6)

// The maps whose names have these numbers. A number is too long for a float, but half of one fits.
pub inline fn Maps.numbered<n>(numbers: [Number; n]) -> Maps<n> {
  var maps = Maps<n>.blank(), halves = [[i32(0); n]; 2]
  for k, number in numbers {
    (halves[0][k], halves[1][k]) = (i32(number % half_names), i32(number / half_names))
  }

  for half in 0..2 {
    var rest = [0.0; n]
    for k in 0..n { rest[k] = F64(halves[half][k]) }
    for i in 0..6 {
      for k in 0..n {
        // Adding a half keeps the quotient well clear of a whole number, despite its rounding.
        quotient = rest[k].mul_add(1.0 / 25.0, 0.5 / 25.0).floor()
        maps.a[6 * half + i][k] = (quotient.mul_add(-25.0, rest[k]) - 12.0) / 10.0
        rest[k] = quotient
      }
    }
  }

  maps
}

pub inline fn Maps.set<n>(edit self, lane: Int, map: Quadratic) {
  claim every k in 0..n {
    identical(@lane(k), if k == lane { map } else { (old self).lane(k) })
  }

  for i in 0..12 { @a[i][lane] = map.a[i] }
}

// Takes one step in every lane, and rounds exactly as `Quadratic.next` does.
//
// A step waits for three multiply-adds from the last y, but only two from the last x. So the work
// for y comes first, which is a tenth faster when there's only one vector of maps.
pub inline fn Maps.advance<n>(self, edit xs: [F64; n], edit ys: [F64; n]) {
  claim every k in 0..n {
    identical(Point { x: xs[k], y: ys[k] }, @lane(k).next(Point { x: (old xs)[k], y: (old ys)[k] }))
  }

  for k in 0..n {
    (x, y) = (xs[k], ys[k])
    (y_linear, y_tail) = (@a[9][k].mul_add(y, @a[7][k]), @a[11][k].mul_add(y, @a[10][k]))
    (x_linear, x_tail) = (@a[3][k].mul_add(y, @a[1][k]), @a[5][k].mul_add(y, @a[4][k]))
    (y_factor, y_rest) = (@a[8][k].mul_add(x, y_linear), y_tail.mul_add(y, @a[6][k]))
    (x_factor, x_rest) = (@a[2][k].mul_add(x, x_linear), x_tail.mul_add(y, @a[0][k]))
    ys[k] = y_factor.mul_add(x, y_rest)
    xs[k] = x_factor.mul_add(x, x_rest)
  }
}

// A lane's flag has all its bits set or none, as a vector comparison's result does.
pub const flag_set = u64.max_value()

// Clears the flag of each lane whose point is out of bounds.
pub inline fn note_escapes<n>(edit inside: [u64; n], x: [F64; n], y: [F64; n]) {
  claim every k in 0..n {
    (inside[k] != 0) == ((old inside)[k] != 0 and is_bounded(Point { x: x[k], y: y[k] }))
  }

  for k in 0..n {
    inside[k] &= if (x[k].abs() <= trial.bound) & (y[k].abs() <= trial.bound) {
      flag_set
    } else {
      0
    }
  }
}

// Whether each lane's point is where its own map leads in `steps` steps.
pub spec fn Maps.lead_to<n>(self, x: [F64; n], y: [F64; n], steps: Int) -> Bool {
  every k in 0..n {
    identical(Point { x: x[k], y: y[k] }, position(@lane(k), steps))
  }
}

// Whether `inside` says which orbits have stayed bounded up to step `to`, of those that had at
// `from`.
pub spec fn Maps.are_flagged<n>(self, inside: [u64; n], from: Int, to: Int) -> Bool {
  every k in 0..n {
    stays_bounded(@lane(k), to) == (stays_bounded(@lane(k), from) and inside[k] != 0)
  }
}

// Takes every orbit on from step `steps`, and notes any that leaves the bounds. The flags were all
// set at step `from`.
pub inline fn Maps.advance_watched<n>(
  self,
  edit x: [F64; n],
  edit y: [F64; n],
  edit inside: [u64; n],
  from: ProofOnly<Int>,
  steps: ProofOnly<Int>,
) {
  proved require steps >= 0 and @lead_to(x, y, steps) and @are_flagged(inside, from, steps)
  claim @lead_to(x, y, steps + 1) and @are_flagged(inside, from, steps + 1)

  @advance(edit x, edit y)
  note_escapes(edit inside, x, y)
  prove every k in 0..n {
    identical(Point { x: x[k], y: y[k] }, position(@lane(k), steps + 1))
      and stays_bounded(@lane(k), steps + 1) == (stays_bounded(@lane(k), from) and inside[k] != 0)
  }
}

pub inline fn transposed<n>(rows: [[F64; n]; n]) -> [[F64; n]; n] {
  claim every i in 0..n {
    every k in 0..n { identical(result[i][k], rows[k][i]) }
  }

  var columns = rows
  for i in 0..n {
    for k in 0..n { columns[i][k] = rows[k][i] }
  }

  columns
}
