// Fits a cloud of points into the unit circle. Most attractors are slivers as they come, so the
// cloud is first scaled until it spreads equally in every direction.
import ./lanes { Points }
import ./quadratic { Point }

// A frame takes (x, y) to (xx x + xy y, yx x + yy y) - center.
pub type Frame { xx: F64, xy: F64, yx: F64, yy: F64, center: Point = Point { x: 0.0, y: 0.0 } }

// A cloud that spreads less than this in some direction is a dot or a straight line.
const least_variance = 1e-10

pub inline fn Frame.project(self, p: Point) -> Point {
  Point { x: @xx * p.x + @xy * p.y - @center.x, y: @yx * p.x + @yy * p.y - @center.y }
}

// Returns none if the cloud has no breadth, or isn't finite.
pub fn around(cloud: [Point]) -> Frame? {
  var frame = try evened(cloud)
  var low = frame.project(try cloud.first()), high = low
  for point in cloud {
    p = frame.project(point)
    low = Point { x: min(low.x, p.x), y: min(low.y, p.y) }
    high = Point { x: max(high.x, p.x), y: max(high.y, p.y) }
  }

  frame.center = Point { x: (low.x + high.x) / 2.0, y: (low.y + high.y) / 2.0 }
  var farthest = 0.0
  for point in cloud {
    p = frame.project(point)
    farthest = max(farthest, p.x * p.x + p.y * p.y)
  }

  frame.turned(0.0, scale: 1.0 / farthest.sqrt())
}

// Turns and scales the picture about its center.
pub fn Frame.turned(self, angle: F64, scale: F64 = 1.0) -> Frame {
  (sin, cos) = (angle.sin() * scale, angle.cos() * scale)
  Frame {
    xx: cos * @xx - sin * @yx,
    xy: cos * @xy - sin * @yy,
    yx: sin * @xx + cos * @yx,
    yy: sin * @xy + cos * @yy,
    center: Point { x: cos * @center.x - sin * @center.y, y: sin * @center.x + cos * @center.y },
  }
}

// Shears away the correlation of y with x, and gives both a variance of 1.
fn evened(cloud: [Point]) -> Frame? {
  count = F64(cloud.size)
  var mean_x = 0.0, mean_y = 0.0
  for p in cloud { (mean_x, mean_y) = (mean_x + p.x, mean_y + p.y) }
  (mean_x, mean_y) = (mean_x / count, mean_y / count)

  var xx = 0.0, xy = 0.0, yy = 0.0
  for p in cloud {
    (x, y) = (p.x - mean_x, p.y - mean_y)
    (xx, xy, yy) = (xx + x * x, xy + x * y, yy + y * y)
  }

  evening(xx, xy, yy, count)
}

// `xx`, `xy` and `yy` are sums of products of distances from the mean.
fn evening(xx: F64, xy: F64, yy: F64, count: F64) -> Frame? {
  slope = xy / xx
  (x_variance, y_variance) = (xx / count, (yy - slope * xy) / count)
  if not (x_variance > least_variance and y_variance > least_variance) { return none }

  y_scale = 1.0 / y_variance.sqrt()
  Frame { xx: 1.0 / x_variance.sqrt(), xy: 0.0, yx: -slope * y_scale, yy: y_scale }
}

// A frame for each lane. None is turned, so `xy` is always 0, and is left out.
pub type Frames<n> { xx: [F64; n], yx: [F64; n], yy: [F64; n], center: Points<n> }

// These put everything at the origin.
pub inline fn Frames.blank<n>() -> Frames<n> {
  Frames { xx: [0.0; n], yx: [0.0; n], yy: [0.0; n], center: Points.all(Point { x: 0.0, y: 0.0 }) }
}

pub inline fn Frames.project<n>(self, lane: Int, x: F64, y: F64) -> Point {
  Point { x: @xx[lane] * x - @center.x[lane], y: @yx[lane] * x + @yy[lane] * y - @center.y[lane] }
}

// Does what `around` does for the cloud in each lane, given the totals of its points in order. If a
// cloud has no frame, or is too vast to measure, all its points are put on one spot.
//
// The clouds barely fit in the cache, so each pass begins where the last one ended.
pub inline fn around_each<n>(clouds: [Points<n>], totals: Points<n>) -> Frames<n> {
  count = F64(clouds.size)
  var mean_x = [0.0; n], mean_y = [0.0; n], xx = [0.0; n], xy = [0.0; n], yy = [0.0; n]
  for k in 0..n {
    (mean_x[k], mean_y[k]) = (totals.x[k] / count, totals.y[k] / count)
  }

  for row in clouds {
    for k in 0..n {
      (x, y) = (row.x[k] - mean_x[k], row.y[k] - mean_y[k])
      (xx[k], xy[k], yy[k]) = (xx[k] + x * x, xy[k] + x * y, yy[k] + y * y)
    }
  }

  var frames = Frames<n>.blank()
  for lane in 0..n {
    frame = evening(xx[lane], xy[lane], yy[lane], count) else continue
    if frame.xx > 0.0 and frame.yy > 0.0 {
      (frames.xx[lane], frames.yx[lane], frames.yy[lane]) = (frame.xx, frame.yx, frame.yy)
    }
  }

  // Scaling keeps numbers in order, so the extremes of x can be scaled afterward.
  var least_x = [F64.infinity(); n], most_x = [-F64.infinity(); n]
  var least_y = [F64.infinity(); n], most_y = [-F64.infinity(); n]
  for row in reverse clouds {
    for k in 0..n {
      (x, y) = (row.x[k], frames.yx[k] * row.x[k] + frames.yy[k] * row.y[k])
      (least_x[k], most_x[k]) = (smaller(x, least_x[k]), larger(x, most_x[k]))
      (least_y[k], most_y[k]) = (smaller(y, least_y[k]), larger(y, most_y[k]))
    }
  }

  for k in 0..n {
    frames.center.x[k] = (frames.xx[k] * least_x[k] + frames.xx[k] * most_x[k]) / 2.0
    frames.center.y[k] = (least_y[k] + most_y[k]) / 2.0
  }

  var farthest = [0.0; n]
  for row in clouds {
    for k in 0..n {
      p = frames.project(k, row.x[k], row.y[k])
      farthest[k] = larger(p.x * p.x + p.y * p.y, farthest[k])
    }
  }

  for k in 0..n {
    scale = if farthest[k] > 0.0 { 1.0 / farthest[k].sqrt() } else { 0.0 }
    (frames.xx[k], frames.yx[k], frames.yy[k]) =
      (scale * frames.xx[k], scale * frames.yx[k], scale * frames.yy[k])
    (frames.center.x[k], frames.center.y[k]) =
      (scale * frames.center.x[k], scale * frames.center.y[k])
  }

  frames
}

// Each of these is one instruction, which `min` and `max` aren't, as they have to pass on a NaN.
inline fn smaller(a: F64, b: F64) -> F64 {
  if a < b { a } else { b }
}

inline fn larger(a: F64, b: F64) -> F64 {
  if a > b { a } else { b }
}
