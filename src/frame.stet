// Fits a cloud of points into the unit circle. Most attractors are slivers as they come, so the
// cloud is first stretched until it spreads equally in every direction.
import ./quadratic { Point }

// A frame takes (x, y) to (xx x + xy y, yx x + yy y) - center.
pub type Frame { xx: F64, xy: F64, yx: F64, yy: F64, center: Point = Point { x: 0.0, y: 0.0 } }

// A cloud that spreads less than this in some direction is a dot or a straight line.
const least_variance = 1e-10

pub inline fn Frame.place(self, p: Point) -> Point {
  Point { x: @xx * p.x + @xy * p.y - @center.x, y: @yx * p.x + @yy * p.y - @center.y }
}

// Returns none if the cloud has no breadth, or isn't finite.
pub fn around(cloud: [Point]) -> Frame? {
  var frame = try evened(cloud)
  var low = frame.place(try cloud.first()), high = low
  for point in cloud {
    p = frame.place(point)
    low = Point { x: min(low.x, p.x), y: min(low.y, p.y) }
    high = Point { x: max(high.x, p.x), y: max(high.y, p.y) }
  }

  frame.center = Point { x: (low.x + high.x) / 2.0, y: (low.y + high.y) / 2.0 }
  var farthest = 0.0
  for point in cloud {
    p = frame.place(point)
    farthest = max(farthest, p.x * p.x + p.y * p.y)
  }

  frame.turned(0.0, scale: 1.0 / farthest.sqrt())
}

// Turns and scales the picture about its center.
pub fn Frame.turned(self, angle: F64, scale: F64 = 1.0) -> Frame {
  (sin, cos) = (angle.sin() * scale, angle.cos() * scale)
  Frame {
    xx: cos * @xx - sin * @yx,
    xy: cos * @xy - sin * @yy,
    yx: sin * @xx + cos * @yx,
    yy: sin * @xy + cos * @yy,
    center: Point { x: cos * @center.x - sin * @center.y, y: sin * @center.x + cos * @center.y },
  }
}

// Shears away the correlation of y with x, and gives both a variance of 1.
fn evened(cloud: [Point]) -> Frame? {
  count = F64(cloud.size)
  var mean_x = 0.0, mean_y = 0.0
  for p in cloud { (mean_x, mean_y) = (mean_x + p.x, mean_y + p.y) }
  (mean_x, mean_y) = (mean_x / count, mean_y / count)

  var xx = 0.0, xy = 0.0, yy = 0.0
  for p in cloud {
    (x, y) = (p.x - mean_x, p.y - mean_y)
    (xx, xy, yy) = (xx + x * x, xy + x * y, yy + y * y)
  }

  slope = xy / xx
  (x_variance, y_variance) = (xx / count, (yy - slope * xy) / count)
  if not (x_variance > least_variance and y_variance > least_variance) { return none }

  y_scale = 1.0 / y_variance.sqrt()
  Frame { xx: 1.0 / x_variance.sqrt(), xy: 0.0, yx: -slope * y_scale, yy: y_scale }
}
