// The long orbit that's plotted, which begins where a map's trial ended.
//
// Each step waits for the one before, so following an orbit for the first time leaves most of the
// processor idle. That's done for several maps at once, and leaves waypoints. From those, several
// stretches of one orbit can be retraced side by side.
import ./lanes { Maps, Points }
import ./quadratic { Point, Quadratic }
import ./trial

pub const width = 8

// It's a multiple of `width`. With a power of two, the lanes would compete for one set of the
// cache.
pub const stretch_steps = 1032

// `waypoints[i]` is where the orbit is after `i` stretches. The last stretch may be short.
pub type Route { pub readonly map: Quadratic, pub readonly points: Size, waypoints: List<Point> }

// Follows up to `width` maps for `points` steps each. A map that leaves the bounds gets none.
pub simd fn follow(maps: [Quadratic], points: Size) -> List<Route?> {
  require maps.size <= width

  var row = Maps<width>.blank(), routes = List<Route>()
  for lane, map in maps {
    row.set(lane, map)
    routes.push(Route { map, points, waypoints: [] })
    routes[lane].waypoints.reserve(points.ceil_div(stretch_steps))
  }

  var x = [trial.start.x; width], y = [trial.start.y; width], reach = [0.0; width]
  for _ in 0..trial.total_steps { row.advance(edit x, edit y) }

  for done in 0..points by stretch_steps {
    here = Points { x, y }
    for lane, edit route in routes { route.waypoints.push(here.get(lane)) }
    for _ in 0..min(stretch_steps, points - done) {
      row.advance(edit x, edit y)
      lanes.note_reach(edit reach, x, y)
    }
  }

  (end, farthest) = (Points { x, y }, reach)
  var bounded = List<Route?>()
  for lane, route in take routes {
    has_left = farthest[lane] > trial.bound or (points > 0 and not trial.is_bounded(end.get(lane)))
    bounded.push(if has_left { none } else { route })
  }

  bounded
}

// The route's map, in every lane.
pub inline fn Route.maps(self) -> Maps<width> {
  var maps = Maps<width>.blank()
  for i in 0..12 { maps.a[i] = [@map.a[i]; width] }
  maps
}

// Where `width` stretches begin, from number `first` on. Any past the end repeat the last one.
pub fn Route.starts(self, first: Size) -> Points<width> {
  var starts = Points<width>.all(trial.start)
  for lane in 0..width {
    starts.set(lane, @waypoints[min(first + lane, @waypoints.size - 1)])
  }

  starts
}

// The route's last `count` points, or all of them if there are fewer.
pub simd fn Route.closing(self, count: Size) -> List<Point> {
  (maps, skipped) = (@maps(), max(@points - count, 0))
  var cloud = List.filled(@points - skipped, trial.start)
  for first in skipped / stretch_steps..@waypoints.size by width {
    starts = @starts(first)
    var x = starts.x, y = starts.y
    for step in 0..stretch_steps {
      maps.advance(edit x, edit y)
      here = Points { x, y }
      for lane in 0..width {
        at = (first + lane) * stretch_steps + step - skipped
        if 0 <= at < cloud.size { cloud[at] = here.get(lane) }
      }
    }
  }

  cloud
}
