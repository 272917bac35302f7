// The long orbit that's plotted, which begins where a map's trial ended.
//
// Each step waits for the one before, so following an orbit for the first time leaves most of the
// processor idle. That's done for several maps at once, and leaves waypoints. From those, several
// stretches of one orbit can be retraced side by side.
import ./lanes { Maps, Points }
import ./quadratic { Point, Quadratic }
import ./trial { position, stays_bounded, total_steps }

pub const width = 8

// It's a multiple of `width`. With a power of two, the lanes would compete for one set of the
// cache.
pub const stretch_steps = 1032

// The `points` steps that follow a map's trial. The last stretch may be short.
pub type Route { pub readonly map: Quadratic, pub readonly points: Size, waypoints: List<Point> }
  // The orbit stays bounded from its first step to the route's last.
  claim stays_bounded(@map, 4096 + @points)
  claim @waypoints.size == @points.ceil_div(stretch_steps) and are_waypoints(@waypoints, @map)

// Whether each of these is where one of the route's stretches begins.
spec fn are_waypoints(waypoints: [Point], map: Quadratic) -> Bool {
  every i in 0..waypoints.size {
    identical(waypoints[i], position(map, 4096 + i * stretch_steps))
  }
}

// Follows up to `width` maps for `points` steps each. A map that leaves the bounds gets none.
pub simd fn follow(maps: [Quadratic], points: Size) -> List<Route?> {
  require maps.size <= width
  claim result.size == maps.size
  claim every i in 0..maps.size { is_outcome(result[i], maps[i], points) }

  var row = Maps<width>.blank(), trails = List.filled(maps.size, List<Point>())
  for lane, map in maps {
    invariant trails.size == maps.size and every k in 0..maps.size { trails[k].size == 0 }
    invariant every k in 0..lane { identical(row.lane(k), maps[k]) }

    row.set(lane, map)
    trails[lane].reserve(points.ceil_div(stretch_steps))
  }

  var x = [trial.start.x; width], y = [trial.start.y; width], inside = [lanes.flag_set; width]
  for step in 0..total_steps {
    row.advance_watched(edit x, edit y, edit inside, proof_only(0), proof_only(step))
  }

  for stretch in 0..points.ceil_div(stretch_steps) {
    invariant row.lead_to(x, y, total_steps + min(stretch * stretch_steps, points))
    invariant row.are_flagged(inside, 0, total_steps + min(stretch * stretch_steps, points))
    invariant every k in 0..maps.size {
      trails[k].size == stretch and are_waypoints(trails[k], maps[k])
    }

    done = stretch * stretch_steps
    note_waypoints(edit trails, Points { x, y })
    for step in 0..min(stretch_steps, points - done) {
      // Each lane is still on its own map's orbit.
      invariant row.lead_to(x, y, total_steps + done + step)

      row.advance_watched(
        edit x,
        edit y,
        edit inside,
        proof_only(0),
        proof_only(total_steps + done + step),
      )
    }
  }

  var routes = List<Route?>()
  for lane, map in maps {
    invariant routes.size == lane and every i in 0..lane { is_outcome(routes[i], maps[i], points) }

    routes.push(
      if inside[lane] != 0 { Route { map, points, waypoints: trails[lane] } } else { none }
    )
  }

  routes
}

// A map gets its own route, unless it really does leave the bounds.
pub spec fn is_outcome(outcome: Route?, map: Quadratic, points: Size) -> Bool {
  match outcome {
    some(route) => identical(route.map, map) and route.points == points
    none => not stays_bounded(map, 4096 + points)
  }
}

inline fn note_waypoints(edit trails: [List<Point>], here: Points<width>) {
  require trails.size <= width
  claim every k in 0..trails.size { identical(trails[k], (old trails)[k] + [here.get(k)]) }

  for lane, edit trail in trails { trail.push(here.get(lane)) }
}

// Where the orbit is after `steps` of the route's steps.
pub spec fn Route.after(self, steps: Int) -> Point { position(@map, 4096 + steps) }

// Whether each lane has gone `steps` steps into its stretch, counting from stretch `first`.
pub spec fn Route.is_retraced(
  self,
  x: [F64; width],
  y: [F64; width],
  first: Int,
  steps: Int,
) -> Bool {
  every k in 0..width {
    if (first + k) * stretch_steps < @points {
      identical(Point { x: x[k], y: y[k] }, @after((first + k) * stretch_steps + steps))
    }
  }
}

// The route's map, in every lane.
pub inline fn Route.maps(self) -> Maps<width> {
  claim every k in 0..width { identical(result.lane(k), @map) }

  var maps = Maps<width>.blank()
  for i in 0..12 { maps.a[i] = [@map.a[i]; width] }
  maps
}

// Where `width` stretches begin, from number `first` on. Any past the end repeat the last one.
pub fn Route.starts(self, first: Size) -> Points<width> {
  claim @is_retraced(result.x, result.y, first, 0)

  var starts = Points<width>.all(trial.start)
  for lane in 0..width {
    starts.set(lane, @waypoints[min(first + lane, @waypoints.size - 1)])
  }

  starts
}

// The route's last `count` points, or all of them if there are fewer.
pub simd fn Route.closing(self, count: Size) -> List<Point> {
  claim result.size == min(count, @points)
  claim every i in 0..result.size { identical(result[i], @after(@points - result.size + i + 1)) }

  (maps, skipped) = (@maps(), max(@points - count, 0))
  var cloud = List.filled(@points - skipped, trial.start)
  for first in skipped / stretch_steps..@waypoints.size by width {
    // The stretches before `first` are done.
    invariant cloud.size == @points - skipped and every i in 0..cloud.size {
      if skipped + i < first * stretch_steps { identical(cloud[i], @after(skipped + i + 1)) }
    }

    starts = @starts(first)
    var x = starts.x, y = starts.y
    for step in 0..stretch_steps {
      invariant cloud.size == @points - skipped and @is_retraced(x, y, first, step)
      invariant every i in 0..cloud.size {
        if is_done(skipped + i, first, step, 0) { identical(cloud[i], @after(skipped + i + 1)) }
      }

      maps.advance(edit x, edit y)

      // Every lane is a step further along its stretch.
      prove @is_retraced(x, y, first, step + 1)
      here = Points { x, y }
      for lane in 0..width {
        invariant every i in 0..cloud.size {
          if is_done(skipped + i, first, step, lane) {
            identical(cloud[i], @after(skipped + i + 1))
          }
        }

        at = (first + lane) * stretch_steps + step - skipped
        if 0 <= at < cloud.size { cloud[at] = here.get(lane) }
      }
    }
  }

  cloud
}

// Whether a point has been retraced, once the stretches from `first` have all taken `steps` steps
// and `ahead` of them have taken one more.
spec fn is_done(point: Int, first: Int, steps: Int, ahead: Int) -> Bool {
  (stretch, step) = (point / stretch_steps, point % stretch_steps)
  stretch < first
    or (stretch < first + width and step < steps)
    or (stretch < first + ahead and step == steps)
}
