import ./plain_pattern
import ./samples
import ./trial

// The plain version follows the orbit from its start, and adds one point at a time.
fn plain_cells(route: Route, frame: Frame, side: Side) -> List<Hits> {
  last = F64(side - 1)
  var hits = List.filled(side * side, Hits {})
  var at = trial.end_of(route.map), before = frame.project(at)
  for _ in 0..route.points {
    at = route.map.next(at)
    p = frame.project(at)
    travel = ((p.x - before.x).powi(2) + (p.y - before.y).powi(2)).sqrt()
    before = p

    (x, y) = (p.x + last / 2.0, p.y + last / 2.0)
    if not (0.0 <= x < last and 0.0 <= y < last) { continue }  // It's a stray, outside the square.
    (column, row) = (x.to_int_clamped(0, side), y.to_int_clamped(0, side))
    (right, down, corner) = (x - F64(column), y - F64(row), row * side + column)
    hits[corner].add((1.0 - right) * (1.0 - down), travel)
    hits[corner + 1].add(right * (1.0 - down), travel)
    hits[corner + side].add((1.0 - right) * down, travel)
    hits[corner + side + 1].add(right * down, travel)
  }

  hits
}

fn Hits.add(edit self, share: F64, travel: F64) {
  @count += F32(share)
  @travel += F32(share * travel)
}

fn expect_plain_sums(points: Size, side: Side, angle: F64, zoom: F64) {
  winner = samples.winner()
  frame = winner.frame.turned(angle, scale: zoom * F64(side) / 2.0)
  route = routes.follow([winner.name.map()], points)[0] else panic("lace stays bounded")

  var film = Film.new(side)
  film.sums.fill(7.0)  // The last sheet's sums mustn't show through.
  film.expose(route, frame)
  expect plain_pattern.hits_of(film) == plain_cells(route, frame, side)
}

test "the sums are the plain ones to the last bit, wherever the route ends" {
  points = each(0, 1, group_size + 1, batch_size - 1, batch_size, batch_size + 1, 30_000)
  expect_plain_sums(points, 50, 1.0, zoom: 0.98)
}

test "the sums are the plain ones on any square, with any number of strays" (
  points: u16,
  side: u8,
  angle: u8,
  zoom: u8,
) {
  expect_plain_sums(points / 4, 1 + side / 4, F64(angle), zoom: F64(zoom) / 64.0)
}
