import ./plain_pattern
import ./samples

fn lace(angle: F64) -> Film {
  var film = Film.new(100)
  plot(samples.winner(points: 50_000), angle, edit film)
  film
}

fn inks(film: Film) -> List<Ink> {
  motif = Motif.of(film)
  List.filled_by(film.side * film.side, cell => motif.ink(cell % film.side, cell / film.side))
}

test "every point lands on the square, at any angle" {
  total = plain_pattern.hits_of(lace(each(0.0, 0.8, 2.0))).sum(cell => F64(cell.count))
  expect (total - 50_000.0).abs() < 5.0
}

test "a motif has bare paper, faint and strong ink, and both ends of its shades" {
  cells = inks(lace(0.0))
  expect cells.all(ink => 0.0 <= ink.strength <= 1.0 and 0.0 <= ink.shade <= 1.0)
  expect cells[0] == Ink {}
  inked = cells.filter(ink => ink.strength > 0.0)
  expect inked.count(ink => ink.strength < 0.3) > 500
    and inked.count(ink => ink.strength > 0.7) > 500
  expect inked.count(ink => ink.shade < 0.2) > 500 and inked.count(ink => ink.shade > 0.8) > 500
}

test "cells that are all alike get the middle shade" {
  var film = Film.new(2)
  film.set_hits(0, exposure.Hits { count: 2.0, travel: 4.0 })
  expect inks(film).map(ink => ink.shade) == [0.5, 0.0, 0.0, 0.0]
}

test "the inks are the plain ones to the last bit, at full size and shrunk" {
  film = lace(0.0)
  (motif, plain) = (Motif.of(film), plain_pattern.develop(plain_pattern.hits_of(film)))
  expect inks(film) == plain
  expect List.filled_by(33 * 33, cell => motif.shrunk_ink(cell % 33, cell / 33))
    == plain_pattern.shrunk(plain_pattern.Motif { side: 100, cells: plain }, 3).cells
}
