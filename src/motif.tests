import ./samples

fn lace() -> Winner { winners.choose([samples.code(samples.lace)], 1, 50_000)[0] }

test "every point lands on the square, at any angle" {
  total = expose(lace(), 100, each(0.0, 0.8, 2.0)).sum(cell => F64(cell.count))
  expect (total - 50_000.0).abs() < 5.0
}

test "a motif has bare paper, faint and strong ink, and both ends of its shades" {
  cells = plot(lace(), 100, 0.0).cells
  expect cells.all(ink => 0.0 <= ink.strength <= 1.0 and 0.0 <= ink.shade <= 1.0)
  expect cells[0] == Ink {}
  inked = cells.filter(ink => ink.strength > 0.0)
  expect inked.count(ink => ink.strength < 0.3) > 500
    and inked.count(ink => ink.strength > 0.7) > 500
  expect inked.count(ink => ink.shade < 0.2) > 500 and inked.count(ink => ink.shade > 0.8) > 500
}

test "cells that are all alike get the middle shade" {
  expect develop([Hits { count: 2.0, travel: 4.0 }, Hits {}]).map(ink => ink.shade) == [0.5, 0.0]
}
