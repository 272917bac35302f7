import ./motif { Motif }

// Does jobs until the renderer would wait or leave, and names them. Each page has one piece.
fn Rota.work(edit self) -> Text {
  tile = Frozen.of(pattern.tile(Motif.of(Film.new(3)), :holly, 4))
  var done = ""
  loop {
    match @next_job() {
      some(:plot(sheet, _)) => {
        @add_tile(sheet, tile, 1)
        done.add("plot {sheet}, ")
      }
      some(:encode(page, _, _)) => done.add("{page}, ")
      some(:leave) => return done + "leave"
      none => return done + "wait"
    }
  }
}

test "a sheet is plotted once for all its pages, which are encoded as the disk catches up" {
  var rota = Rota.new([7, 2], 1, [])
  expect rota.work() == "plot 0, 0, 1, 2, 3, 4, wait"
  for page in 0..3 { rota.end_turn(page) }
  expect rota.work() == "5, 6, plot 1, 7, wait"
  rota.end_turn(3)
  expect rota.work() == "8, leave"
}

test "a film is handed out with a plot, and is only needed back for a sheet that has none" {
  var rota = Rota.new([1, 1, 1], 1, [Film.new(5)])
  expect rota.next_job() is some(:plot(0, spare)) and spare.side == 5
  expect rota.next_job() is some(:plot(1, fresh)) and fresh.side == 1
  expect rota.needs_film()
  rota.add_film(Film.new(7))
  expect not rota.needs_film()
  expect rota.next_job() is some(:plot(2, returned)) and returned.side == 7
  expect not rota.needs_film()
}
