import ./motif { Motif }

// Does jobs until the renderer would wait or leave, and names them. Each page has one piece.
fn Rota.work(edit self) -> Text {
  tile = Frozen.of(pattern.tile(Motif.of(Film.new(3)), :holly, 4))
  var done = ""
  loop {
    match @next_job() {
      some(:plot(first, end)) => {
        for page in first..end { @add_tile(page, tile, 1) }
        done.add("plot {first}..{end}, ")
      }
      some(:encode(page, _, _)) => done.add("{page}, ")
      some(:leave) => return done + "leave"
      none => return done + "wait"
    }
  }
}

test "a sheet is plotted once for all its pages, which are encoded as the disk catches up" {
  var rota = Rota.new([7, 2], 1, [])
  expect rota.work() == "plot 0..7, 0, 1, 2, 3, 4, wait"
  for page in 0..3 { rota.end_turn(page) }
  expect rota.work() == "5, 6, plot 7..9, 7, wait"
  rota.end_turn(3)
  expect rota.work() == "8, leave"
}
