// These tests run the threads on a simulated machine, with small tiles of several sizes.
import server/scenarios { run_command }
import ./samples
import ./winners

fn small_sheets(count: Size) -> List<Sheet> {
  winner = winners.choose([samples.code(samples.lace)], 1, 9000)[0]
  List.filled_by(count, i => Sheet {
    seed: u64(i),
    winner,
    palette: :holly,
    angle: F64(i),
    paper: :letter,
    tile_side: [20, 13, 22][i % 3],
  })
}

// Does one job after another.
fn file_of(sheet: Sheet) -> List<u8> {
  var film = sheets.blank_film(sheet.tile_side), file = List<u8>()
  tile = sheet.tile(edit film)
  pieces = List.filled_by(sheet.plan().piece_count(), number => sheet.piece(tile, number))
  sheet.image(tile, pieces).write(bytes => file.extend(bytes))
  file
}

fn report_of(designs: [Sheet]) -> Text {
  designs.map(sheet => "{sheet.file_name()}: {sheet.caption()}\n").join("")
}

// Its arguments are the numbers of sheets and of cores.
fn print_small_sheets() -> u8 {
  [count, core_count] = Env.args().map(word => word.to_int() else 0) else return 2
  print(small_sheets(count), ".", core_count, []) catch e {
    return match e {
      io.Error(reason) => io.report(3, "{reason}")
      ReaderLeft(_) => 141
      Interrupted(_) => 130
    }
  }

  0
}

test "each sheet is saved as if it were alone, and they're reported in order" with scenarios {
  (count, core_count) = each((0, 2), (1, 4), (5, 1), (7, 2))
  designs = small_sheets(count)
  scenarios.run(print_small_sheets, autostart: false, () => {
    printed = run_command("{count} {core_count}")
    expect (printed.exit_code, printed.stdout) == (0, report_of(designs))
    for sheet in designs {
      expect scenarios.read_file_bytes(sheet.file_name()) == file_of(sheet)
    }
  })
}

test "if a sheet can't be saved, the earlier ones still are, and no later one is" with scenarios {
  (designs, blocked) = (small_sheets(4), each(0, 2, 3))
  name = designs[blocked].file_name()
  scenarios.run(print_small_sheets, autostart: false, files: [("{name}/in the way", "")], () => {
    printed = run_command("4 3")
    expect (printed.exit_code, printed.stdout) == (3, report_of(designs[..blocked]))
    expect printed.stderr.contains(name)
    for i, sheet in designs {
      if i != blocked {
        expect (scenarios.read_file_bytes(sheet.file_name()) is not none) == (i < blocked)
      }
    }
  })
}

test "whatever fails, sheets are reported in order, and none is left in part" with scenarios {
  designs = small_sheets(4)
  files = designs.map(file_of)
  scenarios.run(print_small_sheets, autostart: false, () => {
    printed = simulate(() => run_command("4 2"))
    expect report_of(designs).starts_with(printed.stdout)
    expect printed.exit_code != 0 or printed.stdout == report_of(designs)
    for i, sheet in designs {
      match scenarios.read_file_bytes(sheet.file_name()) {
        some(bytes) => expect bytes == files[i]
        none => expect not printed.stdout.contains(sheet.file_name())
      }
    }
  })
}

test "a signal leaves whole sheets in order, and nothing else" with scenarios {
  (signal, delay) = each(
    (unix.SignalKind.int, 15ms),
    (unix.SignalKind.int, 120ms),
    (unix.SignalKind.term, 60ms),
    (unix.SignalKind.hup, 90ms),
  )
  designs = small_sheets(5)
  scenarios.run(print_small_sheets, autostart: false, () => {
    scenarios.set_disk_fault(:slow(10ms), checks_next_run: false)
    run = scenarios.start_command("5 2")
    scenarios.wait(delay)
    run.signal(signal)
    expect run.wait_for_exit(grace) == 130
    expect report_of(designs).starts_with(run.stdout())

    var names = List<Text>()
    scenarios.main_host().edit_disk((edit disk) => names = disk.files.keys())
    expect names.size < designs.size
    expect names.sorted() == designs[..names.size].map(sheet => sheet.file_name())
    for sheet in designs[..names.size] {
      expect scenarios.read_file_bytes(sheet.file_name()) == file_of(sheet)
    }
  })
}
