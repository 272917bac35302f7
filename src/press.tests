// These tests run the threads on a simulated machine, with small tiles of several sizes.
import server/scenarios { run_command }
import ./samples

// Each letter of `kinds` is a plain sheet (s), or a present of two pages (p) or of eight (P).
fn small_sheets(kinds: Str) -> List<Sheet> {
  winner = samples.winner()
  List.filled_by(kinds.size, i => Sheet {
    seed: u64(i),
    place: i + 1,
    winner,
    palette: :holly,
    angle: F64(i),
    paper: :letter,
    repeat: [20, 13, 22][i % 3],
    present: match kinds[i] {
      'p' => samples.present("198x129x20")
      'P' => samples.present("340x220x120")
      else => none
    },
  })
}

fn small_pages(kinds: Str) -> List<Page> { pages.of(small_sheets(kinds)) }

expect ["s", "p", "P"].map(kinds => small_pages(kinds).size) == [1, 2, 8]

// Does one job after another.
fn file_of(page: Page) -> List<u8> {
  var film = sheets.blank_film(page.sheet.repeat), file = List<u8>()
  tile = page.sheet.tile(edit film)
  pieces = List.filled_by(page.sheet.plan().piece_count(), number => page.piece(tile, number))
  page.image(tile, pieces).write(bytes => file.extend(bytes))
  file
}

fn report_of(saved: [Page]) -> Text { saved.map(page => "{page.report()}\n").join("") }

// Its arguments are the number of cores and the kinds of sheets.
fn print_small_sheets() -> u8 {
  arguments = Env.args()
  core_count = arguments[0].to_int() else return 2
  kinds = if arguments.size > 1 { "{arguments[1]}" } else { "" }
  print(small_sheets(kinds), ".", core_count, []) catch e {
    return match e {
      io.Error(reason) => io.report(3, "{reason}")
      ReaderLeft(_) => 141
      Interrupted(_) => 130
    }
  }

  0
}

test "each page is saved as if it were alone, and they're reported in order" with scenarios {
  (kinds, core_count) = each(("", 2), ("s", 4), ("sssss", 1), ("sssssss", 2), ("Pp", 1), ("psP", 3))
  wanted = small_pages(kinds)
  scenarios.run(print_small_sheets, autostart: false, () => {
    printed = run_command("{core_count} {kinds}")
    expect (printed.exit_code, printed.stdout) == (0, report_of(wanted))
    for page in wanted {
      expect scenarios.read_file_bytes(page.file_name()) == file_of(page)
    }
  })
}

test "if a page can't be saved, the earlier ones still are, and no later one is" with scenarios {
  (kinds, blocked) = each(("ssss", 0), ("ssss", 2), ("ssss", 3), ("pp", 0), ("pp", 2), ("Pp", 1))
  wanted = small_pages(kinds)
  name = wanted[blocked].file_name()
  scenarios.run(print_small_sheets, autostart: false, files: [("{name}/in the way", "")], () => {
    printed = run_command("3 {kinds}")
    expect (printed.exit_code, printed.stdout) == (3, report_of(wanted[..blocked]))
    expect printed.stderr.contains(name)
    for i, page in wanted {
      if i != blocked {
        expect (scenarios.read_file_bytes(page.file_name()) is not none) == (i < blocked)
      }
    }
  })
}

fn expect_order_despite_faults(kinds: Str) {
  wanted = small_pages(kinds)
  files = wanted.map(file_of)
  scenarios.run(print_small_sheets, autostart: false, () => {
    printed = simulate(() => run_command("2 {kinds}"))
    expect report_of(wanted).starts_with(printed.stdout)
    expect printed.exit_code != 0 or printed.stdout == report_of(wanted)
    for i, page in wanted {
      match scenarios.read_file_bytes(page.file_name()) {
        some(bytes) => expect bytes == files[i]
        none => expect not printed.stdout.contains(page.file_name())
      }
    }
  })
}

test "whatever fails, sheets are reported in order, and none is left in part" with scenarios {
  expect_order_despite_faults("ssss")
}

test "whatever fails, the same goes for a present's pages" with scenarios {
  expect_order_despite_faults("pp")
}

test "a signal leaves whole pages in order, and nothing else" with scenarios {
  (signal, delay) = each(
    (unix.SignalKind.int, 15ms),
    (unix.SignalKind.int, 120ms),
    (unix.SignalKind.term, 60ms),
    (unix.SignalKind.hup, 90ms),
  )
  kinds = each("sssss", "P")
  wanted = small_pages(kinds)
  scenarios.run(print_small_sheets, autostart: false, () => {
    scenarios.set_disk_fault(:slow(10ms), checks_next_run: false)
    run = scenarios.start_command("2 {kinds}")
    scenarios.wait(delay)
    run.signal(signal)
    expect run.wait_for_exit(grace) == 130
    expect report_of(wanted).starts_with(run.stdout())

    var names = List<Text>()
    scenarios.main_host().edit_disk((edit disk) => names = disk.files.keys())
    expect names.size < wanted.size
    expect names.sorted() == wanted[..names.size].map(page => page.file_name())
    for page in wanted[..names.size] {
      expect scenarios.read_file_bytes(page.file_name()) == file_of(page)
    }
  })
}
