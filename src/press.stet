// Renders and saves sheets. Each core has a renderer, and a few more threads wait for the disk.
//
// Pages get their names, and are reported, in order. If one can't be saved, no later one is.
import cores
import file_changes
import io
import sockets
import tasks
import unix
import ./exposure { Film }
import ./pages { Page }
import ./pattern { Tile }
import ./png { Image }
import ./rota { Rota }
import ./sheets { Sheet }

// allow(slow-guard): `add_tile` looks through the drafts, of which there are a few dozen or so.
locked port Jobs = Rota {
  next_job,
  needs_film,
  add_film,
  add_tile,
  add_piece,
  add_image,
  take_image,
  is_turn_of,
  end_turn,
}

const job_ready = tasks.Notify.new()
const image_added = tasks.Notify.new()
const turn_ended = tasks.Notify.new()

const most_savers = 3

// `cores.each` can't start more. On a machine with this many cores, some renderers have to make
// way for the savers.
const most_threads = 256

// How long the savers get to remove their unfinished files after a signal.
const grace = 5s

// A signal, such as Ctrl-C's, stopped the printing.
pub data Interrupted { signal: unix.SignalKind }

// `films` are used before any new ones are made.
pub fn print(sheets: [Sheet], folder: Path, core_count: Size, take films: List<Film>) {
  if sheets.is_empty() { return }

  // Other threads print next. This can block, so it's done while a signal still ends the program.
  _ = Stdout.flush()

  // A signal would end the program at once, and leave the savers' unfinished files behind.
  (_, received) = sockets.until_signal([:int, :term, :hup], grace, () => {
    // The films are moved out, since a closure would otherwise copy them.
    run_threads(sheets, folder, core_count, replace(edit films, [])) catch e {
      if not tasks.is_canceled() { fail e }
    }
  })

  if received is some(signal) { fail Interrupted { signal } }
}

fn run_threads(sheets: [Sheet], folder: Path, core_count: Size, take films: List<Film>) {
  renderers = min(core_count, most_threads - most_savers)
  all_pages = pages.of(sheets)
  savers = min(all_pages.size, most_savers)
  with Jobs = Rota.new(sheets.map(sheet => sheet.grid().pages()), renderers, films) {
    cores.each(renderers + savers, thread => {
      if thread < renderers {
        render(sheets, all_pages)
      } else {
        save_some(all_pages, thread - renderers, folder)
      }
    })
  }
}

fn render(sheets: [Sheet], all_pages: [Page]) {
  while take job_ready.wait_for_item(() => Jobs.next_job()) is :ok(job) {
    match take job {
      :plot(number, film) => plot(sheets[number], number, film)
      :encode(number, tile, piece) => encode(all_pages[number], number, tile, piece)
      :leave => return
    }
  }
}

fn plot(sheet: Sheet, number: Size, take film: Film) {
  Jobs.add_tile(number, Frozen.of(sheet.tile(edit film)), sheet.plan().piece_count())
  job_ready.wake_all()

  // A film takes megabytes and is slow to make. So it's passed on if it's needed, or else freed.
  if Jobs.needs_film() { Jobs.add_film(film) }
}

// Whoever finishes a page's last piece also puts its image together.
fn encode(page: Page, number: Size, tile: Tile, piece: Size) {
  pieces = Jobs.add_piece(number, piece, page.piece(tile, piece)) else return
  Jobs.add_image(number, page.image(tile, pieces))
  image_added.derive(number).wake_all()
}

// The savers take the pages in rotation.
fn save_some(all_pages: [Page], first: Size, folder: Path) {
  for number in first..all_pages.size by most_savers {
    :ok(image) =
      take image_added.derive(number).wait_for_item(() => Jobs.take_image(number)) else return
    name = all_pages[number].file_name()
    save(image, number, "{folder}/{name}") catch e {
      if e is io.Error(reason) and wait_for_turn(number) { fail reason }
      return
    }

    report(all_pages[number].report())
    Jobs.end_turn(number)
    turn_ended.wake_all()
    job_ready.wake_all()
  }
}

// Standard output is a pipe that its reader has closed.
pub type ReaderLeft {}

// A print to a closed pipe would end the program at once, and leave the other savers' files behind.
// One that nobody is reading would block, and couldn't be canceled.
fn report(lines: Str) {
  io.write_stdout("{lines}\n") catch e {
    if e.reason is :closed { fail ReaderLeft {} }
    if e.reason is :canceled { fail e }
    Console.print(lines)  // If this is lost too, the program says so as it ends.
    _ = Stdout.flush()
  }
}

// An earlier page couldn't be saved.
type Abandoned {}

// Only the file's last step, which gives it its name, waits for its turn. The image is freed before
// the sync, which can take a while.
fn save(take image: Image, number: Size, path: Path) {
  var unwritten: Image? = image
  file_changes.save_by_writer(path, (edit file) => {
    if unwritten.take() is some(whole) { whole.write(piece => file.add(piece)) }
    file.sync()
    if not wait_for_turn(number) { fail Abandoned {} }
  })
}

// Returns false if the turn will never come, because another thread has failed.
fn wait_for_turn(number: Size) -> Bool { turn_ended.wait_until(() => Jobs.is_turn_of(number)) }
