// Decides what the press's renderers do next, and holds their work until it's saved.
//
// A sheet's tile is plotted in one job, and each of its pages is encoded in several short ones.
import ./exposure { Film }
import ./pattern { Tile }
import ./png { Image, Piece }

// Sheets are numbered from 0, and so are pages, through all the sheets.
pub type Job =
  | plot(sheet: Size, film: Film)
  | encode(page: Size, tile: Frozen<Tile>, piece: Size)
  | leave

// A page that's being encoded. Its first `begun` pieces have been handed out.
type Draft { page: Size, tile: Frozen<Tile>, pieces: List<Piece?>, begun: Size = 0 }

pub type PageCount = Size where it >= 1

pub type Rota {
  first_pages: List<Size>,  // Each sheet's first page, and then the number of pages.
  renderers: Size,
  spare_films: List<Film>,
  next_sheet: Size = 0,   // The sheets before this one have been handed out to be plotted.
  pages_tiled: Size = 0,  // These have had their tiles handed in, in any order.
  pages_saved: Size = 0,  // These are always the first pages.
  drafts: List<Draft> = [],
  images: Map<Size, Image> = Map(),
}
  claim @next_sheet < @first_pages.size and @first_pages[0] == 0 and are_rising(@first_pages)
  claim @pages_saved <= @pages_tiled <= @next_page() <= @page_count()
  // No sheet is plotted, and no page is encoded, too far ahead of the disk.
  claim if @next_sheet > 0 {
    @first_pages[@next_sheet - 1] - @pages_saved < @renderers + backlog
  }
  claim every draft in @drafts {
    draft.begun == 0 or draft.page - @pages_saved < @renderers + backlog
  }
  // The drafts are of different pages that have been handed out, and are in their order.
  claim every draft in @drafts {
    draft.page < @next_page() and draft.begun <= draft.pieces.size
  }
  claim every j in 0..@drafts.size {
    every i in 0..j { @drafts[i].page < @drafts[j].page }
  }
  claim every method {
    @first_pages == old @first_pages and @next_sheet >= old @next_sheet
  }
  // Only `end_turn` passes the turn on.
  claim every method except [end_turn] { @pages_saved == old @pages_saved }

spec fn are_rising(numbers: [Size]) -> Bool {
  every j in 0..numbers.size {
    every i in 0..j { numbers[i] < numbers[j] }
  }
}

// Rendering stops if this many pages are waiting for a slow disk, or they would fill the memory.
const backlog = 4

// `page_counts` says how many pages each sheet has.
pub fn Rota.new(page_counts: [PageCount], renderers: Size, take spare_films: List<Film>) -> Rota {
  claim result.first_pages.size == page_counts.size + 1
  claim every i, count in page_counts { result.first_pages[i + 1] == result.first_pages[i] + count }

  var first_pages: List<Size> = [0]
  for i, count in page_counts { first_pages.push(first_pages[i] + count) }
  Rota { first_pages, renderers, spare_films }
}

// Returns none if the renderer has to wait. Encoding comes first, so that the disk is kept busy.
// But a plot is a long job, so the last few start as soon as they can.
pub fn Rota.next_job(edit self) -> Job? {
  // Each sheet is plotted once, in order.
  claim @next_sheet == old @next_sheet + Int(result is some(:plot(_, _)))
  claim if result is some(:plot(sheet, _)) { sheet == old @next_sheet }

  // No renderer leaves while there's a job to come, or waits while there's one that it may do.
  claim if result is some(:leave) { @pages_tiled == @page_count() and @has_begun_every_piece() }
  claim if result is none {
    (every draft in @drafts { draft.begun == draft.pieces.size or draft.page >= @horizon() })
      and (@pages_tiled < @page_count() or not @has_begun_every_piece())
      and (@next_page() == @page_count() or @next_page() >= @horizon())
  }

  may_plot = @sheets_left() > 0 and @next_page() < @horizon()
  is_plot_urgent = may_plot and @sheets_left() <= @renderers / 2
  next = @drafts.find_where(draft => draft.begun < draft.pieces.size)
  if not is_plot_urgent and next is some(at) and @drafts[at].page < @horizon() {
    edit draft = @drafts[at]
    draft.begun += 1
    return :encode(draft.page, draft.tile, draft.begun - 1)
  }

  if @pages_tiled == @page_count() and next is none { return :leave }
  if not may_plot { return none }
  @next_sheet += 1

  // A plot resizes its film, so a new one can start small, and grow while the rota isn't locked.
  :plot(@next_sheet - 1, @spare_films.pop() else Film.new(1))
}

fn Rota.page_count(self) -> Size { @first_pages[@first_pages.size - 1] }

// How many sheets are still to be handed out, and the first page of those.
fn Rota.sheets_left(self) -> Int { @first_pages.size - 1 - @next_sheet }
fn Rota.next_page(self) -> Size { @first_pages[@next_sheet] }

// The first page that has to wait for the disk to catch up.
fn Rota.horizon(self) -> Int { @pages_saved + @renderers + backlog }

spec fn Rota.has_begun_every_piece(self) -> Bool {
  every draft in @drafts { draft.begun == draft.pieces.size }
}

// Whether some sheet that's still to be handed out has no film waiting for it.
pub fn Rota.needs_film(self) -> Bool { @spare_films.size < @sheets_left() }

pub fn Rota.add_film(edit self, take film: Film) { @spare_films.push(film) }

// Starts a draft of each of the sheet's pages, which all share its tile.
pub fn Rota.add_tile(edit self, sheet: Size, tile: Frozen<Tile>, piece_count: Size) {
  require sheet < @next_sheet, @pages_tiled + @pages_in(sheet) <= @next_page()
  require not @drafts.any(draft => @first_pages[sheet] <= draft.page < @first_pages[sheet + 1])
  claim @drafts.size == old @drafts.size + @pages_in(sheet)
  claim every page in @first_pages[sheet]..@first_pages[sheet + 1] {
    any draft in @drafts { draft.page == page }
  }

  (first, count) = (@first_pages[sheet], @pages_in(sheet))
  later = @drafts.split_off(@drafts.find_where(draft => draft.page > first) else @drafts.size)
  @drafts.append(List.filled_by(count, i => {
    Draft { page: first + i, tile, pieces: List.filled(piece_count, none) }
  }))

  @drafts.append(later)
  @pages_tiled += count
}

fn Rota.pages_in(self, sheet: Size) -> Int { @first_pages[sheet + 1] - @first_pages[sheet] }

// Returns all of the page's pieces, if this was the last to be finished.
pub fn Rota.add_piece(edit self, page: Size, number: Size, take piece: Piece) -> List<Piece>? {
  at = @drafts.find_where(draft => draft.page == page) else panic("the piece was handed out")
  @drafts[at].pieces[number] = piece
  if @drafts[at].pieces.any(other => other is none) { return none }

  var pieces = List<Piece>()
  for finished in take @drafts.remove(at).pieces { pieces.push(try finished) }
  pieces
}

pub fn Rota.add_image(edit self, page: Size, take image: Image) { @images[page] = image }

pub fn Rota.take_image(edit self, page: Size) -> Image? { @images.swap_remove(page) }

pub fn Rota.is_turn_of(self, page: Size) -> Bool { @pages_saved == page }

pub fn Rota.end_turn(edit self, page: Size) {
  require @is_turn_of(page), @pages_saved < @pages_tiled
  claim @pages_saved == page + 1

  @pages_saved += 1
}
