// Decides what the press's renderers do next, and holds their work until it's saved.
//
// A sheet's tile is plotted in one job, and each of its pages is encoded in several short ones.
import ./exposure { Film }
import ./pattern { Tile }
import ./png { Image, Piece }

// A plot is for all of one sheet's pages, which run from `first` up to `end`.
pub type Job =
  | plot(first: Size, end: Size)
  | encode(page: Size, tile: Frozen<Tile>, piece: Size)
  | leave

// A page that's being encoded. Its first `begun` pieces have been handed out.
type Draft { page: Size, tile: Frozen<Tile>, pieces: List<Piece?>, begun: Size = 0 }

pub type PageCount = Size where it >= 1

// `page_counts` says how many pages each sheet has, and the first `plots` sheets have been handed
// out. Pages are numbered from 0, through all the sheets. The first `plotted` are those sheets',
// `tiled` of those have their tiles, and the first `saved` are finished.
pub type Rota {
  page_counts: List<PageCount>,
  pages: Size,
  renderers: Size,
  films: List<Film>,
  plots: Size = 0,
  plotted: Size = 0,
  tiled: Size = 0,
  saved: Size = 0,
  drafts: List<Draft> = [],
  images: Map<Size, Image> = Map(),
}
  claim @saved <= @tiled <= @plotted <= @pages and @pages == @page_counts.sum()
  claim @plots <= @page_counts.size and @plotted == @page_counts[..@plots].sum()
  // No sheet is plotted, and no page is encoded, too far ahead of the disk.
  claim if @plots > 0 {
    @plotted - @page_counts[@plots - 1] - @saved < @renderers + backlog
  }
  claim every draft in @drafts {
    draft.begun == 0 or draft.page - @saved < @renderers + backlog
  }
  // The drafts are of different pages that have been handed out, and are in their order.
  claim every draft in @drafts { draft.page < @plotted and draft.begun <= draft.pieces.size }
  claim every j in 0..@drafts.size {
    every i in 0..j { @drafts[i].page < @drafts[j].page }
  }
  claim every method {
    @page_counts == old @page_counts and @plotted >= old @plotted
  }
  // Only `end_turn` passes the turn on.
  claim every method except [end_turn] { @saved == old @saved }

// Rendering stops if this many pages are waiting for a slow disk, or they would fill the memory.
const backlog = 4

pub fn Rota.new(
  take page_counts: List<PageCount>,
  renderers: Size,
  take films: List<Film>,
) -> Rota {
  Rota { pages: page_counts.sum(count => Int(count)), page_counts, renderers, films }
}

// Returns none if the renderer has to wait. Encoding comes first, so that the disk is kept busy.
// But a plot is a long job, so the last few start as soon as they can.
pub fn Rota.next_job(edit self) -> Job? {
  // Each sheet is plotted once, in order, for just its own pages.
  claim @plots == old @plots + Int(result is some(:plot(_, _)))
  claim if result is some(:plot(first, end)) { first == old @plotted and end == @plotted }

  // No renderer leaves while there's a job to come, or waits while there's one that it may do.
  claim if result is some(:leave) { @tiled == @pages and @has_begun_every_piece() }
  claim if result is none {
    (every draft in @drafts { draft.begun == draft.pieces.size or draft.page >= @horizon() })
      and (@tiled < @pages or not @has_begun_every_piece())
      and (@plotted == @pages or @plotted >= @horizon())
  }

  (unplotted, horizon) = (@page_counts.size - @plots, @horizon())
  may_plot = unplotted > 0 and @plotted < horizon
  is_plot_urgent = may_plot and unplotted <= @renderers / 2
  next = @drafts.find_where(draft => draft.begun < draft.pieces.size)
  if not is_plot_urgent and next is some(at) and @drafts[at].page < horizon {
    edit draft = @drafts[at]
    draft.begun += 1
    return :encode(draft.page, draft.tile, draft.begun - 1)
  }

  if @tiled == @pages and next is none { return :leave }
  if not may_plot { return none }
  first = @plotted
  @plotted += @page_counts[@plots]
  @plots += 1
  :plot(first, @plotted)
}

// The first page that has to wait for the disk to catch up.
fn Rota.horizon(self) -> Int { @saved + @renderers + backlog }

spec fn Rota.has_begun_every_piece(self) -> Bool {
  every draft in @drafts { draft.begun == draft.pieces.size }
}

pub fn Rota.has_begun_every_plot(self) -> Bool { @plotted == @pages }

pub fn Rota.take_film(edit self) -> Film? { @films.pop() }

pub fn Rota.add_tile(edit self, page: Size, take tile: Frozen<Tile>, piece_count: Size) {
  require page < @plotted, @tiled < @plotted, not @drafts.any(other => other.page == page)

  draft = Draft { page, tile, pieces: List.filled(piece_count, none) }
  @drafts.insert(@drafts.find_where(other => other.page > page) else @drafts.size, draft)
  @tiled += 1
}

// Returns all of the page's pieces, if this was the last to be finished.
pub fn Rota.add_piece(edit self, page: Size, number: Size, take piece: Piece) -> List<Piece>? {
  at = @drafts.find_where(draft => draft.page == page) else panic("the piece was handed out")
  @drafts[at].pieces[number] = piece
  if @drafts[at].pieces.any(other => other is none) { return none }

  var pieces = List<Piece>()
  for finished in take @drafts.remove(at).pieces { pieces.push(try finished) }
  pieces
}

pub fn Rota.add_image(edit self, page: Size, take image: Image) { @images[page] = image }

pub fn Rota.take_image(edit self, page: Size) -> Image? { @images.swap_remove(page) }

pub fn Rota.is_turn_of(self, page: Size) -> Bool { @saved == page }

pub fn Rota.end_turn(edit self, page: Size) {
  require @is_turn_of(page), @saved < @tiled
  claim @saved == page + 1

  @saved += 1
}
