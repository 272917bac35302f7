// Decides what the press's renderers do next, and holds their work until it's saved.
//
// A sheet's tile is plotted in one job, and its image is then encoded in several short ones.
import ./exposure { Exposure }
import ./pattern { Tile }
import ./png { Image, Piece }

pub type Job = plot(sheet: Size) | encode(sheet: Size, tile: Frozen<Tile>, piece: Size) | leave

// A sheet that's being encoded. Its first `begun` pieces have been handed out.
type Draft { sheet: Size, tile: Frozen<Tile>, pieces: List<Piece?>, begun: Size = 0 }

// Sheets are numbered from 0. The first `plotted` have been handed out, `tiled` of those have come
// back, and the first `saved` are finished.
pub type Rota {
  sheets: Size,
  renderers: Size,
  films: List<Exposure>,
  plotted: Size = 0,
  tiled: Size = 0,
  saved: Size = 0,
  drafts: List<Draft> = [],
  images: Map<Size, Image> = Map(),
}
  claim @saved <= @tiled <= @plotted <= @sheets
  claim @plotted - @saved <= @renderers + backlog
  // The drafts are of different sheets that have been handed out, and are in their order.
  claim every draft in @drafts { draft.sheet < @plotted and draft.begun <= draft.pieces.size }
  claim every j in 0..@drafts.size {
    every i in 0..j { @drafts[i].sheet < @drafts[j].sheet }
  }
  claim every method { @sheets == old @sheets and @plotted >= old @plotted }
  // Only `end_turn` passes the turn on.
  claim every method except [end_turn] { @saved == old @saved }

// Plotting stops if this many sheets are waiting for a slow disk, or they would fill the memory.
const backlog = 4

pub fn Rota.new(sheets: Size, renderers: Size, take films: List<Exposure>) -> Rota {
  Rota { sheets, renderers, films }
}

// Returns none if the renderer has to wait. Encoding comes first, so that the disk is kept busy.
// But a plot is a long job, so the last few start as soon as they can.
pub fn Rota.next_job(edit self) -> Job? {
  // Each sheet is plotted once, in order.
  claim @plotted == old @plotted + Int(result is some(:plot(_)))
  claim if result is some(:plot(sheet)) { sheet == old @plotted }

  // No renderer leaves while there's a job to come, or waits while there's one that it may do.
  claim if result is some(:leave) { @tiled == @sheets and @has_begun_every_piece() }
  claim if result is none {
    @has_begun_every_piece()
      and @tiled < @sheets
      and (@plotted == @sheets or @plotted - @saved == @renderers + backlog)
  }

  unplotted = @sheets - @plotted
  may_plot = unplotted > 0 and @plotted - @saved < @renderers + backlog
  is_plot_urgent = may_plot and unplotted <= @renderers / 2
  if not is_plot_urgent and edit @drafts.first_where(d => d.begun < d.pieces.size) is some(draft) {
    draft.begun += 1
    return :encode(draft.sheet, draft.tile, draft.begun - 1)
  }

  if @tiled == @sheets { return :leave }
  if not may_plot { return none }
  @plotted += 1
  :plot(@plotted - 1)
}

spec fn Rota.has_begun_every_piece(self) -> Bool {
  every draft in @drafts { draft.begun == draft.pieces.size }
}

pub fn Rota.has_begun_every_plot(self) -> Bool { @plotted == @sheets }

pub fn Rota.take_film(edit self) -> Exposure? { @films.pop() }

pub fn Rota.add_tile(edit self, sheet: Size, take tile: Frozen<Tile>, piece_count: Size) {
  require sheet < @plotted, @tiled < @plotted, not @drafts.any(other => other.sheet == sheet)

  draft = Draft { sheet, tile, pieces: List.filled(piece_count, none) }
  @drafts.insert(@drafts.find_where(other => other.sheet > sheet) else @drafts.size, draft)
  @tiled += 1
}

// Returns all of the sheet's pieces, if this was the last to be finished.
pub fn Rota.add_piece(edit self, sheet: Size, number: Size, take piece: Piece) -> List<Piece>? {
  at = @drafts.find_where(draft => draft.sheet == sheet) else panic("the piece was handed out")
  @drafts[at].pieces[number] = piece
  if @drafts[at].pieces.any(other => other is none) { return none }

  var pieces = List<Piece>()
  for finished in take @drafts.remove(at).pieces { pieces.push(try finished) }
  pieces
}

pub fn Rota.add_image(edit self, sheet: Size, take image: Image) { @images[sheet] = image }

pub fn Rota.take_image(edit self, sheet: Size) -> Image? { @images.swap_remove(sheet) }

pub fn Rota.is_turn_of(self, sheet: Size) -> Bool { @saved == sheet }

pub fn Rota.end_turn(edit self, sheet: Size) {
  require @is_turn_of(sheet), @saved < @tiled
  claim @saved == sheet + 1

  @saved += 1
}
