// The filters' rings and workspaces, for each upright strip of the picture. Strips share only the
// sources' rings, which they read, so each can be on a core of its own.

import ./batch { Turn }
import ./block { block_bytes }
import ./crop { Crop }
import ./filter { Inputs, Workspace }
import ./graph { Node, Stage }
import ./layout { Layout, filter_rows, strip_bytes }
import ./ring { Ring }
import ./source { Source }
import ./timetable { Timing }

pub type Strips { places: List<Box<Strip>?> }

// A parallel loop gives each core the same part of its list every time, but only if the passes are
// short on average. Empty places between the strips see to that, so that each one's rings stay in
// one core's cache.
const spacing = 16

pub fn Strips.new(nodes: [Node], layout: Layout) -> Strips {
  spec timings = layout.timetable.timings
  claim result.size() == layout.strips.sum(crops => strip_bytes(nodes, timings, crops))

  var places = List<Box<Strip>?>()
  for at, crops in layout.strips {
    invariant places.sum(size_of)
      == layout.strips[..at].sum(each => strip_bytes(nodes, timings, each))

    places.push(Box.of(Strip.new(nodes, layout.timetable.timings, crops)))
    if layout.strips.size > 1 { places.grow_by(spacing - 1, none) }
  }

  Strips { places }
}

pub spec fn Strips.size(self) -> Int { @places.sum(size_of) }

spec fn size_of(place: Box<Strip>?) -> Int {
  if place is some(strip) { strip.size() } else { 0 }
}

pub fn Strips.make_rows_in_order(edit self, turns: [Turn], nodes: [Node], sources: [Source]) {
  for edit place in @places {
    if edit place is some(strip) { strip.make_rows(turns, nodes, sources) }
  }
}

// This may have to start threads, so code that never allocates can't use it.
pub fn Strips.make_rows_side_by_side(edit self, turns: [Turn], nodes: [Node], sources: [Source]) {
  if @places.size == 1 { return @make_rows_in_order(turns, nodes, sources) }
  @places.parallel_each((_, edit place) => {
    if edit place is some(strip) { strip.make_rows(turns, nodes, sources) }
  })
}

// Returns a filter's row, unless it's in pieces.
pub fn Strips.whole_row(self, stage: Stage, y: Size) -> [u8]? {
  if @places.size == 1 { @piece(0, stage, y) } else { none }
}

// Puts a filter's row together from its pieces.
pub fn Strips.join(self, stage: Stage, y: Size, edit row: [u8]) {
  require row.size == stage.row_bytes()

  count = @places.size.ceil_div(spacing)
  var at: Size = 0
  for first in 0..count by 4 {
    var pieces: [[u8]; 4] = [[], [], [], []]
    for k in 0..min(4, count - first) { pieces[k] = @piece(first + k, stage, y) }
    size = pieces.sum(piece => piece.size)
    concatenate(pieces, edit row[at..][..size])
    at += size
  }
}

// The pieces are in other cores' caches. Those are slow to answer, and reading from eight places at
// once gets the processor to ask for more at a time.
simd fn concatenate(pieces: [[u8]; 4], edit out: [u8]) {
  var starts: [Size; 4] = [0; 4], shortest = pieces[0].size
  for k in 1..4 {
    starts[k] = starts[k - 1] + pieces[k - 1].size
    shortest = min(shortest, pieces[k].size)
  }

  half = (shortest / 2).round_down(block_bytes)
  for at in 0..half by block_bytes {
    for k in 0..4 {
      block.store(edit out, starts[k] + at, block.load(pieces[k], at))
      block.store(edit out, starts[k] + half + at, block.load(pieces[k], half + at))
    }
  }

  for k in 0..4 {
    out[starts[k]..][2 * half..pieces[k].size].copy_from(pieces[k][2 * half..])
  }
}

// A strip's own columns of a row.
fn Strips.piece(self, number: Size, stage: Stage, y: Size) -> [u8] {
  strip = @places[number * spacing] else panic("each run of places starts with a strip")
  crop = strip.crops[stage.number]
  strip.rings[stage.number].row(y)[crop.own_start - crop.start..][..crop.own_size]
}

type Strip { crops: List<Crop>, rings: List<Ring>, workspaces: List<Workspace> }

fn Strip.new(nodes: [Node], timings: [Timing], crops: [Crop]) -> Strip {
  require timings.size == nodes.size, crops.size == nodes.size
  claim result.size() == strip_bytes(nodes, timings, crops)

  rings = List.filled_by(
    nodes.size,
    number => Ring.new(filter_rows(nodes[number], timings[number]), crops[number].size),
  )
  workspaces =
    List.filled_by(nodes.size, number => Workspace.new(nodes[number].operation, crops[number].size))
  Strip { crops, rings, workspaces }
}

spec fn Strip.size(self) -> Int {
  range_list(0, min(@rings.size, @workspaces.size))
    .sum(number => @rings[number].size() + @workspaces[number].size())
}

fn Strip.make_rows(edit self, turns: [Turn], nodes: [Node], sources: [Source]) {
  crops = @crops[..]
  for turn in turns {
    operation = nodes[turn.stage].operation
    edit workspace = @workspaces[turn.stage]
    @rings.edit_item(turn.stage, (edit earlier, edit ring, edit _) => {
      inputs = Inputs { sources, filters: earlier, crops }
      ring.write_below(
        (above, edit out) => workspace.make_row(operation, turn.y, inputs, above, edit out)
      )
    })
  }
}
