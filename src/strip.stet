// The filters' rings and workspaces, for each upright strip of the picture. Strips share only the
// sources' rings, which they read, so each can be on a core of its own.

import ./batch { Batch, Turn, is_next, turns_of }
import ./block { block_bytes }
import ./crop { Crop, is_strip }
import ./filter { Inputs, Workspace }
import ./graph { Node, Operation, Stage, is_reduced }
import ./layout { Layout, filter_rows, source_rows, strip_bytes }
import ./ring { Ring }
import ./source { Source }
import ./timetable { Timing }

pub type Strips { places: List<Box<Strip>?> }

// A parallel loop gives each core the same part of its list every time, but only if the passes are
// short on average. Empty places between the strips see to that, so that each one's rings stay in
// one core's cache.
const spacing = 16

pub fn Strips.new(nodes: [Node], layout: Layout) -> Strips {
  spec timings = layout.timetable.timings
  proved require layout.suits(nodes)
  claim every place in result.places {
    if place is some(strip) {
      strip.suits(nodes, timings) and every ring in strip.rings { ring.written == 0 }
    }
  }

  claim result.size() == layout.strips.sum(crops => strip_bytes(nodes, timings, crops))

  var places = List<Box<Strip>?>()
  for at, crops in layout.strips {
    invariant places.sum(size_of)
      == layout.strips[..at].sum(each => strip_bytes(nodes, timings, each))
    invariant every place in places {
      if place is some(strip) {
        strip.suits(nodes, timings) and every ring in strip.rings { ring.written == 0 }
      }
    }

    places.push(Box.of(Strip.new(nodes, layout.timetable.timings, crops)))
    if layout.strips.size > 1 { places.grow_by(spacing - 1, none) }
  }

  Strips { places }
}

pub spec fn Strips.size(self) -> Int { @places.sum(size_of) }

spec fn size_of(place: Box<Strip>?) -> Int {
  if place is some(strip) { strip.size() } else { 0 }
}

// Each source's ring has had a row for each turn that's been taken. If a refused row has spoiled
// it, that turn is still waiting, and so the filters are too.
pub spec fn has_sources(sources: [Source], batch: Batch) -> Bool {
  sources.size == batch.nodes.size and every number, node in batch.nodes {
    ring = sources[number].ring
    ring.height == source_rows(node, batch.schedule.timetable.timings[number])
      and ring.row_bytes == node.stage.row_bytes()
      and (node.operation is not :source or ring.written == batch.taken(number))
      and (not ring.is_spoiled
        or (batch.reads.waiting().first() is some(turn) and turn.stage == number))
  }
}

pub spec fn Strips.follow(self, batch: Batch) -> Bool {
  every place in @places { is_ready(place, batch) }
}

pub spec fn Strips.have_caught_up(self, batch: Batch) -> Bool {
  every place in @places {
    if place is some(strip) { strip.follows(batch, []) }
  }
}

spec fn has_caught_up(place: Box<Strip>?, before: Box<Strip>?, batch: Batch) -> Bool {
  size_of(place) == size_of(before)
    and if place is some(strip) {
      strip.follows(batch, []) and before is some(was) and was.crops == strip.crops
    } else {
      before is none
    }
}

pub spec fn Strips.have_made(self, number: Int, rows: Int) -> Bool {
  every place in @places {
    if place is some(strip) {
      strip.rings.get(number) is some(ring) and ring.written == rows
    }
  }
}

pub fn Strips.make_rows_in_order(edit self, batch: Batch, sources: [Source]) {
  proved require @follow(batch), has_sources(sources, batch), batch.reads.waiting().is_empty()
  claim @have_caught_up(batch) and @size() == (old self).size()

  for edit place in @places { catch_up(edit place, batch, sources) }
  prove every at in 0..@places.size { has_caught_up(@places[at], (old @places)[at], batch) }
}

// This may have to start threads, so code that never allocates can't use it.
pub fn Strips.make_rows_side_by_side(edit self, batch: Batch, sources: [Source]) {
  proved require @follow(batch), has_sources(sources, batch), batch.reads.waiting().is_empty()
  claim @have_caught_up(batch) and @size() == (old self).size()

  if @places.size == 1 { return @make_rows_in_order(batch, sources) }
  prove every place in @places { is_ready(place, batch) }
  @places.parallel_each((_, edit place) => catch_up(edit place, batch, sources))
  prove every at in 0..@places.size { has_caught_up(@places[at], (old @places)[at], batch) }
}

spec fn is_ready(place: Box<Strip>?, batch: Batch) -> Bool {
  if place is some(strip) { strip.follows(batch, batch.filters.waiting()) } else { true }
}

inline fn catch_up(edit place: Box<Strip>?, batch: Batch, sources: [Source]) {
  proved require is_ready(place, batch),
    has_sources(sources, batch),
    batch.reads.waiting().is_empty()
  claim has_caught_up(place, old place, batch)

  if edit place is some(strip) { strip.make_rows(batch, sources) }
}

// Returns a filter's row, unless it's in pieces.
pub fn Strips.whole_row(self, stage: Stage, y: Size) -> [u8]? {
  if @places.size == 1 { @piece(0, stage, y) } else { none }
}

// Puts a filter's row together from its pieces.
pub fn Strips.join(self, stage: Stage, y: Size, edit row: [u8]) {
  require row.size == stage.row_bytes()

  count = @places.size.ceil_div(spacing)
  var at: Size = 0
  for first in 0..count by 4 {
    var pieces: [[u8]; 4] = [[], [], [], []]
    for k in 0..min(4, count - first) { pieces[k] = @piece(first + k, stage, y) }
    size = pieces.sum(piece => piece.size)
    concatenate(pieces, edit row[at..][..size])
    at += size
  }
}

// The pieces are in other cores' caches. Those are slow to answer, and reading from eight places at
// once gets the processor to ask for more at a time.
simd fn concatenate(pieces: [[u8]; 4], edit out: [u8]) {
  var starts: [Size; 4] = [0; 4], shortest = pieces[0].size
  for k in 1..4 {
    starts[k] = starts[k - 1] + pieces[k - 1].size
    shortest = min(shortest, pieces[k].size)
  }

  half = (shortest / 2).round_down(block_bytes)
  for at in 0..half by block_bytes {
    for k in 0..4 {
      block.store(edit out, starts[k] + at, block.load(pieces[k], at))
      block.store(edit out, starts[k] + half + at, block.load(pieces[k], half + at))
    }
  }

  for k in 0..4 {
    out[starts[k]..][2 * half..pieces[k].size].copy_from(pieces[k][2 * half..])
  }
}

// A strip's own columns of a row.
fn Strips.piece(self, number: Size, stage: Stage, y: Size) -> [u8] {
  strip = @places[number * spacing] else panic("each run of places starts with a strip")
  crop = strip.crops[stage.number]
  strip.rings[stage.number].row(y)[crop.own_start - crop.start..][..crop.own_size]
}

type Strip { crops: List<Crop>, rings: List<Ring>, workspaces: List<Workspace> }

fn Strip.new(nodes: [Node], timings: [Timing], crops: [Crop]) -> Strip {
  require timings.size == nodes.size, crops.size == nodes.size
  proved require is_strip(nodes, timings, crops)
  claim result.size() == strip_bytes(nodes, timings, crops)
  claim result.suits(nodes, timings) and every ring in result.rings { ring.written == 0 }

  rings = List.filled_by(
    nodes.size,
    number => Ring.new(filter_rows(nodes[number], timings[number]), crops[number].size),
  )
  workspaces =
    List.filled_by(nodes.size, number => Workspace.new(nodes[number].operation, crops[number].size))
  Strip { crops, rings, workspaces }
}

spec fn Strip.size(self) -> Int {
  range_list(0, min(@rings.size, @workspaces.size))
    .sum(number => @rings[number].size() + @workspaces[number].size())
}

spec fn Strip.suits(self, nodes: [Node], timings: [Timing]) -> Bool {
  is_strip(nodes, timings, @crops)
    and @rings.size == nodes.size
    and @workspaces.size == nodes.size
    and every number, ring in @rings {
      ring.height == filter_rows(nodes[number], timings[number])
        and ring.row_bytes == @crops[number].size
        and not ring.is_spoiled
    }
}

// Each filter's ring has had a row for each of its turns, apart from those that are `left`.
spec fn Strip.follows(self, batch: Batch, left: [Turn]) -> Bool {
  @suits(batch.nodes, batch.schedule.timetable.timings) and every number, node in batch.nodes {
    if node.operation.is_filter() {
      @rings[number].written == batch.schedule.stages[number].made - turns_of(left, number)
    }
  }
}

fn Strip.make_rows(edit self, batch: Batch, sources: [Source]) {
  proved require @follows(batch, batch.filters.waiting()),
    has_sources(sources, batch),
    batch.reads.waiting().is_empty()
  claim @follows(batch, []) and @size() == (old self).size()

  turns = batch.filters.waiting()
  for at, turn in turns {
    invariant @follows(batch, turns[at..]) and @size() == (old self).size()

    prove turns[at..] == [turn] + turns[at + 1..]
    proof finds_inputs(self, batch, sources, turns[at..])
    @make_row(turn, batch.nodes[turn.stage].operation, sources)
  }
}

spec fn Strip.inputs(self, number: Int, sources: [Source]) -> Inputs {
  require 0 <= number <= @rings.size

  Inputs { sources, filters: @rings[..number], crops: @crops }
}

spec fn Strip.is_ready_for(self, turn: Turn, operation: Operation, sources: [Source]) -> Bool {
  turn.stage < min(@rings.size, @workspaces.size)
    and @rings[turn.stage].height > 0
    and @rings[turn.stage].written == turn.y
    and @inputs(turn.stage, sources).serve(operation, turn.y, @rings[turn.stage].row_bytes)
}

// What the batch promises of a turn is true of the real rings.
proof fn finds_inputs(strip: Strip, batch: Batch, sources: [Source], left: [Turn]) {
  require strip.follows(batch, left), has_sources(sources, batch), batch.reads.waiting().is_empty()
  require left.size > 0, left[0].stage < batch.nodes.size
  require every turn in left {
    turn.stage < batch.nodes.size and batch.nodes[turn.stage].operation.is_filter()
  }

  require is_next(left[0], left, batch.nodes[left[0].stage].operation, batch.schedule)
  claim strip.is_ready_for(left[0], batch.nodes[left[0].stage].operation, sources)

  operation = batch.nodes[left[0].stage].operation
  if operation is :blur(input, _) | :thicken(input, _) | :reduce(input, _) {
    finds_input(strip, batch, sources, left, input)
  }

  if operation is :overlay(top, bottom, _) {
    finds_input(strip, batch, sources, left, top)
    finds_input(strip, batch, sources, left, bottom)
  }
}

proof fn finds_input(strip: Strip, batch: Batch, sources: [Source], left: [Turn], input: Stage) {
  spec turn = left[0]
  spec node = batch.nodes[turn.stage]

  require strip.follows(batch, left), has_sources(sources, batch), batch.reads.waiting().is_empty()
  require left.size > 0, turn.stage < batch.nodes.size
  require every each in left {
    each.stage < batch.nodes.size and batch.nodes[each.stage].operation.is_filter()
  }

  require is_next(turn, left, node.operation, batch.schedule)
  require input.number < turn.stage,
    node.operation.reads(input.number),
    batch.nodes[input.number].stage == input

  claim strip.inputs(turn.stage, sources)
    .feed(input, node.operation.window(), turn.y, strip.rings[turn.stage].row_bytes)

  window = node.operation.window()
  prove turn.y < node.stage.height and is_reduced(input.height, window.step, node.stage.height)
  mul_monotonic(turn.y, node.stage.height - 1, window.step)
  prove batch.schedule.timetable.timings[input.number].ring_rows > 0
  prove batch.schedule.stages[input.number].height == input.height
  prove batch.nodes[input.number].operation is not :output(_)
  prove batch.nodes[input.number].operation.is_filter() or turns_of(left, input.number) == 0
  prove strip.crops[turn.stage].lines_up(strip.crops[input.number], window.step)
}

inline fn Strip.make_row(edit self, turn: Turn, operation: Operation, sources: [Source]) {
  proved require @is_ready_for(turn, operation, sources)
  claim every number, ring in @rings { (old @rings)[number].picture.is_prefix_of(ring.picture) }
  claim @size() == (old self).size()
  claim @rings.size == old @rings.size and @workspaces.size == old @workspaces.size
  claim every number, ring in @rings {
    was = (old @rings)[number]
    ring.height == was.height
      and ring.row_bytes == was.row_bytes
      and (was.is_spoiled or not ring.is_spoiled)
      and ring.written == was.written + Int(number == turn.stage)
  }

  crops = @crops[..]
  edit workspace = @workspaces[turn.stage]
  @rings.edit_item(turn.stage, (edit earlier, edit ring, edit _) => {
    inputs = Inputs { sources, filters: earlier, crops }
    ring.write_below(
      (above, edit out) => workspace.make_row(operation, turn.y, inputs, above, edit out)
    )
  })
}
