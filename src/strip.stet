// The filters' rings and workspaces, for each upright strip of the picture. Strips share only the
// sources' rings, which they read, so each can be on a core of its own.

part proofs/strip

import ./batch { Batch, Turn, is_next, turns_of }
import ./block { block_bytes }
import ./crop { Crop, is_strip }
import ./exact { is_premultiplied }
import ./filter { Inputs, Task, Workspace }
import ./graph { Node, Operation, Stage, is_reduced }
import ./layout { Layout, filter_rows, source_rows, strip_bytes }
import ./ring { Ring }
import ./source { Source }
import ./timetable { Timing }

pub type Strips { places: List<Box<Strip>?> }

// A parallel loop gives each core the same part of its list every time, but only if the passes are
// short on average. Empty places between the strips see to that, so that each one's rings stay in
// one core's cache.
const spacing = 16

pub fn Strips.new(nodes: [Node], layout: Layout) -> Strips {
  spec timings = layout.timetable.timings
  proved require layout.suits(nodes)
  claim result.are_unused(nodes, timings)
  claim result.size() == layout.strips.sum(crops => strip_bytes(nodes, timings, crops))

  var places = List<Box<Strip>?>()
  for at, crops in layout.strips {
    invariant places.sum(size_of)
      == layout.strips[..at].sum(each => strip_bytes(nodes, timings, each))
    invariant every place in places {
      if place is some(strip) { strip.suits(nodes, timings) and strip.is_unused() }
    }

    places.push(Box.of(Strip.new(nodes, layout.timetable.timings, crops)))
    if layout.strips.size > 1 { places.grow_by(spacing - 1, none) }
  }

  Strips { places }
}

pub spec fn Strips.are_unused(self, nodes: [Node], timings: [Timing]) -> Bool {
  every place in @places {
    if place is some(strip) { strip.suits(nodes, timings) and strip.is_unused() }
  }
}

pub spec fn Strips.size(self) -> Int { @places.sum(size_of) }

spec fn size_of(place: Box<Strip>?) -> Int {
  if place is some(strip) { strip.size() } else { 0 }
}

// Each source's ring has had a row for each turn that's been taken. If a refused row has spoiled
// it, that turn is still waiting, and so the filters are too.
pub spec fn has_sources(sources: [Source], batch: Batch) -> Bool {
  sources.size == batch.nodes.size and every number, node in batch.nodes {
    ring = sources[number].ring
    ring.height == source_rows(node, batch.schedule.timetable.timings[number])
      and ring.row_bytes == node.stage.row_bytes()
      and (node.operation is not :source or ring.written == batch.taken(number))
      and (not ring.is_spoiled
        or (batch.reads.waiting().first() is some(turn) and turn.stage == number))
  }
}

pub spec fn Strips.follow(self, batch: Batch, sources: [Source]) -> Bool {
  every place in @places { is_ready(place, batch, sources) }
}

pub spec fn Strips.have_caught_up(self, batch: Batch, sources: [Source]) -> Bool {
  every place in @places {
    if place is some(strip) { strip.follows(batch, sources, []) }
  }
}

spec fn has_caught_up(
  place: Box<Strip>?,
  before: Box<Strip>?,
  batch: Batch,
  sources: [Source],
) -> Bool {
  size_of(place) == size_of(before)
    and if place is some(strip) {
      strip.follows(batch, sources, []) and before is some(was) and was.crops == strip.crops
    } else {
      before is none
    }
}

pub spec fn Strips.have_made(self, number: Int, rows: Int) -> Bool {
  every place in @places {
    if place is some(strip) {
      strip.rings.get(number) is some(ring) and ring.written == rows
    }
  }
}

pub fn Strips.make_rows_in_order(edit self, batch: Batch, sources: [Source]) {
  proved require @follow(batch, sources),
    has_sources(sources, batch),
    batch.reads.waiting().is_empty()
  claim never panics
  claim terminates
  claim @have_caught_up(batch, sources) and @size() == (old self).size()

  for edit place in @places { catch_up(edit place, batch, sources) }
  prove every at in 0..@places.size {
    has_caught_up(@places[at], (old @places)[at], batch, sources)
  }
}

// This may have to start threads, so code that never allocates can't use it.
pub fn Strips.make_rows_side_by_side(edit self, batch: Batch, sources: [Source]) {
  proved require @follow(batch, sources),
    has_sources(sources, batch),
    batch.reads.waiting().is_empty()
  claim never panics
  claim terminates
  claim @have_caught_up(batch, sources) and @size() == (old self).size()

  if @places.size == 1 { return @make_rows_in_order(batch, sources) }
  prove every place in @places { is_ready(place, batch, sources) }
  @places.parallel_each((_, edit place) => catch_up(edit place, batch, sources))
  prove every at in 0..@places.size {
    has_caught_up(@places[at], (old @places)[at], batch, sources)
  }
}

spec fn is_ready(place: Box<Strip>?, batch: Batch, sources: [Source]) -> Bool {
  if place is some(strip) { strip.follows(batch, sources, batch.filters.waiting()) } else { true }
}

inline fn catch_up(edit place: Box<Strip>?, batch: Batch, sources: [Source]) {
  proved require is_ready(place, batch, sources),
    has_sources(sources, batch),
    batch.reads.waiting().is_empty()
  claim never panics
  claim has_caught_up(place, old place, batch, sources)

  if edit place is some(strip) { strip.make_rows(batch, sources) }
}

// Returns a filter's row, unless it's in pieces.
pub fn Strips.whole_row(self, stage: Stage, y: Size) -> [u8]? {
  if @places.size == 1 { @piece(0, stage, y) } else { none }
}

// Puts a filter's row together from its pieces.
pub fn Strips.join(self, stage: Stage, y: Size, edit row: [u8]) {
  require row.size == stage.row_bytes()

  count = @places.size.ceil_div(spacing)
  var at: Size = 0
  for first in 0..count by 4 {
    var pieces: [[u8]; 4] = [[], [], [], []]
    for k in 0..min(4, count - first) { pieces[k] = @piece(first + k, stage, y) }
    size = pieces.sum(piece => piece.size)
    concatenate(pieces, edit row[at..][..size])
    at += size
  }
}

// The pieces are in other cores' caches. Those are slow to answer, and reading from eight places at
// once gets the processor to ask for more at a time.
simd fn concatenate(pieces: [[u8]; 4], edit out: [u8]) {
  var starts: [Size; 4] = [0; 4], shortest = pieces[0].size
  for k in 1..4 {
    starts[k] = starts[k - 1] + pieces[k - 1].size
    shortest = min(shortest, pieces[k].size)
  }

  half = (shortest / 2).round_down(block_bytes)
  for at in 0..half by block_bytes {
    for k in 0..4 {
      block.store(edit out, starts[k] + at, block.load(pieces[k], at))
      block.store(edit out, starts[k] + half + at, block.load(pieces[k], half + at))
    }
  }

  for k in 0..4 {
    out[starts[k]..][2 * half..pieces[k].size].copy_from(pieces[k][2 * half..])
  }
}

// A strip's own columns of a row.
fn Strips.piece(self, number: Size, stage: Stage, y: Size) -> [u8] {
  strip = @places[number * spacing] else panic("each run of places starts with a strip")
  crop = strip.crops[stage.number]
  strip.rings[stage.number].row(y)[crop.own_start - crop.start..][..crop.own_size]
}

type Strip { crops: List<Crop>, rings: List<Ring>, workspaces: List<Workspace> }

fn Strip.new(nodes: [Node], timings: [Timing], crops: [Crop]) -> Strip {
  require timings.size == nodes.size, crops.size == nodes.size
  proved require is_strip(nodes, timings, crops)
  claim result.size() == strip_bytes(nodes, timings, crops)
  claim result.suits(nodes, timings) and result.is_unused()

  rings = List.filled_by(
    nodes.size,
    number => Ring.new(filter_rows(nodes[number], timings[number]), crops[number].size),
  )
  workspaces =
    List.filled_by(nodes.size, number => Workspace.new(nodes[number].operation, crops[number].size))
  Strip { crops, rings, workspaces }
}

spec fn Strip.size(self) -> Int {
  range_list(0, min(@rings.size, @workspaces.size))
    .sum(number => @rings[number].size() + @workspaces[number].size())
}

spec fn Strip.suits(self, nodes: [Node], timings: [Timing]) -> Bool {
  is_strip(nodes, timings, @crops)
    and @rings.size == nodes.size
    and @workspaces.size == nodes.size
    and every number, ring in @rings {
      ring.height == filter_rows(nodes[number], timings[number])
        and ring.row_bytes == @crops[number].size
        and not ring.is_spoiled
        and @workspaces[number].suits(nodes[number].operation, @crops[number].size)
        and every row in ring.picture { is_premultiplied(row) }
    }
}

spec fn Strip.is_unused(self) -> Bool {
  (every ring in @rings { ring.written == 0 })
    and every workspace in @workspaces { workspace.is_unused() }
}

// Each filter's ring has had a row for each of its turns, apart from those that are `left`.
spec fn Strip.follows(self, batch: Batch, sources: [Source], left: [Turn]) -> Bool {
  @suits(batch.nodes, batch.schedule.timetable.timings) and every number, node in batch.nodes {
    if node.operation.is_filter() {
      @rings[number].written == batch.schedule.stages[number].made - turns_of(left, number)
        and @has_made(number, node.operation, sources)
    }
  }
}

fn Strip.make_rows(edit self, batch: Batch, sources: [Source]) {
  proved require @follows(batch, sources, batch.filters.waiting()),
    has_sources(sources, batch),
    batch.reads.waiting().is_empty()
  claim never panics
  claim @follows(batch, sources, []) and @size() == (old self).size()

  turns = batch.filters.waiting()
  for at, turn in turns {
    invariant @follows(batch, sources, turns[at..]) and @size() == (old self).size()

    prove turns[at..] == [turn] + turns[at + 1..]
    proof finds_inputs(self, batch, sources, turns[at..])
    spec before = self
    @make_row(turn, batch.nodes[turn.stage].operation, sources)
    prove every number, node in batch.nodes {
      if node.operation.is_filter() { @has_made(number, node.operation, sources) }
    } by {
      if number != turn.stage {
        stays_exact(before, self, sources, sources, number, node.operation)
      }
    }
  }
}

spec fn Strip.inputs(self, number: Int, sources: [Source]) -> Inputs {
  require 0 <= number <= @rings.size

  Inputs { sources, filters: @rings[..number], crops: @crops }
}

spec fn Strip.task(self, number: Int, operation: Operation, sources: [Source]) -> Task {
  require 0 <= number < min(@rings.size, @crops.size), operation.is_filter()

  @inputs(number, sources).task(operation, @crops[number].size)
}

// Every row that this filter has made is just what its operation makes of the strip's inputs.
spec fn Strip.has_made(self, number: Int, operation: Operation, sources: [Source]) -> Bool {
  0 <= number < min(@rings.size, min(@crops.size, @workspaces.size))
    and operation.is_filter()
    and @workspaces[number].has_made(@rings[number].picture, @task(number, operation, sources))
}

spec fn Strip.is_ready_for(self, turn: Turn, operation: Operation, sources: [Source]) -> Bool {
  @has_made(turn.stage, operation, sources)
    and @rings[turn.stage].row_bytes == @crops[turn.stage].size
    and @workspaces[turn.stage].suits(operation, @crops[turn.stage].size)
    and not @rings[turn.stage].is_spoiled
    and @rings[turn.stage].height > 0
    and @rings[turn.stage].written == turn.y
    and @inputs(turn.stage, sources).serve(operation, turn.y, @rings[turn.stage].row_bytes)
}

inline fn Strip.make_row(edit self, turn: Turn, operation: Operation, sources: [Source]) {
  proved require @is_ready_for(turn, operation, sources)
  claim never panics
  claim @has_made(turn.stage, operation, sources) and @size() == (old self).size()
  claim @workspaces[turn.stage].suits(operation, @crops[turn.stage].size)
  claim @rings.size == old @rings.size and has_new_row(@rings[turn.stage], (old @rings)[turn.stage])
  claim @workspaces.size == old @workspaces.size
  claim every number in 0..@rings.size {
    number == turn.stage or @rings[number] == (old @rings)[number]
  }

  claim every number in 0..@workspaces.size {
    number == turn.stage or @workspaces[number] == (old @workspaces)[number]
  }

  crops = @crops[..]
  edit workspace = @workspaces[turn.stage]
  @rings.edit_item(turn.stage, (edit earlier, edit ring, edit _) => {
    inputs = Inputs { sources, filters: earlier, crops }
    write_row(edit ring, edit workspace, operation, inputs)
  })

  prove @rings[..turn.stage] == (old @rings)[..turn.stage]
}

inline fn write_row(
  edit ring: Ring,
  edit workspace: Workspace,
  operation: Operation,
  inputs: Inputs,
) {
  spec task = inputs.task(operation, old ring.row_bytes)
  proved require operation.is_filter(),
    ring.height > 0,
    not ring.is_spoiled,
    ring.row_bytes <= 1 << 48
  proved require inputs.serve(operation, ring.written, ring.row_bytes),
    workspace.suits(operation, ring.row_bytes)
  proved require workspace.has_made(ring.picture, task)
  claim never panics
  claim has_new_row(ring, old ring) and workspace.has_made(ring.picture, task)
  claim workspace.suits(operation, ring.row_bytes) and workspace.size() == (old workspace).size()

  (y, made) = (ring.written, ring.picture)
  prove y < 1 << 56
  prove y == 0 or ring.slot((y - 1) % ring.height) == made[y - 1]
  prove y == 0
    or (y - 1) % ring.height
      == if y % ring.height == 0 { ring.height - 1 } else { y % ring.height - 1 }
  ring.write_below(
    (above, edit out) => workspace.make_row(operation, y, inputs, made, above, edit out)
  )
}

spec fn has_new_row(ring: Ring, before: Ring) -> Bool {
  ring.height == before.height
    and ring.row_bytes == before.row_bytes
    and not ring.is_spoiled
    and ring.written == before.written + 1
    and before.picture.is_prefix_of(ring.picture)
    and is_premultiplied(ring.picture[before.written])
}
