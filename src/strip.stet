// The filters' rings and workspaces, for each upright strip of the picture. Strips share only the
// sources' rings, which they read, so each can be on a core of its own.

part proofs/seams, proofs/strip

import ./batch { Batch, Turn, finds_window, is_next, turns_of }
import ./block { block_bytes }
import ./slat { Slat, is_cut, is_strip, lines_up, owns_each_column_once, reach, view_lines_up }
import ./exact { Grid, Wholes, is_premultiplied }
import ./filter { Inputs, Task, Workspace }
import ./graph { Node, Operation, Side, Stage, Width, is_reduced }
import ./layout { Layout, filter_rows, source_rows, strip_bytes }
import ./link { Window }
import ./ring { Ring }
import ./source { Source }
import ./timetable { Timing }
import ./usage { RowRange, are_enough, has_window }

pub type Strips { places: List<Box<Strip>?>, pub readonly cuts: ProofOnly<List<List<Slat>>> }
  claim @cuts.size >= 1 and @places.size == if @cuts.size == 1 { 1 } else { @cuts.size * spacing }
  claim every number, slats in @cuts {
    @places[number * spacing] is some(strip) and strip.slats == slats
  }

// A parallel loop gives each core the same part of its list every time, but only if the passes are
// short on average. Empty places between the strips see to that, so that each one's rings stay in
// one core's cache.
const spacing = 16

internal fn Strips.new(nodes: [Node], layout: Layout) -> Strips {
  spec timings = layout.timetable.timings
  proved require layout.suits(nodes)
  claim result.are_unused(nodes, timings) and result.cuts == layout.strips
  claim result.size() == layout.strips.sum(slats => strip_bytes(nodes, timings, slats))

  var places = List<Box<Strip>?>()
  for at, slats in layout.strips {
    invariant places.size == if layout.strips.size == 1 { at } else { at * spacing }
    invariant every done in 0..at {
      places[done * spacing] is some(strip) and strip.slats == layout.strips[done]
    }

    invariant places.sum(size_of)
      == layout.strips[..at].sum(each => strip_bytes(nodes, timings, each))
    invariant every place in places {
      if place is some(strip) { strip.suits(nodes, timings) and strip.is_unused() }
    }

    places.push(Box.of(Strip.new(nodes, layout.timetable.timings, slats)))
    if layout.strips.size > 1 { places.grow_by(spacing - 1, none) }
  }

  Strips { places, cuts: proof_only(layout.strips) }
}

pub spec fn Strips.are_unused(self, nodes: [Node], timings: [Timing]) -> Bool {
  every place in @places {
    if place is some(strip) { strip.suits(nodes, timings) and strip.is_unused() }
  }
}

pub spec fn Strips.size(self) -> Int { @places.sum(size_of) }

spec fn size_of(place: Box<Strip>?) -> Int {
  if place is some(strip) { strip.size() } else { 0 }
}

// Each source's ring has had a row for each turn that's been taken. If a refused row has spoiled
// it, that turn is still waiting, and so the filters are too.
pub spec fn has_sources(sources: [Source], batch: Batch) -> Bool {
  sources.size == batch.nodes.size and every number, node in batch.nodes {
    ring = sources[number].ring
    ring.height == source_rows(node, batch.schedule.timetable.timings[number])
      and ring.row_bytes == node.stage.row_bytes()
      and (node.operation is not :source or ring.written == batch.taken(number))
      and (not ring.is_spoiled
        or (batch.reads.waiting().first() is some(turn) and turn.stage == number))
  }
}

pub spec fn Strips.follow(self, batch: Batch, sources: [Source]) -> Bool {
  every place in @places { is_ready(place, batch, sources) }
}

pub spec fn Strips.have_caught_up(self, batch: Batch, sources: [Source]) -> Bool {
  every place in @places {
    if place is some(strip) { strip.follows(batch, sources, []) }
  }
}

spec fn has_caught_up(
  place: Box<Strip>?,
  before: Box<Strip>?,
  batch: Batch,
  sources: [Source],
) -> Bool {
  size_of(place) == size_of(before)
    and if place is some(strip) {
      strip.follows(batch, sources, []) and before is some(was) and was.slats == strip.slats
    } else {
      before is none
    }
}

pub spec fn Strips.have_made(self, number: Int, rows: Int) -> Bool {
  every place in @places {
    if place is some(strip) {
      strip.rings.get(number) is some(ring) and ring.written == rows
    }
  }
}

internal fn Strips.make_rows_in_order(edit self, batch: Batch, sources: [Source]) {
  proved require @follow(batch, sources),
    has_sources(sources, batch),
    batch.reads.waiting().is_empty()
  claim never panics
  claim terminates
  claim @have_caught_up(batch, sources) and @size() == (old self).size()

  for at, edit place in @places {
    // The strips that are still to come are as they were.
    invariant every later in at..@places.size { is_ready(@places[later], batch, sources) }

    catch_up(edit place, batch, sources)
  }
}

// This may have to start threads, so code that never allocates can't use it.
internal fn Strips.make_rows_side_by_side(edit self, batch: Batch, sources: [Source]) {
  proved require @follow(batch, sources),
    has_sources(sources, batch),
    batch.reads.waiting().is_empty()
  claim never panics
  claim terminates
  claim @have_caught_up(batch, sources) and @size() == (old self).size()

  if @places.size == 1 { return @make_rows_in_order(batch, sources) }
  @places.parallel_each((_, edit place) => catch_up(edit place, batch, sources))
}

spec fn is_ready(place: Box<Strip>?, batch: Batch, sources: [Source]) -> Bool {
  if place is some(strip) { strip.follows(batch, sources, batch.filters.waiting()) } else { true }
}

inline fn catch_up(edit place: Box<Strip>?, batch: Batch, sources: [Source]) {
  proved require is_ready(place, batch, sources),
    has_sources(sources, batch),
    batch.reads.waiting().is_empty()
  claim never panics
  claim has_caught_up(place, old place, batch, sources)

  if edit place is some(strip) { strip.make_rows(batch, sources) }
}

// Every strip's ring has this row, and their own columns make up the whole of it.
pub spec fn Strips.have_row(self, stage: Stage, y: Int) -> Bool {
  (every number in 0..@cuts.size { @has_segment(number, stage, y) })
    and owns_each_column_once(@cuts, stage.number, stage.row_bytes())
}

spec fn Strips.has_segment(self, number: Int, stage: Stage, y: Int) -> Bool {
  0 <= number < @cuts.size
    and @places[number * spacing] is some(strip)
    and stage.number < min(strip.slats.size, strip.rings.size)
    and strip.rings[stage.number].keeps(y)
    and strip.rings[stage.number].row_bytes == strip.slats[stage.number].size
    and strip.slats[stage.number].has_margins(0, stage.row_bytes())
}

// The row has this strip's own columns, in their place.
spec fn Strips.has_joined(self, row: [u8], number: Int, stage: Stage, y: Int) -> Bool {
  if not @has_segment(number, stage, y) or row.size != stage.row_bytes() { return false }
  strip = @places[number * spacing] else never
  slat = strip.slats[stage.number]
  every i in slat.own_start..slat.own_start + slat.own_size {
    row[i] == strip.rings[stage.number].picture[y][i - slat.start]
  }
}

pub spec fn Strips.is_joined(self, row: [u8], stage: Stage, y: Int) -> Bool {
  every number in 0..@cuts.size { @has_joined(row, number, stage, y) }
}

// Returns a filter's row, unless it's in segments.
internal fn Strips.whole_row(self, stage: Stage, y: Size) -> [u8]? {
  proved require @have_row(stage, y)
  claim never panics
  claim if result is some(row) { @is_joined(row, stage, y) } else { @cuts.size > 1 }

  if @places.size == 1 { @segment(0, stage, y) } else { none }
}

// Puts a filter's row together from its segments.
internal fn Strips.join(self, stage: Stage, y: Size, edit row: [u8]) {
  require row.size == stage.row_bytes()
  proved require @have_row(stage, y)
  claim never panics
  claim @is_joined(row, stage, y)

  count = @places.size.ceil_div(spacing)
  var at: Size = 0
  for first in 0..count by 4 {
    invariant at == @own_start(first, stage)
    invariant every done in 0..min(first, count) {
      @own_start(done + 1, stage) <= at and @has_joined(row, done, stage, y)
    }

    segments = [
      @segment_or_nothing(first, stage, y),
      @segment_or_nothing(first + 1, stage, y),
      @segment_or_nothing(first + 2, stage, y),
      @segment_or_nothing(first + 3, stage, y),
    ]

    size = segments[0].size + segments[1].size + segments[2].size + segments[3].size
    concatenate(segments, edit row[at..][..size])

    prove every done in first..min(first + 4, count) { @has_joined(row, done, stage, y) }

    at += size
  }
}

// After the last strip, this is the row's end.
spec fn Strips.own_start(self, number: Int, stage: Stage) -> Int {
  if 0 <= number < @cuts.size and stage.number < @cuts[number].size {
    @cuts[number][stage.number].own_start
  } else {
    stage.row_bytes()
  }
}

// The segments are in other cores' caches. Those are slow to answer, and reading from eight places
// at once gets the processor to ask for more at a time.
simd fn concatenate(segments: [[u8]; 4], edit out: [u8]) {
  proved require out.size
    == segments[0].size + segments[1].size + segments[2].size + segments[3].size
  claim never panics
  claim out == segments[0] + segments[1] + segments[2] + segments[3]

  middle = segments[0].size + segments[1].size
  starts: [Size; 4] = [0, segments[0].size, middle, middle + segments[2].size]
  shortest = min(min(segments[0].size, segments[1].size), min(segments[2].size, segments[3].size))
  half = (shortest / 2).round_down(block_bytes)
  for at in 0..half by block_bytes {
    for k in 0..4 {
      invariant every each in 0..4 {
        has_halves(
          out,
          starts[each],
          segments[each],
          half,
          if each < k { at + block_bytes } else { at },
        )
      }

      block.store(edit out, starts[k] + at, block.load(segments[k], at))
      block.store(edit out, starts[k] + half + at, block.load(segments[k], half + at))
    }
  }

  for k in 0..4 {
    invariant every each in 0..4 {
      every i in starts[each]
          ..starts[each] + if each < k { segments[each].size } else { 2 * half } {
        out[i] == segments[each][i - starts[each]]
      }
    }

    out[starts[k]..][2 * half..segments[k].size].copy_from(segments[k][2 * half..])
  }
}

// The first `done` bytes of each half of the segment have been copied.
spec fn has_halves(out: [u8], start: Size, segment: [u8], half: Int, done: Int) -> Bool {
  2 * half <= segment.size
    and start + segment.size <= out.size
    and every i in start..start + 2 * half {
      if i - start < done or half <= i - start < half + done { out[i] == segment[i - start] }
    }
}

inline fn Strips.segment_or_nothing(self, number: Size, stage: Stage, y: Size) -> [u8] {
  proved require @have_row(stage, y)
  claim never panics
  claim @own_start(number, stage) + result.size == @own_start(number + 1, stage)
  claim number >= @cuts.size or @is_segment(result, number, stage, y)

  if number * spacing < @places.size { @segment(number, stage, y) } else { [] }
}

// A segment is a strip's own columns of a row.
fn Strips.segment(self, number: Size, stage: Stage, y: Size) -> [u8] {
  proved require @has_segment(number, stage, y)
  claim never panics
  claim @is_segment(result, number, stage, y)

  strip = @places[number * spacing] else panic("each run of places starts with a strip")
  slat = strip.slats[stage.number]
  if slat.own_size == 0 { return [] }
  strip.rings[stage.number].row(y)[slat.own_start - slat.start..][..slat.own_size]
}

spec fn Strips.is_segment(self, segment: [u8], number: Int, stage: Stage, y: Int) -> Bool {
  if not @has_segment(number, stage, y) { return false }
  strip = @places[number * spacing] else never
  slat = strip.slats[stage.number]
  if slat.own_size == 0 { return segment.is_empty() }
  segment == strip.rings[stage.number].picture[y][slat.own_start - slat.start..][..slat.own_size]
}

type Strip { slats: List<Slat>, rings: List<Ring>, workspaces: List<Workspace> }

fn Strip.new(nodes: [Node], timings: [Timing], slats: [Slat]) -> Strip {
  require timings.size == nodes.size, slats.size == nodes.size
  proved require is_strip(nodes, slats)
  claim result.size() == strip_bytes(nodes, timings, slats)
  claim result.suits(nodes, timings) and result.is_unused() and result.slats == slats

  rings = List.filled_by(
    nodes.size,
    number => Ring.new(filter_rows(nodes[number], timings[number]), slats[number].size),
  )
  workspaces =
    List.filled_by(nodes.size, number => Workspace.new(nodes[number].operation, slats[number].size))
  Strip { slats, rings, workspaces }
}

spec fn Strip.size(self) -> Int {
  range_list(0, min(@rings.size, @workspaces.size))
    .sum(number => @rings[number].size() + @workspaces[number].size())
}

spec fn Strip.suits(self, nodes: [Node], timings: [Timing]) -> Bool {
  is_strip(nodes, @slats)
    and @rings.size == nodes.size
    and @workspaces.size == nodes.size
    and every number, ring in @rings {
      ring.height == filter_rows(nodes[number], timings[number])
        and ring.row_bytes == @slats[number].size
        and not ring.is_spoiled
        and @workspaces[number].suits(nodes[number].operation, @slats[number].size)
        and every row in ring.picture { is_premultiplied(row) }
    }
}

spec fn Strip.is_unused(self) -> Bool {
  (every ring in @rings { ring.written == 0 })
    and every workspace in @workspaces { workspace.is_unused() }
}

// Each filter's ring has had a row for each of its turns, apart from those that are `left`.
spec fn Strip.follows(self, batch: Batch, sources: [Source], left: [Turn]) -> Bool {
  @suits(batch.nodes, batch.schedule.timetable.timings) and every number, node in batch.nodes {
    if node.operation.is_filter() {
      @rings[number].written == batch.schedule.stages[number].made - turns_of(left, number)
        and @has_made(number, node.operation, sources)
    }
  }
}

fn Strip.make_rows(edit self, batch: Batch, sources: [Source]) {
  proved require @follows(batch, sources, batch.filters.waiting()),
    has_sources(sources, batch),
    batch.reads.waiting().is_empty()
  claim never panics
  claim @follows(batch, sources, []) and @size() == (old self).size()

  turns = batch.filters.waiting()
  for at, turn in turns {
    invariant @follows(batch, sources, turns[at..]) and @size() == (old self).size()

    prove turns[at..] == [turn] + turns[at + 1..]
    proof finds_inputs(self, batch, sources, turns[at..])
    spec before = self
    @make_row(turn, batch.nodes[turn.stage].operation, sources)
    prove every number, node in batch.nodes {
      if node.operation.is_filter() { @has_made(number, node.operation, sources) }
    } by {
      if number != turn.stage {
        stays_exact(before, self, sources, sources, number, node.operation)
      }
    }
  }
}

spec fn Strip.inputs(self, number: Int, sources: [Source]) -> Inputs {
  require 0 <= number < min(@rings.size, @slats.size)

  // A proof's list may be longer than any that Inputs can hold.
  held = if sources.size <= Size.max_items() { sources } else { [] }
  Inputs { sources: held, filters: @rings[..number], slats: @slats, reader: @slats[number] }
}

spec fn Strip.task(self, number: Int, operation: Operation, sources: [Source]) -> Task {
  require 0 <= number < min(@rings.size, @slats.size), operation.is_filter()

  @inputs(number, sources).task(operation, @slats[number].size)
}

// Every row that this filter has made is just what its operation makes of the strip's inputs.
spec fn Strip.has_made(self, number: Int, operation: Operation, sources: [Source]) -> Bool {
  0 <= number < min(@rings.size, min(@slats.size, @workspaces.size))
    and operation.is_filter()
    and @workspaces[number].has_made(@rings[number].picture, @task(number, operation, sources))
}

spec fn Strip.is_ready_for(self, turn: Turn, operation: Operation, sources: [Source]) -> Bool {
  @has_made(turn.stage, operation, sources)
    and @rings[turn.stage].row_bytes == @slats[turn.stage].size
    and @workspaces[turn.stage].suits(operation, @slats[turn.stage].size)
    and not @rings[turn.stage].is_spoiled
    and @rings[turn.stage].height > 0
    and @rings[turn.stage].written == turn.y
    and @inputs(turn.stage, sources).serve(operation, turn.y, @rings[turn.stage].row_bytes)
}

inline fn Strip.make_row(edit self, turn: Turn, operation: Operation, sources: [Source]) {
  proved require @is_ready_for(turn, operation, sources)
  claim never panics
  claim @has_made(turn.stage, operation, sources) and @size() == (old self).size()
  claim @workspaces[turn.stage].suits(operation, @slats[turn.stage].size)
  claim @rings.size == old @rings.size and has_new_row(@rings[turn.stage], (old @rings)[turn.stage])
  claim @workspaces.size == old @workspaces.size
  claim every number in 0..@rings.size {
    number == turn.stage or @rings[number] == (old @rings)[number]
  }

  claim every number in 0..@workspaces.size {
    number == turn.stage or @workspaces[number] == (old @workspaces)[number]
  }

  slats = @slats[..]
  edit workspace = @workspaces[turn.stage]
  @rings.edit_item(turn.stage, (edit earlier, edit ring, edit _) => {
    inputs = Inputs { sources, filters: earlier, slats, reader: slats[turn.stage] }
    write_row(edit ring, edit workspace, operation, inputs)
  })
}

inline fn write_row(
  edit ring: Ring,
  edit workspace: Workspace,
  operation: Operation,
  inputs: Inputs,
) {
  spec task = inputs.task(operation, old ring.row_bytes)
  proved require operation.is_filter(),
    ring.height > 0,
    not ring.is_spoiled,
    ring.row_bytes <= 1 << 48
  proved require inputs.serve(operation, ring.written, ring.row_bytes),
    workspace.suits(operation, ring.row_bytes)
  proved require workspace.has_made(ring.picture, task)
  claim never panics
  claim has_new_row(ring, old ring) and workspace.has_made(ring.picture, task)
  claim workspace.suits(operation, ring.row_bytes) and workspace.size() == (old workspace).size()

  (y, made) = (ring.written, ring.picture)
  prove y == 0 or ring.slot((y - 1) % ring.height) == made[y - 1]
  prove y == 0
    or (y - 1) % ring.height
      == if y % ring.height == 0 { ring.height - 1 } else { y % ring.height - 1 }
  ring.write_below(
    (above, edit out) => workspace.make_row(operation, y, inputs, made, above, edit out)
  )
}

spec fn has_new_row(ring: Ring, before: Ring) -> Bool {
  ring.height == before.height
    and ring.row_bytes == before.row_bytes
    and not ring.is_spoiled
    and ring.written == before.written + 1
    and before.picture.is_prefix_of(ring.picture)
    and is_premultiplied(ring.picture[before.written])
}
