// Cuts a graph's pictures into upright strips, which cores can work on side by side.
//
// A strip is filtered as if it were the whole picture, which spoils the columns near its cut edges.
// So neighbors overlap by the reach of the filters, and each supplies only its own columns.
//
// Distances across are in the timetable's ticks. A reduction makes pixels as much wider as it makes
// rows slower, so a stage's pixel is one period wide, and strips line up across all the stages.

part proofs/slat

import ./graph { Node, RowBytes, Width, is_graph, is_reduced }
import ./pace { Period }
import ./timetable { Timing }
import ./wiring { is_timed }

// One stage's part of a strip. All four are in bytes, and `start` and `own_start` are within the
// whole row.
pub data Slat { start: Size, size: RowBytes, own_start: Size, own_size: Size }

// The strips are a way to cut up every picture that has a ring.
pub spec fn is_cut(nodes: [Node], timings: [Timing], strips: [List<Slat>]) -> Bool {
  strips.size >= 1
    and timings.size == nodes.size
    and (every slats in strips { is_strip(nodes, timings, slats) })
    and every number in 0..nodes.size {
      if timings[number].ring_rows > 0 {
        owns_each_column_once(strips, number, nodes[number].stage.row_bytes())
      }
    }
}

// The strips' own columns run from one edge of the row to the other, with no gap or overlap.
pub spec fn owns_each_column_once(strips: [List<Slat>], number: Int, row_bytes: Int) -> Bool {
  require number >= 0, every slats in strips { number < slats.size }

  every at in 0..strips.size {
    slat = strips[at][number]
    (at > 0 or slat.own_start == 0)
      and slat.own_start + slat.own_size
        == if at + 1 < strips.size { strips[at + 1][number].own_start } else { row_bytes }
  }
}

pub spec fn is_strip(nodes: [Node], timings: [Timing], slats: [Slat]) -> Bool {
  timings.size == nodes.size and slats.size == nodes.size and every number in 0..nodes.size {
    if timings[number].ring_rows > 0 {
      slats[number].has_margins(reach(nodes, number), nodes[number].stage.row_bytes())
        and every input in 0..number {
          if nodes[number].operation.is_filter() and nodes[number].operation.reads(input) {
            slats[number].lines_up(slats[input], nodes[number], nodes[input])
          }
        }
    }
  }
}

// The slat is whole pixels of the row, and its own are at least `pixels` from any edge that was
// cut.
pub spec fn Slat.has_margins(self, pixels: Int, row_bytes: Int) -> Bool {
  (end, own_end) = (@start + @size, @own_start + @own_size)
  @start % 4 == 0
    and @size % 4 == 0
    and @size > 0
    and @start <= @own_start
    and own_end <= end <= row_bytes
    and (@start == 0 or @start + 4 * pixels <= @own_start)
    and (end == row_bytes or own_end + 4 * pixels <= end)
}

// Filtering the input's slat, as if it were a whole picture, gives this one.
pub spec fn Slat.lines_up(self, input: Slat, node: Node, input_node: Node) -> Bool {
  @is_made_from(input, node.operation.window(:first).step, node.stage.width, input_node.stage.width)
}

// Only the picture's own right edge may cut a reduction's block short.
pub spec fn Slat.is_made_from(self, input: Slat, step: Int, width: Int, input_width: Int) -> Bool {
  input.start == @start * step
    and is_reduced(input.size / 4, step, @size / 4)
    and (input.size == @size * step
      or (@start + @size == 4 * width and input.start + input.size == 4 * input_width))
}

// How many of a stage's pixels a cut can spoil, on each side of it.
pub spec fn reach(nodes: [Node], number: Int) -> Int {
  claim result >= 0
  decreases max(number, 0)

  if not 0 <= number < nodes.size { return 0 }
  match nodes[number].operation {
    :blur(input, radius) | :thicken(input, radius) if input.number < number =>
      reach(nodes, input.number) + radius
    :reduce(input, factor) if input.number < number =>
      (reach(nodes, input.number) + factor - 1) / factor
    :overlay(top, bottom, _) if max(top.number, bottom.number) < number =>
      max(reach(nodes, top.number), reach(nodes, bottom.number))
    :output(input) if input.number < number => reach(nodes, input.number)
    else => 0
  }
}

pub fn whole(nodes: [Node]) -> List<Slat> {
  claim result.size == nodes.size and every number, slat in result {
    slat.start == 0
      and slat.own_start == 0
      and slat.size == nodes[number].stage.row_bytes()
      and slat.own_size == slat.size
  }

  nodes.map(node => {
    Slat { start: 0, size: node.stage.row_bytes(), own_start: 0, own_size: node.stage.row_bytes() }
  })
}

// How a graph's pictures lie across the page, in ticks.
pub type Page {
  // The narrowest pixel.
  pub readonly pixel: Int,
  // The narrowest picture.
  pub readonly width: Int,
  // Cuts are at multiples of this, which fall between blocks of the narrowest pixels, and between
  // pixels in every stage.
  step: Int,
  // How far from a cut the filters can spoil a picture.
  pub readonly overlap: Int,
}

pub spec fn Page.measures(self, nodes: [Node], timings: [Timing]) -> Bool {
  timings.size == nodes.size
    and @step > 0
    and @overlap >= 0
    and @overlap % @step == 0
    and every number in 0..nodes.size {
      period = timings[number].period
      if timings[number].ring_rows > 0 {
        @step % period == 0
          and @width <= period * nodes[number].stage.width
          and reach(nodes, number) * period <= @overlap
      }
    }
}

// Returns none if the page is too vast to measure, or nothing is on it. Only stages with a ring
// count.
internal fn Page.of(nodes: [Node], timings: [Timing]) -> Page? {
  require timings.size == nodes.size
  proved require is_graph(nodes), is_timed(nodes, timings, 1)
  claim if result is some(page) { page.measures(nodes, timings) }

  used = timings.filter(timing => timing.ring_rows > 0)
  pixel = try used.map(timing => Int(timing.period)).min()
  var step = try pixel.checked_mul(16), width = Int.max_value(), overlap = 0
  var spoiled = List.filled(nodes.size, 0)
  for number, node in nodes {
    invariant every done in 0..number {
      if timings[done].ring_rows > 0 { step % timings[done].period == 0 }
    }

    invariant every done in 0..number {
      if timings[done].ring_rows > 0 {
        width <= timings[done].period * nodes[done].stage.width
          and reach(nodes, done) * timings[done].period == spoiled[done]
          and spoiled[done] <= overlap
      }
    }

    period = Int(timings[number].period)
    if timings[number].ring_rows <= 0 { continue }
    step = try common_multiple(step, period)

    width = min(width, try period.checked_mul(node.stage.width))

    // A window reaches as far to each side as it does above.
    inherited = match node.operation {
      :source => 0
      :blur(input, _) | :thicken(input, _) | :reduce(input, _) | :output(input) =>
        spoiled[input.number]
      :overlay(top, bottom, _) => max(spoiled[top.number], spoiled[bottom.number])
    }

    pixels = i128(inherited.ceil_div(period)) + node.operation.window(:first).above
    proof {
      if node.operation is :reduce(input, factor) {
        prove node.operation.reads(input.number)
        rounds_up_alike(reach(nodes, input.number), factor, timings[input.number].period)
      }

      if node.operation is :blur(input, _) | :thicken(input, _) | :output(input) {
        prove node.operation.reads(input.number)
      }

      if node.operation is :overlay(top, bottom, _) {
        prove node.operation.reads(top.number) and node.operation.reads(bottom.number)
      }
    }

    prove pixels == reach(nodes, number)
    spoiled[number] = try Int.of(pixels * period)
    overlap = max(overlap, spoiled[number])
  }

  Page { pixel, width, step, overlap: try overlap.ceil_div(step).checked_mul(step) }
}

fn common_multiple(first: Period, second: Period) -> Period? {
  claim if result is some(multiple) { multiple % first == 0 and multiple % second == 0 }

  common = first.gcd(second)
  try (first / common).checked_mul(second)
}

// Returns each strip's slat of each stage, or none if a strip would have no columns of its own.
internal fn Page.cut(self, count: Size, nodes: [Node], timings: [Timing]) -> List<List<Slat>>? {
  require count >= 1, timings.size == nodes.size
  proved require is_graph(nodes), is_timed(nodes, timings, 1), @measures(nodes, timings)
  claim if result is some(strips) { is_cut(nodes, timings, strips) }

  // The first strip gets four shares to the others' three. It runs on the caller's core, so its
  // rows don't have to travel. The last takes what's left, and so has each picture's right edge.
  share = @width / (3 * count + 1)
  if (3 * share).round_down(@step) < max(@overlap, 1) { return none }
  cuts = List.filled_by(count + 1, cut => if cut == 0 {
    0
  } else {
    ((3 * cut + 1) * share).round_down(@step)
  })

  prove every strip in 0..count { @can_cut(cuts[strip], cuts[strip + 1], strip + 1 == count) } by {
    mul_monotonic(3 * strip + 4, 3 * count + 1, share)
  }

  List.filled_by(
    count,
    strip => @strip(cuts[strip], cuts[strip + 1], strip + 1 == count, nodes, timings),
  )
}

spec fn Page.can_cut(self, left: Int, right: Int, is_last: Bool) -> Bool {
  @step > 0
    and left % @step == 0
    and right % @step == 0
    and 0 <= left < right <= @width
    and (is_last or right + @overlap <= @width)
}

// The slats of a strip whose own columns are between two cuts.
fn Page.strip(
  self,
  left: Int,
  right: Int,
  is_last: Bool,
  nodes: [Node],
  timings: [Timing],
) -> List<Slat> {
  proved require is_graph(nodes), is_timed(nodes, timings, 1), @measures(nodes, timings)
  proved require @can_cut(left, right, is_last)
  claim is_strip(nodes, timings, result)
  claim every number, slat in result {
    period = timings[number].period
    if timings[number].ring_rows > 0 {
      slat.own_start == 4 * (left / period)
        and slat.own_start + slat.own_size
          == if is_last { nodes[number].stage.row_bytes() } else { 4 * (right / period) }
    }
  }

  slats = List.filled_by(nodes.size, number => {
    if timings[number].ring_rows <= 0 {
      return Slat { start: 0, size: 0, own_start: 0, own_size: 0 }
    }

    @slat(left, right, is_last, timings[number].period, nodes[number].stage.width)
  })

  prove every number in 0..nodes.size {
    every input in 0..number {
      if timings[number].ring_rows > 0 and nodes[number].operation.reads(input) {
        slats[number].lines_up(slats[input], nodes[number], nodes[input])
      }
    }
  } by {
    if timings[number].ring_rows > 0 and nodes[number].operation.reads(input) {
      slats_line_up(
        slats[number],
        slats[input],
        self,
        left,
        right,
        is_last,
        timings[input].period,
        nodes[number].operation.window(:first).step,
        nodes[number].stage.width,
        nodes[input].stage.width,
      )
    }
  }

  slats
}

fn Page.slat(self, left: Int, right: Int, is_last: Bool, period: Period, width: Width) -> Slat {
  proved require @can_cut(left, right, is_last),
    @step % period == 0,
    @overlap >= 0,
    @overlap % @step == 0
  claim @spans(result, left, right, is_last, period, width)
  claim result.own_start == 4 * (left / period)
  claim result.own_start + result.own_size == 4 * if is_last { width } else { right / period }

  proof {
    divides_multiples(period, @step, left)
    divides_multiples(period, @step, @overlap)
  }

  (first, margin) = (left / period, @overlap / period)
  (own_end, end) = if is_last { (width, width) } else { (right / period, right / period + margin) }
  start = max(first - margin, 0)
  Slat {
    start: 4 * start,
    size: 4 * (end - start),
    own_start: 4 * first,
    own_size: 4 * (own_end - first),
  }
}

// Where a slat lies on the page.
spec fn Page.spans(
  self,
  slat: Slat,
  left: Int,
  right: Int,
  is_last: Bool,
  period: Int,
  width: Int,
) -> Bool {
  (end, own_end) = (slat.start + slat.size, slat.own_start + slat.own_size)
  slat.start % 4 == 0
    and slat.size % 4 == 0
    and slat.start * period == 4 * max(left - @overlap, 0)
    and slat.own_start * period == 4 * left
    and if is_last {
      end == 4 * width and own_end == end
    } else {
      end * period == 4 * (right + @overlap) and own_end * period == 4 * right
    }
}
