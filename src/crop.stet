// Cuts a graph's pictures into upright strips, which cores can work on side by side.
//
// A strip is filtered as if it were the whole picture, which spoils the columns near its cut edges.
// So neighbors overlap by the reach of the filters, and each supplies only its own columns.
//
// Distances across are in the timetable's ticks. A reduction makes pixels as much wider as it makes
// rows slower, so a stage's pixel is one period wide, and strips line up across all the stages.

import ./graph { Node, RowBytes }
import ./timetable { Timing }

// One stage's part of a strip. All four are in bytes, and `start` and `own_start` are within the
// whole row.
pub data Crop { start: Size, size: RowBytes, own_start: Size, own_size: Size }

pub fn whole(nodes: [Node]) -> List<Crop> {
  nodes.map(node => {
    Crop { start: 0, size: node.stage.row_bytes(), own_start: 0, own_size: node.stage.row_bytes() }
  })
}

// How a graph's pictures lie across the page, in ticks.
pub type Page {
  // The narrowest pixel.
  pub readonly pixel: Int,
  // The narrowest picture.
  pub readonly width: Int,
  // Cuts are at multiples of this, which fall between blocks of the narrowest pixels, and between
  // pixels in every stage.
  step: Int,
  // How far from a cut the filters can spoil a picture.
  pub readonly overlap: Int,
}

// Returns none if the page is too vast to measure, or nothing is on it. Only stages with a ring
// count.
pub fn Page.of(nodes: [Node], timings: [Timing]) -> Page? {
  require timings.size == nodes.size

  used = timings.filter(timing => timing.ring_rows > 0)
  pixel = try used.map(timing => Int(timing.period)).min()
  var step = try pixel.checked_mul(16), width = Int.max_value(), overlap = 0
  var spoiled = List.filled(nodes.size, 0)
  for number, node in nodes {
    period = Int(timings[number].period)
    if timings[number].ring_rows == 0 { continue }
    step = try (step / step.gcd(period)).checked_mul(period)
    width = min(width, try period.checked_mul(node.stage.width))

    // A window reaches as far to each side as it does above.
    inherited = node.operation.inputs().map(input => spoiled[input.number]).max() else 0
    reach = (i128(inherited.ceil_div(period)) + node.operation.window().above) * period
    spoiled[number] = try Int.of(reach)
    overlap = max(overlap, spoiled[number])
  }

  Page { pixel, width, step, overlap: try overlap.ceil_div(step).checked_mul(step) }
}

// Returns each strip's crop of each stage, or none if a strip would have no columns of its own.
pub fn Page.cut(self, count: Size, nodes: [Node], timings: [Timing]) -> List<List<Crop>>? {
  require count >= 1, timings.size == nodes.size

  // The first strip gets four shares to the others' three. It runs on the caller's core, so its
  // rows don't have to travel. The last takes what's left, and so has each picture's right edge.
  share = @width / (3 * count + 1)
  if (3 * share).round_down(@step) < max(@overlap, 1) { return none }
  cuts = List.filled_by(count + 1, cut => if cut == 0 {
    0
  } else {
    ((3 * cut + 1) * share).round_down(@step)
  })

  List.filled_by(count, strip => List.filled_by(nodes.size, number => {
    if timings[number].ring_rows == 0 {
      return Crop { start: 0, size: 0, own_start: 0, own_size: 0 }
    }

    period = timings[number].period
    (left, right) = (cuts[strip], cuts[strip + 1])
    (start, own_start) = (4 * (max(left - @overlap, 0) / period), 4 * (left / period))
    row_bytes = Int(nodes[number].stage.row_bytes())
    (own_end, end) = if strip + 1 == count {
      (row_bytes, row_bytes)
    } else {
      (4 * (right / period), 4 * ((right + @overlap) / period))
    }

    Crop { start, size: end - start, own_start, own_size: own_end - own_start }
  }))
}
