// What each pixel has to be, as README.md defines it. Only claims use this.

part proofs/exact, proofs/wholes, proofs/windows

import ./graph { Node, Operation, Stage, is_graph }
import ./link { Window }
import ./usage { RowRange }

// Rows from the top down. It may not have them all yet.
pub type Picture = List<List<u8>>

pub spec fn is_blank(bytes: [u8]) -> Bool {
  every byte in bytes { byte == 0 }
}

// Rounds to the nearest whole number, and a half up.
pub spec fn nearest(numerator: Int, denominator: Int) -> Int {
  if denominator <= 0 { 0 } else { (2 * numerator + denominator) / (2 * denominator) }
}

pub spec fn scaled(value: Int, fraction: Int) -> Int {
  claim if 0 <= value <= 255 and 0 <= fraction <= 255 { 0 <= result <= min(value, fraction) }
  claim if fraction == 255 and value >= 0 { result == value }
  claim if value == 255 and fraction >= 0 { result == fraction }

  nearest(value * fraction, 255)
}

// Where the alpha is, of the pixel that has byte i.
pub spec fn alpha_of(i: Int) -> Int { i - i % 4 + 3 }

// No color is above its alpha.
pub spec fn is_premultiplied(row: [u8]) -> Bool {
  row.size % 4 == 0 and every i in 0..row.size { row[i] <= row[alpha_of(i)] }
}

// What a filter takes for a whole picture: `width` pixels of each row, from byte `start` on.
pub spec data Grid { picture: Picture, start: Int, width: Int, height: Int }

// Beyond an edge, the nearest pixel is repeated.
pub spec fn Grid.at(self, x: Int, y: Int, channel: Int) -> Int {
  opaque

  claim 0 <= result <= 255

  (row, i) = (within(y, @height), @start + 4 * within(x, @width) + channel)
  if 0 <= row < @picture.size and 0 <= i < @picture[row].size { @picture[row][i] } else { 0 }
}

pub spec fn Grid.has_pixel(self, x: Int, y: Int) -> Bool { 0 <= x < @width and 0 <= y < @height }

pub spec fn within(at: Int, size: Int) -> Int { max(min(at, size - 1), 0) }

pub spec fn Grid.has_row(self, y: Int, row: [u8]) -> Bool {
  row.size == 4 * @width and every i in 0..row.size { row[i] == @at(i / 4, y, i % 4) }
}

// Rows `top..bottom` of a grid, which may go beyond its edges.
pub spec data Rows { grid: Grid, top: Int, bottom: Int }

pub spec fn Grid.rows(self, top: Int, bottom: Int) -> Rows { Rows { grid: self, top, bottom } }

pub spec fn Rows.column(self, x: Int, channel: Int) -> Int {
  opaque

  claim 0 <= result <= 255 * max(@bottom - @top, 0)

  range_list(@top, @bottom).sum(y => @grid.at(x, y, channel))
}

pub spec fn Rows.total(self, left: Int, right: Int, channel: Int) -> Int {
  opaque

  claim 0 <= result <= 255 * max(@bottom - @top, 0) * max(right - left, 0) by {
    sum_bounds(range_list(left, right), x => @column(x, channel), 0, 255 * max(@bottom - @top, 0))
  }

  range_list(left, right).sum(x => @column(x, channel))
}

pub spec fn Rows.average(self, left: Int, right: Int, channel: Int) -> Int {
  nearest(@total(left, right, channel), (@bottom - @top) * (right - left))
}

pub spec fn Grid.blurred(self, radius: Int, x: Int, y: Int, channel: Int) -> Int {
  @rows(y - radius, y + radius + 1).average(x - radius, x + radius + 1, channel)
}

pub spec fn Grid.reduced(self, factor: Int, x: Int, y: Int, channel: Int) -> Int {
  rows = @rows(y * factor, min((y + 1) * factor, @height))
  rows.average(x * factor, min((x + 1) * factor, @width), channel)
}

// A color's ink is how much it would darken white paper. An alpha is its own ink.
pub spec fn Grid.ink(self, x: Int, y: Int, channel: Int) -> Int {
  @at(x, y, 3) - if channel == 3 { 0 } else { @at(x, y, channel) }
}

pub spec fn Rows.darkest(self, x: Int, channel: Int) -> Int {
  opaque

  decreases max(@bottom - @top, 0)
  claim 0 <= result <= 255

  if @bottom <= @top { return 0 }
  max(@grid.rows(@top, @bottom - 1).darkest(x, channel), @grid.ink(x, @bottom - 1, channel))
}

pub spec fn Rows.most_ink(self, left: Int, right: Int, channel: Int) -> Int {
  opaque

  decreases max(right - left, 0)
  claim 0 <= result <= 255

  if right <= left {
    0
  } else {
    max(@most_ink(left, right - 1, channel), @darkest(right - 1, channel))
  }
}

pub spec fn Grid.thickened(self, radius: Int, x: Int, y: Int, channel: Int) -> Int {
  rows = @rows(max(y - radius, 0), min(y + radius + 1, @height))
  (left, right) = (max(x - radius, 0), min(x + radius + 1, @width))
  rows.most_ink(left, right, 3) - if channel == 3 { 0 } else { rows.most_ink(left, right, channel) }
}

pub spec fn Grid.is_premultiplied(self) -> Bool {
  @start % 4 == 0 and @start >= 0 and every row in @picture { is_premultiplied(row) }
}

// One channel of an overlay, given the top pixel's alpha.
pub spec fn overlaid(top: Int, top_alpha: Int, bottom: Int, opacity: Int) -> Int {
  scaled(top, opacity) + scaled(bottom, 255 - scaled(top_alpha, opacity))
}

// One channel of a filter's pixel. Only `overlay` and `place` have two different inputs.
pub spec fn filtered(
  operation: Operation,
  first: Grid,
  last: Grid,
  x: Int,
  y: Int,
  channel: Int,
) -> Int {
  match operation {
    :blur(_, radius) => first.blurred(radius, x, y, channel)
    :thicken(_, radius) => first.thickened(radius, x, y, channel)
    :reduce(_, factor) => first.reduced(factor, x, y, channel)
    :overlay(_, _, opacity) =>
      overlaid(first.at(x, y, channel), first.at(x, y, 3), last.at(x, y, channel), opacity)
    :place(_, _, left, top, opacity) => {
      (column, row, below) = (x - left, y - top, last.at(x, y, channel))
      if not first.has_pixel(column, row) { return below }
      overlaid(first.at(column, row, channel), first.at(column, row, 3), below, opacity)
    }
    :crop(_, left, top) => if first.has_pixel(left + x, top + y) {
      first.at(left + x, top + y, channel)
    } else {
      0
    }
    :source | :output(_) => first.at(x, y, channel)
  }
}

pub spec fn is_filtered(row: [u8], operation: Operation, first: Grid, last: Grid, y: Int) -> Bool {
  every i in 0..row.size { row[i] == filtered(operation, first, last, i / 4, y, i % 4) }
}

// A whole picture for each stage of a graph.
pub spec data Wholes { pictures: List<Picture> }

pub spec fn Wholes.grid(self, stage: Stage) -> Grid {
  Grid {
    picture: @pictures.get(stage.number) else [],
    start: 0,
    width: stage.width,
    height: stage.height,
  }
}

// The picture has these rows, from its row `top` on.
pub spec fn has_rows_from(picture: Picture, top: Size, rows: Picture) -> Bool {
  every y in top..top + rows.size { y < picture.size and picture[y] == rows[y - top] }
}

// Each source has the rows that have been supplied, where they were asked for, and anything at all
// in its others. Each filter has processed the whole of its inputs, with no rings and no strips.
pub spec fn Wholes.follow(self, nodes: [Node], asked: [RowRange], supplied: [Picture]) -> Bool {
  @pictures.size == nodes.size
    and asked.size == nodes.size
    and supplied.size == nodes.size
    and every number, node in nodes {
      if node.operation is :source {
        has_rows_from(@pictures[number], asked[number].top, supplied[number])
      } else {
        not node.operation.is_filter() or @has_filtered(node)
      }
    }
}

pub spec fn Wholes.has_filtered(self, node: Node) -> Bool {
  require node.operation.is_filter()

  (first, last) = (@grid(node.operation.input(:first)), @grid(node.operation.input(:last)))
  picture = @grid(node.stage).picture
  picture.size == node.stage.height and every y, row in picture {
    row.size == node.stage.row_bytes() and is_filtered(row, node.operation, first, last, y)
  }
}
