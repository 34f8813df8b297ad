// Runs collages at their real size, within budgets that only let their small pictures wait.

import rowpipe { Graph, Pipeline, Plan, Stage }
import /test/support/gray { clear, fill_gray }

// Stage 0 is all 10, except that its top left 64 by 64 pixels are 50. Any other painting is clear,
// and a bird is 200. So is the picture all 10, except for the `squares` down its left edge.
fn check(graph: Graph, output: Stage, budget: Int, squares: [(Int, Int)]) {
  var pipeline = Pipeline.new(Plan.new(graph, [output]), budget)
  var expected = List.filled(output.row_bytes(), u8(0)), rows = 0
  fill_gray(edit expected, 10)
  pipeline.run(
    read: (source, y, edit row) => {
      if source.number > 0 {
        return fill_gray(edit row, if source.width == 64 { 200 } else { clear })
      }

      fill_gray(edit row, 10)
      if y < 64 { fill_gray(edit row[..4 * 64], 50) }
    },
    write: (_, y, row) => {
      square = squares.first_where(((top, _)) => top <= y < top + 64) else (0, 10)
      fill_gray(edit expected[..4 * 64], square.1)
      if y != rows or row != expected { panic("row {y} of the collage is wrong") }
      rows += 1
    },
  )

  if rows != output.height { panic("the collage has {rows} rows") }
}

fn check_birds() {
  var graph = Graph.new()
  (back, front) = (graph.source(8192, 60_000), graph.source(8192, 60_000))
  bird = graph.source(64, 64)
  mended = graph.place(graph.crop(back, 0, 0, 64, 64), back, 0, 40_000)
  far = graph.place(bird, mended, 0, 100)
  near = graph.place(bird, front, 0, 50_000)
  both = graph.place(near, far, 0, 0)
  check(graph, both, 32 << 20, [(0, 50), (100, 200), (40_000, 50), (50_000, 200)])
}

fn check_moved_patch() {
  var graph = Graph.new()
  paint = graph.source(8192, 60_000)
  moved = graph.crop(graph.crop(paint, 0, 0, 64, 64), 0, -40_000, 8192, 60_000)
  both = graph.overlay(moved, paint)
  check(graph, both, 16 << 20, [(0, 50), (40_000, 50)])
}

// Returns a checksum of the preview of twenty layers, which are faint stripes, over a painting.
fn preview_checksum(budget: Int) -> u32 {
  var graph = Graph.new()
  var full = graph.blur(graph.source(8192, 60_000), 50)
  for _ in 0..20 { full = graph.overlay(graph.source(8192, 60_000), full) }
  haze = graph.blur(graph.reduce(full, 16), 60)
  bold = graph.reduce(graph.thicken(full, 2), 16)
  preview = graph.overlay(haze, bold, 100)

  var pipeline = Pipeline.new(Plan.new(graph, [preview]), budget), checksum: u32 = 0
  pipeline.run(
    read: (source, y, edit row) => {
      if source.number == 0 { return fill_gray(edit row, y / 100 % 256) }
      row.fill(0)
      row[4 * ((y + 200 * source.number) % 8000)..][..400].fill(u8(y % 90))
    },
    write: (_, _, row) => {
      for byte in row { checksum = (checksum *% 31) +% u32(byte) }
    },
  )

  checksum
}

fn main() {
  check_birds()
  check_moved_patch()

  // This checksum is from a plan in which the whole of the wait was at the painting's width.
  if preview_checksum(8 << 20) != 0xbcfa_57d4 { panic("the preview is wrong") }
}
