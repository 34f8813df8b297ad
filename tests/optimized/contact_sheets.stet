// Runs contact sheets and a collage at their real sizes, where every piece has a factor of its own.

import rowpipe { Graph, Pipeline, Plan, Stage }
import /test/support/gray { fill_gray }

data Piece { width: Int, height: Int, factor: Int, x: Int, y: Int }

// A piece is the gray of its factor. With stripes, each block of its rows is a step lighter.
fn Piece.gray(self, y: Int, stripes: Int) -> u8 { u8(@factor + y / @factor % stripes) }

// Reduces the pieces, and places them on a clear sheet.
fn check(width: Int, height: Int, pieces: [Piece], stripes: Int) {
  var graph = Graph.new(), piece_of = Map<Stage, Piece>()
  var sheet = graph.source(width, height)
  for piece in pieces {
    source = graph.source(piece.width, piece.height)
    piece_of[source] = piece
    sheet = graph.place(graph.reduce(source, piece.factor), sheet, piece.x, piece.y)
  }

  var pipeline = Pipeline.new(Plan.new(graph, [sheet]), budget: 64 << 20)
  var expected = List.filled(4 * width, u8(0)), rows = 0
  pipeline.run(
    read: (source, y, edit row) => {
      if piece_of.get(source) is some(piece) {
        fill_gray(edit row, piece.gray(y, stripes))
      } else {
        row.fill(0)
      }
    },
    write: (_, y, row) => {
      expected.fill(0)
      for piece in pieces {
        top = (y - piece.y) * piece.factor
        if not 0 <= top < piece.height { continue }
        edit run = expected[4 * piece.x..][..4 * piece.width.ceil_div(piece.factor)]
        fill_gray(edit run, piece.gray(top, stripes))
      }

      if y != rows or row != expected { panic("row {y} of the sheet is wrong") }
      rows += 1
    },
  )

  if rows != height { panic("the sheet has {rows} rows") }
}

fn paintings(first: Int, count: Int, spacing: Int) -> List<Piece> {
  List.filled_by(count, at => {
    Piece { width: 8192, height: 500 * (first + at), factor: first + at, x: spacing * at, y: 0 }
  })
}

fn main() {
  check(1200, 500, paintings(100, 12, 100), stripes: 1)
  check(4800, 500, paintings(41, 24, 200), stripes: 7)

  pieces = List.filled_by(60, at => {
    Piece { width: 600, height: 400, factor: at + 1, x: 100 * (at + 1), y: 900 * (at + 1) }
  })

  check(8192, 60_000, pieces, stripes: 7)
}
