// Times a studio's long pan: a painting and its line art, composed and delivered at three sizes.
//
// usage: pan [VARIANT] [WIDTH HEIGHT [PIXELS_BETWEEN_LINES]]

import rowpipe { Graph, Pipeline, Plan, Stage }
import ./artwork { LineArt, Painting }

// Eight pieces may be placed on it, or padded by hand and overlaid, or placed and then cropped. The
// next two crop it to one camera frame, from sources that can't skip and from ones that can. The
// last two have just one piece, which is large, and is reduced.
type Variant = plain | placed | padded | cropped | frame | skipping | logo | badge

const piece_width = 600
const piece_height = 400

data Piece { source: Stage, x: Int, y: Int }

// A cloud, which is thicker in the middle.
fn draw_piece(y: Int, edit row: [u8]) {
  for x in 0..row.size / 4 {
    alpha = min(min(x, piece_width - x), min(y, piece_height - y))
    row.store_le32(4 * x, u32(alpha) * 0x0101_0101)
  }
}

fn draw_logo(y: Int, edit row: [u8]) {
  for x in 0..row.size / 4 {
    row.store_le32(4 * x, u32(u8.wrap((x + 3 * y) / 16)) * 0x0101_0001)
  }
}

fn Piece.draw_padded(self, y: Int, edit row: [u8]) {
  row.fill(0)
  if @y <= y < @y + piece_height {
    draw_piece(y - @y, edit row[4 * @x..].first_items(4 * piece_width))
  }
}

fn pan(variant: Variant, width: Int, height: Int, line_spacing: Int) {
  painting = Painting.new(width)
  line_art = LineArt.new(width, line_spacing)
  start = Clock.monotonic()

  var graph = Graph.new()
  can_skip = variant is :skipping
  paint = graph.source(width, height, can_skip)
  lines = graph.source(width, height, can_skip)
  glow = graph.blur(graph.blur(graph.blur(paint, 12), 12), 12)
  shadow = graph.blur(graph.thicken(lines, 16), 4)
  ground = graph.overlay(shadow, graph.overlay(glow, paint, opacity: 110), opacity: 70)
  var full = graph.overlay(graph.thicken(lines, 2), ground), pieces = List<Piece>()
  for at in 0..if variant is :plain | :logo | :badge { 0 } else { 8 } {
    (x, y) = (width * (3 * at % 8) / 9 + width / 30, height * at / 8)
    if variant is :padded {
      pieces.push(Piece { source: graph.source(width, height), x, y })
      full = graph.overlay(pieces[at].source, full)
    } else {
      pieces.push(Piece { source: graph.source(piece_width, piece_height, can_skip), x, y })
      full = graph.place(pieces[at].source, full, x, y)
    }
  }

  if variant is :logo | :badge {
    (size, factor) = if variant is :logo { (4096, 16) } else { (2048, 32) }
    full = graph.place(graph.reduce(graph.source(size, size), factor), full, 100, 100)
  }

  if variant is :cropped { full = graph.crop(full, 253, 0, width - width / 16, height) }
  if variant is :frame | :skipping {
    full = graph.crop(full, 253, height / 2, width - width / 16, 2160)
  }

  half = graph.reduce(full, 2)
  preview = graph.reduce(half, 3)

  plan = Plan.new(graph, [full, half, preview])
  var pipeline = Pipeline.new(plan, budget: 1 << 30)
  var straight = List.filled(preview.row_bytes(), u8(0)), checksum: u32 = 0
  pipeline.run(
    read: (source, y, edit row) => {
      if source == paint {
        painting.draw(y, edit row)
      } else if pieces.first_where(each => each.source == source) is some(piece) {
        if variant is :padded { piece.draw_padded(y, edit row) } else { draw_piece(y, edit row) }
      } else if source == lines {
        line_art.draw(y, edit row)
        rowpipe.premultiply(edit row)
      } else {
        draw_logo(y, edit row)
      }
    },
    write: (output, y, row) => {
      if output == preview {
        straight.copy_from(row)
        rowpipe.unpremultiply(edit straight)
        checksum +%= hash(y, straight)
      } else {
        checksum +%= hash(y, row)
      }
    },
  )

  elapsed = Clock.monotonic() - start
  Log.line("{elapsed.ms()} ms, in {plan.bytes / 1024} KiB of buffers")
  Console.print("checksum {checksum.hex(8)}")
}

// Stands in for an encoder. It depends on every pixel, and on where that pixel is.
simd fn hash(y: Int, row: [u8]) -> u32 {
  var total: u32 = 0, salt = u32.wrap(y) *% 0x85eb_ca6b
  for x in 0..row.size / 4 {
    total +%= row.load_le32(4 * x) ^ salt
    salt +%= 0x9e37_79b9
  }

  total
}

fn main() -> u8 {
  args = Env.args()
  named = Variant.all.first_where(each => args.first() is some(word) and word == each.name)
  variant = named else Variant.plain
  match args[Int(named is not none)..].map(arg => arg.to_int() else 0)[..] {
    [] => pan(variant, 8192, 60_000, 200)
    [width, height] if min(width, height) > 0 => pan(variant, width, height, 200)
    [width, height, spacing] if min(width, min(height, spacing)) > 0 =>
      pan(variant, width, height, spacing)
    else => {
      Log.line("usage: pan [VARIANT] [WIDTH HEIGHT [PIXELS_BETWEEN_LINES]]")
      Log.line("VARIANT is placed, padded, cropped, frame, skipping, logo or badge")
      return 2
    }
  }

  0
}
