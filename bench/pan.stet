// Times a studio's long pan: a painting and its line art, composed and delivered at three sizes.
//
// usage: pan [WIDTH HEIGHT [PIXELS_BETWEEN_LINES]]

import rowpipe { Graph, Pipeline, Plan }
import ./artwork { LineArt, Painting }

fn pan(width: Int, height: Int, line_spacing: Int) {
  painting = Painting.new(width)
  line_art = LineArt.new(width, line_spacing)
  start = Clock.monotonic()

  var graph = Graph.new()
  paint = graph.source(width, height)
  lines = graph.source(width, height)
  glow = graph.blur(graph.blur(graph.blur(paint, 12), 12), 12)
  shadow = graph.blur(graph.thicken(lines, 16), 4)
  ground = graph.overlay(shadow, graph.overlay(glow, paint, opacity: 110), opacity: 70)
  full = graph.overlay(graph.thicken(lines, 2), ground)
  half = graph.reduce(full, 2)
  preview = graph.reduce(half, 3)

  plan = Plan.new(graph, [full, half, preview])
  var pipeline = Pipeline.new(plan, budget: 1 << 30)
  var straight = List.filled(preview.row_bytes(), u8(0)), checksum: u32 = 0
  pipeline.run(
    read: (source, y, edit row) => {
      if source == paint {
        painting.draw(y, edit row)
      } else {
        line_art.draw(y, edit row)
        rowpipe.premultiply(edit row)
      }
    },
    write: (output, y, row) => {
      if output == preview {
        straight.copy_from(row)
        rowpipe.unpremultiply(edit straight)
        checksum +%= hash(y, straight)
      } else {
        checksum +%= hash(y, row)
      }
    },
  )

  elapsed = Clock.monotonic() - start
  Log.line("{elapsed.ms()} ms, in {plan.bytes / 1024} KiB of buffers")
  Console.print("checksum {checksum.hex(8)}")
}

// Stands in for an encoder. It depends on every pixel, and on where that pixel is.
simd fn hash(y: Int, row: [u8]) -> u32 {
  var total: u32 = 0, salt = u32.wrap(y) *% 0x85eb_ca6b
  for x in 0..row.size / 4 {
    total +%= row.load_le32(4 * x) ^ salt
    salt +%= 0x9e37_79b9
  }

  total
}

fn main() -> u8 {
  match Env.args().map(arg => arg.to_int() else 0)[..] {
    [] => pan(8192, 60_000, 200)
    [width, height] if min(width, height) > 0 => pan(width, height, 200)
    [width, height, spacing] if min(width, min(height, spacing)) > 0 => pan(width, height, spacing)
    else => {
      Log.line("usage: pan [WIDTH HEIGHT [PIXELS_BETWEEN_LINES]]")
      return 2
    }
  }

  0
}
