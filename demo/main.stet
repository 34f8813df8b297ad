// Composes a tall background for a pan down a bamboo grove, and writes it as a PPM file.
//
// usage: demo FILE.ppm [HEIGHT]

import io
import rowpipe { Graph, Pipeline, Plan }
import ./scenery

const width = 960

// The line art is drawn at twice the size, and that has to be a valid height too.
type PanHeight = Int where 1 <= it <= 1 << 55

fn compose(file: Path, height: PanHeight) {
  var graph = Graph.new()
  dusk = graph.source(width, height)
  bamboo = graph.source(2 * width, 2 * height)

  // The sharp sky is a short branch, so the plan holds it back until its glow catches up.
  glow = graph.blur(graph.blur(graph.blur(dusk, 6), 6), 6)
  distance = graph.overlay(glow, dusk, opacity: 190)
  foreground = graph.reduce(graph.thicken(bamboo, 2), 2)
  picture = graph.overlay(foreground, distance)

  plan = Plan.new(graph, [picture])
  var pipeline = Pipeline.new(plan, budget: 1 << 20)
  io.save_with(file, fill: save => {
    save("P6 {width} {height} 255\n")
    var rgb = List<u8>()
    pipeline.run(
      read: (source, y, edit row) => {
        if source == dusk {
          scenery.paint_dusk(y, height, edit row)
        } else {
          scenery.draw_bamboo(y, edit row)
        }
      },
      write: (_, _, row) => {
        rgb.clear()
        for pixel in row.chunks(4) { rgb.extend(pixel[..3]) }
        save(rgb)
      },
    )
  })

  Console.print("{width}x{height} in {plan.bytes} bytes, with {plan.ring_rows(dusk)} rows of sky")
}

fn main() -> u8 {
  match Env.args() {
    [file] => compose("{file}", 2400)
    [file, rows] if PanHeight.of(rows.to_int() else 0) is some(height) => compose("{file}", height)
    else => {
      Log.line("usage: demo FILE.ppm [HEIGHT]")
      return 2
    }
  }

  0
}
