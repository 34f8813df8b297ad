// Runs random graphs in strips on real threads, and compares every byte with whole pictures.
// With the argument `frame`, it runs the studio's pan with pieces and a frame instead.

import parallel
import random
import rowpipe { Graph, Pipeline, Plan, Stage }

// The filters as README.md defines them. This shares no code with the package. Unlike
// tests/support/whole.tests it goes down and then across, which is quick enough for wide pictures.
data Picture { width: Int, height: Int, values: List<Int> }

fn draw(width: Int, height: Int, value_at: fn(Int, Int, Int) -> Int) -> Picture {
  values = List.filled_by(4 * width * height, i => value_at(i / 4 % width, i / 4 / width, i % 4))
  Picture { width, height, values }
}

fn Picture.at(self, x: Int, y: Int, channel: Int) -> Int {
  @values[4 * (y.clamp(0, @height - 1) * @width + x.clamp(0, @width - 1)) + channel]
}

fn Picture.row(self, y: Int) -> List<u8> { @values.chunk(y, 4 * @width).map(value => u8(value)) }

fn nearest(total: Int, count: Int) -> Int { (2 * total + count) / (2 * count) }

fn Picture.fold_squares(self, radius: Int, join: fn(Int, Int) -> Int) -> Picture {
  columns = draw(@width, @height, (x, y, channel) => {
    var value = 0
    for dy in -radius..=radius { value = join(value, @at(x, y + dy, channel)) }
    value
  })

  draw(@width, @height, (x, y, channel) => {
    var value = 0
    for dx in -radius..=radius { value = join(value, columns.at(x + dx, y, channel)) }
    value
  })
}

fn Picture.blurred(self, radius: Int) -> Picture {
  totals = @fold_squares(radius, (total, value) => total + value)
  Picture { ..totals, values: totals.values.map(total => nearest(total, (2 * radius + 1).pow(2))) }
}

fn Picture.flipped(self) -> Picture {
  draw(@width, @height, (x, y, channel) => {
    @at(x, y, 3) - if channel == 3 { 0 } else { @at(x, y, channel) }
  })
}

fn Picture.thickened(self, radius: Int) -> Picture {
  @flipped().fold_squares(radius, (most, ink) => max(most, ink)).flipped()
}

fn Picture.reduced(self, factor: Int) -> Picture {
  draw(@width.ceil_div(factor), @height.ceil_div(factor), (x, y, channel) => {
    var total = 0, count = 0
    for input_y in y * factor..min((y + 1) * factor, @height) {
      for input_x in x * factor..min((x + 1) * factor, @width) {
        total += @at(input_x, input_y, channel)
        count += 1
      }
    }

    nearest(total, count)
  })
}

fn Picture.over(self, bottom: Picture, opacity: Int) -> Picture {
  draw(@width, @height, (x, y, channel) => {
    uncovered = 255 - nearest(@at(x, y, 3) * opacity, 255)
    nearest(@at(x, y, channel) * opacity, 255) + nearest(bottom.at(x, y, channel) * uncovered, 255)
  })
}

fn Picture.cropped(self, left: Int, top: Int, width: Int, height: Int) -> Picture {
  draw(width, height, (x, y, channel) => {
    is_inside = 0 <= left + x < @width and 0 <= top + y < @height
    if is_inside { @at(left + x, top + y, channel) } else { 0 }
  })
}

// Bands of noise, between others that are nearly clear.
fn artwork(seed: Int, width: Int, height: Int, clear_rows: Int = 9) -> Picture {
  var rng = random.new(u64(seed)), values = List.filled(4 * width * height, 0)
  for at in 0..width * height {
    if at / width % 12 < clear_rows and rng.below(150) > 0 { continue }
    alpha = rng.below(256)
    for channel in 0..3 { values[4 * at + channel] = rng.below(alpha + 1) }
    values[4 * at + 3] = alpha
  }

  Picture { width, height, values }
}

// A graph, and each of its stages' pictures.
data Scene {
  graph: Graph = Graph.new(),
  pictures: List<Picture> = [],
  sources: List<Stage> = [],
  outputs: List<Stage> = [],
  can_skip: Bool = false,
}

fn Scene.source(edit self, take picture: Picture) -> Stage {
  stage = @graph.source(picture.width, picture.height, @can_skip)
  @pictures.push(picture)
  @sources.push(stage)
  stage
}

fn Scene.blur(edit self, input: Stage, radius: Int) -> Stage {
  @pictures.push(@pictures[input.number].blurred(radius))
  @graph.blur(input, radius)
}

fn Scene.thicken(edit self, input: Stage, radius: Int) -> Stage {
  @pictures.push(@pictures[input.number].thickened(radius))
  @graph.thicken(input, radius)
}

fn Scene.reduce(edit self, input: Stage, factor: Int) -> Stage {
  @pictures.push(@pictures[input.number].reduced(factor))
  @graph.reduce(input, factor)
}

fn Scene.overlay(edit self, top: Stage, bottom: Stage, opacity: Int) -> Stage {
  @pictures.push(@pictures[top.number].over(@pictures[bottom.number], opacity))
  @graph.overlay(top, bottom, u8(opacity)) catch e { panic("{e}") }
}

// The whole picture pads the piece by hand.
fn Scene.place(edit self, top: Stage, bottom: Stage, x: Int, y: Int, opacity: Int) -> Stage {
  padded = @pictures[top.number].cropped(-x, -y, bottom.width, bottom.height)
  @pictures.push(padded.over(@pictures[bottom.number], opacity))
  @graph.place(top, bottom, x, y, u8(opacity))
}

fn Scene.crop(edit self, input: Stage, x: Int, y: Int, width: Int, height: Int) -> Stage {
  @pictures.push(@pictures[input.number].cropped(x, y, width, height))
  @graph.crop(input, x, y, width, height)
}

// Most stages are short blurs, since strips only spend the memory that those save.
fn any_scene(seed: Int, width: Int, height: Int) -> Scene {
  var rng = random.new(u64(seed)), scene = Scene {}
  var stage = scene.source(artwork(seed, width, height)), peers: List<Stage> = [stage]
  for _ in 0..5 { stage = scene.blur(stage, 1 + rng.below(3)) }
  for _ in 0..3 + rng.below(5) {
    factor = 2 + rng.below(3)
    match rng.below(8) {
      0 | 1 => stage = scene.blur(stage, rng.below(28))
      2 | 3 => stage = scene.thicken(stage, rng.below(20))
      4 => {
        if rng.below(2) == 0 { scene.outputs.push(stage) }
        stage = scene.reduce(stage, factor)
        peers.clear()
      }
      5 => {
        large = artwork(seed + 1, 2 * stage.width - rng.below(2), 2 * stage.height)
        layer = scene.reduce(scene.source(large), 2)
        stage = scene.overlay(layer, stage, 255)
      }
      else => stage = scene.overlay(peers[rng.below(peers.size)], stage, rng.below(256))
    }

    peers.push(stage)
  }

  scene.outputs.push_unique(stage)
  scene
}

// Goes on from the last output with a glowing piece, a drop shadow, and a frame that's reduced.
fn Scene.add_collage(edit self, seed: Int) {
  var rng = random.new(u64(seed)), stage = @outputs[@outputs.size - 1]
  (width, height) = (stage.width, stage.height)
  piece = @source(artwork(seed + 2, 1 + rng.below(width), 13))
  glow = @blur(@crop(piece, -3, -3, piece.width + 6, piece.height + 6), 3)
  stage =
    @place(@reduce(glow, 1 + seed % 3), stage, rng.below(width) - width / 4, rng.below(9) - 8, 200)
  stage = @place(stage, stage, rng.below(41) - 20, rng.below(7) - 3, 90)
  frame = @crop(stage, rng.below(200) - 100, rng.below(5) - 2, width - width / 16, height)
  @outputs.extend([glow, @reduce(@blur(frame, 2), 3)])
}

// The frame has a margin of `top` rows above it, and four more than that below.
fn framed_pan(top: Int, can_skip: Bool) -> Scene {
  var scene = Scene { can_skip }
  height = 2 * top + 54
  (paint, lines) = (scene.source(artwork(1, 8192, height)), scene.source(artwork(2, 8192, height)))
  glow = scene.blur(scene.blur(scene.blur(paint, 12), 12), 12)
  shadow = scene.blur(scene.thicken(lines, 16), 4)
  ground = scene.overlay(shadow, scene.overlay(glow, paint, 110), 70)
  var full = scene.overlay(scene.thicken(lines, 2), ground, 255)
  full = scene.place(scene.source(artwork(3, 5001, 9, 0)), full, 1237, top + 4, 255)
  full = scene.place(scene.blur(scene.source(artwork(4, 600, 40, 0)), 5), full, 7901, top - 16, 255)
  frame = scene.crop(full, 253, top, 7680, 50)
  half = scene.reduce(frame, 2)
  preview = scene.reduce(half, 3)
  scene.outputs = [frame, half, preview]
  scene
}

data Interruption {}

// Some reads and writes fail, and a read that does leaves rubbish in its row.
// `rows` has the first that each source is asked for, and the one after its last.
fn check_run_of(rows: [(Int, Int)], scene: Scene, plan: Plan, seed: Int) {
  var pipeline = Pipeline.new(plan, budget: plan.bytes) catch e { panic("{e}") }
  var rng = random.new(u64(seed)), next_rows = List.filled(scene.pictures.size, 0)
  for at, source in scene.sources { next_rows[source.number] = rows[at].0 }
  var rows_written = List.filled(scene.pictures.size, 0), was_interrupted = false
  while pipeline.status() is not :done {
    pipeline.run(
      read: (source, y, edit row) => {
        if rng.below(8) == 0 {
          row.fill(7)
          fail Interruption {}
        }

        if y != next_rows[source.number] { panic("graph {seed} asked for row {y} out of turn") }
        row.copy_from(scene.pictures[source.number].row(y))
        next_rows[source.number] += 1
      },
      write: (output, y, row) => {
        if seed % 2 == 0 and y % 5 == 1 and not was_interrupted {
          was_interrupted = true
          fail Interruption {}
        }

        was_interrupted = false
        if y != rows_written[output.number] or row != scene.pictures[output.number].row(y) {
          panic("row {y} of stage {output.number} of graph {seed} is wrong")
        }

        rows_written[output.number] += 1
      },
    ) catch e {
      match e {
        Interruption(_) => {}
        rowpipe.BadRow(bad) => panic("{bad}")
      }
    }
  }

  if scene.outputs.any(output => rows_written[output.number] != output.height) {
    panic("graph {seed} left rows out")
  }

  if scene.sources.map(source => next_rows[source.number]) != rows.map(range => range.1) {
    panic("graph {seed} stopped reading at the wrong row")
  }
}

fn check_run(scene: Scene, plan: Plan, seed: Int) {
  check_run_of(scene.sources.map(source => (0, Int(source.height))), scene, plan, seed)
}

fn check_framed_pans() {
  check_framed_pan(framed_pan(3, can_skip: false), [(0, 60), (0, 60), (0, 9), (0, 40)])

  // The frame is rows 45..95. The glow reaches 36 rows, the shadow 20, and the last piece's blur 5.
  check_framed_pan(framed_pan(45, can_skip: true), [(9, 131), (25, 115), (0, 9), (11, 40)])
}

fn check_framed_pan(scene: Scene, rows: [(Int, Int)]) {
  plan = Plan.new(scene.graph, scene.outputs)
  if plan.ring_rows(scene.outputs[0]) == 1 { panic("the framed pan wasn't cut into strips") }
  check_run_of(rows, scene, plan, 0)
}

fn check_collages() {
  var cut = 0
  for seed in 0..9 {
    width = [8192, 16_411, 40_003][seed / 3]
    var scene = any_scene(seed, width, 12)
    scene.add_collage(seed)
    plan = Plan.new(scene.graph, scene.outputs)

    // With no strips, the piece's source needs only one row.
    cut += Int(plan.ring_rows(scene.sources[scene.sources.size - 1]) > 1)
    check_run(scene, plan, seed)
  }

  if cut < 6 { panic("only {cut} of the collages were cut into strips") }
}

fn main() {
  if Env.args() is ["frame"] { return check_framed_pans() }
  check_collages()

  var cut = 0
  for seed in 6..18 {
    width = [3001, 4099, 8192, 16_411, 40_003, 66_000][seed % 6]
    scene = any_scene(seed, width, 200_000 / width + 7)
    plan = Plan.new(scene.graph, scene.outputs)

    // Only with strips does a source's ring hold more than a narrow picture's, for a batch's rows.
    narrow = any_scene(seed, 1, 1)
    cut += Int(
      plan.ring_rows(scene.sources[0])
        > Plan.new(narrow.graph, narrow.outputs).ring_rows(narrow.sources[0])
    )
    check_run(scene, plan, seed)

    // Pipelines of one plan share nothing, though they do share the cores.
    _ = parallel.filled_by(3, copy_number => check_run(scene, plan, seed + 100 * copy_number))
  }

  if cut < 8 { panic("only {cut} of the graphs were cut into strips") }
}
