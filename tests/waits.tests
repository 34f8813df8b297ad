// Where rows wait, when one branch is ahead of another.

import random { Rng }
import rowpipe { Graph, Pipeline, Plan, Stage }

fn painting(edit graph: Graph) -> Stage { graph.source(8192, 60_000) }

fn join(edit graph: Graph, top: Stage, bottom: Stage, is_placed: Bool) -> Stage {
  if is_placed { graph.place(top, bottom, 0, 0) } else { graph.overlay(top, bottom) }
}

test "a patch and a bird wait in their own rings, however their paintings are joined" {
  var graph = Graph.new()
  (back, front, bird) = (painting(edit graph), painting(edit graph), graph.source(64, 64))
  mended = graph.place(graph.crop(back, 0, 0, 64, 64), back, 0, 40_000)
  far = graph.place(bird, mended, 0, 100)
  near = graph.place(bird, front, 0, 50_000)
  both = join(edit graph, near, far, each(true, false))
  expect Plan.new(graph, [both]).bytes <= 23_211_520
}

test "a patch that's moved down by a crop waits before it's widened" {
  var graph = Graph.new()
  paint = painting(edit graph)
  moved = graph.crop(graph.crop(paint, 0, 0, 64, 64), 0, -40_000, 8192, 60_000)
  both = join(edit graph, moved, paint, each(false, true))

  // That's what placing the patch takes, and a row for the crop.
  expect Plan.new(graph, [both]).bytes == 10_305_792 + 4 * 8192
}

test "a preview waits for its haze once it's been reduced" {
  var graph = Graph.new()
  var full = graph.blur(painting(edit graph), 50)
  for _ in 0..20 { full = graph.overlay(painting(edit graph), full) }
  haze = graph.blur(graph.reduce(full, 16), 60)
  bold = graph.reduce(graph.thicken(full, 2), 16)
  preview = graph.overlay(haze, bold, 100)
  expect Plan.new(graph, [preview]).bytes <= 6 << 20
}

// A random graph, drawn along with one good order for its rows, in which only narrow pictures wait.
data Sketch {
  graph: Graph = Graph.new(),
  stages: List<Timed> = [],
  ring_rows: List<Int> = [],
  rng: Rng,
}

// The stage makes row y at `start + y * period`. It depends on some sources, and is `prompt` for
// those whose rows have a way to it with no wait.
data Timed { stage: Stage, start: Int, period: Int = 1, sources: Set<Stage>, prompt: Set<Stage> }

fn Timed.after(self, wait: Int) -> Timed {
  if wait == 0 { self } else { Timed { ..self, prompt: Set() } }
}

fn Timed.joined(self, top: Timed, stage: Stage) -> Timed {
  Timed { ..self, stage, sources: @sources.union(top.sources), prompt: @prompt.union(top.prompt) }
}

const wide = 500
const narrow = 2

fn Sketch.add(edit self, timed: Timed) -> Timed {
  @stages.push(timed)
  @ring_rows.push(1)
  timed
}

// A reader needs the input's rows from `top` on, for a first row that it makes at `start`.
fn Sketch.keep(edit self, input: Timed, top: Int, start: Int) {
  edit rows = @ring_rows[input.stage.number]
  rows = max(rows, (start - input.start).floor_div(input.period) - top + 1)
}

fn Sketch.source(edit self, width: Int, start: Int) -> Timed {
  stage = @graph.source(width, 10)
  @add(Timed { stage, start, sources: Set.of([stage]), prompt: Set.of([stage]) })
}

fn Sketch.blur(edit self, input: Timed, radius: Int) -> Timed {
  start = input.start + radius * input.period
  @keep(input, -radius, start)
  @add(Timed { ..input, stage: @graph.blur(input.stage, radius), start })
}

fn Sketch.reduce(edit self, input: Timed, factor: Int) -> Timed {
  start = input.start + factor - 1
  @keep(input, 0, start)
  @add(Timed { ..input, stage: @graph.reduce(input.stage, factor), start, period: factor })
}

fn Sketch.crop(edit self, input: Timed, y: Int, width: Int, start: Int) -> Timed {
  @keep(input, y, start)
  stage = @graph.crop(input.stage, 0, y, width, 10)
  @add(Timed { ..input.after(start - input.start - y), stage, start })
}

fn Sketch.overlay(edit self, top: Timed, bottom: Timed) -> Timed {
  @keep(top, 0, bottom.start)
  @add(bottom.joined(top.after(bottom.start - top.start), @graph.overlay(top.stage, bottom.stage)))
}

// Puts one picture on another, in either of the ways that this can be written.
fn Sketch.put(edit self, top: Timed, bottom: Timed) -> Timed {
  wait = if top.stage.width == narrow { @rng.below(2) * @rng.below(5000) } else { 0 }
  y = bottom.start - top.start - wait
  if @rng.below(2) == 0 {
    return @overlay(@crop(top, y, bottom.stage.width, bottom.start), bottom)
  }

  @keep(top, y, bottom.start)
  @add(bottom.joined(top.after(wait), @graph.place(top.stage, bottom.stage, 0, -y)))
}

fn Sketch.any(edit self) -> Timed {
  @stages[min(@rng.below(@stages.size * 3 / 2), @stages.size - 1)]
}

fn Sketch.grow(edit self) -> Timed {
  (input, width, y) = (@any(), [narrow, wide][@rng.below(2)], @rng.below(2) * @rng.below(5000))
  match @rng.below(8) {
    0 => @source(width, y)
    1 => @crop(input, y, width, input.start + y)
    2 => @blur(input, @rng.below(if input.stage.width == narrow { 900 } else { 9 }))
    3 => @overlay(@source(input.stage.width, input.start), input)
    else => @put(@any(), input)
  }
}

// A preview's bold branch is far ahead of its hazy one.
fn Sketch.preview(edit self, full: Timed) -> Timed {
  @overlay(@reduce(@blur(full, 2), 16), @blur(@reduce(full, 16), 1 + @rng.below(60)))
}

// Returns whether the sketch counts. It doesn't if its output could come sooner, since a plan has
// to deliver that as early as it can, whatever the cost.
fn expect_small_plan(seed: u32) -> Bool {
  var sketch = Sketch { rng: random.new(seed) }
  var last = sketch.source(wide, 0)
  _ = sketch.source(narrow, 0)
  for _ in 0..1 + sketch.rng.below(16) { last = sketch.grow() }
  if sketch.rng.below(3) == 0 { last = sketch.preview(last) }
  if last.prompt != last.sources { return false }

  plan = Plan.new(sketch.graph, [last.stage])
  used = sketch.stages.map(timed => timed.stage).filter(stage => plan.ring_rows(stage) > 0)
  planned = used.sum(stage => plan.ring_rows(stage) * stage.row_bytes())
  sketched = used.sum(stage => sketch.ring_rows[stage.number] * stage.row_bytes())

  // Strips may add a few rows to a ring.
  expect planned <= sketched + sketched / 4
  true
}

test "a plan is about as small as any order of rows in which only narrow pictures wait" (
  seed: u32,
) {
  _ = expect_small_plan(seed)
}

test "most of those sketches count" {
  expect List.filled_by(200, seed => expect_small_plan(u32(seed))).count(counts => counts) > 100
}

test "layers that are outputs are delivered at once, though they then have to wait" {
  var graph = Graph.new(), outputs = List<Stage>()
  paint = graph.source(1000, 120)
  var full = graph.blur(paint, 100)
  for at in 0..20 {
    outputs.push(graph.source(1000, 120))
    full = graph.overlay(outputs[at], full)
  }

  if each(false, true) { full = graph.place(graph.source(2, 2), full, 0, 50) }
  expect Plan.new(graph, [full]).bytes < 1_000_000

  var pipeline = Pipeline.new(Plan.new(graph, outputs + [full]), budget: 9 << 20), delivered = 0
  var row = List.filled(paint.row_bytes(), u8(0))
  while pipeline.status() != :needs(paint, 1) {
    match pipeline.status() {
      :needs(source, _) => pipeline.push(source, row[..source.row_bytes()])
      :ready(output, _) => {
        pipeline.pull(output, edit row)
        delivered += 1
      }
      :done => break
    }
  }

  expect delivered == 20
}
