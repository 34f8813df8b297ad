// Where rows wait, when one branch is ahead of another.

import random { Rng }
import rowpipe { Graph, Plan, Stage }

fn painting(edit graph: Graph) -> Stage { graph.source(8192, 60_000) }

fn join(edit graph: Graph, top: Stage, bottom: Stage, is_placed: Bool) -> Stage {
  if is_placed { graph.place(top, bottom, 0, 0) } else { graph.overlay(top, bottom) }
}

test "a patch and a bird wait in their own rings, however their paintings are joined" {
  var graph = Graph.new()
  (back, front, bird) = (painting(edit graph), painting(edit graph), graph.source(64, 64))
  mended = graph.place(graph.crop(back, 0, 0, 64, 64), back, 0, 40_000)
  far = graph.place(bird, mended, 0, 100)
  near = graph.place(bird, front, 0, 50_000)
  both = join(edit graph, near, far, each(true, false))
  expect Plan.new(graph, [both]).bytes <= 23_211_520
}

test "a patch that's moved down by a crop waits before it's widened" {
  var graph = Graph.new()
  paint = painting(edit graph)
  moved = graph.crop(graph.crop(paint, 0, 0, 64, 64), 0, -40_000, 8192, 60_000)
  both = join(edit graph, moved, paint, each(false, true))

  // That's what placing the patch takes, and a row for the crop.
  expect Plan.new(graph, [both]).bytes == 10_305_792 + 4 * 8192
}

test "a preview waits for its haze once it's been reduced" {
  var graph = Graph.new()
  var full = graph.blur(painting(edit graph), 50)
  for _ in 0..20 { full = graph.overlay(painting(edit graph), full) }
  haze = graph.blur(graph.reduce(full, 16), 60)
  bold = graph.reduce(graph.thicken(full, 2), 16)
  preview = graph.overlay(haze, bold, 100)
  expect Plan.new(graph, [preview]).bytes <= 6 << 20
}

// A random graph, drawn along with one good order for its rows, in which only narrow pictures wait.
data Sketch {
  graph: Graph = Graph.new(),
  stages: List<Timed> = [],
  ring_rows: List<Int> = [],
  rng: Rng,
}

// The stage makes row y at `start + y * period`.
data Timed { stage: Stage, start: Int, period: Int = 1 }

const wide = 500
const narrow = 2

fn Sketch.add(edit self, stage: Stage, start: Int, period: Int = 1) -> Timed {
  @stages.push(Timed { stage, start, period })
  @ring_rows.push(1)
  Timed { stage, start, period }
}

// A reader needs the input's rows from `top` on, for a first row that it makes at `start`.
fn Sketch.keep(edit self, input: Timed, top: Int, start: Int) {
  edit rows = @ring_rows[input.stage.number]
  rows = max(rows, (start - input.start).floor_div(input.period) - top + 1)
}

fn Sketch.source(edit self, width: Int, start: Int) -> Timed {
  @add(@graph.source(width, 10), start)
}

fn Sketch.blur(edit self, input: Timed, radius: Int) -> Timed {
  start = input.start + radius * input.period
  @keep(input, -radius, start)
  @add(@graph.blur(input.stage, radius), start, input.period)
}

fn Sketch.reduce(edit self, input: Timed, factor: Int) -> Timed {
  @keep(input, 0, input.start + factor - 1)
  @add(@graph.reduce(input.stage, factor), input.start + factor - 1, factor)
}

fn Sketch.crop(edit self, input: Timed, y: Int, width: Int, start: Int) -> Timed {
  @keep(input, y, start)
  @add(@graph.crop(input.stage, 0, y, width, 10), start)
}

fn Sketch.overlay(edit self, top: Timed, bottom: Timed) -> Timed {
  @keep(top, 0, bottom.start)
  @add(@graph.overlay(top.stage, bottom.stage), bottom.start, bottom.period)
}

// Puts one picture on another, in either of the ways that this can be written.
fn Sketch.put(edit self, top: Timed, bottom: Timed) -> Timed {
  wait = if top.stage.width == narrow { @rng.below(2) * @rng.below(5000) } else { 0 }
  y = bottom.start - top.start - wait
  if @rng.below(2) == 0 {
    return @overlay(@crop(top, y, bottom.stage.width, bottom.start), bottom)
  }

  @keep(top, y, bottom.start)
  @add(@graph.place(top.stage, bottom.stage, 0, -y), bottom.start)
}

fn Sketch.any(edit self) -> Timed {
  @stages[min(@rng.below(@stages.size * 3 / 2), @stages.size - 1)]
}

fn Sketch.grow(edit self) -> Timed {
  (input, width, y) = (@any(), [narrow, wide][@rng.below(2)], @rng.below(2) * @rng.below(5000))
  match @rng.below(8) {
    0 => @source(width, y)
    1 => @crop(input, y, width, input.start + y)
    2 => @blur(input, @rng.below(if input.stage.width == narrow { 900 } else { 9 }))
    3 => @overlay(@source(input.stage.width, input.start), input)
    else => @put(@any(), input)
  }
}

// A preview's bold branch is far ahead of its hazy one.
fn Sketch.preview(edit self, full: Timed) -> Timed {
  @overlay(@reduce(@blur(full, 2), 16), @blur(@reduce(full, 16), 1 + @rng.below(60)))
}

// Returns the bytes of the plan's rings, and of the sketch's.
fn ring_bytes(seed: u32) -> (Int, Int) {
  var sketch = Sketch { rng: random.new(seed) }
  var last = sketch.source(wide, 0)
  _ = sketch.source(narrow, 0)
  for _ in 0..1 + sketch.rng.below(16) { last = sketch.grow() }
  if sketch.rng.below(3) == 0 { last = sketch.preview(last) }

  plan = Plan.new(sketch.graph, [last.stage])
  used = sketch.stages.map(timed => timed.stage).filter(stage => plan.ring_rows(stage) > 0)
  (
    used.sum(stage => plan.ring_rows(stage) * stage.row_bytes()),
    used.sum(stage => sketch.ring_rows[stage.number] * stage.row_bytes()),
  )
}

// Strips may add a few rows to a ring.
test "a plan is about as small as any order of rows in which only narrow pictures wait" (
  seed: u32,
) {
  (planned, sketched) = ring_bytes(seed)
  expect planned <= sketched + sketched / 4
}
