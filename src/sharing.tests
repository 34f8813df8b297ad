import random
import ./filter { workspace_bytes }
import ./graph { Graph, Stage }
import ./plan { Plan }

fn pan(width: Int, height: Int) -> Plan { pan_with(width, height, (edit _, full) => full) }

// `finish` adds stages before the reductions.
fn pan_with(width: Int, height: Int, finish: fn(edit Graph, Stage) -> Stage) -> Plan {
  var graph = Graph.new()
  (paint, lines) = (graph.source(width, height), graph.source(width, height))
  glow = graph.blur(graph.blur(graph.blur(paint, 12), 12), 12)
  ground =
    graph.overlay(graph.blur(graph.thicken(lines, 16), 4), graph.overlay(glow, paint, 110), 70)
  inked = graph.overlay(graph.thicken(lines, 2), ground)
  full = finish(edit graph, inked)
  half = graph.reduce(full, 2)
  preview = graph.reduce(half, 3)
  Plan.new(graph, [full, half, preview])
}

test "a wide and busy graph gets strips, at any height" {
  layout = pan(8192, each(1, 60_000, 1 << 56)).layout
  expect layout.strips.size == 4 and layout.batch_ticks == 4
  expect layout.bytes == pan(8192, 100).bytes
}

test "a narrow graph, or one that does little, stays on one core" {
  expect pan(500, 100).layout.strips.size == 1

  var graph = Graph.new()
  small = graph.reduce(graph.source(8192, 100), 3)
  expect Plan.new(graph, [small]).layout.strips.size == 1
}

// The caps are written out, since callers' budgets go by them, and a slip could raise `memory_cap`.
test "a pan of any width stays within its cap" {
  (width, bytes) = each(
    (1, 2288),
    (80, 52728),
    (2048, 1309624),
    (4099, 2619544),
    (8192, 5233592),
    (100000, 63868300),
  )
  expect pan(width, 100).bytes <= bytes
}

test "no filter's workspace has outgrown its plain one" (width: u16, radius: u16) {
  var graph = Graph.new()
  paint = graph.source(1 + Int(width), 9)
  outputs = [
    graph.blur(paint, radius),
    graph.thicken(paint, radius),
    graph.reduce(paint, 1 + Int(radius)),
  ]
  for output in outputs {
    plan = Plan.new(graph, [output])
    expect plan.layout.strips.size > 1
      or plan.bytes <= memory_cap(plan.nodes, plan.layout.timetable.timings)
  }
}

fn with_pieces(edit graph: Graph, ground: Stage, count: Int) -> Stage {
  var full = ground
  for at in 0..count {
    full = graph.place(graph.source(600, 400), full, 1001 * at % 7600, 7000 * at)
  }

  full
}

// Each strip has between a fifth and a third of the pan's first output.
fn expect_even_strips(plan: Plan) {
  expect plan.layout.strips.size == 4
  full = plan.nodes[plan.nodes.size - 3].operation.input(:first)
  for slats in plan.layout.strips {
    expect full.row_bytes() / 5 < slats[full.number].size < full.row_bytes() / 3
  }
}

test "a pan with pieces gets even strips, and so does its frame" {
  (count, is_cropped) = (each(0, 8, 200), each(false, true))
  plan = pan_with(8192, 60_000, (edit graph, ground) => {
    full = with_pieces(edit graph, ground, count)
    if is_cropped { graph.crop(full, 253, 3, 7680, 50_000) } else { full }
  })

  expect_even_strips(plan)
  expect plan.layout.batch_ticks == 4
}

test "a pan keeps its strips under a piece that's far away, very soft or much reduced" {
  (x, radius, factor) = each((1 << 48, 0, 1), (-(1 << 48), 0, 1), (2400, 3000, 1), (99, 1, 37))
  expect_even_strips(pan_with(8192, 100, (edit graph, ground) => {
    piece = graph.reduce(graph.blur(graph.source(600, 400), radius), factor)
    graph.place(piece, ground, x, 0)
  }))
}

test "a piece takes memory only in the strips that it lands on" {
  plan = pan_with(66_000, 100, (edit graph, ground) => {
    graph.place(graph.blur(graph.source(600, 400), 100), ground, 100, 0)
  })

  blur = plan.nodes.first_where(node => node.operation is :blur(_, 100)) else never
  expect plan.layout.strips.size == 32
  for slats in plan.layout.strips[1..] {
    expect slats[blur.stage.number].size == 0 and workspace_bytes(blur.operation, 0) == 0
  }
}

test "strips that would each hold most of the picture are given up" {
  plan = pan_with(8192, 100, (edit graph, ground) => graph.place(ground, ground, 4000, 0))
  expect plan.layout.strips.size == 1
}

fn soft_layers(radius: Int) -> Plan {
  var graph = Graph.new()
  var full = graph.source(8192, 60_000)
  for _ in 0..8 {
    var layer = graph.source(8192, 60_000)
    for _ in 0..3 { layer = graph.blur(layer, radius) }
    full = graph.overlay(layer, full)
  }

  Plan.new(graph, [full])
}

test "layers still share the cores when their softness is turned down to 0" {
  layout = soft_layers(each(0, 1)).layout
  expect layout.strips.size == 4 and layout.batch_ticks == 4
}

// These are what the graphs would need if their blur of radius 0 had sums.
test "the sums that a blur of radius 0 saves never buy strips that cost more" {
  (last_radius, bytes) = each((25, 2_660_504), (50, 4_131_936))
  var graph = Graph.new()
  var soft = graph.source(8192, 100)
  for radius in [0, 1, 1, 1, last_radius] { soft = graph.blur(soft, radius) }
  expect Plan.new(graph, [soft]).bytes <= bytes
}

fn pan_with_logo(size: Int, factor: Int) -> Plan {
  pan_with(8192, 60_000, (edit graph, ground) => {
    graph.place(graph.reduce(graph.source(size, size), factor), ground, 100, 100)
  })
}

test "a pan shares the cores as well under a large logo that's reduced" {
  (size, factor) = each((4096, 16), (2048, 32))
  plan = pan_with_logo(size, factor)
  expect_even_strips(plan)
  expect plan.layout.batch_ticks == 4 * factor
}

// Once it's reduced, a piece may be a speck, or nearly as wide as the pan.
test "a pan keeps its strips under any pieces that are reduced" (seed: u32) {
  var rng = random.new(seed)
  expect_even_strips(pan_with(8192, 60_000, (edit graph, ground) => {
    var full = ground
    for _ in 0..1 + rng.below(1 << rng.below(5)) {
      factor = 2 + rng.below(2 << rng.below(13))
      width = (1 + rng.below(8191)) * [1, factor][rng.below(2)]
      var piece = graph.source(width, 100)
      if rng.below(3) == 0 { piece = graph.blur(piece, rng.below(30)) }
      piece = graph.reduce(piece, factor)
      if rng.below(3) == 0 {
        piece = graph.reduce(graph.thicken(piece, 2), 1 + rng.below(100))
      }

      full = graph.place(piece, full, rng.below(9000) - 500, rng.below(60_000))
    }

    full
  }))
}

// Returns the plan's strips, its bytes, and how many rows of its first source it keeps.
fn figures(plan: Plan) -> (Int, Int, Int) {
  (plan.layout.strips.size, plan.bytes, plan.ring_rows(plan.nodes[0].stage))
}

test "the studio's pan takes exactly these bytes" {
  expect figures(pan(8192, 60_000)) == (4, 5_213_832, 40)
}

test "a large reduced logo leaves the pan its full batches, and a small one shortens them" {
  (size, factor, bytes, rows) =
    each((4096, 16, 5_628_000, 40), (2048, 32, 5_569_776, 40), (256, 8, 5_000_184, 37))
  expect figures(pan_with_logo(size, factor)) == (4, bytes, rows)
}

test "layers take exactly these bytes, with their softness at 0 and at 1" {
  expect soft_layers(0).bytes == 2_384_784
  expect soft_layers(1).bytes == 5_624_848
}
