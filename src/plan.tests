import random { Rng }
import sim
import /tests/support/collage { Collage }
import /tests/support/drive
import /tests/support/sample { Limits, Sample }
import ./page { Page }
import ./pipeline { Pipeline }

test "a source that goes straight out needs one row" {
  var graph = Graph.new()
  paint = graph.source(10, each(1, 1000, 1 << 56))
  plan = Plan.new(graph, [paint])
  expect plan.ring_rows(paint) == 1 and plan.bytes == 40
}

test "a stage that no output depends on needs nothing" {
  var graph = Graph.new()
  unused = graph.source(1000, 5)
  _ = graph.blur(unused, 3)
  paint = graph.source(10, 5)
  plan = Plan.new(graph, [paint])
  expect plan.ring_rows(unused) == 0 and plan.bytes == 40
  expect Plan.new(graph, []).bytes == 0
}

test "a blur needs its window's rows, and the sums of its columns" {
  var graph = Graph.new()
  paint = graph.source(10, each(1, 1000, 1 << 56))
  blurred = graph.blur(paint, 2)
  plan = Plan.new(graph, [blurred])
  expect plan.ring_rows(paint) == 5 and plan.ring_rows(blurred) == 1
  expect plan.bytes == 6 * 40 + (10 + 5) * 16
}

// The rings alone come to 2^63 - 2^49 bytes, and the blur's sums take it over.
test "a plan whose bytes can't be counted is refused" {
  var graph = Graph.new()
  blurred = graph.blur(graph.source(1 << 46, 1), 16_382)
  expect Plan.new(graph, [blurred]) fails :too_large
}

// These graphs need no whole pictures, so their filters can reach far.
fn far_reaching_plan(edit rng: Rng, width: Int, height: Int) -> Plan {
  limits = Limits { steps: 8, blur: 13, thicken: 17 }
  sample = Sample.new(u32(rng.below(1 << 32)), width, height, limits)
  Plan.new(sample.graph, sample.outputs)
}

// Returns the plan in strips whether or not that pays, or none if its pictures are too narrow.
fn Plan.in_strips(self, count: Size, rows: Size) -> Plan? {
  timetable = @layout.timetable
  page = try Page.of(@nodes, timetable, @nodes.map(_ => true))
  strips = try page.cut(count, @nodes)
  layout = Layout.in_batches(@nodes, timetable, rows * page.pixel, strips)
  Plan { ..self, bytes: layout.bytes, layout }
}

// Rows come in stretches that are full of color, and others that are nearly clear.
fn draw_row(source: Stage, y: Int, edit row: [u8]) {
  var rng = random.new(u64(1000 * y + source.number))
  row.fill(0)
  for _ in 0..(if (y + source.number) % 7 < 2 { source.width } else { 1 + source.width / 100 }) {
    alpha = 1 + rng.below(255)
    row[4 * rng.below(source.width)..][..4].copy_from([
      u8(alpha),
      u8(rng.below(alpha)),
      0,
      u8(alpha),
    ])
  }
}

// Returns whether the graph could be cut.
fn expect_same_in_strips(seed: u32) -> Bool {
  var rng = random.new(seed)
  count = 2 + rng.below(5)
  (width, height) = (count * (50 + rng.below(100)), 1 + rng.below(24))
  plan = far_reaching_plan(edit rng, width + rng.below(count), height)
  cut = plan.in_strips(count, 1 + rng.below(4)) else return false
  expected = drive.by_run(plan, draw_row)
  expect drive.by_run(cut, draw_row) == expected
  expect drive.by_hand(cut, draw_row) == expected
  true
}

test "any graph gives the same pictures in strips" (seed: u32) { _ = expect_same_in_strips(seed) }

test "most of those graphs can be cut" {
  expect List.filled_by(20, seed => expect_same_in_strips(u32(seed))).count(was_cut => was_cut) > 10
}

// Returns whether the collage could be cut.
fn expect_collage_in_strips(seed: u32, skips: [Bool] = [], has_insets: Bool = false) -> Bool {
  var rng = random.new(seed)
  count = 2 + rng.below(3)
  var collage = Collage.new(seed, count * 60 + rng.below(60), 1 + rng.below(12), skips: skips)
  if has_insets { collage.add_insets() }
  plan = Plan.new(collage.scene.graph, collage.outputs)
  cut = plan.in_strips(count, 1 + rng.below(4)) else return false
  scene = collage.scene
  scene.expect_traffic(scene.by_run(cut), collage.outputs)
  scene.expect_traffic(scene.by_hand(cut), collage.outputs)
  true
}

test "pieces and crops leave no seams" (seed: u32) { _ = expect_collage_in_strips(seed) }

test "sources that skip leave no seams" (seed: u32, skips: [Bool; 8]) {
  _ = expect_collage_in_strips(seed, skips)
}

test "most of those collages can be cut" {
  expect List.filled_by(20, seed => expect_collage_in_strips(u32(seed))).count(was_cut => was_cut)
    > 10
}

test "insets at many scales leave no seams" {
  were_cut = List.filled_by(8, seed => expect_collage_in_strips(u32(seed), has_insets: true))
  expect were_cut.count(was_cut => was_cut) > 4
}

// What a pipeline takes from the heap that its plan doesn't count.
fn bookkeeping(plan: Plan) -> Int {
  sim.bytes_allocated(() => { _ = Pipeline.new(plan, plan.bytes) }) - plan.bytes
}

// How much of that comes from having this many strips, and not two.
fn bookkeeping_of_strips(plan: Plan, count: Size) -> Int {
  many = plan.in_strips(count, 4) else panic("the pictures are wide enough to cut")
  two = plan.in_strips(2, 4) else panic("the pictures are wide enough to cut")
  expect 0 <= bookkeeping(many) <= 1000 * (plan.nodes.size + count)
  bookkeeping(many) - bookkeeping(two)
}

type StripCount = Int where 3 <= it <= 32

// The claims count the items of lists, so only this can see spare room, or a record that has grown.
test "the plan counts all that a stage takes in a strip" (seed: u32, count: StripCount) {
  var rng = random.new(seed), graph = Graph.new()
  width = count * (1500 + rng.below(600))
  paint = graph.source(width, 1)
  expect bookkeeping_of_strips(far_reaching_plan(edit rng, width, 1), count)
    == bookkeeping_of_strips(Plan.new(graph, [paint]), count)
}

test "however the waits are moved, each output is as early as its sources allow" (seed: u32) {
  collage = Collage.new(seed, 40, 1)
  plan = Plan.new(collage.scene.graph, collage.outputs)
  timings = plan.layout.timetable.timings
  var earliest = List<i128>()
  for number, node in plan.nodes {
    readies = node.operation.sides().map(side => {
      (input, window) = (node.operation.input(side).number, node.operation.window(side))
      earliest[input] + i128(window.down + window.below) * timings[input].period.ticks
    })

    earliest.push(readies.max() else timings[number].delay)
    if node.operation is :output(_) { expect timings[number].delay == earliest[number] }
  }
}
