import rowpipe { Graph, Offset, Pipeline, Plan }
import sim
import tasks
import ./support/scene { Scene }
import ./support/whole { Picture, grays, nine_grays, noise }

test "a piece covers what it lands on, and the rest of it is dropped" {
  (x, y, levels) =
    each((1, 1, [10, 20, 30, 40, 1, 2, 70, 3, 4]), (-1, -1, [4, 20, 30, 40, 50, 60, 70, 80, 90]))

  var scene = Scene {}
  both = scene.place(scene.source(grays(2, [1, 2, 3, 4])), scene.source(nine_grays()), x, y)
  scene.expect_picture(both, grays(3, levels))
}

test "a piece that misses the picture is still read, and takes no time to reach" {
  (x, y) = each((3, 0), (0, -2), (0, 1 << 40), (1 << 48, -(1 << 48)), (-(1 << 48), 1 << 48))
  var scene = Scene {}
  both = scene.place(scene.source(grays(2, [1, 2, 3, 4])), scene.source(nine_grays()), x, y)
  scene.expect_picture(both, nine_grays())
}

test "a piece is faded by its opacity" {
  var scene = Scene {}, expected = nine_grays()
  red = scene.source(Picture { width: 1, height: 1, bytes: [100, 0, 0, 128] })
  both = scene.place(red, scene.source(nine_grays()), 1, 2, 128)
  expected.bytes[28..32].copy_from([110, 60, 60, 255])
  scene.expect_picture(both, expected)
}

test "a piece of many blocks can start at any column, and be larger than what's below" {
  var scene = Scene {}
  (top, bottom) = (scene.source(noise(each(37, 90), 5, 1)), scene.source(noise(60, 3, 2)))
  both = scene.place(top, bottom, each(-17, 0, 3, 41), -1, each(99, 255))
  scene.expect_match([both])
}

test "a picture can be placed on itself" {
  (x, y, levels) = each(
    (0, 1, [10, 20, 30, 10, 20, 30, 40, 50, 60]),
    (1, -1, [10, 40, 50, 40, 70, 80, 70, 80, 90]),
  )

  var scene = Scene {}
  ground = scene.source(nine_grays())
  both = scene.place(ground, ground, x, y)
  scene.expect_picture(both, grays(3, levels))
}

fn on_itself(y: Offset, height: Int) -> Plan {
  var graph = Graph.new()
  paint = graph.source(1000, height)
  both = graph.place(paint, paint, 0, y)
  Plan.new(graph, [both])
}

test "a picture that meets itself remembers the rows between, whatever its height" {
  (sign, height) = (each(1, -1), each(1, 2_000_000))
  expect on_itself(sign * 10, height).bytes == (11 + 1) * 4000
  expect Pipeline.new(on_itself(sign * 10, height), budget: 1 << 20) succeeds
  expect Pipeline.new(on_itself(sign * 1_000_000, height), budget: 1 << 20) fails :over_budget(_)
}

test "a piece that's placed twice counts the distance, even if one copy misses the picture" {
  var graph = Graph.new()
  dot = graph.source(1, 1)
  once = graph.place(dot, graph.source(3, 3), 0, 0)
  twice = graph.place(dot, once, 0, 1000)
  plan = Plan.new(graph, [twice])
  expect plan.ring_rows(dot) == 1001 and plan.bytes == 4040
}

fn cloud_bytes(y: Offset, height: Int, are_all_outputs: Bool) -> Int {
  var graph = Graph.new()
  (cloud, pan) = (graph.blur(graph.source(600, 400), 8), graph.source(8192, height))
  both = graph.place(cloud, pan, 100, y)
  Plan.new(graph, if are_all_outputs { [both, cloud, pan] } else { [both] }).bytes
}

test "a piece costs what it would alone, wherever it is and however tall the pan" {
  var graph = Graph.new()
  cloud = graph.blur(graph.source(600, 400), 8)
  expect cloud_bytes(each(-200, 0, 1, 59_000), each(60_000, 6_000_000), each(false, true))
    == Plan.new(graph, [cloud]).bytes + 2 * 4 * 8192
}

test "a piece far down is asked for when it's nearly due" {
  var graph = Graph.new()
  (cloud, pan) = (graph.source(2, 9), graph.source(4, 600))
  soft = graph.blur(cloud, 3)
  both = graph.place(soft, pan, 0, 500)
  var pipeline = Pipeline.new(Plan.new(graph, [both, soft, pan]), budget: 1000), pan_rows = 0
  pipeline.run(
    read: (source, y, edit row) => {
      if source == cloud { expect pan_rows == 500 + y - 3 }
      pan_rows += Int(source == pan)
      row.fill(0)
    },
    write: (_, _, _) => {},
  )
}

test "a piece can be reduced, unless it's a branch of what's below" {
  var scene = Scene {}
  ground = scene.source(nine_grays())
  both = scene.place(scene.reduce(scene.source(grays(2, [1, 2, 3, 4])), 2), ground, 2, 2)
  scene.expect_picture(both, grays(3, [10, 20, 30, 40, 50, 60, 70, 80, 3]))

  inset = scene.place(scene.reduce(ground, 2), ground, 0, 0)
  expect Plan.new(scene.graph, [inset]) fails :different_speeds(5)
}

test "a piece that's much reduced can be as far away as any other" {
  var scene = Scene {}
  dot = scene.reduce(scene.reduce(scene.source(grays(2, [1, 2, 3, 4])), 1000), 1000)
  both = scene.place(dot, scene.source(nine_grays()), 1 << 48, each(1 << 48, -(1 << 48)))
  scene.expect_picture(both, nine_grays())
}

test "an offset beyond 2^48 is the caller's mistake" {
  sim.allow_panics(1)
  (far, is_crop) = (each(1, -1) * ((1 << 48) + 1), each(false, true))
  expect tasks.isolated(() => {
    var graph = Graph.new()
    paint = graph.source(1, 1)
    if is_crop { graph.crop(paint, far, 0, 1, 1) } else { graph.place(paint, paint, 0, far) }
  }) fails tasks.StopReport
}
