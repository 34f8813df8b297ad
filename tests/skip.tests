// Sources that are able to skip. Each time that a scene is run, or pushed and pulled, it checks
// that the pipeline asks for just its `rows_to_ask`.

import rowpipe { Graph, Pipeline, Plan, Stage }
import ./support/scene { Scene }
import ./support/whole { clear, grays }

fn tens(edit scene: Scene, can_skip: Bool = true) -> Stage {
  scene.source(grays(1, [10, 20, 30, 40, 50, 60]), can_skip)
}

fn ones(edit scene: Scene) -> Stage { scene.source(grays(1, [1, 2, 3]), can_skip: true) }

data Case { x: Int = 0, y: Int, levels: List<Int>, rows: List<Int> }

test "a source is asked for just the rows that are level with its frame" {
  case = each(
    Case { y: 2, levels: [30, 40], rows: [2, 3] },
    Case { y: -1, levels: [clear, 10], rows: [0] },
    Case { y: 6, levels: [clear, clear], rows: [] },
    Case { x: 5, y: 2, levels: [clear, clear], rows: [2, 3] },
  )

  var scene = Scene {}
  paint = tens(edit scene)
  frame = scene.crop(paint, case.x, case.y, 1, 2)
  scene.expect_picture(frame, grays(1, case.levels))
  expect scene.rows_to_ask(paint, [frame]) == case.rows
}

test "a source that can't skip is asked for every row, in the same bytes" {
  var scene = Scene {}, skipping = Scene {}
  paint = tens(edit scene, can_skip: false)
  frame = scene.crop(paint, 0, 2, 1, 2)
  scene.expect_picture(frame, grays(1, [30, 40]))
  expect scene.rows_to_ask(paint, [frame]) == [0, 1, 2, 3, 4, 5]

  twin = skipping.crop(tens(edit skipping), 0, 2, 1, 2)
  expect Plan.new(scene.graph, [frame]).bytes == Plan.new(skipping.graph, [twin]).bytes
}

test "a piece isn't asked for the rows that hang outside" {
  case = each(
    Case { y: -2, levels: [3, 20, 30, 40, 50, 60], rows: [2] },
    Case { y: 5, levels: [10, 20, 30, 40, 50, 1], rows: [0] },
    Case { y: 1 << 40, levels: [10, 20, 30, 40, 50, 60], rows: [] },
  )

  var scene = Scene {}
  (piece, paint) = (ones(edit scene), tens(edit scene))
  both = scene.place(piece, paint, 0, case.y)
  scene.expect_picture(both, grays(1, case.levels))
  expect scene.rows_to_ask(piece, [both]) == case.rows
  expect scene.rows_to_ask(paint, [both]) == [0, 1, 2, 3, 4, 5]
}

test "a piece that's off to one side, hidden or covered skips nothing" {
  (x, opacity) = each((9, 255), (0, 0), (0, 255))
  var scene = Scene {}
  (piece, paint) = (ones(edit scene), tens(edit scene))
  covered = scene.overlay(paint, scene.place(piece, paint, x, 1, u8(opacity)), 255)
  scene.expect_picture(covered, scene.picture(paint))
  expect scene.rows_to_ask(piece, [covered]) == [0, 1, 2]
}

test "a frame reaches back through a placing, to each source that can skip" {
  can_skip = each(true, false)
  var scene = Scene {}
  (piece, paint) = (ones(edit scene), tens(edit scene, can_skip))
  frame = scene.crop(scene.place(piece, paint, 0, 1), 0, 3, 1, 2)
  scene.expect_picture(frame, grays(1, [3, 50]))
  expect scene.rows_to_ask(piece, [frame]) == [2]

  rows: List<Int> = if can_skip { [3, 4] } else { [0, 1, 2, 3, 4, 5] }
  expect scene.rows_to_ask(paint, [frame]) == rows
}

test "a filter needs more rows before a crop, but not after it" {
  var scene = Scene {}
  paint = tens(edit scene)
  small = scene.crop(scene.reduce(paint, 2), 0, 1, 1, 1)
  scene.expect_picture(small, grays(1, [35]))
  expect scene.rows_to_ask(paint, [small]) == [2, 3]

  soft = scene.blur(scene.crop(paint, 0, 2, 1, 2), 1)
  scene.expect_picture(soft, grays(1, [33, 37]))
  expect scene.rows_to_ask(paint, [soft]) == [2, 3]
}

test "the rows between two frames count as used, and so does a piece that lies there" {
  var scene = Scene {}
  (dot, paint) = (scene.source(grays(1, [7]), can_skip: true), tens(edit scene))
  both = scene.place(dot, paint, 0, 2)
  frames = [scene.crop(both, 0, 1, 1, 1), scene.crop(both, 0, 4, 1, 1)]
  expect scene.stream(frames) == [grays(1, [20]), grays(1, [50])]
  scene.expect_match_by_hand(frames)
  expect scene.rows_to_ask(paint, frames) == [1, 2, 3, 4] and scene.rows_to_ask(dot, frames) == [0]
}

test "a refused row goes by its own number, and can be supplied again" {
  var graph = Graph.new(), written = List<u8>()
  paint = graph.source(1, 6, can_skip: true)
  frame = graph.crop(paint, 0, 2, 1, 2)
  var pipeline = Pipeline.new(Plan.new(graph, [frame]), budget: 8)
  glare: [u8; 4] = [200, 0, 0, 100]
  expect pipeline.push(paint, glare) fails :not_premultiplied(0, 2)
  expect pipeline.run(
    (_, _, edit row) => row.copy_from(glare),
    (_, _, _) => {},
  ) fails :not_premultiplied(0, 2)

  expect pipeline.status() == :needs(paint, 2)
  pipeline.push(paint, [30, 30, 30, 255])
  pipeline.run(
    read: (_, y, edit row) => {
      expect y == 3
      row.copy_from([40, 40, 40, 255])
    },
    write: (_, _, row) => written.extend(row),
  )

  expect written == grays(1, [30, 40]).bytes
}

test "a graph is refused just the same, even for a source that would never be asked" {
  var graph = Graph.new()
  can_skip = each(false, true)
  (paint, vast) = (graph.source(4, 4, can_skip), graph.source(1 << 46, 1, can_skip))
  inset = graph.crop(graph.place(graph.reduce(paint, 2), paint, 0, 0), 0, 9, 1, 1)
  expect Plan.new(graph, [inset]) fails :different_speeds(3)

  soft = graph.crop(graph.blur(vast, 16_382), 0, 9, 1, 1)
  expect Plan.new(graph, [soft]) fails :too_large

  shadow = graph.crop(graph.place(paint, paint, 0, 1 << 20), 0, 9, 1, 1)
  expect Pipeline.new(Plan.new(graph, [shadow]), budget: 1 << 20) fails :over_budget(_)
}

test "a blur before the frame needs the rows that it reaches, as README.md shows" {
  var graph = Graph.new(), asked = List<Int>()
  paint = graph.source(width: 1, height: 60_000, can_skip: true)
  frame = graph.crop(graph.blur(paint, 12), 0, 30_000, 1, 2160)
  var pipeline = Pipeline.new(Plan.new(graph, [frame]), budget: 1000)
  pipeline.run(
    read: (_, y, edit row) => {
      asked.push(y)
      row.fill(255)
    },
    write: (_, _, row) => { expect row == [255; 4] },
  )

  expect asked == List.filled_by(32_172 - 29_988, at => 29_988 + at)
}
