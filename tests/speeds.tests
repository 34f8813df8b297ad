// Graphs whose pictures are reduced by different amounts.

import random
import rowpipe { Factor, Graph, Offset, Plan, Refusal, Stage }
import ./support/scene { Scene }
import ./support/whole { grays }

fn expect_advice(graph: Graph, outputs: [Stage], stage: Size) {
  expect Plan.new(graph, outputs) fails :different_speeds(stage)
  expect "{Refusal.different_speeds(stage)}"
    == "stage {stage} would need a picture's rows at two speeds, since one of its uses is "
      + "reduced more than another: add a source for each use"
}

test "a logo on a painting and on its half-size copy needs a source for each use" {
  var graph = Graph.new()
  (paint, logo) = (graph.source(8192, 60_000), graph.source(64, 64))
  full = graph.place(logo, paint, 9, 9)
  half = graph.reduce(paint, 2)
  shared = graph.place(logo, half, 9, 9)
  expect_advice(graph, [full, shared], 4)

  separate = graph.place(graph.source(64, 64), half, 9, 9)
  expect Plan.new(graph, [full, separate]) succeeds
}

test "so does a painting's own reduction that's placed on it" {
  var graph = Graph.new()
  paint = graph.source(8192, 60_000)
  inset = graph.place(graph.reduce(paint, 2), paint, 0, 0)
  expect_advice(graph, [inset], 2)
}

// Each names earlier stages by their numbers.
type Step = source | reduce(Size, Int) | place(Size, Size)

fn any_steps(seed: u32) -> List<Step> {
  var rng = random.new(seed)
  List.filled_by(9, count => match if count < 2 { 0 } else { rng.below(6) } {
    0 => Step.source
    1 | 2 => Step.reduce(rng.below(count), 1 + rng.below(3))
    else => Step.place(rng.below(count), rng.below(count))
  })
}

fn Step.add_to(self, edit graph: Graph, input: fn(edit Graph, Size) -> Stage) -> Stage {
  match self {
    :source => graph.source(40, 40)
    :reduce(number, factor) => graph.reduce(input(edit graph, number), factor)
    :place(top, bottom) => {
      piece = input(edit graph, top)
      graph.place(piece, input(edit graph, bottom), 1, 1)
    }
  }
}

fn with_own_sources(edit graph: Graph, steps: [Step], number: Size) -> Stage {
  steps[number].add_to(edit graph, (edit same, input) => with_own_sources(edit same, steps, input))
}

// Returns whether the graph was refused. Every stage is an output.
fn expect_true_advice(seed: u32) -> Bool {
  steps = any_steps(seed)
  var graph = Graph.new(), stages = List<Stage>()
  for number, step in steps {
    stages.push(step.add_to(edit graph, (edit _, input) => stages[input]))
    _ = Plan.new(graph, stages) catch _ {
      // The stages before this one were accepted, so it's the one at fault.
      expect_advice(graph, stages, number)
      expect steps[..number].any(earlier => earlier is :reduce(_, factor) and factor > 1)

      var cured = Graph.new()
      outputs = List.filled_by(steps.size, output => with_own_sources(edit cured, steps, output))
      expect Plan.new(cured, outputs) succeeds
      return true
    }
  }

  false
}

test "any refusal for different speeds names the stage at fault, and its cure works" (seed: u32) {
  _ = expect_true_advice(seed)
}

test "many of those graphs are refused" {
  expect List.filled_by(40, seed => expect_true_advice(u32(seed))).count(refused => refused) > 8
}

test "a contact sheet of paintings with factors of their own fits in 64 MiB" {
  (first, count, spacing) = each((100, 12, 100), (41, 24, 200))
  var graph = Graph.new()
  var sheet = graph.source(count * spacing, 500)
  for at in 0..count {
    small = graph.reduce(graph.source(8192, 500 * (first + at)), first + at)
    sheet = graph.place(small, sheet, spacing * at, 0)
  }

  expect Plan.new(graph, [sheet]).bytes <= 64 << 20
}

// A piece's source is blurred, reduced, blurred and reduced again.
data Piece { radii: [u8; 2], factors: [Factor; 2], y: Offset }

// The pictures are too narrow to cut into strips, which would add bytes of their own.
fn sheet_bytes(pieces: [Piece]) -> Int {
  var graph = Graph.new()
  var sheet = graph.source(10, 10)
  for piece in pieces {
    var small = graph.source(12, 100)
    for at in 0..2 {
      small = graph.reduce(graph.blur(small, piece.radii[at]), piece.factors[at])
    }

    sheet = graph.place(small, sheet, 0, piece.y)
  }

  Plan.new(graph, [sheet]).bytes
}

test "separate pieces cost what each would alone, whatever their factors" (seed: u32) {
  var rng = random.new(seed)
  most = 4 << rng.below(14)
  pieces = List.filled_by(rng.below(30), _ => Piece {
    radii: [u8(rng.below(30)), u8(rng.below(30))],
    factors: [1 + rng.below(most), 1 + rng.below(most)],
    y: rng.below(1 << 49) - (1 << 48),
  })

  bare = sheet_bytes([])
  expect sheet_bytes(pieces) - bare == pieces.sum(piece => sheet_bytes([piece]) - bare)
}

test "the factors along one route can multiply to just under 2^63" {
  var scene = Scene {}
  dot = scene.source(grays(1, [10]))
  small = scene.graph.reduce(scene.graph.reduce(dot, 1 << 21), 1 << 21)
  smallest = scene.graph.reduce(small, (1 << 21) - 1)
  expect Plan.new(scene.graph, [smallest]).bytes == 25_165_824
  expect scene.stream([smallest]) == [grays(1, [10])]

  too_small = scene.graph.reduce(small, 1 << 21)
  expect Plan.new(scene.graph, [too_small]) fails :too_large
  expect "{Refusal.too_large}" == "the graph's rows or bytes can't be counted in 64 bits"
}
