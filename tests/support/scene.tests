// Builds a graph and works out each of its pictures whole, so that the two can be compared.

import rowpipe { Graph, Plan, Stage }
import ./drive { Traffic }
import ./whole { Picture }

pub data Scene {
  graph: Graph = Graph.new(),
  pictures: List<Picture> = [],
  // The sources that each stage depends on.
  sources: List<List<Stage>> = [],
  skippers: List<Stage> = [],
  uses: List<Use> = [],
}

// The rows of an input that each of the reader's rows is made from. Some may be outside it.
pub data Use { reader: Int, input: Stage, rows: List<List<Int>> }

pub fn Scene.picture(self, stage: Stage) -> read Picture { @pictures[stage.number] }

fn Scene.sources_of(self, stages: [Stage]) -> List<Stage> {
  Set.of(stages.flat_map(stage => @sources[stage.number])).keys()
}

fn Scene.add(edit self, take picture: Picture, inputs: [Stage]) {
  @pictures.push(picture)
  @sources.push(@sources_of(inputs))
}

// Row y of the newest picture is made from `count` of the input's rows, from `first(y)` on.
fn Scene.add_use(edit self, input: Stage, count: Int, first: fn(Int) -> Int) {
  reader = @pictures.size - 1
  rows = List.filled_by(@pictures[reader].height, y => List.filled_by(count, at => first(y) + at))
  @uses.push(Use { reader, input, rows })
}

// Follows each row back from the outputs, and fills in the gaps at each stage.
fn Scene.used_rows(self, number: Int, outputs: [Stage]) -> List<Int> {
  all = List.filled_by(@pictures[number].height, y => Int(y))
  if outputs.any(output => output.number == number) { return all }

  wanted = @uses
    .filter(use => use.input.number == number)
    .flat_map(use => @used_rows(use.reader, outputs).flat_map(y => use.rows[y]))
    .filter(y => 0 <= y < all.size)
  all.filter(y => wanted.any(above => above <= y) and wanted.any(below => below >= y))
}

// The rows that a source has to be asked for, if the outputs depend on it.
pub fn Scene.rows_to_ask(self, source: Stage, outputs: [Stage]) -> List<Int> {
  if @skippers.has(source) { return @used_rows(source.number, outputs) }
  List.filled_by(source.height, y => Int(y))
}

fn Scene.expect_asked(self, asked: Map<Stage, List<Int>>, outputs: [Stage], needed: [Stage]) {
  for source in asked.keys() + needed {
    expect (asked.get(source) else []) == @rows_to_ask(source, outputs)
  }
}

pub fn Scene.source(edit self, take picture: Picture, can_skip: Bool = false) -> Stage {
  stage = if can_skip {
    @graph.source(picture.width, picture.height, can_skip: true)
  } else {
    @graph.source(picture.width, picture.height)
  }

  if can_skip { @skippers.push(stage) }
  @pictures.push(picture)
  @sources.push([stage])
  stage
}

pub fn Scene.blur(edit self, input: Stage, radius: Int) -> Stage {
  @add(@picture(input).blurred(radius), [input])
  @add_use(input, 2 * radius + 1, y => y - radius)
  @graph.blur(input, radius)
}

pub fn Scene.thicken(edit self, input: Stage, radius: Int) -> Stage {
  @add(@picture(input).thickened(radius), [input])
  @add_use(input, 2 * radius + 1, y => y - radius)
  @graph.thicken(input, radius)
}

pub fn Scene.reduce(edit self, input: Stage, factor: Int) -> Stage {
  @add(@picture(input).reduced(factor), [input])
  @add_use(input, factor, y => y * factor)
  @graph.reduce(input, factor)
}

pub fn Scene.overlay(edit self, top: Stage, bottom: Stage, opacity: u8) -> Stage {
  both = @graph.overlay(top, bottom, opacity)
  @add(@picture(top).over(@picture(bottom), opacity), [top, bottom])
  for input in [top, bottom] { @add_use(input, 1, y => y) }
  both
}

pub fn Scene.place(
  edit self,
  top: Stage,
  bottom: Stage,
  x: Int,
  y: Int,
  opacity: u8 = 255,
) -> Stage {
  @add(@picture(top).placed(@picture(bottom), x, y, opacity), [top, bottom])
  @add_use(top, 1, row => row - y)
  @add_use(bottom, 1, row => row)
  if opacity == 255 {
    @graph.place(top, bottom, x, y)
  } else {
    @graph.place(top, bottom, x, y, opacity)
  }
}

pub fn Scene.crop(edit self, input: Stage, x: Int, y: Int, width: Int, height: Int) -> Stage {
  @add(@picture(input).cropped(x, y, width, height), [input])
  @add_use(input, 1, row => y + row)
  @graph.crop(input, x, y, width, height)
}

pub fn Scene.by_run(self, plan: Plan) -> Traffic {
  drive.by_run(plan, (source, y, edit row) => row.copy_from(@picture(source).row(y)))
}

pub fn Scene.by_hand(self, plan: Plan) -> Traffic {
  drive.by_hand(plan, (source, y, edit row) => row.copy_from(@picture(source).row(y)))
}

// Runs the graph, and returns the outputs. They may have been added to the graph alone, where their
// whole pictures would take too long.
pub fn Scene.stream(self, outputs: [Stage]) -> List<Picture> {
  traffic = @by_run(Plan.new(@graph, outputs))
  @expect_asked(traffic.asked, outputs, [])
  outputs.map(output => Picture {
    width: output.width,
    height: output.height,
    bytes: traffic.delivered[output],
  })
}

// Just the outputs' sources were asked for rows, and for just the right ones. Just the outputs were
// delivered, and each is its whole picture.
pub fn Scene.expect_traffic(self, traffic: Traffic, outputs: [Stage]) {
  needed = @sources_of(outputs)
  expect traffic.asked.all((source, _) => needed.has(source))
  @expect_asked(traffic.asked, outputs, needed)
  expect traffic.delivered == Map.of(outputs, output => (output, copy @picture(output).bytes))
}

pub fn Scene.expect_match(self, outputs: [Stage]) {
  @expect_traffic(@by_run(Plan.new(@graph, outputs)), outputs)
}

pub fn Scene.expect_match_by_hand(self, outputs: [Stage]) {
  @expect_traffic(@by_hand(Plan.new(@graph, outputs)), outputs)
}

// A run gives this picture, and so do pushing and pulling, and the whole pictures.
pub fn Scene.expect_picture(self, output: Stage, picture: Picture) {
  expect @picture(output) == picture
  @expect_match([output])
  @expect_match_by_hand([output])
}
