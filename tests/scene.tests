// Builds a graph and works out each of its pictures whole, so that the two can be compared.

import rowpipe { Graph, Pipeline, Plan, Stage }
import ./whole { Picture }

pub data Scene {
  graph: Graph = Graph.new(),
  pictures: List<Picture> = [],
  // The sources that each stage depends on.
  sources: List<List<Stage>> = [],
}

pub fn Scene.picture(self, stage: Stage) -> read Picture { @pictures[stage.number] }

fn Scene.sources_of(self, stages: [Stage]) -> List<Stage> {
  Set.of(stages.flat_map(stage => @sources[stage.number])).keys()
}

fn Scene.add(edit self, take picture: Picture, inputs: [Stage]) {
  @pictures.push(picture)
  @sources.push(@sources_of(inputs))
}

pub fn Scene.source(edit self, take picture: Picture) -> Stage {
  stage = @graph.source(picture.width, picture.height)
  @pictures.push(picture)
  @sources.push([stage])
  stage
}

pub fn Scene.blur(edit self, input: Stage, radius: Int) -> Stage {
  @add(@picture(input).blurred(radius), [input])
  @graph.blur(input, radius)
}

pub fn Scene.thicken(edit self, input: Stage, radius: Int) -> Stage {
  @add(@picture(input).thickened(radius), [input])
  @graph.thicken(input, radius)
}

pub fn Scene.reduce(edit self, input: Stage, factor: Int) -> Stage {
  @add(@picture(input).reduced(factor), [input])
  @graph.reduce(input, factor)
}

pub fn Scene.overlay(edit self, top: Stage, bottom: Stage, opacity: u8) -> Stage {
  both = @graph.overlay(top, bottom, opacity)
  @add(@picture(top).over(@picture(bottom), opacity), [top, bottom])
  both
}

pub fn Scene.place(
  edit self,
  top: Stage,
  bottom: Stage,
  x: Int,
  y: Int,
  opacity: u8 = 255,
) -> Stage {
  @add(@picture(top).placed(@picture(bottom), x, y, opacity), [top, bottom])
  if opacity == 255 {
    @graph.place(top, bottom, x, y)
  } else {
    @graph.place(top, bottom, x, y, opacity)
  }
}

pub fn Scene.crop(edit self, input: Stage, x: Int, y: Int, width: Int, height: Int) -> Stage {
  @add(@picture(input).cropped(x, y, width, height), [input])
  @graph.crop(input, x, y, width, height)
}

// Streams the sources through a pipeline that has no memory to spare, and returns the outputs.
// Every row has to come and go once, in order, and no source that's `needed` may be passed over.
pub fn Scene.stream(self, outputs: [Stage], needed: [Stage] = []) -> List<Picture> {
  plan = Plan.new(@graph, outputs)
  var pipeline = Pipeline.new(plan, budget: plan.bytes)
  var rows_read = Map<Stage, Int>(), written = Map<Stage, List<u8>>()
  pipeline.run(
    read: (source, y, edit row) => {
      expect y == (rows_read.get(source) else 0)
      rows_read.increment(source)
      row.copy_from(@picture(source).row(y))
    },
    write: (output, y, row) => {
      edit bytes = written.get_or_insert(output, [])
      expect bytes.size == y * row.size
      bytes.extend(row)
    },
  )

  expect rows_read.all((source, count) => count == source.height)
  expect needed.all(source => rows_read.has(source))
  outputs.map(output => Picture {
    width: output.width,
    height: output.height,
    bytes: written[output],
  })
}

pub fn Scene.expect_match(self, outputs: [Stage]) {
  expect @stream(outputs, @sources_of(outputs)) == outputs.map(output => copy @picture(output))
}

// A run gives this picture, and so do pushing and pulling, and the whole pictures.
pub fn Scene.expect_picture(self, output: Stage, picture: Picture) {
  expect @picture(output) == picture
  @expect_match([output])
  @expect_match_by_hand([output])
}

// Pushes and pulls the rows. Each source's row is refused once before it's supplied.
pub fn Scene.expect_match_by_hand(self, outputs: [Stage]) {
  plan = Plan.new(@graph, outputs)
  var pipeline = Pipeline.new(plan, budget: plan.bytes)
  var rows_pushed = Map<Stage, Int>(), rows_pulled = 0
  loop {
    match pipeline.status() {
      :needs(source, y) => {
        expect y == (rows_pushed.get(source) else 0)
        glare = [u8(255), 255, 255, 0].repeat(source.width)
        expect pipeline.push(source, glare) fails :not_premultiplied(0, _)
        pipeline.push(source, @picture(source).row(y))
        rows_pushed.increment(source)
      }
      :ready(output, y) => {
        var row = List.filled(output.row_bytes(), u8(0))
        pipeline.pull(output, edit row)
        expect row == @picture(output).row(y)
        rows_pulled += 1
      }
      :done => break
    }
  }

  expect rows_pushed == Map.of(@sources_of(outputs), source => (source, Int(source.height)))
  expect rows_pulled == Set.of(outputs).keys().sum(output => Int(output.height))
}
