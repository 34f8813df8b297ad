// Builds a graph and works out each of its pictures whole, so that the two can be compared.

import rowpipe { Graph, Pipeline, Plan, Stage }
import ./whole { Picture }

pub data Scene { graph: Graph = Graph.new(), pictures: List<Picture> = [] }

pub fn Scene.picture(self, stage: Stage) -> read Picture { @pictures[stage.number] }

pub fn Scene.source(edit self, take picture: Picture) -> Stage {
  stage = @graph.source(picture.width, picture.height)
  @pictures.push(picture)
  stage
}

pub fn Scene.blur(edit self, input: Stage, radius: Int) -> Stage {
  @pictures.push(@picture(input).blurred(radius))
  @graph.blur(input, radius)
}

pub fn Scene.thicken(edit self, input: Stage, radius: Int) -> Stage {
  @pictures.push(@picture(input).thickened(radius))
  @graph.thicken(input, radius)
}

pub fn Scene.reduce(edit self, input: Stage, factor: Int) -> Stage {
  @pictures.push(@picture(input).reduced(factor))
  @graph.reduce(input, factor)
}

pub fn Scene.overlay(edit self, top: Stage, bottom: Stage, opacity: u8) -> Stage {
  both = @graph.overlay(top, bottom, opacity)
  @pictures.push(@picture(top).over(@picture(bottom), opacity))
  both
}

// Streams the sources through a pipeline that has no memory to spare, and returns the outputs.
// Every row has to come and go once, in order.
pub fn Scene.stream(self, outputs: [Stage]) -> List<Picture> {
  plan = Plan.new(@graph, outputs)
  var pipeline = Pipeline.new(plan, budget: plan.bytes)
  var rows_read = Map<Stage, Int>(), written = Map<Stage, List<u8>>()
  pipeline.run(
    read: (source, y, edit row) => {
      expect y == (rows_read.get(source) else 0)
      rows_read.increment(source)
      row.copy_from(@picture(source).row(y))
    },
    write: (output, y, row) => {
      edit bytes = written.get_or_insert(output, [])
      expect bytes.size == y * row.size
      bytes.extend(row)
    },
  )

  expect rows_read.all((source, count) => count == source.height)
  outputs.map(output => Picture {
    width: output.width,
    height: output.height,
    bytes: written[output],
  })
}

pub fn Scene.expect_match(self, outputs: [Stage]) {
  expect @stream(outputs) == outputs.map(output => copy @picture(output))
}
