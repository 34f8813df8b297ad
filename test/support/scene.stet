// Builds a graph, and works out each of its stages' pictures whole.

import rowpipe { Graph, Stage }
import ./model { Picture }

pub data Scene {
  graph: Graph = Graph.new(),
  pictures: List<Picture> = [],
  sources: List<Stage> = [],
  outputs: List<Stage> = [],
  can_skip: Bool = false,
}

pub fn Scene.source(edit self, take picture: Picture) -> Stage {
  stage = @graph.source(picture.width, picture.height, @can_skip)
  @pictures.push(picture)
  @sources.push(stage)
  stage
}

pub fn Scene.blur(edit self, input: Stage, radius: Int) -> Stage {
  @pictures.push(@pictures[input.number].blurred(radius))
  @graph.blur(input, radius)
}

pub fn Scene.thicken(edit self, input: Stage, radius: Int) -> Stage {
  @pictures.push(@pictures[input.number].thickened(radius))
  @graph.thicken(input, radius)
}

pub fn Scene.reduce(edit self, input: Stage, factor: Int) -> Stage {
  @pictures.push(@pictures[input.number].reduced(factor))
  @graph.reduce(input, factor)
}

pub fn Scene.overlay(edit self, top: Stage, bottom: Stage, opacity: Int) -> Stage {
  @pictures.push(@pictures[top.number].over(@pictures[bottom.number], opacity))
  @graph.overlay(top, bottom, u8(opacity)) catch e { panic("{e}") }
}

// The whole picture pads the piece by hand.
pub fn Scene.place(edit self, top: Stage, bottom: Stage, x: Int, y: Int, opacity: Int) -> Stage {
  padded = @pictures[top.number].cropped(-x, -y, bottom.width, bottom.height)
  @pictures.push(padded.over(@pictures[bottom.number], opacity))
  @graph.place(top, bottom, x, y, u8(opacity))
}

pub fn Scene.crop(edit self, input: Stage, x: Int, y: Int, width: Int, height: Int) -> Stage {
  @pictures.push(@pictures[input.number].cropped(x, y, width, height))
  @graph.crop(input, x, y, width, height)
}
