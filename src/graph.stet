// A description of the work to do. It holds no pixels.

import ./link { Factor, Offset, Radius, Window }

// A row takes four bytes for each pixel, and a List holds at most 2^48.
pub type Width = Int where 1 <= it <= 1 << 46
pub type RowBytes = Int where 0 <= it <= 1 << 48
pub type Height = Size where it >= 1

// A picture in a graph. Use it only with the graph that it came from.
pub type Stage { pub readonly number: Size, pub readonly width: Width, pub readonly height: Height }

Stage is Equal

pub fn Stage.row_bytes(self) -> Size { 4 * @width }

// What a stage does. A plan adds the outputs, which hand rows to the caller.
pub type Operation =
  | source
  | blur(Stage, Radius)
  | thicken(Stage, Radius)
  | reduce(Stage, Factor)
  | overlay(Stage, Stage, u8)
  | place(Stage, Stage, Offset, Offset, u8)
  | crop(Stage, Offset, Offset)
  | output(Stage)

// Which of an operation's inputs is meant. If it has only one, that's both.
pub type Side = first | last

pub fn Operation.sides(self) -> List<Side> {
  match self {
    :source => []
    :blur(_, _) | :thicken(_, _) | :reduce(_, _) | :crop(_, _, _) | :output(_) => [:first]
    :overlay(_, _, _) | :place(_, _, _, _, _) => [:first, :last]
  }
}

pub fn Operation.inputs(self) -> List<Stage> {
  match self {
    :source => []
    :blur(input, _)
      | :thicken(input, _)
      | :reduce(input, _)
      | :crop(input, _, _)
      | :output(input) => [input]
    :overlay(top, bottom, _) | :place(top, bottom, _, _, _) => [top, bottom]
  }
}

pub spec fn Operation.reads(self, number: Int) -> Bool {
  match self {
    :source => false
    :blur(input, _)
      | :thicken(input, _)
      | :reduce(input, _)
      | :crop(input, _, _)
      | :output(input) => input.number == number
    :overlay(top, bottom, _) | :place(top, bottom, _, _, _) =>
      top.number == number or bottom.number == number
  }
}

pub fn Operation.input(self, side: Side) -> Stage {
  require self is not :source

  match self {
    :blur(input, _)
      | :thicken(input, _)
      | :reduce(input, _)
      | :crop(input, _, _)
      | :output(input) => input
    :overlay(top, bottom, _) | :place(top, bottom, _, _, _) => if side is :first {
      top
    } else {
      bottom
    }
    :source => never
  }
}

pub fn Operation.is_filter(self) -> Bool { self is not :source | :output(_) }

pub fn Operation.window(self, side: Side) -> Window {
  match self {
    :source | :overlay(_, _, _) | :output(_) => Window {}
    :blur(_, radius) | :thicken(_, radius) => Window { above: radius, below: radius }
    :reduce(_, factor) => Window { step: factor, below: factor - 1 }
    :place(_, _, x, y, _) => if side is :first { Window { down: -y, right: -x } } else { Window {} }
    :crop(_, x, y) => Window { down: y, right: x }
  }
}

// Whether this input is read at an offset, so that its edges needn't be the stage's own.
pub fn Operation.moves(self, side: Side) -> Bool {
  self is :crop(_, _, _) or (self is :place(_, _, _, _, _) and side is :first)
}

pub data Node { stage: Stage, operation: Operation, can_skip: Bool = false }

pub fn has_offsets(nodes: [Node]) -> Bool { nodes.any(node => node.operation.moves(:first)) }

// Each node reads pictures that came before it, and has the size that its operation gives them.
pub spec fn is_graph(nodes: [Node]) -> Bool {
  every number, node in nodes {
    node.stage.number == number
      and node.operation.gives(node.stage.width, node.stage.height)
      and node.operation.reads_among(nodes, number)
  }
}

spec fn Operation.gives(self, width: Int, height: Int) -> Bool {
  match self {
    :source | :crop(_, _, _) => true
    :blur(input, _) | :thicken(input, _) | :output(input) =>
      input.width == width and input.height == height
    :reduce(input, factor) =>
      is_reduced(input.width, factor, width) and is_reduced(input.height, factor, height)
    :place(_, bottom, _, _, _) => bottom.width == width and bottom.height == height
    :overlay(top, bottom, _) => top.width == width
      and top.height == height
      and bottom.width == width
      and bottom.height == height
  }
}

pub spec fn is_reduced(size: Int, factor: Int, reduced: Int) -> Bool {
  (reduced - 1) * factor < size <= reduced * factor
}

spec fn Operation.reads_among(self, nodes: [Node], count: Int) -> Bool {
  match self {
    :source => true
    :blur(input, _)
      | :thicken(input, _)
      | :reduce(input, _)
      | :crop(input, _, _)
      | :output(input) => input.number < count and has_picture(nodes, input)
    :overlay(top, bottom, _) | :place(top, bottom, _, _, _) => max(top.number, bottom.number)
        < count
      and has_picture(nodes, top)
      and has_picture(nodes, bottom)
  }
}

fn has_picture(nodes: [Node], stage: Stage) -> Bool {
  stage.number < nodes.size
    and nodes[stage.number].stage == stage
    and nodes[stage.number].operation is not :output(_)
}

// The same graph, with each picture one row tall, and no source able to skip.
pub fn flattened(nodes: [Node]) -> List<Node> {
  claim is_flattened(result, nodes)
  claim if is_graph(nodes) { is_graph(result) }

  nodes.map(node => Node { stage: node.stage.flattened(), operation: node.operation.flattened() })
}

pub spec fn is_flattened(flat: [Node], nodes: [Node]) -> Bool {
  flat.size == nodes.size and every number, node in nodes {
    flat[number].stage == node.stage.flattened()
      and flat[number].operation == node.operation.flattened()
  }
}

fn Stage.flattened(self) -> Stage { Stage { ..self, height: 1 } }

fn Operation.flattened(self) -> Operation {
  match self {
    :source => :source
    :blur(input, radius) => :blur(input.flattened(), radius)
    :thicken(input, radius) => :thicken(input.flattened(), radius)
    :reduce(input, factor) => :reduce(input.flattened(), factor)
    :overlay(top, bottom, opacity) => :overlay(top.flattened(), bottom.flattened(), opacity)
    :place(top, bottom, x, y, opacity) => :place(top.flattened(), bottom.flattened(), x, y, opacity)
    :crop(input, x, y) => :crop(input.flattened(), x, y)
    :output(input) => :output(input.flattened())
  }
}

pub type Graph { internal readonly nodes: List<Node> }
  claim is_graph(@nodes) and every node in @nodes { node.operation is not :output(_) }

pub fn Graph.new() -> Graph { Graph { nodes: [] } }

// Adds a picture whose rows the caller will supply. With `can_skip`, it isn't asked for the rows at
// its top and bottom that are cropped off, or hang outside the picture that they're placed on.
pub fn Graph.source(edit self, width: Width, height: Height, can_skip: Bool = false) -> Stage {
  claim @nodes == old @nodes + [Node { stage: result, operation: :source, can_skip }]
  claim result.width == width and result.height == height

  @add(width, height, :source, can_skip)
}

// Averages the square that reaches `radius` pixels to each side. Edge pixels repeat outward.
pub fn Graph.blur(edit self, input: Stage, radius: Radius) -> Stage {
  claim @has_added(old self, result, :blur(input, radius))

  @add(input.width, input.height, :blur(input, radius))
}

// Spreads whatever is darker or more opaque than its surroundings by `radius` pixels to each side.
pub fn Graph.thicken(edit self, input: Stage, radius: Radius) -> Stage {
  claim @has_added(old self, result, :thicken(input, radius))

  @add(input.width, input.height, :thicken(input, radius))
}

// Averages each block of `factor` by `factor` pixels into one. The new size is rounded up.
pub fn Graph.reduce(edit self, input: Stage, factor: Factor) -> Stage {
  claim @has_added(old self, result, :reduce(input, factor))

  @add(input.width.ceil_div(factor), input.height.ceil_div(factor), :reduce(input, factor))
}

// Lays one picture over another of the same size. An opacity of 0 hides the top one.
pub fn Graph.overlay(edit self, top: Stage, bottom: Stage, opacity: u8 = 255) -> Stage
    fails DifferentSizes {
  claim succeeds == (top.width == bottom.width and top.height == bottom.height)
  claim if succeeds { @has_added(old self, result, :overlay(top, bottom, opacity)) }
  claim if fails { @nodes == old @nodes }

  if top.width != bottom.width or top.height != bottom.height {
    fail DifferentSizes { top, bottom }
  }

  @add(top.width, top.height, :overlay(top, bottom, opacity))
}

// Lays a picture of any size over another, with its upper left pixel on column x of row y. The
// result has the bottom one's size.
pub fn Graph.place(
  edit self,
  top: Stage,
  bottom: Stage,
  x: Offset,
  y: Offset,
  opacity: u8 = 255,
) -> Stage {
  claim @has_added(old self, result, :place(top, bottom, x, y, opacity))

  @add(bottom.width, bottom.height, :place(top, bottom, x, y, opacity))
}

// Cuts out the frame whose upper left pixel is the input's (x, y). It's clear outside the input.
pub fn Graph.crop(
  edit self,
  input: Stage,
  x: Offset,
  y: Offset,
  width: Width,
  height: Height,
) -> Stage {
  claim @has_added(old self, result, :crop(input, x, y))
  claim result.width == width and result.height == height

  @add(width, height, :crop(input, x, y))
}

pub data DifferentSizes { top: Stage, bottom: Stage }

DifferentSizes is Shown {
  fn text(self) -> Text {
    "a picture of {@top.width}x{@top.height} can't be laid over one of {@bottom.width}x{@bottom.height}"
  }
}

fn Graph.add(
  edit self,
  width: Width,
  height: Height,
  operation: Operation,
  can_skip: Bool = false,
) -> Stage {
  proved require operation.gives(width, height), operation is not :output(_)
  claim @nodes == old @nodes + [Node { stage: result, operation, can_skip }]

  add_node(edit @nodes, width, height, operation, can_skip)
}

fn add_node(
  edit nodes: List<Node>,
  width: Width,
  height: Height,
  operation: Operation,
  can_skip: Bool = false,
) -> Stage {
  proved require is_graph(nodes), operation.gives(width, height)
  claim is_graph(nodes) and nodes == old nodes + [Node { stage: result, operation, can_skip }]

  if not operation.inputs().all(input => has_picture(nodes, input)) {
    panic("the stage is from another graph")
  }

  stage = Stage { number: nodes.size, width, height }
  nodes.push(Node { stage, operation, can_skip })
  stage
}

spec fn Graph.has_added(self, before: Graph, stage: Stage, operation: Operation) -> Bool {
  @nodes == before.nodes + [Node { stage, operation }]
}

// Each of the outputs has one node, and nothing else is an output.
pub spec fn has_outputs(nodes: [Node], outputs: [Stage]) -> Bool {
  (every output in outputs { nodes.any(node => node.operation == :output(output)) })
    and every number, node in nodes {
      if node.operation is :output(output) {
        outputs.has(output)
          and every earlier in 0..number { nodes[earlier].operation != node.operation }
      }
    }
}

// Returns the graph's nodes, followed by one for each of the outputs.
pub fn nodes_with_outputs(take graph: Graph, outputs: [Stage]) -> List<Node> {
  claim is_graph(result) and graph.nodes.is_prefix_of(result)
  claim has_outputs(result, outputs)

  var nodes = take graph.nodes
  distinct = Set.of(outputs).keys()
  for at, output in distinct {
    invariant has_outputs(nodes, distinct[..at])

    _ = add_node(edit nodes, output.width, output.height, :output(output))
  }

  nodes
}
