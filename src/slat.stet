// The columns of each stage that one upright strip works on.
//
// A slat is filtered as if it were the whole picture, which spoils the columns near its cut edges.
// So neighbors overlap by the reach of the filters, and each supplies only its own columns.

import ./graph { Node, RowBytes, Side, Width, is_graph, is_reduced }
import ./link { Window }

// One stage's part of a strip, which may be empty. All four are in bytes, and `start` and
// `own_start` are within the whole row.
pub data Slat { start: Size, size: RowBytes, own_start: Size, own_size: Size }

// The strips are a way to cut up every picture.
pub spec fn is_cut(nodes: [Node], strips: [List<Slat>]) -> Bool {
  strips.size >= 1
    and (every slats in strips { is_strip(nodes, slats) })
    and every number in 0..nodes.size {
      owns_each_column_once(strips, number, nodes[number].stage.row_bytes())
    }
}

// The strips' own columns run from one edge of the row to the other, with no gap or overlap.
pub spec fn owns_each_column_once(strips: [List<Slat>], number: Int, row_bytes: Int) -> Bool {
  require number >= 0, every slats in strips { number < slats.size }

  every at in 0..strips.size {
    slat = strips[at][number]
    (at > 0 or slat.own_start == 0)
      and slat.own_start + slat.own_size
        == if at + 1 < strips.size { strips[at + 1][number].own_start } else { row_bytes }
  }
}

pub spec fn is_strip(nodes: [Node], slats: [Slat]) -> Bool { is_strip_from(nodes, slats, 0) }

// Only the stages from `first` on have to line up.
pub spec fn is_strip_from(nodes: [Node], slats: [Slat], first: Int) -> Bool {
  slats.size == nodes.size and every number in 0..nodes.size {
    slats[number].has_margins(reach(nodes, number), nodes[number].stage.row_bytes())
      and (number < first
        or (lines_up(nodes, slats, number, :first) and lines_up(nodes, slats, number, :last)))
  }
}

// The slat is whole pixels of the row, and its own are at least `pixels` from any edge that was
// cut.
pub spec fn Slat.has_margins(self, pixels: Int, row_bytes: Int) -> Bool {
  @start % 4 == 0
    and @size % 4 == 0
    and max(@start + @size, @own_start + @own_size) <= row_bytes
    and @surrounds(@own_start, @own_size, pixels, row_bytes)
}

// It has these bytes, if there are any, and `pixels` to each side, as far as the row goes.
pub spec fn Slat.surrounds(self, start: Int, size: Int, pixels: Int, row_bytes: Int) -> Bool {
  size == 0
    or (@start <= max(start - 4 * pixels, 0)
      and min(start + size + 4 * pixels, row_bytes) <= @start + @size)
}

// The strip has all of the input's columns that this stage's slat is made from. If the input is
// moved, none of them is spoiled, since any of them may land on an edge of this stage's picture.
pub spec fn lines_up(nodes: [Node], slats: [Slat], number: Int, side: Side) -> Bool {
  require 0 <= number < nodes.size, slats.size == nodes.size

  operation = nodes[number].operation
  if not operation.is_filter() { return true }
  input = operation.input(side)
  view = slats[number].view(operation.window(side), input.width)
  margin = if operation.moves(side) { reach(nodes, input.number) } else { 0 }
  input.number < number
    and slats[input.number].surrounds(view.start, view.size, margin, input.row_bytes())
}

// The columns that this slat is made from, in an input of this width.
pub inline fn Slat.view(self, window: Window, width: Width) -> Slat {
  claim never panics

  // Most filters read just their own columns. On a narrow picture, working that out would show.
  if window.step == 1 and window.right == 0 and @start + @size <= 4 * width {
    return Slat { ..self, own_start: @start, own_size: @size }
  }

  start = byte_in_input(@start, window, width)
  size = byte_in_input(@start + @size, window, width) - start
  Slat { start, size, own_start: start, own_size: size }
}

// How many of this slat's bytes are to the left of an input that's moved.
pub fn Slat.indent(self, window: Window) -> Size { (-4 * window.right - @start).clamp(0, @size) }

fn byte_in_input(at: Int, window: Window, width: Width) -> RowBytes {
  Int((i128(at) * window.step + 4 * window.right).clamp(0, 4 * width))
}

// Filtering the input, as if it were a whole picture, gives this slat. Only the picture's own right
// edge may cut a reduction's block short.
pub spec fn Slat.is_made_from(self, input: Slat, step: Int, width: Int, input_width: Int) -> Bool {
  input.start == @start * step
    and is_reduced(input.size / 4, step, @size / 4)
    and (input.size == @size * step
      or (@start + @size == 4 * width and input.start + input.size == 4 * input_width))
}

// That's so of a slat's view, if its input isn't moved.
pub proof fn view_lines_up(slat: Slat, window: Window, width: Width, input_width: Width) {
  spec view = slat.view(window, input_width)

  require slat.has_margins(0, 4 * width)

  claim view.has_margins(0, 4 * input_width)
  claim if window.right == 0 and is_reduced(input_width, window.step, width) {
    (slat.size == 0 and view.size == 0) or slat.is_made_from(view, window.step, width, input_width)
  }
}

// The slat whose own columns are `left..right`, with `pixels` more to each side.
internal fn Slat.around(left: Int, right: Int, pixels: Int, width: Width) -> Slat {
  proved require right <= width, pixels >= 0
  claim result.own_start == 4 * left and result.own_start + result.own_size == 4 * right
  claim result.has_margins(pixels, 4 * width)

  (start, size) = (4 * left, 4 * (right - left))
  own = Slat { start, size, own_start: start, own_size: size }
  own.widened(own, pixels, width)
}

// Widens each stage's slat until it has all that its readers' are made from.
internal fn with_inputs(own: [Slat], nodes: [Node], reaches: [Int]) -> List<Slat> {
  proved require is_graph(nodes), are_reaches(reaches, nodes), is_strip_from(nodes, own, nodes.size)
  claim is_strip(nodes, result) and own_the_same(result, own)

  var slats = copy own
  for number in reverse 0..nodes.size {
    // Readers come later in the graph, so a slat that lines up is never widened again.
    invariant is_strip_from(nodes, slats, number) and own_the_same(slats, own)

    widen_input(edit slats, number, :first, nodes, reaches)
    widen_input(edit slats, number, :last, nodes, reaches)
  }

  slats
}

spec fn own_the_same(slats: [Slat], others: [Slat]) -> Bool {
  slats.size == others.size and every number, slat in slats {
    slat.own_start == others[number].own_start and slat.own_size == others[number].own_size
  }
}

fn widen_input(edit slats: [Slat], number: Size, side: Side, nodes: [Node], reaches: [Int]) {
  proved require is_graph(nodes), are_reaches(reaches, nodes)
  proved require number < nodes.size, is_strip_from(nodes, slats, number + 1)
  claim is_strip_from(nodes, slats, number + 1) and own_the_same(slats, old slats)
  claim lines_up(nodes, slats, number, side)
  claim if lines_up(nodes, old slats, number, :first) { lines_up(nodes, slats, number, :first) }

  operation = nodes[number].operation
  if not operation.is_filter() { return }
  input = operation.input(side)
  view = slats[number].view(operation.window(side), input.width)
  margin = if operation.moves(side) { reaches[input.number] } else { 0 }
  prove input.number < number and nodes[input.number].stage == input
  proof view_lines_up(slats[number], operation.window(side), nodes[number].stage.width, input.width)
  slats[input.number] = slats[input.number].widened(view, margin, input.width)
}

// Returns the slat with these columns too, and `pixels` to each side of them.
fn Slat.widened(self, columns: Slat, pixels: Int, width: Width) -> Slat {
  if columns.size == 0 { return self }

  var start = max(columns.start - 4 * pixels, 0)
  var end = min(columns.start + columns.size + 4 * pixels, 4 * width)
  if @size > 0 {
    (start, end) = (min(start, @start), max(end, @start + @size))
  }

  Slat { ..self, start, size: end - start }
}

// How many of a stage's pixels a cut can spoil, on each side of it.
pub spec fn reach(nodes: [Node], number: Int) -> Int {
  claim result >= 0
  decreases max(number, 0)

  if not 0 <= number < nodes.size { return 0 }
  match nodes[number].operation {
    :blur(input, radius) | :thicken(input, radius) if input.number < number =>
      reach(nodes, input.number) + radius
    :reduce(input, factor) if input.number < number =>
      (reach(nodes, input.number) + factor - 1) / factor
    :overlay(top, bottom, _) if max(top.number, bottom.number) < number =>
      max(reach(nodes, top.number), reach(nodes, bottom.number))
    :place(_, input, _, _, _) | :output(input) if input.number < number =>
      reach(nodes, input.number)
    else => 0
  }
}

internal fn find_reaches(nodes: [Node]) -> List<Int> {
  proved require is_graph(nodes)
  claim are_reaches(result, nodes)

  var reaches = List<Int>()
  for number, node in nodes {
    invariant reaches.size == number
      and every done in 0..number { reaches[done] == reach(nodes, done) }

    reaches.push(match node.operation {
      :source | :crop(_, _, _) => 0
      :blur(input, radius) | :thicken(input, radius) => reaches[input.number] + radius
      :reduce(input, factor) => reaches[input.number].ceil_div(factor)
      :overlay(top, bottom, _) => max(reaches[top.number], reaches[bottom.number])
      :place(_, input, _, _, _) | :output(input) => reaches[input.number]
    })
  }

  reaches
}

pub spec fn are_reaches(reaches: [Int], nodes: [Node]) -> Bool {
  reaches.size == nodes.size
    and every number in 0..nodes.size { reaches[number] == reach(nodes, number) }
}

pub fn whole(nodes: [Node]) -> List<Slat> {
  claim result.size == nodes.size and every number, slat in result {
    slat.start == 0
      and slat.own_start == 0
      and slat.size == nodes[number].stage.row_bytes()
      and slat.own_size == slat.size
  }

  nodes.map(node => {
    Slat { start: 0, size: node.stage.row_bytes(), own_start: 0, own_size: node.stage.row_bytes() }
  })
}
