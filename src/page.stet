// Cuts a graph's pictures into upright strips, which cores can work on side by side.
//
// Distances across are in the timetable's ticks. A reduction makes pixels as much wider as it makes
// rows slower, so a stage's pixel is one period wide, and strips line up across all the stages.

import ./graph { Node, Side, is_graph }
import ./pace { Period }
import ./slat { Slat, are_reaches, find_reaches, is_cut, is_strip, lines_up, reach }
import ./timetable { Timetable }

// How a graph's pictures lie across the page, in ticks.
pub type Page {
  extents: List<Extent>,
  // The narrowest pixel.
  pub readonly pixel: Int,
  // The narrowest picture.
  pub readonly width: Int,
  // Cuts are at multiples of this, which fall between blocks of the narrowest pixels, and between
  // pixels in every stage.
  step: Int,
  // How far from a cut the filters can spoil a picture.
  overlap: Int,
}

// How wide one stage's picture is, and each of its pixels.
data Extent { width: Int, pixel: Period }

// Returns none if the page is too vast to measure, or nothing is on it. Only stages with a ring
// count.
internal fn Page.of(nodes: [Node], timetable: Timetable) -> Page? {
  require timetable.timings.size == nodes.size
  proved require is_graph(nodes)

  var extents = List<Extent>(), used = List<Size>()
  for number, timing in timetable.timings {
    ticks = try timing.period.checked_mul(nodes[number].stage.width)
    extents.push(Extent { width: ticks, pixel: timing.period })
    if timing.ring_rows > 0 { used.push(number) }
  }

  width = try used.map(number => extents[number].width).min()
  pixel = try used.map(number => Int(extents[number].pixel)).min()
  reaches = find_reaches(nodes)
  var step = try pixel.checked_mul(16), overlap = 0
  for number in used {
    step = try common_multiple(step, extents[number].pixel)
    overlap = max(overlap, try reaches[number].checked_mul(extents[number].pixel))
  }

  Page { extents, pixel, width, step, overlap: try overlap.ceil_div(step).checked_mul(step) }
}

fn common_multiple(first: Period, second: Period) -> Period? {
  claim if result is some(multiple) { multiple % first == 0 and multiple % second == 0 }

  common = first.gcd(second)
  try (first / common).checked_mul(second)
}

// Returns each strip's slat of each stage, or none if a strip would have no columns of its own.
internal fn Page.cut(self, count: Size, nodes: [Node]) -> List<List<Slat>>? {
  require count >= 1
  proved require is_graph(nodes)
  claim if result is some(strips) { is_cut(nodes, strips) }

  if (3 * @share(count)).round_down(@step) < max(@overlap, 1) { return none }
  reaches = find_reaches(nodes)
  List.filled_by(count, at => @strip(at, count, nodes, reaches))
}

// The first strip gets four shares to the others' three. It runs on the caller's core, so its rows
// don't have to travel.
fn Page.share(self, count: Size) -> Int { @width / (3 * count + 1) }

// The first of a stage's columns that's in this strip or a later one. The last strip takes what's
// left, and so has each picture's right edge.
fn Page.column(self, at: Size, count: Size, node: Node) -> Int {
  if at == 0 { return 0 }
  if at == count { return node.stage.width }
  cut = ((3 * at + 1) * @share(count)).round_down(@step)
  min(cut / @extents[node.stage.number].pixel, node.stage.width)
}

fn Page.strip(self, at: Size, count: Size, nodes: [Node], reaches: [Int]) -> List<Slat> {
  proved require is_graph(nodes), are_reaches(reaches, nodes)
  claim is_strip(nodes, result)

  var slats = List.filled_by(nodes.size, number => {
    node = nodes[number]
    start = 4 * @column(at, count, node)
    size = 4 * @column(at + 1, count, node) - start
    own = Slat { start, size, own_start: start, own_size: size }
    own.widened(own, max(@overlap / @extents[number].pixel, reaches[number]), node.stage.width)
  })

  for number in reverse 0..nodes.size {
    widen_input(edit slats, number, :first, nodes, reaches)
    widen_input(edit slats, number, :last, nodes, reaches)
  }

  slats
}

fn widen_input(edit slats: [Slat], number: Size, side: Side, nodes: [Node], reaches: [Int]) {
  operation = nodes[number].operation
  if not operation.is_filter() { return }
  input = operation.input(side)
  view = slats[number].view(operation.window(side), input.width)
  margin = if operation.moves(side) { reaches[input.number] } else { 0 }
  slats[input.number] = slats[input.number].widened(view, margin, input.width)
}
