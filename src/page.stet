// Cuts a graph's pictures into upright strips, which cores can work on side by side.
//
// Distances across are in the timetable's ticks. A reduction makes pixels as much wider as it makes
// rows slower, so a stage's pixel is one period wide, and strips line up across all the stages.

import ./align { line_up }
import ./graph { Node, Side, has_offsets, is_graph }
import ./pace { Period }
import ./refusal { Refusal }
import ./slat { Slat, are_reaches, find_reaches, is_cut, is_strip, lines_up, reach }
import ./timetable { Timetable, countable }

// How a graph's pictures lie across the page, in ticks. One of them is the page, and is shared out
// evenly. Those that are less than half as wide go to whichever strips they land on, and have no
// say in the measures below.
pub type Page {
  extents: List<Extent>,
  left: Int,
  pub readonly width: Int,
  // The narrowest pixel.
  pub readonly pixel: Int,
  // Cuts are at multiples of this, which fall between blocks of the narrowest pixels, and between
  // pixels in every stage that starts at the page's edge.
  step: Int,
  // How far from a cut the filters can spoil a picture.
  overlap: Int,
}

// Where one stage's picture lies, and how wide each of its pixels is.
data Extent { left: Int, width: Int, pixel: Period }

// Returns none if the page is too vast to measure, or nothing is on it. Only stages with a ring
// count.
internal fn Page.of(nodes: [Node], timetable: Timetable) -> Page? {
  require timetable.timings.size == nodes.size
  proved require is_graph(nodes)

  extents = find_extents(nodes, timetable) catch _ { return none }
  used = nodes.filter(node => timetable.timings[node.stage.number].ring_rows > 0)
  Extent { left, width, .. } = try choose_page(used, extents)
  wide = used.map(node => node.stage.number).filter(number => extents[number].width >= width / 2)

  pixel = try wide.map(number => Int(extents[number].pixel)).min()
  reaches = find_reaches(nodes)
  var step = try pixel.checked_mul(16), overlap = 0
  for number in wide {
    step = try common_multiple(step, extents[number].pixel)
    overlap = max(overlap, try reaches[number].checked_mul(extents[number].pixel))
  }

  Page { extents, left, width, pixel, step, overlap: try overlap.ceil_div(step).checked_mul(step) }
}

fn find_extents(nodes: [Node], timetable: Timetable) -> List<Extent> fails Refusal {
  timings = timetable.timings
  lefts = line_up(nodes.map(_ => 0), timetable.links, link => {
    i128(link.window.right) * timings[link.producer].period
  })

  nodes.map(node => {
    pixel = timings[node.stage.number].period
    Extent {
      left: lefts[node.stage.number],
      width: countable(i128(pixel) * node.stage.width),
      pixel,
    }
  })
}

// With no offsets, the narrowest picture is what they all have in common. With them, it may be a
// speck, and the widest source may be mostly cropped, so this goes by the widest filter.
fn choose_page(nodes: [Node], extents: [Extent]) -> Extent? {
  if not has_offsets(nodes) {
    return nodes.map(node => extents[node.stage.number]).min_by(extent => extent.width)
  }

  filters = nodes.filter(node => node.operation.is_filter())
  filters.map(node => extents[node.stage.number]).max_by(extent => extent.width)
}

fn common_multiple(first: Period, second: Period) -> Period? {
  claim if result is some(multiple) { multiple % first == 0 and multiple % second == 0 }

  common = first.gcd(second)
  try (first / common).checked_mul(second)
}

// Returns each strip's slat of each stage, or none if a strip would have no columns of its own.
internal fn Page.cut(self, count: Size, nodes: [Node]) -> List<List<Slat>>? {
  require count >= 1
  proved require is_graph(nodes)
  claim if result is some(strips) { is_cut(nodes, strips) }

  if (3 * @share(count)).round_down(@step) < max(@overlap, 1) { return none }
  reaches = find_reaches(nodes)
  List.filled_by(count, at => @strip(at, count, nodes, reaches))
}

// The first strip gets four shares to the others' three. It runs on the caller's core, so its rows
// don't have to travel.
fn Page.share(self, count: Size) -> Int { @width / (3 * count + 1) }

// The first of a stage's columns that's in this strip or a later one. The first and last strips
// take whatever hangs off the page.
fn Page.column(self, at: Size, count: Size, node: Node) -> Int {
  if at == 0 { return 0 }
  if at == count { return node.stage.width }
  cut = i128(@left) + ((3 * at + 1) * @share(count)).round_down(@step)
  extent = @extents[node.stage.number]
  Int(((cut - extent.left) / extent.pixel).clamp(0, node.stage.width))
}

fn Page.strip(self, at: Size, count: Size, nodes: [Node], reaches: [Int]) -> List<Slat> {
  proved require is_graph(nodes), are_reaches(reaches, nodes)
  claim is_strip(nodes, result)

  var slats = List.filled_by(nodes.size, number => {
    node = nodes[number]
    start = 4 * @column(at, count, node)
    size = 4 * @column(at + 1, count, node) - start
    own = Slat { start, size, own_start: start, own_size: size }
    own.widened(own, max(@overlap / @extents[number].pixel, reaches[number]), node.stage.width)
  })

  for number in reverse 0..nodes.size {
    widen_input(edit slats, number, :first, nodes, reaches)
    widen_input(edit slats, number, :last, nodes, reaches)
  }

  slats
}

fn widen_input(edit slats: [Slat], number: Size, side: Side, nodes: [Node], reaches: [Int]) {
  operation = nodes[number].operation
  if not operation.is_filter() { return }
  input = operation.input(side)
  view = slats[number].view(operation.window(side), input.width)
  margin = if operation.moves(side) { reaches[input.number] } else { 0 }
  slats[input.number] = slats[input.number].widened(view, margin, input.width)
}
