// Cuts a graph's pictures into upright strips, which cores can work on side by side.
//
// Distances across are in the timetable's ticks. A reduction makes pixels as much wider as it makes
// rows slower, so a stage's pixel is one period wide, and strips line up across all the stages.

import ./align { line_up }
import ./graph { Node, Width, has_offsets, is_graph }
import ./pace { Tick, Ticks }
import ./refusal { Refusal }
import ./slat { Slat, are_reaches, find_reaches, is_cut, is_strip, with_inputs }
import ./timetable { Timetable }

// How a graph's pictures lie across the page, in ticks. One of them is the page, and is shared out
// evenly. Those that are less than half as wide go to whichever strips they land on, and have no
// say in the measures below.
pub type Page {
  extents: List<Extent>,
  left: Tick,
  pub readonly width: i128,
  // The narrowest pixel.
  pub readonly pixel: Ticks,
  // Cuts are at multiples of this, which fall between blocks of the narrowest pixels, and between
  // pixels in every stage that starts at the page's edge.
  step: i128,
  // How far from a cut the filters can spoil a picture.
  overlap: i128,
}

// Where one stage's picture lies, and how wide each of its pixels is.
data Extent { left: Tick, width: i128, pixel: Ticks }

// Returns none if the page is too vast to measure, or nothing is on it. It's measured by just the
// stages that have both a say and a ring.
internal fn Page.of(nodes: [Node], timetable: Timetable, has_say: [Bool]) -> Page? {
  require timetable.timings.size == nodes.size
  proved require is_graph(nodes)

  extents = find_extents(nodes, timetable) catch _ { return none }
  used = nodes.filter(node => {
    has_say[node.stage.number] and timetable.timings[node.stage.number].ring_rows > 0
  })

  Extent { left, width, .. } = try choose_page(used, extents)
  wide = used.map(node => node.stage.number).filter(number => extents[number].width >= width / 2)

  pixel = try wide.map(number => extents[number].pixel).min()
  reaches = find_reaches(nodes)
  var step = 16 * i128(pixel), overlap: i128 = 0
  for number in wide {
    // No cut can fall between all the pixels of a picture whose period was rounded.
    if timetable.timings[number].period.rows == 1 {
      step = try common_multiple(step, extents[number].pixel)
    }

    overlap = max(overlap, i128(reaches[number]) * extents[number].pixel)
  }

  Page { extents, left, width, pixel, step, overlap: overlap + (-overlap).floor_mod(step) }
}

fn find_extents(nodes: [Node], timetable: Timetable) -> List<Extent> fails Refusal {
  timings = timetable.timings
  lefts = line_up(List<Tick>.filled(nodes.size, 0), timetable.links, link => {
    timings[link.producer].period.times(link.window.right)
  })

  nodes.map(node => {
    pixel = timings[node.stage.number].period.rounded_down()
    Extent { left: lefts[node.stage.number], width: i128(pixel) * node.stage.width, pixel }
  })
}

// With no offsets, the narrowest picture is what they all have in common. With them, it may be a
// speck, and the widest source may be mostly cropped, so this goes by the widest filter.
fn choose_page(nodes: [Node], extents: [Extent]) -> Extent? {
  if not has_offsets(nodes) {
    return nodes.map(node => extents[node.stage.number]).min_by(extent => extent.width)
  }

  filters = nodes.filter(node => node.operation.is_filter())
  filters.map(node => extents[node.stage.number]).max_by(extent => extent.width)
}

fn common_multiple(first: i128, second: Ticks) -> i128? {
  require first >= 1
  claim if result is some(multiple) { multiple % first == 0 and multiple % second == 0 }

  common = second.gcd(Int(first % second))
  try (first / common).checked_mul(second)
}

// Returns each strip's slat of each stage, or none if a strip would have no columns of its own.
internal fn Page.cut(self, count: Size, nodes: [Node]) -> List<List<Slat>>? {
  require count >= 1, nodes.size == @extents.size
  proved require is_graph(nodes)
  claim if result is some(strips) { is_cut(nodes, strips) }

  // The first strip gets four shares to the others' three. It runs on the caller's core, so its
  // rows don't have to travel.
  share = @width / (3 * count + 1)
  if @round_down(3 * share) < max(@overlap, 1) { return none }
  edges = List.filled_by(count + 1, at => {
    if at == 0 { return Edge.far_left }
    if at == count { return Edge.far_right }
    Edge.cut(@round_down((3 * at + 1) * share))
  })

  reaches = find_reaches(nodes)
  List.filled_by(count, at => @strip(edges[at], edges[at + 1], nodes, reaches))
}

fn Page.round_down(self, distance: i128) -> i128 { distance - distance % @step }

// A cut is measured from the page's left edge. The outer strips take whatever hangs off the page.
type Edge = far_left | cut(Tick) | far_right

// The slats of a strip whose own columns are between two edges.
fn Page.strip(self, left: Edge, right: Edge, nodes: [Node], reaches: [Int]) -> List<Slat> {
  proved require is_graph(nodes), are_reaches(reaches, nodes), nodes.size == @extents.size
  claim is_strip(nodes, result)
  claim every number, slat in result {
    (extent, width) = (@extents[number], nodes[number].stage.width)
    slat.own_start == 4 * @column(left, extent, width)
      and slat.own_start + slat.own_size == 4 * @column(right, extent, width)
  }

  own = List.filled_by(nodes.size, number => {
    (extent, width) = (@extents[number], nodes[number].stage.width)
    margin = max(Int(min(@overlap / extent.pixel, width)), reaches[number])
    Slat.around(@column(left, extent, width), @column(right, extent, width), margin, width)
  })

  with_inputs(own, nodes, reaches)
}

// How many of a picture's columns are to the left of an edge.
fn Page.column(self, edge: Edge, extent: Extent, width: Width) -> Int {
  match edge {
    :far_left => 0
    :cut(at) => Int(((@left + at - extent.left) / extent.pixel).clamp(0, width))
    :far_right => width
  }
}
