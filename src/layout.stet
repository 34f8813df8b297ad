// Decides whether a graph is cut into strips for several cores, and counts the bytes that it needs.

import ./blur
import ./slat { Slat, is_cut }
import ./page { Page }
import ./filter { workspace_bytes }
import ./graph { Node, Operation, has_offsets, is_graph }
import ./link { Link }
import ./pace { Ticks }
import ./refusal { Refusal }
import ./short_blur
import ./source
import ./timetable { Timetable, Timing, countable, only_grew }
import ./waits
import ./wiring { has_links, is_timed }

pub type Layout {
  pub readonly timetable: Timetable,
  pub readonly batch_ticks: Ticks,
  // Each strip has a slat of each stage.
  pub readonly strips: List<List<Slat>>,
  // A row that passes between the caller and several strips goes through a buffer of this size.
  pub readonly transit_bytes: Size,
  // What the strips after the first take to keep track of their stages. It's counted so that a
  // budget leaves out little more bookkeeping than it does with one strip.
  pub readonly record_bytes: Size,
  pub readonly bytes: Int,
}

// A slat, a ring and a workspace, without their buffers. plan.tests checks it against the heap.
const record_size = 184

// Cores have to wait for each other after every batch. Taller ones than this were no faster.
const most_batch_rows = 4

// Nothing here depends on the machine or on a picture's height, so neither do the bytes.
internal fn Layout.new(nodes: [Node], timetable: Timetable) -> Layout fails Refusal {
  proved require timetable.timings.size == nodes.size, has_links(nodes, timetable.links)
  proved require is_graph(nodes)
  claim if succeeds {
    result.suits(nodes) and only_grew(result.timetable.timings, timetable.timings)
  }

  alone = Layout.of(nodes, timetable, 1, [slat.whole(nodes)], 0)
  for_all = alone.shared(nodes, timetable, nodes.map(_ => false))

  // A reduced piece has many rows for each of the pan's, though it's usually soon over. So it can
  // outweigh the pan, and leave it on one core or in slivers. Then the pan decides without it.
  is_left_out = find_reduced_pieces(nodes, timetable.links)
  if not is_left_out.has(true) { return for_all else alone }
  for_pan = alone.shared(nodes, timetable, is_left_out) else return for_all else alone
  if for_all is some(layout) and layout.strips.size <= for_pan.strips.size {
    layout
  } else {
    for_pan
  }
}

// Returns the same strips and batches, with the waits moved to where they cost least in those.
internal fn Layout.with_cheapest_waits(self, nodes: [Node], timetable: Timetable) -> Layout {
  proved require @suits(nodes)
  proved require timetable.timings.size == nodes.size, has_links(nodes, timetable.links)
  claim result.suits(nodes) and result.bytes <= @bytes

  moved = {
    delays = waits.cheapest_delays(timetable, nodes.map(node => @bytes_per_row(node)))
    cheapest = timetable.with_delays(delays)
    if @strips.size == 1 {
      Layout.of(nodes, cheapest, 1, @strips, 0)
    } else {
      Layout.in_batches(nodes, cheapest, @batch_ticks, @strips)
    }
  } catch _ {
    return self  // It's too large to count, so it's no better.
  }

  // That's the least for rings of any height, but real ones are whole rows.
  if moved.bytes < @bytes { moved } else { self }
}

// Returns this one-core layout in strips, or none if that wouldn't pay or fit. The stages that are
// left out have no say in that, or in how tall a batch is.
fn Layout.shared(self, nodes: [Node], timetable: Timetable, is_left_out: [Bool]) -> Layout? {
  require is_left_out.size == nodes.size
  proved require timetable.timings.size == nodes.size, has_links(nodes, timetable.links)
  proved require is_graph(nodes)
  claim if result is some(layout) {
    layout.suits(nodes) and only_grew(layout.timetable.timings, timetable.timings)
  }

  timings = timetable.timings
  counted = nodes.filter(node => {
    number = node.stage.number
    not is_left_out[number] and (timings[number].ring_rows > 0 or node.operation is :output(_))
  })

  page = try Page.of(nodes, timetable, counted)
  if not is_worth_sharing(counted, timings, page, is_left_out) { return none }
  strips = try page.cut(strip_count(page), nodes)

  var choices = List<Layout>()
  for rows in reverse 1..=most_batch_rows {
    var ticks = page.pixel.checked_mul(rows) else continue
    for node in counted { ticks = timings[node.stage.number].share_of(ticks) }
    choices.push(Layout.in_batches(nodes, timetable, ticks, strips) catch _ { continue })
  }

  // Callers also set their budgets while a blur of radius 0 had sums. The strips may spend those,
  // but no more than the layout that was chosen then.
  most = allowance(nodes, timings)
  former = choices.first_where(choice => {
    choice.bytes_with_idle_sums(nodes) - choice.bytes_of(is_left_out, nodes) <= most
  })

  budget = (former else self).bytes_with_idle_sums(nodes)
  choices.first_where(choice => choice.bytes <= budget)
}

// Returns which stages only make a piece that's reduced, or deliver part of one.
fn find_reduced_pieces(nodes: [Node], links: [Link]) -> List<Bool> {
  // A stage is in a piece if it's placed, or feeds a piece, and no other filter reads it.
  var feeds_piece = nodes.map(_ => false), feeds_other = nodes.map(_ => false)
  var is_reduced = nodes.map(_ => false)
  for link in reverse links {
    if nodes[link.reader].operation is :output(_) { continue }
    if feeds_piece[link.reader] and not feeds_other[link.reader] {
      feeds_piece[link.producer] = true
      if link.window.step > 1 or is_reduced[link.reader] { is_reduced[link.producer] = true }
    } else if link.is_piece {
      feeds_piece[link.producer] = true
    } else {
      feeds_other[link.producer] = true
    }
  }

  var found = List.filled_by(nodes.size, number => is_reduced[number] and not feeds_other[number])
  for link in links {
    if found[link.producer] and not link.is_piece { found[link.reader] = true }
  }

  found
}

// What a row of this stage's ring takes, in all the strips together.
fn Layout.bytes_per_row(self, node: Node) -> Int {
  if node.operation.is_filter() { return @strips.sum(slats => slats[node.stage.number].size) }
  source.bytes_per_row(node.stage.row_bytes(), @strips.size > 1)
}

// What the chosen stages' rings and workspaces take.
fn Layout.bytes_of(self, is_chosen: [Bool], nodes: [Node]) -> Int {
  nodes.filter(node => is_chosen[node.stage.number]).sum(node => {
    number = node.stage.number
    @timetable.timings[number].ring_rows * @bytes_per_row(node)
      + @strips.sum(slats => workspace_bytes(node.operation, slats[number].size))
  })
}

// What this would take if each blur of radius 0 had a plain blur's sums.
fn Layout.bytes_with_idle_sums(self, nodes: [Node]) -> i128 {
  var total = i128(@bytes)
  for slats in @strips {
    for number, slat in slats {
      if nodes[number].operation is :blur(_, 0) and slat.size > 0 {
        total += 4 * blur.sum_count(slat.size, 0)
      }
    }
  }

  total
}

// In a batch, a source runs ahead of its readers, and an output waits behind its input.
internal fn Layout.in_batches(
  nodes: [Node],
  timetable: Timetable,
  ticks: Ticks,
  strips: [List<Slat>],
) -> Layout fails Refusal {
  require timetable.timings.size == nodes.size
  proved require is_cut(nodes, strips), has_links(nodes, timetable.links)
  claim if succeeds {
    result.suits(nodes) and only_grew(result.timetable.timings, timetable.timings)
  }

  roomy = timetable.with_slack(ticks, nodes.map(node => node.operation.is_filter()))
  var transit_bytes: Size = 0
  for number, node in nodes {
    is_in_use = node.operation is :output(_) or roomy.timings[number].ring_rows > 0
    if is_in_use and not node.operation.is_filter() {
      transit_bytes = max(transit_bytes, node.stage.row_bytes())
    }
  }

  Layout.of(nodes, roomy, ticks, strips, transit_bytes)
}

fn Layout.of(
  nodes: [Node],
  take timetable: Timetable,
  batch_ticks: Ticks,
  take strips: List<List<Slat>>,
  transit_bytes: Size,
) -> Layout fails Refusal {
  proved require is_timed(nodes, timetable.timings, batch_ticks), is_cut(nodes, strips)
  proved require strips.size == 1 or fits_transit(nodes, timetable.timings, transit_bytes)
  claim if succeeds { result.suits(nodes) and result.timetable == timetable }

  timings = timetable.timings
  record_bytes = (strips.size - 1) * nodes.size * record_size
  var bytes = transit_bytes + record_bytes
  bytes = countable(i128(bytes) + count_source_bytes(nodes, timings, strips.size > 1))
  spec shared_bytes = bytes
  for at, slats in strips {
    invariant bytes == shared_bytes + strips[..at].sum(each => strip_bytes(nodes, timings, each))

    bytes = countable(i128(bytes) + count_strip_bytes(nodes, timings, slats))
  }

  Layout { timetable, batch_ticks, strips, transit_bytes, record_bytes, bytes }
}

pub spec fn Layout.suits(self, nodes: [Node]) -> Bool {
  @adds_up(nodes)
    and is_timed(nodes, @timetable.timings, @batch_ticks)
    and is_cut(nodes, @strips)
    and (@strips.size == 1 or fits_transit(nodes, @timetable.timings, @transit_bytes))
}

// Any row that comes in or goes out fits in the transit buffer.
spec fn fits_transit(nodes: [Node], timings: [Timing], transit_bytes: Int) -> Bool {
  every number in 0..min(nodes.size, timings.size) {
    operation = nodes[number].operation
    if operation is :output(_) or (operation is :source and timings[number].ring_rows > 0) {
      nodes[number].stage.row_bytes() <= transit_bytes
    }
  }
}

spec fn Layout.adds_up(self, nodes: [Node]) -> Bool {
  @timetable.timings.size == nodes.size
    and @record_bytes == 184 * (@strips.size - 1) * nodes.size
    and @bytes
      == @transit_bytes
        + @record_bytes
        + sources_bytes(nodes, @timetable.timings, @strips.size > 1)
        + @strips.sum(slats => strip_bytes(nodes, @timetable.timings, slats))
}

// A source has one ring that all the strips read, and a filter has one in each strip.
pub fn source_rows(node: Node, timing: Timing) -> Int {
  if node.operation.is_filter() { 0 } else { timing.ring_rows }
}

pub fn filter_rows(node: Node, timing: Timing) -> Int {
  if node.operation.is_filter() { timing.ring_rows } else { 0 }
}

pub spec fn sources_bytes(nodes: [Node], timings: [Timing], is_shared: Bool) -> Int {
  range_list(0, min(nodes.size, timings.size)).sum(
    number => source_rows(nodes[number], timings[number])
      * source.bytes_per_row(nodes[number].stage.row_bytes(), is_shared)
  )
}

pub spec fn strip_bytes(nodes: [Node], timings: [Timing], slats: [Slat]) -> Int {
  range_list(0, min(nodes.size, min(timings.size, slats.size))).sum(
    number => filter_rows(nodes[number], timings[number]) * slats[number].size
      + workspace_bytes(nodes[number].operation, slats[number].size)
  )
}

fn count_source_bytes(nodes: [Node], timings: [Timing], is_shared: Bool) -> Int fails Refusal {
  require timings.size == nodes.size
  claim if succeeds { result == sources_bytes(nodes, timings, is_shared) }

  var total = 0
  for number, node in nodes {
    rows = i128(source_rows(node, timings[number]))
    total = countable(rows * source.bytes_per_row(node.stage.row_bytes(), is_shared) + total)
  }

  total
}

fn count_strip_bytes(nodes: [Node], timings: [Timing], slats: [Slat]) -> Int fails Refusal {
  require timings.size == nodes.size, slats.size == nodes.size
  claim if succeeds { result == strip_bytes(nodes, timings, slats) }

  var total = 0
  for number, node in nodes {
    (rows, size) = (i128(filter_rows(node, timings[number])), slats[number].size)
    total = countable(rows * size + workspace_bytes(node.operation, size) + total)
  }

  total
}

// A strip of about 2,000 pixels keeps its rings in one core's cache.
fn strip_count(page: Page) -> Size { 4 * Int((page.width / page.pixel / 8192).clamp(1, 8)) }

// Sharing has to save more than it costs to move each source's and output's rows from one core's
// cache to another's, and for the cores to meet. These were measured, in overlaid pixels.
fn is_worth_sharing(counted: [Node], timings: [Timing], page: Page, is_left_out: [Bool]) -> Bool {
  var gain: i128 = -24_000
  for node in counted {
    if node.operation is :place(top, _, _, _, _) and is_left_out[top.number] { continue }
    period = timings[node.stage.number].period.rounded_down()
    gain += i128(node.stage.width) * page.pixel / period * gain_per_pixel(node.operation)
  }

  gain > 0
}

fn gain_per_pixel(operation: Operation) -> Int {
  match operation {
    :blur(_, radius) => if radius <= short_blur.max_radius { 5 } else { 12 }
    :thicken(_, _) => 4
    :overlay(_, _, _) | :place(_, _, _, _, _) => 1
    :crop(_, _, _) => 0
    :reduce(_, factor) => factor * factor
    :source | :output(_) => -4
  }
}

// The most that a layout may take. This is what the graph took when every filter had a plain
// workspace, and callers have set their budgets by it. So strips only spend what's been saved
// since. That may be too little for many pieces, and a graph with offsets has no such budget to
// keep, so it gets a quarter more.
fn allowance(nodes: [Node], timings: [Timing]) -> i128 {
  var total: i128 = 0
  for number, node in nodes {
    total += i128(timings[number].ring_rows) * node.stage.row_bytes()
    total += match node.operation {
      :blur(input, radius) => 4 * blur.sum_count(input.row_bytes(), radius)
      :thicken(input, radius) => 2 * (input.row_bytes() + 8 * radius)
      :reduce(input, factor) if factor != 2 => 4 * input.row_bytes()
      else => 0
    }
  }

  if has_offsets(nodes) { total + total / 4 } else { total }
}
