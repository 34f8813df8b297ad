// Decides whether a graph is cut into strips for the cores to share, and how tall its batches are.
//
// A graph gets strips if they save time, and fit under a cap on its memory. It then gets the
// tallest batches that fit. Nothing here depends on the machine, a picture's height or the caller's
// budget, so neither do a plan's bytes.

import ./blur
import ./graph { Node, Operation, has_offsets, is_graph }
import ./layout { Layout, is_in_use }
import ./link { Link }
import ./pace { Ticks }
import ./page { Page }
import ./refusal { Refusal }
import ./short_blur
import ./timetable { Timetable, Timing, only_grew }
import ./wiring { has_links }

// Cores have to wait for each other after every batch. Taller ones than this were no faster.
const most_batch_rows = 4

// Takes the first of the proposals with the fewest strips, or stays on one core if there are none.
internal fn choose_layout(nodes: [Node], timetable: Timetable) -> Layout fails Refusal {
  proved require timetable.timings.size == nodes.size, has_links(nodes, timetable.links)
  proved require is_graph(nodes)
  claim if succeeds {
    result.suits(nodes) and only_grew(result.timetable.timings, timetable.timings)
  }

  var best = Layout.on_one_core(nodes, timetable)
  one_core_charge = charge_for(best, nodes)
  for has_say in find_deciders(nodes, timetable) {
    proposal = propose(nodes, timetable, has_say, one_core_charge) else continue
    if best.strips.size == 1 or proposal.strips.size < best.strips.size { best = proposal }
  }

  best
}

// Returns which stages have a say in each proposal. In the first, all that are in use do.
//
// A reduced piece has many rows for each of the pan's, though it's usually soon over. So it can
// outweigh the pan, and leave it on one core or in slivers. If there are such pieces, the rest of
// the graph makes a proposal without them.
fn find_deciders(nodes: [Node], timetable: Timetable) -> List<List<Bool>> {
  all = nodes.map(node => is_in_use(node, timetable.timings[node.stage.number]))
  is_reduced_piece = find_reduced_pieces(nodes, timetable.links)
  if not is_reduced_piece.has(true) { return [all] }
  [all, List.filled_by(nodes.size, number => all[number] and not is_reduced_piece[number])]
}

// Returns which stages only make a piece that's reduced, or deliver part of one.
fn find_reduced_pieces(nodes: [Node], links: [Link]) -> List<Bool> {
  // A stage is in a piece if it's placed, or feeds a piece, and no other filter reads it.
  var feeds_piece = nodes.map(_ => false), feeds_other = nodes.map(_ => false)
  var is_reduced = nodes.map(_ => false)
  for link in reverse links {
    if nodes[link.reader].operation is :output(_) { continue }
    if feeds_piece[link.reader] and not feeds_other[link.reader] {
      feeds_piece[link.producer] = true
      if link.window.step > 1 or is_reduced[link.reader] { is_reduced[link.producer] = true }
    } else if link.is_piece {
      feeds_piece[link.producer] = true
    } else {
      feeds_other[link.producer] = true
    }
  }

  var found = List.filled_by(nodes.size, number => is_reduced[number] and not feeds_other[number])
  for link in links {
    if found[link.producer] and not link.is_piece { found[link.reader] = true }
  }

  found
}

// Returns the strips and batches that suit the stages that have a say, or none if strips wouldn't
// pay or fit.
fn propose(nodes: [Node], timetable: Timetable, has_say: [Bool], one_core_charge: i128) -> Layout? {
  require has_say.size == nodes.size
  proved require timetable.timings.size == nodes.size, has_links(nodes, timetable.links)
  proved require is_graph(nodes)
  claim if result is some(layout) {
    layout.suits(nodes) and only_grew(layout.timetable.timings, timetable.timings)
  }

  timings = timetable.timings
  page = try Page.of(nodes, timetable, has_say)
  if not is_worth_sharing(nodes, timings, page, has_say) { return none }
  strips = try page.cut(strip_count(page), nodes)

  var choices = List<Layout>()
  for rows in reverse 1..=most_batch_rows {
    ticks = batch_ticks(rows, page, timings, has_say) else continue
    choices.push(Layout.in_batches(nodes, timetable, ticks, strips) catch _ { continue })
  }

  limit = byte_limit(choices, nodes, timings, has_say) else one_core_charge
  choices.first_where(choice => choice.bytes <= limit)
}

// Sharing has to save more than it costs to move each source's and output's rows from one core's
// cache to another's, and for the cores to meet. These were measured, in overlaid pixels.
fn is_worth_sharing(nodes: [Node], timings: [Timing], page: Page, has_say: [Bool]) -> Bool {
  var gain: i128 = -24_000
  for number, node in nodes {
    if not has_say[number] { continue }

    // A piece that has no say is taken not to be there, so placing it gains nothing either.
    if node.operation is :place(piece, _, _, _, _) and not has_say[piece.number] { continue }
    period = timings[number].period.rounded_down()
    gain += i128(node.stage.width) * page.pixel / period * gain_per_pixel(node.operation)
  }

  gain > 0
}

fn gain_per_pixel(operation: Operation) -> Int {
  match operation {
    :blur(_, radius) => if radius <= short_blur.max_radius { 5 } else { 12 }
    :thicken(_, _) => 4
    :overlay(_, _, _) | :place(_, _, _, _, _) => 1
    :crop(_, _, _) => 0
    :reduce(_, factor) => factor * factor
    :source | :output(_) => -4
  }
}

// A strip of about 2,000 pixels keeps its rings in one core's cache.
fn strip_count(page: Page) -> Size { 4 * Int((page.width / page.pixel / 8192).clamp(1, 8)) }

// How long a batch is, if it has up to this many of the page's rows. It's cut short where a stage
// that has a say couldn't take part in all of it. Returns none if it's too long to count.
fn batch_ticks(rows: Int, page: Page, timings: [Timing], has_say: [Bool]) -> Ticks? {
  var ticks: Ticks = try page.pixel.checked_mul(rows)
  for number, timing in timings {
    if has_say[number] { ticks = timing.share_of(ticks) }
  }

  ticks
}

// The most bytes that strips may take, which is the charge for the first choice that's within the
// cap, if any is. The stages that have no say come on top of the cap.
//
// A charge can be more than the choice takes, so a taller one may fit in it too. In that way the
// sums that a blur of radius 0 does without can buy speed, but only if they pay for all of it.
fn byte_limit(choices: [Layout], nodes: [Node], timings: [Timing], has_say: [Bool]) -> i128? {
  cap = memory_cap(nodes, timings)
  exempt = nodes.filter(node => not has_say[node.stage.number])
  for choice in choices {
    charge = charge_for(choice, nodes)
    if charge - exempt.sum(node => choice.bytes_of(node)) <= cap { return charge }
  }

  none
}

// A layout is charged for its bytes, and for plain sums in each blur of radius 0. Such a blur has
// no sums, but the cap allows for them.
fn charge_for(layout: Layout, nodes: [Node]) -> i128 {
  var total = i128(layout.bytes)
  for number, node in nodes {
    if node.operation is not :blur(_, 0) { continue }
    for slats in layout.strips {
      if slats[number].size > 0 { total += 4 * blur.sum_count(slats[number].size, 0) }
    }
  }

  total
}

// What the graph would take on one core, with a plain workspace for each filter. Callers set their
// budgets by this, so strips are paid for out of what the real, leaner workspaces save. That may
// be too little for many pieces, so a graph with offsets gets a quarter more.
fn memory_cap(nodes: [Node], timings: [Timing]) -> i128 {
  var total: i128 = 0
  for number, node in nodes {
    total += i128(timings[number].ring_rows) * node.stage.row_bytes()
    total += plain_workspace_bytes(node.operation)
  }

  if has_offsets(nodes) { total + total / 4 } else { total }
}

// That's a 32-bit sum for each byte of a row that's blurred or reduced, though halving needs none,
// and two rows for a thickening. A radius adds its margins to those.
fn plain_workspace_bytes(operation: Operation) -> Int {
  match operation {
    :blur(input, radius) => 4 * blur.sum_count(input.row_bytes(), radius)
    :thicken(input, radius) => 2 * (input.row_bytes() + 8 * radius)
    :reduce(input, factor) if factor != 2 => 4 * input.row_bytes()
    else => 0
  }
}
