// Claims about every set of whole pictures would say nothing if there were none. So this builds
// one.

part of exact

pub proof fn wholes_exist(
  nodes: [Node],
  asked: [RowRange],
  supplied: [Picture],
  sources: [Picture],
) {
  require is_graph(nodes), sources.size == nodes.size, are_premultiplied(sources)
  require asked.size == nodes.size, supplied.size == nodes.size
  require every number, rows in supplied { has_rows_from(sources[number], asked[number].top, rows) }
  claim any wholes: Wholes { wholes.follow(nodes, asked, supplied) }

  builds_wholes(nodes, sources, nodes.size)
}

pub spec fn are_premultiplied(pictures: [Picture]) -> Bool {
  every picture in pictures {
    every row in picture { is_premultiplied(row) }
  }
}

// The pictures of the first `count` stages.
spec fn built(nodes: [Node], supplied: [Picture], count: Int) -> Wholes {
  require count <= min(nodes.size, supplied.size)
  claim result.pictures.size == max(count, 0)
  decreases max(count, 0)

  if count <= 0 { return Wholes { pictures: [] } }
  (earlier, node) = (built(nodes, supplied, count - 1), nodes[count - 1])
  picture = if node.operation.is_filter() { earlier.picture_of(node) } else { supplied[count - 1] }
  Wholes { pictures: earlier.pictures + [picture] }
}

spec fn Wholes.picture_of(self, node: Node) -> Picture {
  require node.operation.is_filter()

  (first, last) = (@grid(node.operation.input(:first)), @grid(node.operation.input(:last)))
  range_list(0, node.stage.height).map(y => row_of(node, first, last, y))
}

spec fn row_of(node: Node, first: Grid, last: Grid, y: Int) -> List<u8> {
  range_list(0, node.stage.row_bytes())
    .map(i => u8(within(filtered(node.operation, first, last, i / 4, y, i % 4), 256)))
}

proof fn builds_wholes(nodes: [Node], supplied: [Picture], count: Int) {
  spec wholes = built(nodes, supplied, count)

  require is_graph(nodes),
    supplied.size == nodes.size,
    are_premultiplied(supplied),
    0 <= count <= nodes.size

  claim are_premultiplied(wholes.pictures) and every number in 0..count {
    if nodes[number].operation.is_filter() {
      wholes.has_filtered(nodes[number])
    } else {
      wholes.pictures[number] == supplied[number]
    }
  }

  decreases count

  if count > 0 {
    builds_wholes(nodes, supplied, count - 1)
    (earlier, node) = (built(nodes, supplied, count - 1), nodes[count - 1])

    if node.operation.is_filter() {
      (first, last) =
        (earlier.grid(node.operation.input(:first)), earlier.grid(node.operation.input(:last)))
      prove every y, row in earlier.picture_of(node) {
        row.size == node.stage.row_bytes()
          and is_filtered(row, node.operation, first, last, y)
          and is_premultiplied(row)
      } by {
        builds_row(node, first, last, y)
      }
    }
  }
}

proof fn builds_row(node: Node, first: Grid, last: Grid, y: Int) {
  spec row = row_of(node, first, last, y)

  require first.is_premultiplied(), last.is_premultiplied()

  claim is_filtered(row, node.operation, first, last, y) and is_premultiplied(row)

  prove every i in 0..row.size {
    row[i] == filtered(node.operation, first, last, i / 4, y, i % 4)
  } by {
    filtered_is_a_byte(node.operation, first, last, i / 4, y, i % 4)
  }

  filters_stay_premultiplied(row, node.operation, first, last, y)
}

proof fn filtered_is_a_byte(operation: Operation, first: Grid, last: Grid, x: Int, y: Int, k: Int) {
  require first.is_premultiplied(), last.is_premultiplied(), 0 <= k < 4
  claim 0 <= filtered(operation, first, last, x, y, k) <= 255

  if operation is :blur(_, radius) {
    average_is_a_byte(first.rows(y - radius, y + radius + 1), x - radius, x + radius + 1, k)
  }

  if operation is :thicken(_, radius) {
    rows = first.rows(max(y - radius, 0), min(y + radius + 1, first.height))
    most_ink_is_under_alpha(rows, max(x - radius, 0), min(x + radius + 1, first.width), k)
  }
}

proof fn average_is_a_byte(rows: Rows, left: Int, right: Int, k: Int) {
  claim 0 <= rows.average(left, right, k) <= 255
}
