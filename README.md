# rowpipe
A Stet package that passes very tall pictures through a graph of blurs, line thickenings, reductions
and overlays. Each stage keeps a small ring of the rows that later stages still need, so memory
doesn't depend on the picture's height. The result is the same as processing whole pictures.

Add it with `stet add PATH/TO/rowpipe studio/rowpipe`.

```stet
import studio/rowpipe { Graph, Pipeline, Plan }

fn main() {
  var graph = Graph.new()
  paint = graph.source(width: 4096, height: 100_000)
  glow = graph.blur(graph.blur(paint, 8), 8)
  both = graph.overlay(graph.thicken(paint, 2), glow, opacity: 160)
  half = graph.reduce(both, 2)

  plan = Plan.new(graph, outputs: [half])
  var pipeline = Pipeline.new(plan, budget: 2 << 20)  // This fails if plan.bytes is more.
  var rows = 0
  pipeline.run(
    read: (_source, _y, edit row) => row.fill(255),  // Decode the source's row y into `row`.
    write: (_output, _y, _row) => { rows += 1 },  // Encode the output's row y.
  )

  Console.print("{rows} rows, in {plan.bytes} bytes")
}
```

demo/ composes two layers into a picture file:

    stet build demo/main.stet -o tmp/demo && tmp/demo tmp/pan.ppm 2400

## Pixels and filters
A row has four bytes for each pixel: red, green, blue and alpha, with the colors **premultiplied** by
the alpha. Opaque pixels need no conversion. For others, `rowpipe.premultiply(edit row)` and
`rowpipe.unpremultiply(edit row)` convert from and to the straight alpha of PNG files. A source row
with a color above its alpha is refused. Averages and products round to the nearest, and halves up.

| Stage | What each pixel is |
|-|-|
| `source(width, height)` | Yours. A graph can have any number of sources and outputs. |
| `blur(input, radius)` | The average of the square that reaches `radius` to each side. Edge pixels repeat outward. |
| `thicken(input, radius)` | The most alpha and, for each color, the most ink (alpha minus color) in that square. Dark lines grow on an opaque picture, and lines of any color on a clear one. |
| `reduce(input, factor)` | The average of a square block. Sizes round up, and a block at an edge averages the pixels that it has. |
| `overlay(top, bottom, opacity)` | The top times `opacity / 255`, plus the bottom times what that leaves uncovered. The two have to be the same size. |

Each returns a `Stage`, which has its `width`, `height` and `row_bytes()`, and belongs to that graph
alone. A window can be at most 2^24 rows tall, which is what its 32-bit sums can hold.

## Planning and running
`Plan.new` allocates no pixels. `plan.ring_rows(stage)` is how many rows a stage remembers, and
`plan.bytes` is the size of all the rings and the filters' working buffers, which is what the budget
limits. It's the same on every machine. Bookkeeping adds under 1 KB for each stage and strip.

A wide graph with enough work in it is cut into 4 to 32 upright strips, and `run` shares those among
the cores. Your `read` and `write` are still called one at a time, on your own thread. `push` and
`pull` use only that thread, so **prefer `run` for speed.** `STET_CORES` limits the cores. With
strips, the sources' and outputs' rings have a few more rows, for a batch of turns, and
`plan.bytes` includes those and the strips' own bookkeeping.

The pipeline chooses the order of rows: each source and output goes from top to bottom, but one may
run ahead of another. If `read` or `write` fails, calling `run` again carries on from that row. To
keep the loop in your own code, ask `pipeline.status()` and do as it says:

| Status | Call |
|-|-|
| `:needs(source, y)` | `pipeline.push(source, row)` |
| `:ready(output, y)` | `pipeline.pull(output, edit row)` |
| `:done` | Nothing. A pipeline runs once, and a plan can start any number of them. |

## Speed
bench/pan.stet times a studio's pan: two sources of 8,192 by 60,000 pixels, eleven filters and three
outputs. On four cores of a shared Xeon server it takes 1.1 to 1.5 s, and on one about 2.4 s, with
5,091 KiB of buffers. It takes about 30% longer without AVX-512.

bench/main.stet times an opaque picture of 8,192 by 20,000 pixels. These are millions of source
pixels a second. The six stages use four cores, and the others one.

| Blur 2 | Blur 50 | Thicken 2 | Thicken 50 | Reduce 2 | Reduce 3 | Overlay | Six stages |
|-|-|-|-|-|-|-|-|
| 1,300 | 590 | 1,150 | 400 | 5,400 | 3,500 | 2,600 | 700 |

A blur's time doesn't grow with its radius, apart from two steps to wider arithmetic, at 25 and at
1,448. Thickening's grows with the square root of its radius. Thickening and overlays pass over the
clear parts of a picture, so line art is quicker than this.

## What's proved and what's tested
Proved, for any timetable that the planner makes and any heights:
- If turns are taken in the timetable's order, then on a stage's turn every row of its window has
  been made and is still within its input's ring, and the row that it overwrites is in no window
  that's still to come. The filters keep that order. Sources and outputs are moved to the two ends
  of a batch of turns, and that their rings allow for this is only tested.
- Each turn makes the next row of one stage. A run that succeeds has handed out a turn for every
  planned row, and has none left waiting.
- Writing to a ring changes none of its rows but the oldest.
- A pipeline is refused exactly when `plan.bytes` is over the budget. Otherwise its buffers start
  at just that size, less what's counted for the strips' bookkeeping.
- `push` and `pull` never allocate, and never loop forever.

Checked as it runs: each read of a ring panics unless the ring holds that very row.

Only tested:
- The pixels. Each filter, and random graphs of them, are compared with a plain version that works
  on whole pictures (tests/whole.tests). Random graphs in strips are compared with the same graphs
  uncut, and test/pan.sh checks the whole pan with real threads.
- That each filter's window is described correctly to the planner, and that graphs with consistent
  speeds are accepted.
- That no ring has a row to spare unless there are strips, that `plan.bytes` is the same at any
  height, and that a run carries on correctly after a refused row.
- That `run` ends, and allocates no buffer. The runtime may start threads for it.
