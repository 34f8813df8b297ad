# rowpipe
An anime studio's long panning backgrounds are too large to keep in memory after every step of their
processing. One painting of 8,192 by 60,000 pixels takes 2 GB. This Stet package passes such a *pan*
through blurs, line thickenings, reductions, overlays, placed pieces and crops a row at a time,
usually in a few megabytes. The result is the same as processing whole pictures, pixel for pixel.

You describe the work as a `Graph`, in which each step is a *stage*. A `Plan` gives each stage a
*ring*, which holds just the rows that later stages still need, so memory doesn't depend on a
picture's height. A `Pipeline` then asks you for the sources' rows, and hands you the finished ones.

## A first program
Make a project, and add the package to it:

    stet new pan tool empty && cd pan
    stet add PATH/TO/rowpipe studio/rowpipe

Put this in src/main.stet. It lays a painting's thickened lines over its glow, at half the size.

```stet
import studio/rowpipe { Graph, Pipeline, Plan }

fn main() {
  var graph = Graph.new()
  paint = graph.source(width: 4096, height: 100_000)
  glow = graph.blur(graph.blur(paint, 8), 8)
  both = graph.overlay(graph.thicken(paint, 2), glow, opacity: 160)
  half = graph.reduce(both, 2)

  plan = Plan.new(graph, outputs: [half])
  var pipeline = Pipeline.new(plan, budget: 2 << 20)  // This fails if plan.bytes is more.
  var rows = 0
  pipeline.run(
    read: (_source, _y, edit row) => row.fill(255),  // Decode the source's row y into `row`.
    write: (_output, _y, _row) => { rows += 1 },  // Encode the output's row y.
  )

  Console.print("{rows} rows, in {plan.bytes} bytes")
}
```

`stet build && tmp/main` builds it and runs it. The run takes about a second, and prints:

    50000 rows, in 821584 bytes

For a picture to look at, run the demo from this package's own folder. It composes a pan down a
bamboo grove, saves it as a PPM file, and prints `960x2400 in 266544 bytes, with 19 rows of sky`.

    stet build demo/main.stet -o tmp/demo && tmp/demo tmp/pan.ppm 2400

## Pixels and filters
A row has four bytes for each pixel: red, green, blue and alpha, with the colors **premultiplied**
by the alpha. Opaque pixels need no conversion. For others, `rowpipe.premultiply(edit row)` and
`rowpipe.unpremultiply(edit row)` convert from and to the straight alpha of PNG files. Both panic
unless the row is whole pixels. A source row with a color above its alpha is refused. Averages and
products round to the nearest, and halves up.

| Stage | What each pixel is |
|-|-|
| `source(width, height, can_skip)` | Yours. A graph can have any number of sources and outputs. |
| `blur(input, radius)` | The average of the square that reaches `radius` to each side. Edge pixels repeat outward. |
| `thicken(input, radius)` | The most alpha and, for each color, the most ink (alpha minus color) in that square. Dark lines grow on an opaque picture, and lines of any color on a clear one. |
| `reduce(input, factor)` | The average of a square block. Sizes round up, and a block at an edge averages the pixels that it has. |
| `overlay(top, bottom, opacity)` | The top times `opacity / 255`, plus the bottom times what that leaves uncovered. The two have to be the same size. |
| `place(top, bottom, x, y, opacity)` | An overlay's where the top lands, with its upper left pixel on column `x` of row `y`, and elsewhere the bottom's. The result has the bottom's size, and whatever hangs outside it is dropped. |
| `crop(input, x, y, width, height)` | Pixel (i, j) is the input's (x + i, y + j), or clear where there is none. Later filters take the crop's edges as the picture's. |

Each returns a `Stage`, which has its `width`, `height` and `row_bytes()`, and belongs to that graph
alone. A window can be at most 2^24 rows tall, which is what its 32-bit sums can hold. An opacity
is 255 unless you give one. A radius of 0 or a factor of 1 changes nothing.

**Three mistakes are yours to avoid:**
- **The row that `read` is given holds old pixels,** perhaps another stage's. So fill every byte,
  even where the picture is clear. Otherwise the picture is wrong, with no warning.
- **A stage from another graph** panics, unless this graph has a stage with the same number and
  size. Then it's taken for that one, and the picture is wrong with no warning.
- **`unpremultiply` on a color above its alpha,** such as (200, 0, 0, 100), panics with the row
  partly converted. If the alpha is 0, the pixel is left as it is. A pipeline's rows never have such
  a color.

## Pieces and frames
A *piece* is a picture that's placed on another, and a *frame* is what a crop cuts out.

```stet
// A margin gives the glow room to spread.
glow = graph.blur(graph.crop(sign, -8, -8, sign.width + 16, sign.height + 16), 8)
lit = graph.place(sign, glow, 8, 8)
street = graph.place(lit, paint, x: 1200, y: 40_000)
frame = graph.crop(street, 128, 0, 3840, street.height)
```

Offsets run from -2^48 to 2^48, and one outside that panics. A piece or a frame may miss the picture
altogether, and the distance to it takes no time. Each source that an output depends on is still
asked for every row, once and in order, even those that are cropped or hang outside, unless it can
skip. Each stage makes all of its rows too, even if a later one drops them, so a crop's clear margin
does take time.

**Each placing costs a whole row of the painting,** in memory and on every row, however small its
piece. On 8,192 by 60,000, 500 pieces of 64 by 64 took 18 MB, and from 16 to 31 s.

A piece's own rings and filters are only as wide as it is. If a piece or a crop's input is joined to
the rest of the graph by that link alone, its `y` doesn't change `plan.bytes`, and its rows are
asked for when they're nearly due.

**Where a picture meets itself at an offset, the rows between have to be remembered.** That's so for
a drop shadow, and for one piece that's placed twice. The plan counts those rows by the distance,
whatever the heights, and the budget applies. A picture 1,000 wide that's placed on itself takes
48 KB at 10 rows down, and 4 GB at a million. So **give each far-apart copy of a piece its own
source.**

**A picture is read at one speed.** So a picture's own reduction can't be placed on it, and one logo
can't go on both a painting and its half-size copy, whose rows come half as fast. Such a graph is
refused with `:different_speeds`, and the cure is a source for each use.

## Skipping rows
If a painting's file can start at any row, give its source `can_skip`:

```stet
paint = graph.source(width: 8192, height: 60_000, can_skip: true)
frame = graph.crop(graph.blur(paint, 12), 256, 30_000, 7680, 2160)
plan = Plan.new(graph, outputs: [frame])  // `paint` is asked for rows 29,988 to 32,171.
```

It isn't asked for the rows at its top and bottom that a crop cuts off, or that hang outside the
picture that they're placed on, anywhere later in the graph. It's asked for one unbroken run, by its
own row numbers, so **go by the `y` that you're given.** That's the same for `run` and for `push`.
If it lies wholly above or below, it's never asked.

- A blur, thickening or reduction before the crop needs the rows that it reaches, as above.
- An output uses all of its rows. Where any picture is used more than once, the rows between those
  uses count too.
- Only up and down matter. Being off to one side, hidden by an opacity of 0 or covered skips
  nothing.

Skipping doesn't change the picture, `plan.bytes` or which graphs are refused. It saves the reading,
but a skipped row still takes time, since it goes through the filters as a clear one. `Pipeline.new`
makes the rows that come before the first that you supply or take, on as many cores as `run` would.
Later ones are made by `run`, or by the `push` or `pull` just before them, so one such call can take
a while.

## Planning and running
`Plan.new` allocates no pixels. `plan.ring_rows(stage)` is how many rows a stage remembers, and
`plan.bytes` is the size of all the rings and the filters' working buffers, which is what the budget
limits. It's the same on every machine, and leaves out your own buffers. Bookkeeping adds under 1 KB
for each stage, each output and each strip (see below). **With very many small rings, the process
can take about a fifth more than `plan.bytes`.**

The factors of separate pictures don't count against each other, so a contact sheet can have any
number of paintings, each with its own. **Only the factors along one route multiply.** Go from any
stage to any other, along links in either direction and through no stage twice, and multiply the
factors of the reductions that you pass from input to result. If that's always under 2^63, the graph
is never refused as `:too_large` for its factors. On a contact sheet, it's just the largest factor.

Where one branch is ahead of another, **its rows wait in the rings where that costs least,** such as
before a patch is widened, or after a preview is reduced. But each output is delivered as early as
it can be, even if that takes taller rings.

A wide graph with enough work in it is cut into 4 to 32 upright *strips*, by a rule that NOTES.md
gives, and `run` shares those among the cores. Your `read` and `write` are still called one at a
time, on your own thread. `push` and `pull` use only that thread, so **prefer `run` for speed.**
`STET_CORES` limits the cores. The strips work through a *batch* of a few rows at a time. So
with strips, the sources' and outputs' rings have a few more rows, and `plan.bytes` includes those
and the strips' own bookkeeping.

The pipeline chooses the order of rows: each source and output goes from top to bottom, but one may
run ahead of another. If `read` or `write` fails, calling `run` again carries on from that row. To
keep the loop in your own code, ask `pipeline.status()` and do as it says:

| Status | Call |
|-|-|
| `:needs(source, y)` | `pipeline.push(source, row)` |
| `:ready(output, y)` | `pipeline.pull(output, edit row)` |
| `:done` | Nothing. A pipeline runs once, and a plan can start any number of them. |

## Speed
bench/pan.stet times the studio's pan, which has two sources of 8,192 by 60,000 pixels, eleven
filters and three outputs. On four cores of a shared Xeon server it takes 1.1 to 1.5 s, and on one
about 2.4 s, with 5,091 KiB of buffers. It takes about 30% longer without AVX-512. Eight placed
pieces and a crop bring it to 1.6 s on four cores, and a large reduced logo adds little.

A separate piece leaves a pan its strips, however much it's reduced. Its rows are still read on one
core, so a reduced piece that's as tall as the pan may cancel their gain. A picture that meets
itself far to one side may stay on one core, since each strip would need most of its columns.

bench/main.stet times each filter alone. These are millions of source pixels a second, on one core.

| Blur 2 | Blur 50 | Thicken 2 | Thicken 50 | Reduce 2 | Reduce 3 | Overlay |
|-|-|-|-|-|-|-|
| 1,300 | 590 | 1,150 | 400 | 5,400 | 3,500 | 2,600 |

A blur slows down at radii of 25 and 1,448, and a thickening with the square root of its radius.
Thickenings and overlays pass over a picture's clear parts, so line art is quicker. Planning and
running slow down with the square of the number of stages, which takes seconds at 40,000.

## What's proved and what's tested
The proofs are of the real code, for any graph, any pictures and any number of strips.
`stet prove --list-claims` lists their claims, and the longer ones' steps are in src/proofs/.

### Proved
**The picture**
- `source`, `blur`, `thicken`, `reduce`, `overlay`, `place` and `crop` each add the stage that you
  asked for, and change no other. An overlay is refused exactly when its two pictures differ in
  size.
- Each row that's delivered is exactly the row that processing whole pictures would give, edges and
  rounding included, with pieces and crops anywhere. So strips leave no seam, and the rows that were
  skipped never show. src/exact.stet defines each filter on whole pictures.
- A source's row is accepted only if no color is above its alpha, and no filter makes one that is.
- `premultiply` and `unpremultiply` give each byte its exactly rounded value.

**The rows**
- No row is read before it's made, or overwritten while it's needed.
- Each source's rows are asked for from top to bottom, and each output's are delivered that way.
  Once a row has been accepted or delivered, it never comes up again.
- A source that can't skip is asked for all of its rows, if an output depends on it.
- One that can is asked for one unbroken run, which has every row that the outputs need. The run
  is no longer than the later stages call for. That they call for no row to spare is only tested.
- Only the outputs that you list are delivered, and one that's listed twice is delivered once.
- Each strip makes each filter's row once. Strips overlap, but each column of an output comes from
  just one of them.
- When `run` succeeds or `status` says `:done`, every output has been delivered in full, and every
  source has supplied all the rows that it doesn't skip.
- `push` and `pull` succeed exactly when they're given the stage that's due and a row of the right
  size, which for `push` has to be premultiplied.
- If a row is refused, or a `read` or `write` fails, the pipeline waits for the same row. Nothing
  that's still needed is lost, and these rules still hold when it carries on.

**Memory and ending**
- A pipeline is refused exactly when `plan.bytes` is over the budget.
- From start to end, its buffers come to `plan.bytes`, less what that sets aside for bookkeeping:
  184 bytes for each stage and output, in each strip after the first.
- Two plans that differ only in their sources' and crops' heights, or in which sources can skip,
  have the same `bytes`.
- `push` and `pull` never allocate, panic or loop forever.
- `run` doesn't panic or loop forever, on one core or several, with the simple `read` and `write` in
  proved.stet.

### Where the proofs stop
- **The rules about `run` are proved for this package's own `read` and `write` closures,** including
  some that fail, and not for yours. `push` and `pull` are proved all the way to your buffer.
- It's only tested that `run` gives your closures the right stage and `y`, takes the bytes that
  `read` leaves, calls `write` once with the proved row, and never fails without cause.
- Nothing proves that `plan.bytes` is small.
- That src/exact.stet says what the table above does is only tested.
- Nothing proves that `Plan.new` accepts a good graph. Nor is it proved that building a graph,
  `Plan.new`, `Pipeline.new` or `unpremultiply` can't panic or loop forever.
- A buffer's size is the bytes that it holds. The allocator may take more.
- The prover takes a parallel loop's passes in order, and trusts the compiler for threads and vector
  instructions. It assumes that three calls in claims return: `lay_out`, `note_group` and
  `copy_group`. The code makes the same calls.
- The claims are proved in this package. A program that imports it needn't prove any, and can't yet
  get `never panics` or `terminates` proved for a function of its own that calls `run`.

### Checked as it runs
Each source row is checked for a color above its alpha. A ring also keeps its guard against reading
a row that it doesn't hold, though it's proved that no read fails it.

### Only tested
- **The way from your calls to your picture** is tested as a whole. Each filter, and random graphs
  of them, are compared with a plain model that works on whole pictures.
- **Real threads and vector instructions** are compared with a second model, with failing reads and
  writes, and several pipelines at once. Pans, contact sheets and collages also run at full size.
- **A source that can skip** is asked for exactly the rows that "Skipping rows" describes.
- **A separate piece or frame** costs the same bytes wherever it's moved up or down, and the
  distance takes no time. Such a piece is asked for when it's nearly due, and leaves a pan its
  strips. Without strips, it costs what it would alone, whatever its factors.
- **Plans are small.** Rows wait where they cost least, and outputs are as early as they can be. A
  plan keeps to the cap in NOTES.md, and no ring has a spare row unless there are strips or offsets.
- **A pipeline allocates little more than its plan says.** The 184 bytes are all that a stage adds
  to a strip besides its buffers. `run` allocates no buffer, though the runtime may start threads.
- **Refusals** say what was at fault, and don't depend on which sources can skip. A graph whose
  speeds are consistent is accepted.
- **A filter that changes nothing** is no slower than a blur of radius 1.

## Where things are
rowpipe.stet lists all that a caller can use. The code is in src/, where each file starts by saying
what it's for.

| To see | Start at | Then read |
|-|-|-|
| How a graph is planned | `lay_out`, in plan.stet | delays.stet times the stages, timetable.stet sizes the rings, sharing.stet chooses the strips, and layout.stet counts the bytes. |
| How a plan is run | pipeline.stet | schedule.stet and batch.stet put the rows in order, and flow.stet and strip.stet hold the rings. |
| How a row is made | filter.stet | Each filter has its own file, and exact.stet says what it has to give. |

| These tests | Are in |
|-|-|
| Tests of one module | The .tests file beside it, such as rowpipe.tests or src/sharing.tests. |
| Tests of the package as a caller sees it | tests/, by subject. tests/support/ has their plain model and random graphs. |
| Scripts, for real threads and full sizes | test/, which is where Stet looks for scripts. test/support/ has their own plain model. test/optimized.sh builds and runs the programs in tests/optimized/. |

The two plain models and src/exact.stet share no code with the filters or with each other, so that
one slip can't change both sides of a check.

`stet test` runs all but the scripts, in seconds. A change has to pass `stet prove --thorough` and
then `stet test --thorough --scripts`, which take a few minutes.
