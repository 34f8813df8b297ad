# Notes

## Rules that must always hold
1. My picture comes out just as if each stage had processed the whole image, edges included, with
   pieces and crops anywhere, and with no seams.
2. No row is read before it's made, or overwritten while a later stage needs it.
3. Every row is made once, from top to bottom, and none is asked for twice. A source that can skip
   is asked for one unbroken run, from its first used row to its last. Any other is asked for every
   row, even if it's cropped or hangs outside the picture.
4. A taller picture takes no more memory, and nor does moving a separate piece or frame up or down.
5. A graph that's over my budget is refused before it starts, and one that fits stays within it.
   Its plan is near the smallest that delivers each output as early as it can be.
6. A row that's refused changes nothing, so I can supply it again.
7. Letting a source skip doesn't change my picture, the plan's bytes, or which graphs are refused.

## Other rules
- A graph gets strips if they save time and fit under a cap on its memory. Otherwise it stays on one
  core, where it always fits. The cap is what the graph would take there with plain working buffers,
  which src/sharing.stet defines, and a quarter more if it places or crops. Callers set their
  budgets by it, so speed is no reason to raise it.
  - The budget has no say, however large or tight. Eight blurs of radius 1 at 8,192 pixels are
    refused with 1.5 MB, though they'd fit in 1.35 on one core. Nor does moving the waits to their
    cheapest rings, which comes afterward.
  - A blur of radius 0 is charged for sums that it doesn't have. It gets them back only if they pay
    for strips or taller batches by themselves. So a graph that only just affords strips with a
    radius of 1 can be on one core, and slower, with a radius of 0.
  - If a reduced piece would leave a pan on one core, or cut it into more strips, the pan decides as
    if the piece weren't there. The piece's bytes then come on top of the cap, and the strips
    usually need seven more rows of its source. Any other piece has its say, and gets no more bytes.
    So under a small logo that's reduced by 8 or more, the pan shares the cores a row at a time,
    which can take 40% longer than under a large one.
- Strips overlap, so the columns within the filters' reach of a cut are worked out on both sides of
  it. That adds 3.5% to the studio's pan, and can more than double the work of a blur whose radius
  is a fifth of the width.
- In judging how early an output can be, sources that meet with no crop or placing between them are
  taken to start together, and others start wherever is cheapest. So twenty layers over a blur of
  radius 100, all 1,000 pixels wide, take 1 MB, and 9 MB if they're outputs too.
- A stage that no output depends on gets no buffers, is never run and uses none of its inputs' rows.
  If it's a source, its rows are never asked for. With strips, its bookkeeping still counts toward
  `plan.bytes`, so a great many such stages can keep a graph on one core.
- A frame or a placing that misses a picture isn't one of its uses. So a source that can skip, with
  one frame wholly above it and another on its row 4, is asked for row 4 alone.
- Rings go by the graph, and never by a picture's height. They aren't shortened for a picture that's
  shorter than they are, so a budget passes on a short trial exactly when it does on the whole pan.
  And two branches of one picture can't meet if they were reduced by different amounts, even when
  rounding gives them the same size, since a taller picture would need ever taller rings.
- Besides README.md's limit on factors, a graph is refused as too large if its bytes don't fit in an
  Int. Offsets and delays are added up in 128 bits, which only thousands of the largest, on a
  picture that's reduced by about 2^40 or among many different factors, could exceed.
- A picture is at least one pixel wide and tall. A size, radius or factor outside its type's range
  is the caller's mistake, and panics. So does asking a plan about a stage that was added after it
  was made, unless it's taken for one of the plan's outputs, whose `ring_rows` is 0.
