# Notes

## Open questions about the spec
- **May a blur of radius 0 take more bytes than it used to, in order to share the cores?** It's
  taken not to. So a graph that only just affords its strips with a radius of 1 can still be on one
  core, and slower, with a radius of 0.
- **May a reduced piece that already leaves a pan its strips take more bytes, for full batches?**
  It's taken not to. So under a small logo that's reduced by 8 or more, the pan shares the cores a
  row at a time, which can take 40% longer than under a large one.

## Rules that must always hold
1. My picture comes out just as if each stage had processed the whole image, edges included, with
   pieces and crops anywhere, and with no seams.
2. No row is read before it's made, or overwritten while a later stage needs it.
3. Every row is made once, from top to bottom, and none is asked for twice. A source that I mark as
   able to skip is asked for one unbroken run, from its first used row to its last. Any other is
   asked for every row, even if it's cropped or hangs outside the picture.
4. A taller picture takes no more memory, and nor does moving a separate piece or frame up or down.
5. A graph that's over my budget is refused before it starts, and one that fits stays within it.
   Its plan is near the smallest that delivers each output as early as it can be.
6. A row that's refused changes nothing, so I can supply it again.
7. Marking a source doesn't change my picture, the plan's bytes, or which graphs are refused. Graphs
   with no marks keep their speed.

## Other rules
- Strips overlap. Each row is made once, but in parts, and the columns within the filters' reach of
  a cut are worked out on both sides of it. That adds 3.5% to the studio's pan, and can more than
  double the work of a blur whose radius is a fifth of the width.
- The budget covers every buffer of pixels or sums. It leaves out the caller's own buffers, and the
  bookkeeping, which is a fixed amount for each stage and strip.
- Each output is delivered as early as it can be, even if that takes taller rings. Twenty layers
  over a blur of radius 100, all 1,000 pixels wide, take 1 MB, and 9 MB if they're outputs too.
  For that, sources that meet with no crop or placing between them are taken to start together.
  Others start wherever is cheapest.
- Strips are chosen before the waits are moved to their cheapest rings, so moving them never costs a
  graph its strips, or gains it any.
- A plan is made before its budget is known, so a tight budget doesn't give up the strips. Eight
  blurs of radius 1 at 8,192 pixels are refused with 1.5 MB, though they'd fit in 1.35 on one core.
- No graph needs more bytes than it did in the first version, so a budget that passed then still
  does. A graph stays on one core if strips wouldn't fit in that, however large its budget. One that
  places or crops may take a quarter more than it would by the first version's count.
- If a reduced piece would leave a pan on one core, or cut it into more strips, the pan decides as
  if the piece weren't there. The piece then takes what the strips need of it, besides that quarter,
  which is usually seven more rows of its source. A piece that isn't reduced always has its say.
- The row that `read` is given may hold anything, including another stage's pixels.
- A stage that no output depends on gets no buffers and is never run. If it's a source, its rows are
  never asked for. With strips, its bookkeeping still counts toward `plan.bytes`, so a great many
  such stages can keep a graph on one core. It uses none of its inputs' rows.
- A crop's clear rows aren't empty distance. It makes every row of the size that it was given, even
  if a later stage drops them, so a margin of a billion rows takes a billion turns.
- A skipped row isn't read, but it still takes its turn, as a clear row. So a frame of a source
  that's a billion rows tall takes a billion turns, marked or not.
- A frame or a placing that misses a picture isn't one of its uses. So a source that can skip, with
  one frame wholly above it and another on its row 4, is asked for row 4 alone.
- An output that's listed twice is delivered once.
- A picture is at least one pixel wide and tall. A radius of 0 or a factor of 1 changes nothing.
- Rings aren't shortened for a picture that's shorter than they are, so a budget that passes on a
  test strip passes on the whole pan, and one that fails, fails on both.
- Two branches of one picture can't meet if they were reduced by different amounts, even when
  rounding gives them the same size. On a taller picture they'd need ever taller rings.
- Besides README.md's limit on factors, a graph is refused as too large if its bytes don't fit in an
  Int. Offsets and delays are added up in 128 bits, which only thousands of the largest, on a
  picture that's reduced by about 2^40 or among many different factors, could exceed.
- A size, radius, factor or offset outside its type's range is the caller's mistake, and panics. So
  does asking a plan about a stage that was added after it was made, unless it's taken for one of
  the plan's outputs, whose `ring_rows` is 0.
