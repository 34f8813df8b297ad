# Notes

## Open questions about the spec
SPEC.md names the filters and doesn't define them, and doesn't mention cores. These are the readings that were chosen.
- **May strips overlap?** The spec says that no row is computed twice. Each still is made once, but
  in a wide graph it's made in pieces, and the columns within the filters' reach of a cut are worked
  out on both sides of it. That's what lets cores share the work. It adds 3.5% to the studio's pan,
  but can more than double the work of a blur whose radius is a fifth of the width. A cap on the
  overlap would keep such a graph on one core.
- **What is a pixel?** Four bytes of premultiplied RGBA, since layers need transparency, and a blur
  of straight alpha would bleed hidden colors. There are no 16-bit or floating-point pixels.
- **Which blur?** A square box that repeats the edge pixels. Three in a row are close to a Gaussian.
- **What is a line?** Whatever is darker or more opaque than its surroundings.
- **Can an overlay be offset?** No. Its two pictures have the same size.
- **What does the budget cover?** Every buffer of pixels or sums. It leaves out the caller's own
  buffers, and the bookkeeping, which is a fixed amount for each stage and strip.
- **Must the rings be the smallest possible?** Each is as short as its readers allow with the delays
  that were chosen. With strips, that includes room for a source to run a batch ahead, and for an
  output to wait a batch behind. But each output is delivered as early as it can be, and that can
  cost a lot. Twenty layers over a blur of radius 100, all 1,000 pixels wide, take 1 MB, and 9 MB if
  the layers are outputs too. Delivering those later would bring it back to 1.
- **Should a tight budget give up the strips?** It doesn't, since a plan is made before its budget
  is known. Eight blurs of radius 1 at 8,192 pixels are refused with 1.5 MB, though they'd fit in
  1.35 on one core.
- **Must a stage from another graph always be caught?** It panics, unless this graph has a stage
  with the same number and size. Then it's taken for that one, and the picture is wrong with no
  warning. To catch that, `Graph.new` would need a name from its caller, or a random one.

## Rules that must always hold
1. My picture comes out just as if each filter had processed the whole image, edges included.
2. No row is read before it's made, or overwritten while a later stage needs it.
3. Every row is made once, from top to bottom. None is asked for twice, and none is left out.
4. A taller picture takes no more memory.
5. A graph that's over my budget is refused before it starts, and one that fits stays within it.
6. A row that's refused changes nothing, so I can supply it again.

## Other rules
- No graph needs more bytes than it did in the first version, so a budget that passed then still
  does. A graph stays on one core if strips wouldn't fit in that, however large its budget.
- The row that `read` is given may hold anything, including another stage's pixels.
- A stage that no output depends on gets no buffers and is never run. If it's a source, its rows are
  never asked for. With strips, its bookkeeping still counts toward `plan.bytes`, so a great many
  such stages can keep a graph on one core.
- `unpremultiply` is for premultiplied rows, and may panic on a color that's above its alpha.
- An output that's listed twice is delivered once.
- A picture is at least one pixel wide and tall. A radius of 0 or a factor of 1 changes nothing.
- Rings aren't shortened for a picture that's shorter than they are, so a budget that passes on a
  test strip passes on the whole pan, and one that fails, fails on both.
- Two branches of one picture can't meet if they were reduced by different amounts, even when
  rounding gives them the same size. On a taller picture they'd need ever taller rings.
- A graph is refused as too large if its bytes, its delays or the product of its reductions don't
  fit in an Int.
- A size, radius or factor outside its type's range is the caller's mistake, and panics. So does
  asking a plan about a stage that was added after it was made, unless it's taken for one of the
  plan's outputs, whose `ring_rows` is 0.
