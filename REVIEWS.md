# Reviews

## 2027-01-08, at 195525b
One bug, in how much memory a plan takes. No wrong pixel, wrong row or unexpected panic was seen.

### Bug: a small piece's wait is paid for at the painting's width
A graph that needs 23 MB is planned at 1.3 GB, and so is refused with a budget of 64 MiB.

```stet
(back, front, bird) = (graph.source(8192, 60_000), graph.source(8192, 60_000), graph.source(64, 64))
patch = graph.crop(back, 0, 0, 64, 64)
mended = graph.place(patch, back, 0, 40_000)
far = graph.place(bird, mended, 0, 100)
near = graph.place(bird, front, 0, 50_000)
both = graph.place(near, far, 0, 0)  // The only output.
```

- **Right:** about 23 MB. Only the 64-pixel rows of `patch` and `bird` have to wait, and SPEC.md has
  each ring "sized from what later stages still need". With `overlay(near, far)` as the last line,
  which is the same picture, the plan is 23,211,520 bytes. So it is if the bird's two `y`s are swapped.
  The patch alone takes 10,371,328 bytes, and the bird alone 12,938,496.
- **Seen:** `plan.bytes` is 1,323,691,520, and `ring_rows(back)` is 40,001. With `budget: 64 << 20`,
  `Pipeline.new` fails with "the graph needs 1323691520 bytes, and its budget is 67108864".

A smaller case needs no bird:

```stet
paint = graph.source(8192, 60_000)
patch = graph.crop(paint, 0, 0, 64, 64)
both = graph.overlay(graph.crop(patch, 0, -40_000, 8192, 60_000), paint)
```

That takes 1,310,818,560 bytes, with 40,001 rows of `paint`. The same picture as
`place(patch, paint, 0, 40_000)` takes 10,305,792, with 40,001 rows of `patch`.

README.md warns that the rows between are remembered where a picture meets itself, but not that a
64-pixel piece can cost 8,192 pixels for each. Of 124,000 random graphs of 3 to 8 stages, with pictures
of those two sizes, 201 took over eight times what the best order of rows needs.

### For the owner to decide
- **`read` is given a row with old pixels in it.** A `read` that fills row 0 with white, and leaves
  the other rows alone as if they were clear, gets three white rows of three, with no warning. Line
  art that draws only its lines would go wrong so. NOTES.md says this, but README.md doesn't.
- **One logo can't go on both a picture and its half-size copy.** The outputs `place(logo, paint, …)`
  and `place(logo, reduce(paint, 2), …)` are refused: "stage 4 joins branches that reduce the same
  picture by different amounts". No two branches of one picture meet at stage 4, so neither that nor
  README.md leads to the cure, which is a second source for the logo.
- **Each placing costs a row of the painting, on every row,** however small its piece is. On 8,192
  by 60,000, 100 pieces of 64 by 64 take 2.3 s and 3.8 MB, and 500 take 17 s and 18 MB. The bare
  painting takes 0.05 s.
- **Skipped rows take time.** The top row of a marked source of 1 by 100,000,000 takes 2.5 s.
- **NOTES.md's open question** behaves as it says: row 4 alone is asked for. That seems harmless.

These gaps were accepted in earlier tickets, and still behave as described:
- A blur from another graph was taken for this graph's thickening, and gave 0 / 0 / 90 for
  30 / 90 / 150 with no warning.
- `unpremultiply` panics on (200, 0, 0, 100).
- A piece that's placed twice counts the whole distance, even if one copy misses the picture. At
  `y` = 2^40 the plan is 281 TB.
- Eight blurs of radius 1 at 8,192 pixels need 1,610,896 bytes, whatever the budget.

### What was tried
All of it was from a separate program that imports the package.
- **Pictures.** 37,000 random graphs of all seven stages, 900 of them wide and over 250 of those in
  strips, against whole pictures and a row-by-row count of the rows to ask for. Each mixed marked and
  unmarked sources, `run` with `push` and `pull`, failing reads and writes, refused rows, and copies
  of a pipeline taken partway. All agreed.
- **Plans.** 1.3 million random graphs, most with sizes, radii, factors and offsets up to their
  limits. None panicked. Changing the marks, or moving a separate piece or frame, never changed the
  bytes or a refusal. None of 400,000 others took more bytes than in the first version.
- **Times.** Radii up to 100,000, factors up to 8,192, 400 frames as outputs, and marked against
  unmarked frames. Also eight processes at once, four threads on one core, and one pipeline run inside
  another's `write`. Nothing was out of line.
- README.md's first example and the demo build and run.
- **Slips, in a scratch copy.** Losing a row when `read` or `write` fails is caught by the proofs.
  Having a crop declare five rows too many above it isn't, though a marked source is then asked for
  them. The tests catch that one.

## 2027-01-08, at 1d72b01
A second look at the same code, where the review above didn't go. It found three bugs: a good graph
that's refused, a slow blur, and a plan that's too large. No wrong pixel, wrong row or panic was seen.

### Bug: a contact sheet of twelve paintings is refused as too large
Each painting has its own source, as README.md advises, and is reduced to 500 rows.

```stet
var sheet = graph.source(1200, 500)
for at in 0..12 {
  factor = 100 + at
  small = graph.reduce(graph.source(8192, 500 * factor), factor)
  sheet = graph.place(small, sheet, 100 * at, 0)  // The last is the only output.
}
```

- **Right:** a plan of about 42 MB. The first eleven take 37,908,100 bytes, and twelve that all have
  the largest factor, 111, take 43,712,928. Both of those run. No picture meets itself, and README.md
  says that graphs with consistent speeds are accepted.
- **Seen:** `Plan.new` fails with "the graph's rows or bytes can't be counted in 64 bits".

With random factors from 40 to 120, 25% of 1,000 sheets of 16 paintings were refused, and 86% of
those of 24. So are 43 pieces of 600 by 400 on one painting, reduced by 1 to 43.

NOTES.md does refuse a graph if "the product of its reductions" doesn't fit in an Int. But that line
is older than `place`, and here no pixel is reduced more than once, or by more than 111.

### Bug: a blur of radius 0 takes 16 to 29 times as long as one of radius 1
Turning eight layers' softness down to 0 takes a run from 3 seconds to a minute and a half.

```stet
var full = graph.source(8192, 60_000)
for _ in 0..8 {
  var layer = graph.source(8192, 60_000)
  for _ in 0..3 { layer = graph.blur(layer, radius) }
  full = graph.overlay(layer, full)  // The last is the only output. `read` fills each row with 200.
}
```

- **Right:** no slower than radius 1, which takes 3.2 s on four cores. Radius 12 takes 3.9 s. NOTES.md
  allows a radius of 0, which changes nothing, and README.md has a blur slow down only at radii of 25
  and 1,448.
- **Seen:** radius 0 takes 94 s.

One such blur alone takes 3.9 s, against 0.24 s for radius 1, and 0.11 s for a thickening of 0. The
studio's pan with its glow's radius at 0 takes about 5 s, against 1.2 s at radius 1.

### Bug: with no offsets at all, a small preview's wait is paid for at the painting's width
This is like the first review's bug, but needs no `place` or `crop`, so README.md's warning about a
picture that meets itself at an offset doesn't describe it.

```stet
var full = graph.blur(graph.source(8192, 60_000), 50)
for _ in 0..20 { full = graph.overlay(graph.source(8192, 60_000), full) }
haze = graph.blur(graph.reduce(full, 16), 60)
bold = graph.reduce(graph.thicken(full, 2), 16)
preview = graph.overlay(haze, bold, 100)  // The only output.
```

- **Right:** about 6 MB, by SPEC.md's "sized from what later stages still need". Without the blur of
  60 the plan is 5,873,424 bytes, and that blur calls for only about 180 more rows of 512 pixels.
  Without the blur of 50 it's 2,744,400 bytes, with 16 rows of `full` and 60 of `bold`.
- **Seen:** `plan.bytes` is 37,097,120, with 963 rows of `full` and 1 of `bold`.

### For the owner to decide
- **One reduced logo can put the whole pan on one core.** A source of 4,096 by 4,096, reduced by 16
  and placed on the studio's pan, takes it from 1.5 s on four cores to 2.4 s on one. So does one of
  2,048 reduced by 32. A logo that's supplied at 256 doesn't. README.md lists it as tested that a
  separate piece "leaves a pan its strips".
- **The process can take well over its budget.** A thousand layers 4,100 pixels wide, each blurred by
  0 and overlaid, have a plan of 115 MB, and the process peaked at 136 MB. README.md's bookkeeping
  explains 3 MB of that. It says that the allocator may take more, but not how much. Two plans with a
  few large rings, of 404 and 530 MB, were within 2 MB.

### What was tried
All but the demo was from a separate program that imports the package.
- **Many scales at once.** 300 random collages of 6 to 17 pieces, each with its own factor, some at
  `y` = ±2^48. `Plan.new` refused 19. The other 281, of which 111 had strips, matched whole pictures.
- **Where the filters change method.** Twelve radii and factors from 2 to 1,448, on eleven widths from
  1 to 3,100, all matched. These and the collages used the plain filters of test/threads.stet.
- **Other builds.** Both sets also pass with `--no-avx512`, with `--min`, and as JavaScript.
- **Tasks.** A `read` and `write` that wait, four runs of one plan taking turns, a run that's canceled
  or passes its deadline, and a fresh run after each of 20 that a CPU limit stopped. Each run that
  finished gave the same checksum.
- **Moving a group.** On 200,000 random pans, moving a piece together with its glows and near copies,
  or a pair of frames, never changed `plan.bytes`.
- **The demo,** with heights of 1, 0 and below, a missing folder, a link and an odd name. Stopped
  partway, it leaves the old picture in place, and a hidden partial file beside it.
