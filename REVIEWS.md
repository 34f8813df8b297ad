# Reviews

## 2027-01-08, at 195525b
One bug, in how much memory a plan takes. No wrong pixel, wrong row or unexpected panic was seen.

### Bug: a small piece's wait is paid for at the painting's width
A graph that needs 23 MB is planned at 1.3 GB, and so is refused with a budget of 64 MiB.

```stet
(back, front, bird) = (graph.source(8192, 60_000), graph.source(8192, 60_000), graph.source(64, 64))
patch = graph.crop(back, 0, 0, 64, 64)
mended = graph.place(patch, back, 0, 40_000)
far = graph.place(bird, mended, 0, 100)
near = graph.place(bird, front, 0, 50_000)
both = graph.place(near, far, 0, 0)  // The only output.
```

- **Right:** about 23 MB. Only the 64-pixel rows of `patch` and `bird` have to wait, and SPEC.md has
  each ring "sized from what later stages still need". With `overlay(near, far)` as the last line,
  which is the same picture, the plan is 23,211,520 bytes. So it is if the bird's two `y`s are swapped.
  The patch alone takes 10,371,328 bytes, and the bird alone 12,938,496.
- **Seen:** `plan.bytes` is 1,323,691,520, and `ring_rows(back)` is 40,001. With `budget: 64 << 20`,
  `Pipeline.new` fails with "the graph needs 1323691520 bytes, and its budget is 67108864".

A smaller case needs no bird:

```stet
paint = graph.source(8192, 60_000)
patch = graph.crop(paint, 0, 0, 64, 64)
both = graph.overlay(graph.crop(patch, 0, -40_000, 8192, 60_000), paint)
```

That takes 1,310,818,560 bytes, with 40,001 rows of `paint`. The same picture as
`place(patch, paint, 0, 40_000)` takes 10,305,792, with 40,001 rows of `patch`.

README.md warns that the rows between are remembered where a picture meets itself, but not that a
64-pixel piece can cost 8,192 pixels for each. Of 124,000 random graphs of 3 to 8 stages, with pictures
of those two sizes, 201 took over eight times what the best order of rows needs.

### For the owner to decide
- **`read` is given a row with old pixels in it.** A `read` that fills row 0 with white, and leaves
  the other rows alone as if they were clear, gets three white rows of three, with no warning. Line
  art that draws only its lines would go wrong so. NOTES.md says this, but README.md doesn't.
- **One logo can't go on both a picture and its half-size copy.** The outputs `place(logo, paint, …)`
  and `place(logo, reduce(paint, 2), …)` are refused: "stage 4 joins branches that reduce the same
  picture by different amounts". No two branches of one picture meet at stage 4, so neither that nor
  README.md leads to the cure, which is a second source for the logo.
- **Each placing costs a row of the painting, on every row,** however small its piece is. On 8,192
  by 60,000, 100 pieces of 64 by 64 take 2.3 s and 3.8 MB, and 500 take 17 s and 18 MB. The bare
  painting takes 0.05 s.
- **Skipped rows take time.** The top row of a marked source of 1 by 100,000,000 takes 2.5 s.
- **NOTES.md's open question** behaves as it says: row 4 alone is asked for. That seems harmless.

These gaps were accepted in earlier tickets, and still behave as described:
- A blur from another graph was taken for this graph's thickening, and gave 0 / 0 / 90 for
  30 / 90 / 150 with no warning.
- `unpremultiply` panics on (200, 0, 0, 100).
- A piece that's placed twice counts the whole distance, even if one copy misses the picture. At
  `y` = 2^40 the plan is 281 TB.
- Eight blurs of radius 1 at 8,192 pixels need 1,610,896 bytes, whatever the budget.

### What was tried
All of it was from a separate program that imports the package.
- **Pictures.** 37,000 random graphs of all seven stages, 900 of them wide and over 250 of those in
  strips, against whole pictures and a row-by-row count of the rows to ask for. Each mixed marked and
  unmarked sources, `run` with `push` and `pull`, failing reads and writes, refused rows, and copies
  of a pipeline taken partway. All agreed.
- **Plans.** 1.3 million random graphs, most with sizes, radii, factors and offsets up to their
  limits. None panicked. Changing the marks, or moving a separate piece or frame, never changed the
  bytes or a refusal. None of 400,000 others took more bytes than in the first version.
- **Times.** Radii up to 100,000, factors up to 8,192, 400 frames as outputs, and marked against
  unmarked frames. Also eight processes at once, four threads on one core, and one pipeline run inside
  another's `write`. Nothing was out of line.
- README.md's first example and the demo build and run.
- **Slips, in a scratch copy.** Losing a row when `read` or `write` fails is caught by the proofs.
  Having a crop declare five rows too many above it isn't, though a marked source is then asked for
  them. The tests catch that one.
