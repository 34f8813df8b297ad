# Notes

## Open questions about the spec
SPEC.md names the filters and doesn't define them. These are the readings that were chosen.
- **What is a pixel?** Four bytes of premultiplied RGBA, since layers need transparency, and a blur
  of straight alpha would bleed hidden colors. There are no 16-bit or floating-point pixels.
- **Which blur?** A square box that repeats the edge pixels. Three in a row are close to a Gaussian.
- **What is a line?** Whatever is darker or more opaque than its surroundings.
- **Can an overlay be offset?** No. Its two pictures have the same size.
- **What does the budget cover?** Every buffer of pixels or sums. It leaves out the caller's own
  buffers, and the bookkeeping, which is a fixed amount for each stage.
- **Must the rings be the smallest possible?** Each is as short as its readers allow with the delays
  that were chosen. Other delays could sometimes save a few rows in all.

## Rules that must always hold
1. My picture comes out just as if each filter had processed the whole image, edges included.
2. No row is read before it's made, or overwritten while a later stage needs it.
3. Every row is made once, from top to bottom. None is asked for twice, and none is left out.
4. A taller picture takes no more memory.
5. A graph that's over my budget is refused before it starts, and one that fits stays within it.
6. A row that's refused changes nothing, so I can supply it again.
