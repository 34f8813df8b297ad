// Cutting a frame out of a picture. It's clear wherever it hangs outside.

// `inside` is what the frame has of the picture's row, and starts at byte `at` of the frame's.
internal fn make_row(inside: [u8], at: Size, edit out: [u8]) {
  require at + inside.size <= out.size
  claim never panics
  claim every i in 0..out.size {
    out[i] == if at <= i < at + inside.size { inside[i - at] } else { 0 }
  }

  out[..at].fill(0)
  out[at..][..inside.size].copy_from(inside)
  out[at + inside.size..].fill(0)
}
