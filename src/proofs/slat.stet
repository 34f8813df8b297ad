// The arithmetic that lets strips line up across stages with pixels of different widths.

part of slat

proof fn rounds_up_alike(pixels: Int, factor: Int, period: Int) {
  require pixels >= 0, factor > 0, period > 0
  claim (pixels * period + period * factor - 1) / (period * factor)
    == (pixels + factor - 1) / factor
}

proof fn divides_multiples(divisor: Int, number: Int, multiple: Int) {
  require divisor > 0, number > 0, number % divisor == 0, multiple % number == 0
  claim multiple % divisor == 0
}

proof fn slats_line_up(
  slat: Slat,
  input: Slat,
  page: Page,
  left: Int,
  right: Int,
  is_last: Bool,
  period: Period,
  step: Int,
  width: Int,
  input_width: Int,
) {
  require step > 0, is_reduced(input_width, step, width)
  require page.spans(input, left, right, is_last, period, input_width)
  require page.spans(slat, left, right, is_last, period * step, width)
  claim slat.is_made_from(input, step, width, input_width)
}
