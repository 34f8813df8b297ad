// The demo's two layers. They're drawn a row at a time, where a real program would read files.

// An opaque sky that goes from night down to sunset, with far stalks and fireflies.
pub fn paint_dusk(y: Int, height: Int, edit row: [u8]) {
  depth = F64(y) / F64(height)
  sky = [18.0 + 232.0 * depth * depth, 28.0 + 120.0 * depth, 78.0 + 90.0 * depth * (1.2 - depth)]
  for x in 0..row.size / 4 {
    shade = if (x + sway(y, x / 70)) % 70 < 10 + scatter(x / 70) % 14 { 0.62 } else { 1.0 }
    (color, light) = if is_firefly(x, y) { ([255.0, 250.0, 170.0], 1.0) } else { (sky, shade) }
    for k in 0..3 {
      row[4 * x + k] = u8((color[k] * light).to_int_clamped(0, 255))
    }

    row[4 * x + 3] = 255
  }
}

// Near stalks with hairline outlines, on a clear background.
pub fn draw_bamboo(y: Int, edit row: [u8]) {
  row.fill(0)
  for stalk in 0..row.size / 4 / 380 {
    thickness = 50 + scatter(stalk) % 70
    left = 380 * stalk + 60 + scatter(stalk + 9) % 130 + 3 * sway(y, stalk)
    from_joint = (y + scatter(stalk + 5)) % (4 * thickness)
    for across in 0..=thickness {
      bulge = 4 * across * (thickness - across) * 10 / (thickness * thickness)
      is_ink = across == 0 or across == thickness or from_joint == bulge or from_joint == bulge + 12
      light = u8(60 * across / thickness + 3 * bulge)
      color = if is_ink {
        [u8(6), 16, 20, 255]
      } else {
        [20 + light, 70 + light, 56 + light / 3, 255]
      }

      row[4 * (left + across)..][..4].copy_from(color)
    }
  }
}

// Some of the cells of a grid have one, somewhere inside.
fn is_firefly(x: Int, y: Int) -> Bool {
  cell = scatter(x / 90 + 100 * (y / 90))
  (dx, dy) = (x % 90 - 10 - cell % 70, y % 90 - 10 - cell / 70 % 70)
  cell % 3 == 0 and dx * dx + dy * dy < 10 + cell % 60
}

// How far a stalk leans at row y, from 0 to 20 pixels.
fn sway(y: Int, stalk: Int) -> Int {
  (10.0 + 10.0 * (F64(y) / 900.0 + F64(stalk)).sin()).to_int_clamped(0, 20)
}

// A hash, from 0 to 65,535.
fn scatter(number: Int) -> Int {
  mixed = u32.wrap(number + 1) *% 0x9e37_79b1
  ((mixed ^ (mixed >> 15)) *% 0x85eb_ca6b) >> 16
}
