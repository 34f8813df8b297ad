// What the planner knows of a graph: which stage reads which, and how far around each row it looks.

// Filters add up each column of a window in 32 bits, which is room for this many rows of bytes.
pub const max_window_rows = 1 << 24

pub type Step = Int where 1 <= it <= max_window_rows
pub type Reach = Int where 0 <= it < max_window_rows
pub type Radius = Int where 0 <= it < max_window_rows / 2
pub type Factor = Step
pub type Offset = Int where -(1 << 48) <= it <= 1 << 48

// Row y of a stage is made from rows `y * step - above` to `y * step + below` of its input, and
// columns likewise. A crop or a placed piece moves that window `down` and to the `right`, perhaps
// off the input altogether.
pub data Window {
  step: Step = 1,
  above: Reach = 0,
  below: Reach = 0,
  down: Offset = 0,
  right: Offset = 0,
}

// Row y's window is rows `top(y)..bottom(y)`.
pub spec fn Window.top(self, y: Int) -> Int { y * @step + @down - @above }
pub spec fn Window.bottom(self, y: Int) -> Int { y * @step + @down + @below + 1 }

// Whether all of row y's window is in a ring that has had `written` rows of a picture this tall.
pub spec fn Window.is_in_ring(self, y: Int, ring_rows: Int, written: Int, height: Int) -> Bool {
  min(@bottom(y), height) <= written <= max(@top(y) + ring_rows, 0)
}

// Stages are numbered in the order that they were added, so a graph can't have a cycle. A piece is
// the top picture of a `place`. It's moved, as a crop's input is, even if its offset is 0.
pub data Link {
  producer: Size,
  reader: Size,
  window: Window,
  is_piece: Bool = false,
  is_moved: Bool = false,
} where producer < reader
