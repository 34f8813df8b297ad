// What the planner knows of a graph: which stage reads which, and how far around each row it looks.

// Filters add up each column of a window in 32 bits, which is room for this many rows of bytes.
pub const max_window_rows = 1 << 24

pub type Step = Int where 1 <= it <= max_window_rows
pub type Reach = Int where 0 <= it < max_window_rows
pub type Radius = Int where 0 <= it < max_window_rows / 2
pub type Factor = Step

// Row y of a stage is made from rows `y * step - above` to `y * step + below` of its input.
pub data Window { step: Step = 1, above: Reach = 0, below: Reach = 0 }

pub spec fn Window.covers(self, y: Int, input_y: Int) -> Bool {
  y * @step - @above <= input_y <= y * @step + @below
}

// Whether all of row y's window is in a ring that has had `written` rows of a picture this tall.
pub spec fn Window.is_in_ring(self, y: Int, ring_rows: Int, written: Int, height: Int) -> Bool {
  min(y * @step + @below + 1, height) <= written <= y * @step - @above + ring_rows
}

// Stages are numbered in the order that they were added, so a graph can't have a cycle.
pub data Link { producer: Size, reader: Size, window: Window } where producer < reader
