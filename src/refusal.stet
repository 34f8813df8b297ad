// Why a graph can't be run. Each is found before any row is read.
pub type Refusal =
  | over_budget(OverBudget)
  // With this stage, two uses of one picture would go down it at different speeds. The faster would
  // get further ahead with every row, so no ring would be tall enough for every height.
  | different_speeds(Size)
  // A count of rows or bytes doesn't fit in an Int.
  | too_large

// Both are in bytes.
pub data OverBudget { needed: Int, budget: Int }

Refusal is Shown {
  fn text(self) -> Text {
    match self {
      :over_budget(over) => "the graph needs {over.needed} bytes, and its budget is {over.budget}"
      :different_speeds(stage) =>
        "stage {stage} would need a picture's rows at two speeds, since one of its uses is "
          + "reduced more than another: add a source for each use"
      :too_large => "the graph's rows or bytes can't be counted in 64 bits"
    }
  }
}
