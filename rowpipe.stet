// Passes tall pictures through a graph of filters, keeping only the rows that are still needed.
//
// Describe the work in a Graph, see what it needs in a Plan, and stream the rows through a
// Pipeline.

pub module

import ./src/graph
import ./src/link
import ./src/pipeline
import ./src/pixel
import ./src/plan
import ./src/refusal

pub type Graph = graph.Graph
pub type Stage = graph.Stage
pub type Width = graph.Width
pub type Height = graph.Height
pub type Radius = link.Radius
pub type Factor = link.Factor
pub type Offset = link.Offset
pub type DifferentSizes = graph.DifferentSizes

pub type Plan = plan.Plan
pub type Refusal = refusal.Refusal
pub type OverBudget = refusal.OverBudget

pub type Pipeline = pipeline.Pipeline
pub type Status = pipeline.Status
pub type BadRow = pipeline.BadRow

// Converts a row from straight alpha, as PNG files have it, to what a pipeline takes.
pub fn premultiply(edit row: [u8]) {
  require row.size % 4 == 0
  claim never panics
  claim every i in 0..row.size { row[i] == pixel.premultiplied(old row, i) }

  pixel.premultiply(edit row)
}

// Converts a row from a pipeline back to straight alpha. It may panic on a color above its alpha.
pub fn unpremultiply(edit row: [u8]) {
  require row.size % 4 == 0
  claim every i in 0..row.size { row[i] == pixel.unpremultiplied(old row, i) }

  pixel.unpremultiply(edit row)
}
