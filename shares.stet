// A feedback scheduler. It discovers how much processor time each stage of a pipeline needs, by
// watching the queues before and after it.
//
// Use a Simulation to try pipelines out, or a Controller alone to drive a dispatcher of your own.

pub module

import ./src/controller
import ./src/feedback
import ./src/pipeline
import ./src/report
import ./src/simulation
import ./src/units

// The whole processor. Shares are in millionths of it.
pub const whole = units.whole
pub type Share = units.Share

// From 1 to 10. A more important stage keeps more of its request in overload, and comes earlier in
// the order of lending.
pub type Importance = units.Importance

// In milliseconds: a power of two from 1 to 1024.
pub type Period = units.Period
pub type Capacity = units.Capacity

// A Duration that isn't negative.
pub type Used = units.Used

pub fn percent(n: Int) -> Share {
  require 0 <= n <= 100

  n * (whole / 100)
}

pub type Controller = controller.Controller
pub type Terms = controller.Terms
pub type Reading = feedback.Reading
pub type Level = feedback.Level
pub type Overcommitted = controller.Overcommitted

pub type Simulation = simulation.Simulation
pub type Stage = simulation.Stage
pub type PipelineKind = pipeline.PipelineKind
pub type Report = report.Report
pub type StageReport = report.StageReport
pub type EmptyPipeline = simulation.EmptyPipeline

// For a stage whose items are all alike, as in `cost: fixed_cost(_, 4ms)`.
pub fn fixed_cost(_item: Int, cost: Duration) -> Duration { cost }
