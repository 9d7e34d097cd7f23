// Decides which stage of a pipeline is to blame for a dropped item. README.md's three rules are in
// `Blame.choose`, and the rest gathers what they go by. Blame only watches: it changes no share,
// and the controller never sees it.

must only panic explicitly

import ./burst { Burst }
import ./controller { Controller }
import ./feedback { Reading }
import ./pace { Pace }
import ./pipeline { Pipeline }
import ./slack { Slack }
import ./units { Period, Share, whole }
import ./workload { Workload }

const first_stage = 0

// Each pipeline has one. A method that's given the controller is also given `first`, which is the
// controller's number for that pipeline's first stage.
pub type Blame {
  pace: Pace = Pace.new(),
  workload: Workload,
  burst: Burst = Burst.new(),

  // One for each stage.
  slacks: List<Slack>,
}
  claim @slacks.size > 0 and @workload.stage_count() == @slacks.size
  claim every method { @stage_count() == (old self).stage_count() }

pub spec fn Blame.stage_count(self) -> Int { @slacks.size }

pub fn Blame.new(stages: Size) -> Blame {
  require stages > 0
  claim result.stage_count() == stages

  Blame { workload: Workload.new(stages), slacks: List.filled(stages, Slack.new()) }
}

// Call this for each item that's dropped. Returns the position of the stage to blame.
pub fn Blame.choose(edit self, pipeline: Pipeline, controller: Controller, first: Size) -> Size {
  proved require pipeline.stage_count() == @stage_count()
  proved require first + @stage_count() <= controller.stage_count()
  claim result < @stage_count()

  // A drop counts against a burst whichever rule takes it.
  is_from_burst = @burst.explains_drop()

  // 1. While the pipeline's own work is more than the whole processor, it's the costliest stage.
  if @workload.overloaded_by is some(costliest) { return costliest }

  // 2. Otherwise a single burst has overflowed the first queue, however full the later ones are.
  if is_from_burst { return first_stage }

  // 3. Otherwise it's the stage that's holding up the backlog.
  @holding_up(pipeline, controller, first)
}

// The backlog reaches as far as the queues are over half full, and past any stage that has time to
// spare. The stage along it that's most suspect is holding it up, or on a tie the last of them.
fn Blame.holding_up(self, pipeline: Pipeline, controller: Controller, first: Size) -> Size {
  proved require pipeline.stage_count() == @stage_count()
  proved require first + @stage_count() <= controller.stage_count()
  claim result < @stage_count()

  var culprit: Size = first_stage, most = suspicion(@slacks[culprit], controller.request(first))
  for position in 1..@slacks.size {
    level = pipeline.level(position)
    is_waited_for = @slacks[position - 1].has_time_to_spare()
    if level.size * 2 <= level.capacity and not is_waited_for { break }

    suspected = suspicion(@slacks[position], controller.request(first + position))
    if suspected >= most {
      culprit = position
      most = suspected
    }
  }

  culprit
}

// The stages that only wait for a later one have had their requests cut, so the one that asks for
// the most is the likeliest. But a minimum keeps a request high even while it goes unused, so a
// stage with time to spare is less suspect than any without.
fn suspicion(slack: Slack, request: Share) -> (Bool, Share) {
  (not slack.has_time_to_spare(), request)
}

// Call this for each item that's offered, before it's accepted or dropped.
pub fn Blame.note_offered(
  edit self,
  now: Duration,
  pipeline: Pipeline,
  controller: Controller,
  first: Size,
) {
  proved require first + @stage_count() <= controller.stage_count()

  is_rushed = @pace.is_rushed(now)
  starts_stretch = @pace.count(now, controller.interval_ms)
  @burst.count(is_rushed, starts_stretch)
  if starts_stretch {
    @workload.review(pipeline, @pace, @is_starved(controller, first))
  }
}

// Whether the pipeline's stages hold less than half of the processor between them.
fn Blame.is_starved(self, controller: Controller, first: Size) -> Bool {
  proved require first + @stage_count() <= controller.stage_count()

  var held = 0
  for stage in first..first + @slacks.size {
    held += controller.share(stage)
    if held * 2 >= whole { return false }
  }

  true
}

// Call this for each stage, once the pipeline has accepted an item.
pub fn Blame.note_cost(edit self, pipeline: Pipeline, position: Size, cost: Duration) {
  proved require position < @stage_count()

  @workload.note_cost(pipeline, position, cost)
}

// Call this for each stage at each adjustment, with all that it has ever used of its own budgets,
// and the minimum that has been in force since the last one.
pub fn Blame.note_interval(
  edit self,
  position: Size,
  reading: Reading,
  used_ns: Int,
  minimum: Share,
  interval_ms: Period,
) {
  proved require position < @stage_count()

  @slacks[position].update(reading, used_ns, minimum, interval_ms)
}
