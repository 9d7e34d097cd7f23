// Two stages that get a frame every 40 ms, with room for all of them.
type Video {
  pipeline: Pipeline = Pipeline.new([1000, 1000]),
  pace: Pace = Pace.new(),
  workload: Workload = Workload.new(2),
}

fn Video.offer(edit self, frames: Size, first: Duration, second: Duration) {
  for _ in 0..frames {
    if @pace.count(@pipeline.entered * 40ms, 32) { @workload.review(@pipeline, @pace, false) }
    @pipeline.accept(0)
    @workload.note_cost(@pipeline, 0, first)
    @workload.note_cost(@pipeline, 1, second)
  }
}

fn Video.finish(edit self, frames: Size) {
  for _ in 0..frames {
    @pipeline.pass_on(0)
    @pipeline.pass_on(1)
  }
}

test "hard footage counts until its very last frame has left" {
  var video = Video {}
  video.offer(24, 1ms, 50ms)
  video.finish(23)
  video.offer(80, 1ms, 1ms)
  expect video.workload.overloaded_by == 1

  video.finish(1)
  video.offer(8, 1ms, 1ms)
  expect video.workload.overloaded_by is none
}

test "a few costly frames aren't an overload, but more of them are" {
  var video = Video {}
  video.offer(80, 1ms, 20ms)
  video.offer(9, 1ms, 100ms)
  expect video.workload.overloaded_by is none

  video.offer(8, 1ms, 100ms)
  expect video.workload.overloaded_by == 1
}

test "keyframes that are too much only count until they've left" {
  var video = Video {}
  for _ in 0..10 {
    video.offer(1, 30ms, 2s)
    video.offer(39, 30ms, 1ms)
  }

  video.finish(360)
  video.offer(8, 30ms, 1ms)
  expect video.workload.overloaded_by == 1

  video.finish(8)
  video.offer(8, 30ms, 1ms)
  expect video.workload.overloaded_by is none
}
