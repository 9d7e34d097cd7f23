fn Pipeline.counts(self) -> (Int, Int, Int, Int) { (@entered, @finished, @inside(), @dropped) }

fn Pipeline.offer(edit self, item: Int) -> Bool {
  has_room = @has_room()
  if has_room { @accept(item) } else { @refuse(0) }
  has_room
}

test "an item that finds the first queue full is dropped" {
  var pipeline = Pipeline.new([2])
  expect pipeline.offer(10) and pipeline.offer(11) and not pipeline.offer(12)
  expect pipeline.counts() == (3, 0, 2, 1)

  pipeline.pass_on(0)
  expect pipeline.current_item(0) == 11
  expect pipeline.counts() == (3, 1, 1, 1)
}

test "a full queue further on blocks its writer, and loses nothing" {
  var pipeline = Pipeline.new([2, 1])
  expect pipeline.offer(10) and pipeline.offer(11)
  expect pipeline.can_work(0) and not pipeline.can_work(1)

  pipeline.pass_on(0)
  expect not pipeline.can_work(0) and pipeline.current_item(1) == 10

  pipeline.pass_on(1)
  expect pipeline.current_item(0) == 11
  expect pipeline.counts() == (2, 1, 1, 0)
}

test "a reading has the swings since they were last forgotten" {
  var pipeline = Pipeline.new([8, 4])
  for item in 0..5 { _ = pipeline.offer(item) }
  pipeline.forget_swings()
  for _ in 0..3 { pipeline.pass_on(0) }
  pipeline.pass_on(1)

  between = Level { size: 2, capacity: 4, swing: 3 }
  expect pipeline.reading(0)
    == Reading { input: Level { size: 2, capacity: 8, swing: 3 }, output: between }
  expect pipeline.reading(1) == Reading { input: between }
}

test "waiting items enter in order, as soon as the first queue has room" {
  var pipeline = Pipeline.new([1, 2])
  pipeline.accept(10)
  for item in [11, 12] { pipeline.keep_waiting(item) }
  expect pipeline.counts() == (1, 0, 1, 0) and pipeline.waiting() == 2

  pipeline.pass_on(0)
  pipeline.pass_on(1)
  expect pipeline.current_item(0) == 11
  expect pipeline.counts() == (2, 1, 1, 0) and pipeline.waiting() == 1
}
