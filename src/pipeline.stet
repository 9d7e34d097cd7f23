// A line of bounded queues, and the count of what has become of its items. Each stage is known by
// its position, and reads the queue at that position. An item stays there until the stage is done
// with it, so it's always in exactly one queue.

import ./feedback { Level, Reading }
import ./units { Capacity }

// A plain pipeline only runs on its shares. A borrowing one is also lent the time that's unused. A
// batch one has just its minimums and the time that's left after that, and never drops input.
pub type PipelineKind = plain | borrowing | batch

type Queue {
  items: Deque<Int> = Deque(),
  capacity: Capacity,

  // Its extreme sizes since the last adjustment.
  lowest: Size = 0,
  highest: Size = 0,
} where lowest <= items.size <= highest <= capacity

pub type Pipeline {
  queues: List<Queue>,

  // The items that are waiting for room in the first queue, oldest first.
  outside: Deque<Int> = Deque(),

  // All the other items that were offered, including those that were dropped.
  pub readonly entered: Int = 0,
  pub readonly finished: Int = 0,
  pub readonly dropped: Int = 0,

  // For each stage, the dropped items that it's to blame for.
  pub readonly blamed: List<Int>,
} where queues.size > 0 and blamed.size == queues.size
  claim @blamed.sum() == @dropped
  claim @entered == @finished + @queues.sum(queue => queue.items.size) + @dropped

  // No item waits while there's room for it.
  claim @outside.is_empty() or @queues[0].is_full()

  claim every method { @stage_count() == (old self).stage_count() }
  claim every method { @capacities() == (old self).capacities() }
  claim every method except [accept, refuse, keep_waiting] { @has_same_input(old self) }
  claim every method except [pass_on] { @finished == old @finished }

pub fn Pipeline.new(capacities: [Capacity]) -> Pipeline {
  require capacities.size > 0
  claim result.stage_count() == capacities.size and result.capacities() == capacities
  claim result.entered == 0
    and result.finished == 0
    and result.dropped == 0
    and result.waiting() == 0
  claim every position in 0..capacities.size { not result.can_work(position) }

  Pipeline {
    queues: capacities.map(capacity => Queue { capacity }),
    blamed: List.filled(capacities.size, 0),
  }
}

pub fn Pipeline.stage_count(self) -> Size { @queues.size }

pub fn Pipeline.inside(self) -> Int {
  claim @entered == @finished + result + @dropped

  @queues.sum(queue => queue.items.size)
}

pub fn Pipeline.waiting(self) -> Size { @outside.size }

pub fn Pipeline.has_room(self) -> Bool {
  claim result == (@queues[0].items.size < @queues[0].capacity)

  not @queues[0].is_full()
}

pub fn Pipeline.accept(edit self, item: Int) {
  require @has_room()
  claim @entered == old @entered + 1 and @finished == old @finished
  claim @dropped == old @dropped and @blamed == old @blamed

  @entered += 1
  @queues[0].push(item)
}

// Drops an item, and blames the stage at `culprit`.
pub fn Pipeline.refuse(edit self, culprit: Size) {
  require not @has_room(), culprit < @queues.size
  claim @entered == old @entered + 1 and @finished == old @finished
  claim @dropped == old @dropped + 1
  claim @blamed == (old @blamed).with_item_at(culprit, (old @blamed)[culprit] + 1)

  @entered += 1
  @dropped += 1
  @blamed[culprit] += 1
}

// Keeps an item outside, until those before it have entered and there's room.
pub fn Pipeline.keep_waiting(edit self, item: Int) {
  require not @has_room()

  @outside.push_back(item)
}

// Whether a stage has an item to work on, and somewhere to put it.
pub fn Pipeline.can_work(self, position: Size) -> Bool {
  require position < @queues.size
  claim result == (@level(position).size > 0 and not @is_blocked(position))

  not @queues[position].items.is_empty()
    and (position + 1 == @queues.size or not @queues[position + 1].is_full())
}

pub fn Pipeline.current_item(self, position: Size) -> Int {
  require position < @queues.size, @can_work(position)

  @queues[position].items[0]
}

// Moves a stage's current item to the next queue, or out of the pipeline.
pub inline fn Pipeline.pass_on(edit self, position: Size) {
  require position < @queues.size, @can_work(position)

  spec lets_one_in = position == 0 and (old self).waiting() > 0
  claim @entered == old @entered + Int(lets_one_in) and @dropped == old @dropped
  claim @finished == old @finished + Int(position + 1 == @queues.size)
  claim @moves_left() == (old self).moves_left() - 1

  // No stage can take away another's work, or its room.
  claim every other in 0..@queues.size {
    if other != position and (old self).can_work(other) { @can_work(other) }
  }

  // Only its neighbors can gain either.
  claim every other in 0..@queues.size {
    if (other - position).abs() > 1 { @can_work(other) == (old self).can_work(other) }
  }

  item = @queues[position].pop()
  spec without = @queues
  proof moves_of_item(without, old @queues, position)
  if position + 1 < @queues.size {
    @queues[position + 1].push(item)
    proof moves_of_item(without, @queues, position + 1)
  } else {
    @finished += 1
  }

  if position == 0 and @outside.pop_front() is some(next) {
    spec before = @queues
    @entered += 1
    @queues[0].push(next)
    proof moves_of_item(before, @queues, 0)
  }
}

pub fn Pipeline.reading(self, position: Size) -> Reading {
  require position < @queues.size
  claim result.is_blocked() == (position + 1 < @queues.size and @queues[position + 1].is_full())
  claim @is_reading_of(position, result)

  output = if position + 1 < @queues.size { some(@level(position + 1)) } else { none }
  Reading { input: @level(position), output }
}

pub fn Pipeline.level(self, position: Size) -> Level {
  require position < @queues.size
  claim result.size == @queues[position].items.size
  claim result.capacity == @capacities()[position]
  claim result.swing == @queues[position].highest - @queues[position].lowest

  @queues[position].level()
}

pub fn Pipeline.forget_swings(edit self) {
  claim every position in 0..@queues.size { @can_work(position) == (old self).can_work(position) }

  for edit queue in @queues {
    queue.lowest = queue.items.size
    queue.highest = queue.items.size
  }
}

fn Queue.is_full(self) -> Bool { @items.size == @capacity }

fn Queue.level(self) -> Level {
  Level { size: @items.size, capacity: @capacity, swing: @highest - @lowest }
}

fn Queue.push(edit self, item: Int) {
  require not @is_full()

  @highest = max(@highest, @items.size + 1)
  @items.push_back(item)
}

fn Queue.pop(edit self) -> Int {
  require @items.size > 0

  @lowest = min(@lowest, @items.size - 1)
  @items.pop_front() else never
}

// The rest of this file is for the proofs.

// Nothing has been offered, dropped or blamed since `before`. Waiting items may have entered.
pub spec fn Pipeline.has_same_input(self, before: Pipeline) -> Bool {
  @entered + @waiting() == before.entered + before.waiting()
    and @waiting() <= before.waiting()
    and @dropped == before.dropped
    and @blamed == before.blamed
}

pub spec fn Pipeline.capacities(self) -> [Int] { @queues.map(queue => Int(queue.capacity)) }

// A stage's reading is of its own queue and the next one, if there is one.
pub spec fn Pipeline.is_reading_of(self, position: Size, reading: Reading) -> Bool {
  position < @queues.size
    and reading.input == @level(position)
    and (reading.output is none) == (position + 1 == @queues.size)
    and (if reading.output is some(output) { output == @level(position + 1) })
}

pub spec fn Pipeline.is_blocked(self, position: Size) -> Bool {
  @queues.get(position + 1) is some(output) and output.items.size == output.capacity
}

// How many more times items can be passed on, if no more come.
pub spec fn Pipeline.moves_left(self) -> Int {
  claim result >= 0

  moves_left(@queues) + @outside.size * @queues.size
}

spec fn moves_left(queues: [Queue]) -> Int {
  claim result >= 0

  first = queues.first() else return 0
  first.items.size * queues.size + moves_left(queues[1..])
}

// An item has a move left for its own queue, and one for each after it.
proof fn moves_of_item(fewer: [Queue], more: [Queue], at: Int) {
  require fewer.size == more.size, 0 <= at < more.size
  require every each, queue in more { queue.items.size == fewer[each].items.size + Int(each == at) }
  claim moves_left(more) == moves_left(fewer) + more.size - at

  if at > 0 {
    moves_of_item(fewer[1..], more[1..], at - 1)
  } else {
    same_moves(fewer[1..], more[1..])
  }
}

proof fn same_moves(a: [Queue], b: [Queue]) {
  require a.size == b.size, every at, queue in a { queue.items.size == b[at].items.size }
  claim moves_left(a) == moves_left(b)

  if a.size > 0 { same_moves(a[1..], b[1..]) }
}
