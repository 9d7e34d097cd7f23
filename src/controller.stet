// Gives each stage a share and a period, from readings of its queues. It knows nothing of the
// simulation, so a real dispatcher can use it too.

import ./feedback { Fill, Reading }
import ./need { Need }
import ./squeeze { Demand, Portions, favors_importance, handed_out, one, squeeze }
import ./units { Importance, Period, Share, Used, top_importance, whole }
import ./usage { Usage }

// All that anyone has to say about a stage. What it costs is discovered.
pub data Terms {
  minimum: Share = 0,
  importance: Importance = 5,

  // A batch stage asks for nothing, so its share is always its minimum.
  is_batch: Bool = false,
}

// The minimums add up to `total`, which is more than the processor.
pub data Overcommitted { total: Int }

Overcommitted is Shown {
  fn text(self) -> Text {
    "the minimums total {@total} millionths, which is more than the processor"
  }
}

// The trickles of all the stages together are one part in this many of the processor.
const trickle_parts = 32

type Account {
  // These have the minimum that's in force, which an adjustment replaces with the latest one.
  terms: Terms,
  latest_minimum: Share,
  request: Share = 0,
  period: Period,
  crowding: Fill = 0,
  need: Need = Need.new(),

  // There's none until an adjustment is told how much time it used.
  usage: Usage? = none,

  // Whether it had no item in the interval before the last adjustment.
  was_idle: Bool = false,
}

// Shares aren't stored. Each is worked out from its stage's request and the portions when it's
// read, which is what saves an adjustment from a second pass.
pub type Controller {
  accounts: List<Account>,
  portions: Portions,

  // What the minimums in force leave, and the total of the latest ones.
  spare: Share,
  promised: Share,

  // The least that a stage with work asks for. Batch stages don't count toward it, or they'd change
  // the others' shares just by being there.
  trickle: Share,

  // The time from one adjustment to the next, which is also the longest period.
  pub readonly interval_ms: Period,
}
  claim @spare == whole - minimums(@accounts)
  claim @promised == latest_minimums(@accounts)
  claim @trickle > 0
  claim granted(@accounts, @portions) <= whole
  claim every account in @accounts { account.period <= @interval_ms }
  claim every account in @accounts {
    if account.terms.is_batch { account.request == 0 }
  }

  claim if extras(@accounts) <= @spare {
    every portion in @portions { portion == one }
  } else {
    granted(@accounts, @portions) + 2 * @accounts.size > whole
  }
  claim favors_importance(@portions)

// Stages are numbered as they are in `stages`. Each starts at its minimum.
pub fn Controller.new(stages: [Terms], interval_ms: Period = 32) -> Controller fails Overcommitted {
  claim fails == (stages.sum(terms => terms.minimum) > whole)
  claim if succeeds {
    result.stage_count() == stages.size and result.interval_ms == interval_ms
  }

  claim if succeeds {
    every stage, terms in stages {
      result.terms(stage) == terms and result.latest_minimum(stage) == terms.minimum
    }
  }

  total = stages.sum(terms => terms.minimum)
  promised = Share.of(total) else fail Overcommitted { total }
  accounts =
    stages.map(terms => Account { terms, latest_minimum: terms.minimum, period: interval_ms })
  trickle = whole.ceil_div(trickle_parts * max(stages.count(terms => not terms.is_batch), 1))
  Controller {
    accounts,
    portions: [one; top_importance],
    spare: whole - promised,
    promised,
    trickle,
    interval_ms,
  }
}

// Changes a stage's minimum, from the next adjustment. A blocked stage never gains, so a minimum
// that's above its share waits until an adjustment finds room in its output.
pub fn Controller.set_minimum(edit self, stage: Size, minimum: Share) fails Overcommitted {
  require stage < @accounts.size

  spec asked = (old self).total_with(stage, minimum)
  claim if asked > whole {
    fails Overcommitted(refusal) and refusal.total == asked
  } else {
    succeeds
  }

  claim if fails or minimum == (old self).latest_minimum(stage) { self == old self }
  claim @has_same_grants(old self)
  claim every each in 0..@stage_count() {
    @latest_minimum(each)
      == if succeeds and each == stage { minimum } else { (old self).latest_minimum(each) }
  }

  total = @promised - @accounts[stage].latest_minimum + minimum
  @promised = Share.of(total) else fail Overcommitted { total }
  @accounts[stage].latest_minimum = minimum
}

// Call this once in every interval, with a reading for each stage. If any may borrow, also give the
// time that each used since the last adjustment, own or borrowed, with none for a plain stage.
pub fn Controller.adjust(edit self, readings: [Reading], used: [Used?] = []) {
  require readings.size == @accounts.size, used.is_empty() or used.size == readings.size
  claim never allocates
  claim never frees

  // The total of the requests could only overflow with over 70 billion stages.
  claim never panics except [update_all]

  claim Account.update.calls.size == readings.size
  claim terminates

  claim @stage_count() == (old self).stage_count()
  claim every stage in 0..readings.size {
    @terms(stage) == Terms { ..(old self).terms(stage), minimum: @minimum(stage) }
      and @latest_minimum(stage) == (old self).latest_minimum(stage)
  }

  // The latest minimum comes into force, unless it would raise a blocked stage's share.
  claim every stage, reading in readings {
    if reading.is_blocked() and @latest_minimum(stage) > (old self).share(stage) {
      @minimum(stage) == (old self).minimum(stage)
    } else {
      @minimum(stage) == @latest_minimum(stage)
    }
  }

  claim every stage, reading in readings {
    if reading.is_blocked() { @share(stage) <= (old self).share(stage) }
  }

  // A stage with nothing to do keeps no time from the others, whatever it needed before.
  claim every stage, reading in readings { @accounts[stage].was_idle == reading.is_idle() }
  claim every stage, reading in readings {
    if reading.is_idle() and (old @accounts)[stage].was_idle {
      @share(stage) == @terms(stage).minimum
    }
  }

  // Work is never ignored, whatever came before, unless it can wait.
  claim every stage, reading in readings {
    if reading.is_free_to_work() and not @terms(stage).is_batch { @request(stage) > 0 }
  }

  claim every stage, reading in readings {
    if reading.is_swamped() and not @terms(stage).is_batch { @request(stage) == whole }
  }

  (demand, rise) = update_all(edit @accounts, readings, used, @portions, @trickle, @interval_ms)
  @spare -= rise
  @portions = squeeze(demand, @spare)
  proof shares_are_covered(@accounts, demand, @portions)
}

// This is an adjustment's one pass over the stages. It also returns how much the total of the
// minimums in force rose.
fn update_all(
  edit accounts: [Account],
  readings: [Reading],
  used: [Used?],
  portions: Portions,
  trickle: Share,
  longest: Period,
) -> (Demand, Int) {
  require readings.size == accounts.size
  proved require trickle > 0
  claim is_demand_of(result.0, accounts)
  claim result.0.sum() == extras(accounts)
  claim result.1 == minimums(accounts) - minimums(old accounts)
  claim minimums(accounts) <= latest_minimums(accounts)
  claim latest_minimums(accounts) == latest_minimums(old accounts)
  claim every stage, account in accounts {
    account.follows((old accounts)[stage], readings[stage], portions, longest)
  }

  var demand: Demand = [0; top_importance], rise = 0
  for stage, reading in readings {
    invariant is_demand_of(demand, accounts[..stage])
    invariant demand.sum() == extras(accounts[..stage])
    invariant rise == minimums(accounts) - minimums(old accounts)
    invariant every done in 0..stage {
      accounts[done].follows((old accounts)[done], readings[done], portions, longest)
    }

    invariant every rest in stage..accounts.size { accounts[rest] == (old accounts)[rest] }

    edit account = accounts[stage]
    if used.get(stage) is some(some(time)) { account.note_used(time, longest) }
    share = account.share(portions)
    if account.takes_new_minimum(reading, share) {
      rise += account.latest_minimum - account.terms.minimum
      account.terms.minimum = account.latest_minimum
    }

    account.update(reading, share, trickle, longest)
    demand[account.rank()] += account.extra()
  }

  (demand, rise)
}

pub fn Controller.stage_count(self) -> Size { @accounts.size }

// A stage's terms, with the minimum that's in force.
pub fn Controller.terms(self, stage: Size) -> Terms {
  require stage < @accounts.size

  @accounts[stage].terms
}

// The minimum that's in force.
pub fn Controller.minimum(self, stage: Size) -> Share {
  require stage < @accounts.size

  @accounts[stage].terms.minimum
}

// The latest minimum that was accepted, which may not be in force yet.
pub fn Controller.latest_minimum(self, stage: Size) -> Share {
  require stage < @accounts.size

  @accounts[stage].latest_minimum
}

// The part of each of its periods that a stage may run for, until the next adjustment.
pub fn Controller.share(self, stage: Size) -> Share {
  require stage < @accounts.size
  claim result >= @minimum(stage) and @minimum(stage) == @terms(stage).minimum
  claim if @terms(stage).is_batch { result == @terms(stage).minimum }

  // No stage holds time that it neither declared nor asked for.
  claim result <= max(@terms(stage).minimum, @request(stage))

  @accounts[stage].share(@portions)
}

pub fn Controller.period_ms(self, stage: Size) -> Period {
  require stage < @accounts.size
  claim result <= @interval_ms

  @accounts[stage].period
}

// The share that a stage's queues called for, before its minimum and any squeeze were applied.
pub fn Controller.request(self, stage: Size) -> Share {
  require stage < @accounts.size

  @accounts[stage].request
}

// The part of the processor that a stage has used of late, if `adjust` is told that. Otherwise it's
// its average share, which is what it needs while it keeps up and is above its minimum.
pub fn Controller.need(self, stage: Size) -> Share {
  require stage < @accounts.size

  account = @accounts[stage]
  account.usage?.share(@interval_ms) else account.need.share()
}

fn Account.update(edit self, reading: Reading, share: Share, trickle: Share, longest: Period) {
  @need.update(share, reading.input)
  @crowding = feedback.next_crowding(reading, @crowding)
  @request = feedback.request(reading, @need.share(), share, trickle, @crowding)
  @period = feedback.next_period(reading, @period, longest)

  // A plain stage can't use another's time, so one with nothing to do mustn't hold any. One empty
  // interval doesn't show that, since the stage before it may work in spurts.
  is_idle = reading.input.size == 0 and reading.input.swing == 0
  if (is_idle and @was_idle) or @terms.is_batch { @request = 0 }
  @was_idle = is_idle
}

// A blocked stage mustn't gain, even by a new minimum.
fn Account.takes_new_minimum(self, reading: Reading, share: Share) -> Bool {
  @latest_minimum != @terms.minimum and (@latest_minimum <= share or not reading.output_is_full())
}

fn Account.note_used(edit self, used: Used, interval_ms: Period) {
  var usage = @usage else Usage.new(@need.share(), interval_ms)
  usage.update(used, interval_ms)
  @usage = usage
}

fn Account.rank(self) -> Size { @terms.importance - 1 }

// The part of the request that can be squeezed.
fn Account.extra(self) -> Share { max(@request - @terms.minimum, 0) }

fn Account.share(self, portions: Portions) -> Share {
  @terms.minimum + @extra() * portions[@rank()] / one
}

// The rest of this file is for the proofs.

// The limit on the total, in terms of the shares that callers see.
pub proof fn shares_fit(controller: Controller) {
  claim range_list(0, controller.stage_count()).sum(stage => controller.share(stage)) <= whole
}

pub proof fn first_shares_fit(controller: Controller, count: Int) {
  require 0 <= count <= controller.stage_count()
  claim controller.granted_shares()[..count].sum() <= whole

  shares_fit(controller)
}

pub spec fn Controller.granted_shares(self) -> [Int] {
  range_list(0, @stage_count()).map(stage => Int(@share(stage)))
}

// Nobody is squeezed unless the processor is overloaded.
pub proof fn fitting_requests_are_granted(controller: Controller, stage: Size) {
  require stage < controller.stage_count()
  require range_list(0, controller.stage_count()).sum(each => controller.wanted(each)) <= whole
  claim controller.share(stage) == controller.wanted(stage)

  accounts = controller.accounts
  prove range_list(0, accounts.size).sum(each => controller.wanted(each))
    == accounts.sum(account => account.terms.minimum + account.extra())
}

// In overload the whole processor is handed out, but for rounding.
pub proof fn overload_leaves_nothing(controller: Controller) {
  require range_list(0, controller.stage_count()).sum(each => controller.wanted(each)) > whole
  claim range_list(0, controller.stage_count()).sum(stage => controller.share(stage))
    > whole - 2 * controller.stage_count()
}

// A stage keeps at least as large a part of what it asked for beyond its minimum as one that's no
// more important. The 1 is the millionth that rounding may take.
pub proof fn importance_is_favored(controller: Controller, high: Size, low: Size) {
  require high < controller.stage_count(), low < controller.stage_count()
  require controller.terms(high).importance >= controller.terms(low).importance

  spec high_minimum = controller.terms(high).minimum
  spec low_minimum = controller.terms(low).minimum
  claim (controller.share(high) - high_minimum + 1) * (controller.wanted(low) - low_minimum)
    >= (controller.share(low) - low_minimum) * (controller.wanted(high) - high_minimum)

  a = controller.accounts[high]
  b = controller.accounts[low]
  larger_portion_keeps_more(
    a.extra(),
    controller.portions[a.rank()],
    b.extra(),
    controller.portions[b.rank()],
  )
}

// The total of the latest minimums, if one stage's were changed.
pub spec fn Controller.total_with(self, stage: Int, minimum: Int) -> Int {
  require 0 <= stage < @stage_count()

  latest_minimums(@accounts) - @latest_minimum(stage) + minimum
}

// All that's in force is as it was.
pub spec fn Controller.has_same_grants(self, before: Controller) -> Bool {
  @interval_ms == before.interval_ms
    and @stage_count() == before.stage_count()
    and every stage in 0..@stage_count() {
      @terms(stage) == before.terms(stage)
        and @share(stage) == before.share(stage)
        and @period_ms(stage) == before.period_ms(stage)
        and @request(stage) == before.request(stage)
    }
}

// What a stage would have if it were alone.
pub spec fn Controller.wanted(self, stage: Int) -> Int {
  require 0 <= stage < @stage_count()

  max(@request(stage), @terms(stage).minimum)
}

spec fn extras(accounts: [Account]) -> Int { accounts.sum(account => account.extra()) }

spec fn minimums(accounts: [Account]) -> Int { accounts.sum(account => account.terms.minimum) }

spec fn latest_minimums(accounts: [Account]) -> Int {
  accounts.sum(account => account.latest_minimum)
}

spec fn granted(accounts: [Account], portions: Portions) -> Int {
  accounts.sum(account => account.share(portions))
}

spec fn Account.follows(
  self,
  before: Account,
  reading: Reading,
  portions: Portions,
  longest: Period,
) -> Bool {
  must_wait = reading.is_blocked() and before.latest_minimum > before.share(portions)
  minimum = if must_wait { before.terms.minimum } else { before.latest_minimum }
  @terms == Terms { ..before.terms, minimum }
    and @latest_minimum == before.latest_minimum
    and (if reading.is_blocked() { @request <= before.share(portions) })
    and @was_idle == reading.is_idle()
    and (if reading.is_idle() and before.was_idle { @request == 0 })
    and (if @terms.is_batch { @request == 0 })
    and (if reading.is_free_to_work() and not @terms.is_batch { @request > 0 })
    and (if reading.is_swamped() and not @terms.is_batch { @request == whole })
    and (if before.period <= longest { @period <= longest })
}

spec fn is_demand_of(demand: Demand, accounts: [Account]) -> Bool {
  every rank in 0..top_importance {
    demand[rank]
      == accounts.sum(account => if account.rank() == rank { account.extra() } else { 0 })
  }
}

// Adding up stage by stage gives no more than the squeeze counted rank by rank, and hardly less.
proof fn shares_are_covered(accounts: [Account], demand: Demand, portions: Portions) {
  require is_demand_of(demand, accounts)
  claim (granted(accounts, portions) - minimums(accounts)) * one <= handed_out(demand, portions, 0)
  claim (granted(accounts, portions) - minimums(accounts) + 2 * accounts.size) * one
    >= handed_out(demand, portions, 0) + extras(accounts)

  if accounts.last() is some(last) {
    before = demand.with_item_at(last.rank(), demand[last.rank()] - last.extra())
    shares_are_covered(accounts[..accounts.size - 1], before, portions)
  }
}

proof fn larger_portion_keeps_more(high: Int, high_portion: Int, low: Int, low_portion: Int) {
  require high >= 0, low >= 0, high_portion >= low_portion >= 0
  claim (high * high_portion / one + 1) * low >= low * low_portion / one * high

  high_kept = high * high_portion / one
  prove (high_kept + 1) * one * low >= high * high_portion * low
}
