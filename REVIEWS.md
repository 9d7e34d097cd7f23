# Reviews

## 2027-01-08, at d7eb066
One bug was found. Unless it says otherwise, each case below has plain pipelines, queues of 32 places, importances of 5 and the default interval. A tape is offered frames 0 to 2999, one every 40 ms, and its report is read at 120 s.

### Bug: a stage that has time to spare is named as the bottleneck, and the starved ones get no blame
**Input.** A tape has stages of 28, 4 and 4 ms, which is 70%, 10% and 10% of the processor. Its first stage has a minimum of 75%. A second tape, with one stage of 32 ms, runs beside it.
```stet
import shares { Simulation, Stage, fixed_cost, percent }

fn stage(name: Str, cost: Duration) -> Stage {
  Stage { name, capacity: 32, cost: fixed_cost(_, cost) }
}

fn main() {
  var simulation = Simulation.new([
    [stage("capture", 28ms), stage("cleanup", 4ms), stage("indexing", 4ms)],
    [stage("rival", 32ms)],
  ])

  simulation.set_minimum(0, 0, percent(75))
  for frame in 0..3000 {
    for pipeline in 0..2 { simulation.offer(pipeline, frame) }
    simulation.run_for(40ms)
  }

  Console.print("{simulation.report(0)}")
}
```
**The right answer** blames cleanup or indexing. The tape's own work fits the processor, so README.md says that the blame goes to "the stage that's holding up the backlog", and that "a stage that another pipeline starves is blamed, however cheap it is". Capture always has more than it needs, and uses only 49 of the 90 seconds that it's granted. The other two have about 6% each, and need 10%. Giving those two minimums of 11% brings the drops to 0, while raising capture's to 85% brings them to 1,911. This is outside the limits of NOTES.md's rule 9, but it's none of README.md's ways in which the blame can mislead.

**The program** blames every drop on capture.
```text
stage     share   need  period  queue    busy  blamed
capture   75.0%  75.0%    32ms  32/32  49.16s    1213  <- bottleneck
cleanup    6.2%   5.8%    32ms  31/32   6.90s       0
indexing   5.5%   5.8%    32ms  25/32   6.80s       0
3000 entered: 1699 finished, 88 inside, 1213 dropped
```
It was also seen in these:
- With the minimum given at setup, the report is the same. With it given at 60 s, all 621 later drops are blamed on capture.
- With both tapes borrowing, and a rival of importance 10, all 1,799 drops are blamed on capture.
- A lone tape of 20, 8 and 8 ms, whose first stage needs 50% and has a minimum of 70%, blames all 693 drops on that stage.
- Of 7,330 drawn tapes that lost over 50 frames to a rival, though their costliest stage had a minimum above its work, 318 named that stage.

### For the owner to decide
These look deliberate, but could hurt a user.
1. **A generous minimum on one stage of a plain tape can make it lose more.** A tape of 4, 24 and 4 ms, beside another just like it, drops 563 frames in its second minute. If its middle stage is given 85% at 60 s, as in README.md's one-stage example, it drops 731. With 65% it drops 8. README.md advises a minimum for each stage, but doesn't warn of this.
2. **A plain stage's `need` isn't its work, just when a minimum has to be chosen.** In the ticket's third case, the stage whose work is 80% shows 50.2% at 60 s, and 85% once that's its minimum. A minimum of 55%, a little above the need shown, loses 206 more frames. Only the code's comments say that it's the average share.
3. **A blocked stage's higher minimum can wait indefinitely, and that has a cost** (NOTES.md's first question), since its unused time would have been lent to the stages after it. List a tape with one stage of 200 ms, and then a batch job of 3, 4 and 7 ms, with 32, 8 and 8 places, importances of 1 and minimums of 15%, 10% and 0. Offer both the frames, and change the job's first minimum to 20% at 20 s. At 120 s, 15% is still in force. The job finishes 1,071 items in the second minute, against 1,286 with 20% from setup.
4. **Costly frames in a row take the blame from a far costlier stage.** One stage costs 250 ms for the first 3 frames in every 50, and otherwise 1 ms, which averages 16 ms. The next always costs 36 ms. After ten minutes the first is named, by 2,614 drops to 1,444.
5. **Work of 95% can go on losing input after an overload.** test/recovery.stet, given `100 95`, shows that for 18 of its 100 paired pipelines.
6. **A short plain job crawls on an idle processor.** Three stages of 10 ms with 1,000 places take 194 s for 200 items, which is 6 s of work.
7. **A batch job without minimums can cost a tape frames** (NOTES.md's second question). It's 64 frames in the last test of tests/minimums.tests.

### What else was tried, and held
- 50,000 drawn mixed setups, at every interval, with free items, queues of 1 to 2^32 - 1 places, and minimums changed to 0, a millionth, exactly what's left and a millionth more. Refusals and their totals, counts and the limits on shares were right, and dividing the time differently changed no report.
- 50,000 controllers with extreme readings and times used. None panicked.
- Searches that kept altering costs, queues and importances to make things worse. Video recovered within 21 s of the last hard frame's finish (40 are promised), minimums stopped a tape's losses within 20 frames (25), and at most 17 drops were blamed elsewhere in a lone overload (24). Fast pipelines all recovered too.
- 1,500 videos that mix queues of 8 and 5,000 places all recovered. Up to 1,000 tapes that needed up to 90% between them lost nothing.
- No pipelines, no stages in a controller, the longest cost, stage names that are empty or have wide or control characters, a borrowing stage's need at 10 to 60 frames a second, and the benchmark, up to a million stages.

### What README.md calls proved
Its list was read against the claims, and slips were planted in a scratch copy. `stet prove` still passed with a queue's index out of range in src/pipeline.stet, with all progress on items wiped whenever budgets are renewed, with every cost halved, and with every report's `borrowed` set to 0. None of those is in the program. README.md is corrected in the next commit.

## 2027-01-08, a second review, at 7de1a52
One more bug was found. The code is as it was in the review above, so that one's bug is still open. The cases here have the same defaults, except that those with keyframes play frames 0 to 5999, which is four minutes.

### Bug: a stage with regular keyframes is named ahead of one that costs twice as much
**Input.** A lone tape has stages of 21, 22 and 14 ms, and then one that costs 31 ms for every third frame and otherwise 1 ms. That averages 11 ms, and the whole tape is 170% of the processor.
```stet
import shares { Simulation, Stage, fixed_cost }

fn stage(name: Str, cost: Duration) -> Stage {
  Stage { name, capacity: 32, cost: fixed_cost(_, cost) }
}

fn indexing_cost(frame: Int) -> Duration { if frame % 3 == 0 { 31ms } else { 1ms } }

fn main() {
  indexing = Stage { name: "indexing", capacity: 32, cost: indexing_cost }
  var simulation = Simulation.new([
    [stage("capture", 21ms), stage("cleanup", 22ms), stage("encoding", 14ms), indexing],
  ])

  for frame in 0..6000 {
    simulation.offer(0, frame)
    simulation.run_for(40ms)
  }

  Console.print("{simulation.report(0)}")
}
```
**The right answer** names cleanup, and certainly not indexing, which is the cheapest of the four. README.md says under "Keyframes" that in four minutes of video at 110% to 200%, with up to 32 places and a keyframe every 2 to 250 frames, such a stage "isn't named ahead of one that costs half as much again". Cleanup costs 2.0 times as much for all the frames, and 1.9 times for those that got in. If indexing costs an even 11 ms, every drop is blamed on cleanup.

**The program** names indexing.
```text
stage     share   need  period  queue    busy  blamed
capture   31.5%  30.3%    32ms  31/32  73.84s       0
cleanup   34.7%  32.1%    32ms  26/32  76.79s    1135
encoding  21.1%  21.1%    32ms  21/32  48.58s       0
indexing  12.6%  16.1%    32ms  14/32  39.34s    1318  <- bottleneck
6000 entered: 3455 finished, 92 inside, 2453 dropped
```
It was also seen in these, which are all within the same limits:
- A first stage costs 431 ms for every 32nd frame and otherwise 1 ms, which averages 14.4 ms. The second always costs 31 ms. All 146 drops are blamed on the first, which is busy for 46 s against 181 s. After an hour, all 2,114 are, whereas the tape above has come right by then. So try a fix on both.
- With keyframes of 311 ms there, and a second stage of 34 ms and importance 8, the stage that gets no blame costs 3.2 times as much.
- A borrowing tape has stages of 36, 11 and 11 ms, and then one that costs 41 ms for every second frame and otherwise 1 ms. That one is named, by 2,171 drops to the first stage's 737.
- It's rare: 73 of 60,000 drawn plain and borrowing tapes with the default importances, and 173 of 150,000 with mixed ones. Most had a keyframe every 2 to 5 frames. The others were at up to 120%, with a keyframe every 32 or 64 frames. It happens with 8 and 16 places too.

### For the owner to decide
These follow the rules as they're written, but could hurt a user.
1. **A single burst can be blamed on a later stage that has room.** A lone tape of 4, 20 and 4 ms, with 32, 1,000 and 1,000 places, loses nothing by itself. Offer it 100 items at once at 60 s, and all 82 drops are blamed on the middle stage, whose queue is at 752 from its cold start. If that stage costs nothing, 76 are still dropped. That's what the backlog rule gives, but README.md also says that such a burst "is blamed on the first stage". It happens from 24 s to 123 s, or in the first 5 s if all the queues have 32 places.
2. **A stage whose low importance causes the loss may get no blame.** A tape of 17, 1, 1 and 4 ms loses nothing beside one of 52 ms, if all the importances are 10. With its second stage's at 1, it drops 655 frames, and all are blamed on the first stage. This is like the bug in the review above, with no minimums. But here the named stage is short of time too, and a minimum of 45% for it stops the loss.
3. **A stuck batch job's bottleneck can be the stage that's only waiting.** A job of 8 and 80 ms, with a 10% minimum on its first stage, is offered the frames beside a borrowing tape of 48 ms. It finishes nothing, since the second stage never runs. The first is named, because a batch job drops nothing, and so the busiest stage always is.
4. **A plain tape that fits can keep losing input if it comes in batches.** One stage of 36 ms, offered 30 frames at once every 1.2 s, drops 74 in the first two minutes and 25 in the next two. Its queue is as advised, and holds a batch.
5. **Idle time isn't skipped.** `run_for(24h)` on 100 empty three-stage pipelines took 29 s. A caller who passes a generous time, to let a job finish, pays for all of it.

### What else was tried, and held
- Adding the package to another project. README.md's four programs ran there, and the three whose output it shows printed just that.
- Recovery at 90% beyond what the tests draw, in 3,400 pipelines, each as plain and as borrowing: items 3 to 30 s apart, up to 640 items in an interval, and fast pipelines with queues up to 60 times as long as advised.
- The blame in 10,000 overloads in batches, with a first queue that only just holds one, and in 5,000 at 115% whose frames come up to 40 ms late.
- 3,000 setups of two to four plain tapes, at 80% or 90% between them, all recovered from an overload. Three very uneven stages at 84% lost nothing from a cold start.
- Changing one argument in about 7,800 pairs of tapes. Raising a tape's importances never cost it more than 2 finished frames, and letting it borrow never more than 37 drops. Listing it second moved its drops by at most 40 with 32 places, though by up to 292 with 1,000. Minimums 5% above its work, given at a drawn time, always stopped its losses after a second.
