# Reviews

## 2027-01-08, at d7eb066
One bug was found. Unless it says otherwise, each case below has plain pipelines, queues of 32 places, importances of 5 and the default interval. A tape is offered frames 0 to 2999, one every 40 ms, and its report is read at 120 s.

### Bug: a stage that has time to spare is named as the bottleneck, and the starved ones get no blame
**Input.** A tape has stages of 28, 4 and 4 ms, which is 70%, 10% and 10% of the processor. Its first stage has a minimum of 75%. A second tape, with one stage of 32 ms, runs beside it.
```stet
import shares { Simulation, Stage, fixed_cost, percent }

fn stage(name: Str, cost: Duration) -> Stage {
  Stage { name, capacity: 32, cost: fixed_cost(_, cost) }
}

fn main() {
  var simulation = Simulation.new([
    [stage("capture", 28ms), stage("cleanup", 4ms), stage("indexing", 4ms)],
    [stage("rival", 32ms)],
  ])

  simulation.set_minimum(0, 0, percent(75))
  for frame in 0..3000 {
    for pipeline in 0..2 { simulation.offer(pipeline, frame) }
    simulation.run_for(40ms)
  }

  Console.print("{simulation.report(0)}")
}
```
**The right answer** blames cleanup or indexing. The tape's own work fits the processor, so README.md says that the blame goes to "the stage that's holding up the backlog", and that "a stage that another pipeline starves is blamed, however cheap it is". Capture always has more than it needs, and uses only 49 of the 90 seconds that it's granted. The other two have about 6% each, and need 10%. Giving those two minimums of 11% brings the drops to 0, while raising capture's to 85% brings them to 1,911. This is outside the limits of NOTES.md's rule 9, but it's none of README.md's ways in which the blame can mislead.

**The program** blames every drop on capture.
```text
stage     share   need  period  queue    busy  blamed
capture   75.0%  75.0%    32ms  32/32  49.16s    1213  <- bottleneck
cleanup    6.2%   5.8%    32ms  31/32   6.90s       0
indexing   5.5%   5.8%    32ms  25/32   6.80s       0
3000 entered: 1699 finished, 88 inside, 1213 dropped
```
It was also seen in these:
- With the minimum given at setup, the report is the same. With it given at 60 s, all 621 later drops are blamed on capture.
- With both tapes borrowing, and a rival of importance 10, all 1,799 drops are blamed on capture.
- A lone tape of 20, 8 and 8 ms, whose first stage needs 50% and has a minimum of 70%, blames all 693 drops on that stage.
- Of 7,330 drawn tapes that lost over 50 frames to a rival, though their costliest stage had a minimum above its work, 318 named that stage.

### For the owner to decide
These look deliberate, but could hurt a user.
1. **A generous minimum on one stage of a plain tape can make it lose more.** A tape of 4, 24 and 4 ms, beside another just like it, drops 563 frames in its second minute. If its middle stage is given 85% at 60 s, as in README.md's one-stage example, it drops 731. With 65% it drops 8. README.md advises a minimum for each stage, but doesn't warn of this.
2. **A plain stage's `need` isn't its work, just when a minimum has to be chosen.** In the ticket's third case, the stage whose work is 80% shows 50.2% at 60 s, and 85% once that's its minimum. A minimum of 55%, a little above the need shown, loses 206 more frames. Only the code's comments say that it's the average share.
3. **A blocked stage's higher minimum can wait indefinitely, and that has a cost** (NOTES.md's first question), since its unused time would have been lent to the stages after it. List a tape with one stage of 200 ms, and then a batch job of 3, 4 and 7 ms, with 32, 8 and 8 places, importances of 1 and minimums of 15%, 10% and 0. Offer both the frames, and change the job's first minimum to 20% at 20 s. At 120 s, 15% is still in force. The job finishes 1,071 items in the second minute, against 1,286 with 20% from setup.
4. **Costly frames in a row take the blame from a far costlier stage.** One stage costs 250 ms for the first 3 frames in every 50, and otherwise 1 ms, which averages 16 ms. The next always costs 36 ms. After ten minutes the first is named, by 2,614 drops to 1,444.
5. **Work of 95% can go on losing input after an overload.** test/recovery.stet, given `100 95`, shows that for 18 of its 100 paired pipelines.
6. **A short plain job crawls on an idle processor.** Three stages of 10 ms with 1,000 places take 194 s for 200 items, which is 6 s of work.
7. **A batch job without minimums can cost a tape frames** (NOTES.md's second question). It's 64 frames in the last test of tests/minimums.tests.

### What else was tried, and held
- 50,000 drawn mixed setups, at every interval, with free items, queues of 1 to 2^32 - 1 places, and minimums changed to 0, a millionth, exactly what's left and a millionth more. Refusals and their totals, counts and the limits on shares were right, and dividing the time differently changed no report.
- 50,000 controllers with extreme readings and times used. None panicked.
- Searches that kept altering costs, queues and importances to make things worse. Video recovered within 21 s of the last hard frame's finish (40 are promised), minimums stopped a tape's losses within 20 frames (25), and at most 17 drops were blamed elsewhere in a lone overload (24). Fast pipelines all recovered too.
- 1,500 videos that mix queues of 8 and 5,000 places all recovered. Up to 1,000 tapes that needed up to 90% between them lost nothing.
- No pipelines, no stages in a controller, the longest cost, stage names that are empty or have wide or control characters, a borrowing stage's need at 10 to 60 frames a second, and the benchmark, up to a million stages.

### What README.md calls proved
Its list was read against the claims, and slips were planted in a scratch copy. `stet prove` still passed with a queue's index out of range in src/pipeline.stet, with all progress on items wiped whenever budgets are renewed, with every cost halved, and with every report's `borrowed` set to 0. None of those is in the program. README.md is corrected in the next commit.
