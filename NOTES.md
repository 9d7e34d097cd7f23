# Notes

## Open questions
None.

## Rules that must always hold
1. The shares that are granted never total more than the processor.
2. No share is ever below the minimum that's shown as in force, and a batch stage's is exactly that. Minimums that can't all be kept are refused, at the start or when one is changed, counting the latest that was accepted for each stage. An accepted one comes into force at the next adjustment, unless that would break rule 3, and no share or budget moves before then. A change loses no item, progress or count, and a refused or repeated one changes nothing.
3. A stage that's blocked isn't given a larger share. It's blocked if its output queue is full at the moment of an adjustment.
4. Every item that enters is counted as finished, still inside or dropped, and every dropped one is blamed on exactly one stage of its own pipeline. A batch pipeline drops none, so each of its items is waiting, inside or finished.
5. An adjustment is one pass over the stages, and allocates nothing. That's about the controller, and not the simulation's own passes around it.
6. Nobody is squeezed unless the processor is overloaded, and then a more important stage never loses a larger part of its request than a less important one.
7. A simulated stage with work to do gets the time that its share stands for, in every period, and lending never delays it. Any more is borrowed, and a plain stage never borrows. The processor is never idle while a borrowing or batch stage has an item and room for its output.
8. A stage that has had no item for two whole intervals holds no more than its minimum in force.
9. A batch pipeline without minimums, wherever it's listed and whatever its work, changes nothing in any plain or borrowing pipeline's report. The one exception is through another batch pipeline that's given a minimum after a time with none.
10. Results don't depend on how time is divided among calls.

The rest hold within the limits that README.md gives for each.

11. A lone pipeline whose work is steady at 90% or less stops losing input, whatever came before, and also if its input comes in regular clumps. Video takes at most 40 seconds, from when the hard frames that were accepted are finished, unless it's in clumps.
12. In a lone borrowing pipeline of steady video, with the default interval, each need is within one percentage point of the stage's real work.
13. When a pipeline is too much for the processor, its clearly costliest stage is named, whatever the importances. A stage with regular keyframes isn't named ahead of one that costs half as much again.
14. When a pipeline would fit, a single burst that only overflows the first queue is blamed on the first stage, if nothing was being lost. A stage that a rival starves is blamed, and one that keeps leaving a tenth or more of its minimum unused isn't.
15. A batch job names its busiest stage, unless that one's output queue has been full, without a break, for longer than its whole busy time. Then it names the first later stage that has room for its output.

## Other rules
**Shares and minimums**
- Every stage starts at its minimum, with the longest period. Unless it's batch, one that has work, and an output that's at most half full, asks for a trickle even if its minimum is 0.
- If the clock stands just where an adjustment is due, that one is the next, so a new minimum takes effect there.
- While a blocked stage's higher minimum is waiting, the other stages may use that time.
- A stage that has work gives time back gradually when its minimum is lowered.
- Shares are rounded down to a millionth. Busy and borrowed times, and the latest finish, are rounded down to a microsecond.

**Needs**
- An idle stage's need fades at the pace that its items came, so after slow ones it stays high long after the share has gone.
- A controller may be told that a stage used more than an interval. That counts in full, but its need stops at the whole processor. Once a stage has been given a time, its need only moves at adjustments that give one.

**Running and lending**
- Of the stages that have work and budget, the one with the shortest period runs, and on a tie the one listed first. Switching between stages costs nothing.
- The order of lending goes by each stage's own importance, so an important early stage goes before a later one of its pipeline. It follows a new minimum from the next adjustment, even if its stage is blocked and the share has to wait.
- A stage's cost for an item is asked for when the pipeline accepts the item, and again when the stage starts on it, which is when a negative one panics. A batch pipeline has nothing to blame, so it only asks when the stage starts.

**Blame and the bottleneck**
- Time to spare only excuses a stage from holding up a backlog. It's still blamed as the costliest in an overload, or as the first in a burst. Borrowed time doesn't count as using a minimum.
- Of stages that cost the same in an overload, the first is blamed. Of those that ask for the same share in a backlog, the last is.
- Keyframes only count as regular while each costs from half to twice as much as the last few. A short run of costly frames is hard footage, even if it keeps coming back.
- Of stages with the same blame, as when nothing was lost, the bottleneck is the one that used the most time. A pipeline that has done and lost nothing has none.
- An output that gets room is no longer full without a break, even if an item that costs nothing fills it again at once. `blocked_for` is rounded up to a microsecond, and every kind of pipeline reports it.
