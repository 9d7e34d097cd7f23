# Notes

## Open questions
None.

## Rules that must always hold
1. The shares that are granted never total more than the processor.
2. No share is ever below the minimum that's shown as in force. Minimums that can't all be kept are refused, at the start or when one is changed, counting the latest that was accepted for each stage.
3. A stage that's blocked isn't given a larger share. It's blocked if its output queue is full at the moment of an adjustment.
4. Every item that enters is counted as finished, still inside or dropped.
5. An adjustment is one pass over the stages, and allocates nothing.
6. Nobody is squeezed unless the processor is overloaded, and then a more important stage never loses a larger part of its request than a less important one.
7. A simulated stage with work to do gets the time that its share stands for, in every period. Any more is borrowed, and a plain stage never borrows.
8. When an overload ends and the work fits again, the loss of input ends too, whatever came before. That's for a lone plain or borrowing pipeline of up to five stages, with no minimums, queues as large as README.md advises, and steady work of at most 90% of the processor. Video with queues of up to 32 places takes at most 40 seconds, from when the hard frames that were accepted are finished.
9. When a pipeline is too much for the processor, its clearly costliest stage is named, whatever the importances. That's at least for a lone plain or borrowing pipeline of up to five stages, with no minimums, queues as large as README.md advises, steady work of 110% or more, and one stage that costs at least a quarter more than any other. A few drops may be blamed elsewhere at the start, or just after the footage changes.
10. Every dropped item is blamed on exactly one stage of its own pipeline.
11. A stage that has had no item for two whole intervals holds no more than its minimum in force.
12. The processor is never idle while a borrowing or batch stage has an item and room for its output.
13. Lending never delays a stage that can use its own budget.
14. A batch pipeline without minimums, wherever it's listed and whatever its work, changes nothing in any plain or borrowing pipeline's report. The one exception is through another batch pipeline that's given a minimum after a time with none.
15. Every item that's offered to a batch pipeline is waiting, inside or finished.
16. A batch stage's share is always exactly its minimum in force.
17. Results don't depend on how time is divided among calls.
18. In a lone borrowing pipeline of steady video at up to 90%, with the default interval, each need is within one percentage point of the stage's real work, from 40 seconds after the start.
19. A stage's latest accepted minimum comes into force at the next adjustment, unless that would break rule 3. No share or budget moves before then. If the clock stands just where an adjustment is due, that one is the next.
20. A refused change of a minimum changes nothing, and nor does repeating a stage's latest minimum.
21. A change of a minimum loses no item, no progress on an item, and nothing that has been counted.
22. A stage that keeps leaving a tenth or more of its minimum unused isn't blamed for what's lost meanwhile, beyond a few drops at the start or after a change. That's at least for steady video of up to five stages, plain or borrowing, alone or not, with queues of 8 to 32 places, whose own work is at most 90%.
23. A stage that a rival starves is blamed, if its own pipeline would fit.
24. In overloaded video, a stage with regular keyframes isn't named ahead of one that costs half as much again, within the limits that README.md gives.
25. If a batch job's busiest stage has had a full output queue, without a break, for longer than its whole busy time, the job names the first later stage that has room for its output. Otherwise it names the busiest.
26. When a pipeline fits and has been losing nothing, a single burst that only overflows the first queue is blamed on the first stage, even if later queues are over half full.
27. A lone tape at up to 90% whose frames come in regular clumps stops losing them, if its first queue has the room that README.md advises for that.

## Other rules
- Importance is a weight, and not a rank, so even the most important stage can be squeezed. Only a minimum is safe from that.
- A pipeline is a straight line, with no forks or joins.
- Time that no stage can use or borrow is left for the rest of the machine.
- A setup gives a kind for every pipeline, or for none.
- The order of lending goes by each stage's own importance, so an important early stage goes before a later one of its pipeline.
- The order of lending follows a new minimum from the next adjustment, even if its stage is blocked and the share has to wait.
- A stage that's always blocked waits for ever for a higher minimum.
- A minimum that's waiting counts toward the total at which changes are refused. The other stages may use that time meanwhile.
- A stage's average share isn't forgotten when its minimum is lowered, so one that has work gives the time back gradually.
- The time that a stage used only changes the need that's shown. Its request is still built on its average share.
- A batch stage's request is 0, and its period follows its queues as any other's does.
- A stage may be said to have used more than an interval. That counts in full, but its need stops at the whole processor.
- Once a controller has been told the time that a stage used, an adjustment without one leaves its need as it is. Times are given for every stage, or not at all.
- Busy and borrowed times, and the latest finish, are rounded down to a microsecond. A plain pipeline's report has the latest finish too.
- Switching between stages costs nothing in the simulation.
- Of the stages that have work and budget, the one with the shortest period runs, and on a tie the one listed first.
- An item keeps its place in a queue until the stage that reads it has finished it. A stage doesn't work while its output queue is full.
- Items are only dropped at a pipeline's first queue, and it's the new item that's dropped.
- A stage's cost for an item is asked for when the pipeline accepts the item, and again when the stage starts on it, which is when a negative one panics. It's never asked for a dropped item. A batch pipeline has nothing to blame, so it only asks when the stage starts.
- "One pass" is about the controller. The simulation makes passes of its own around it, to gather the readings and renew the budgets.
- Keyframes only count as regular while each costs from half to twice as much as the last few.
- A short run of costly frames is hard footage, even if it keeps coming back.
- A single burst is blamed on the first stage even if a later queue is full, or if that stage has time to spare.
- Borrowed time doesn't count as using a minimum. In an overload the costliest stage is blamed, even if it has time to spare.
- Of stages that cost the same in an overload, the first is blamed. Of those that ask for the same share in a backlog, the last is.
- An output that gets room is no longer full without a break, even if an item that costs nothing fills it again at once. `blocked_for` is rounded up to a microsecond, and every kind of pipeline reports it.
- Outside a batch job, the bottleneck is the stage with the most blame since the start. On a tie, as when nothing was lost, it's the one that used the most time. A pipeline that has done and lost nothing has none.
- Every stage starts at its minimum, with the longest period. One that has work, and an output that's at most half full, asks for a trickle even if its minimum is 0.
- An idle stage's need fades at the pace that its items came, so after slow ones it stays high long after the share has gone.
- Shares are rounded down to a millionth, so overload may leave about a millionth for each stage unused.
- The interval is a power of two from 1 to 1024 ms. A queue holds from 1 to 2^32 - 1 items.
- A pipeline with no stages is refused.
