# Notes

## Open questions
- **May a stage's cost be asked for before it starts on the item?** Here it is, for accepted items only. Otherwise the costliest stage couldn't be named until a frame had reached it, which can take minutes.
- **Which is "the footage of that time" when the queues hold several kinds?** Here it's the hardest that's still inside, since that's what holds the pipeline up. For a pipeline that has less than half of the processor, it's the newest.
- **Is a keyframe hard footage by itself?** Here only the first is. Later ones are averaged with the frames between them, or a stage that averages 12 ms would be named ahead of one that costs 32.
- **Is a short run of costly frames hard footage?** Here it is, even if it keeps coming back. So a stage with two 1 s frames in every 250, which averages 12 ms, is named ahead of one that costs 48. Averaging such runs would name the other, but would be slow to notice damaged footage.
- **Is a pipeline overloaded during a batch, if its work fits on average?** Here it is, when most of its stretches lie within batches. So a starved pipeline that needs 82%, and gets each second's 25 frames 25 ms apart, names its costliest stage and not the starved one. The alternative is to let whole batches overrule the stretches.
- **Should time that nobody asked for go to stages with work?** Here it's left for the rest of the machine. So 200 items of 10 ms take 194 seconds to get through three stages of 1,000 places, though the work is 6. Handing it out would finish them sooner, but a share would no longer show a stage's need.
- **Is "one pass" about the controller alone?** Here it is. The simulation makes passes of its own around it, to gather the readings and renew the budgets.

## Rules that must always hold
1. The shares that are granted never total more than the processor.
2. Every stage keeps its declared minimum. Minimums that can't all be kept are refused at the start.
3. A stage that's blocked isn't given a larger share. It's blocked if its output queue is full at the moment of an adjustment.
4. Every item that enters is counted as finished, still inside or dropped.
5. An adjustment is one pass over the stages, and allocates nothing.
6. Nobody is squeezed unless the processor is overloaded, and then a more important stage never loses a larger part of its request than a less important one.
7. A simulated stage with work to do gets the time that its share stands for, in every period, and no more.
8. When an overload ends and the work fits again, the loss of input ends too, whatever came before. That's for a lone pipeline of up to five stages, with no minimums, queues as large as README.md advises, and steady work of at most 90% of the processor. Video with queues of up to 32 places takes at most 40 seconds, from when the hard frames that were accepted are finished.
9. When a pipeline is too much for the processor, its clearly costliest stage is named, whatever the importances. That's at least for a lone pipeline of up to five stages, with no minimums, queues as large as README.md advises, steady work of 110% or more, and one stage that costs at least a quarter more than any other. A few drops may be blamed elsewhere at the start, or just after the footage changes.
10. Every dropped item is blamed on exactly one stage of its own pipeline.
11. A stage that has had no item for two whole intervals holds no more than its minimum.

## Other rules
- Importance is a weight, and not a rank, so even the most important stage can be squeezed. Only a minimum is safe from that.
- A pipeline is a straight line, with no forks or joins.
- A stage can't use another's unused budget, or time that nobody was granted. That's left for the rest of the machine.
- Switching between stages costs nothing in the simulation.
- Of the stages that have work and budget, the one with the shortest period runs, and on a tie the one listed first.
- An item keeps its place in a queue until the stage that reads it has finished it. A stage doesn't work while its output queue is full.
- Items are only dropped at a pipeline's first queue, and it's the new item that's dropped.
- A stage's cost for an item is asked for when the pipeline accepts the item, and again when the stage starts on it, which is when a negative one panics. It's never asked for a dropped item.
- Of stages that cost the same in an overload, the first is blamed. Of those that ask for the same share in a backlog, the last is.
- The bottleneck is the stage with the most blame since the start. On a tie, as when nothing was lost, it's the one that used the most time. A pipeline that has done and lost nothing has none.
- Every stage starts at its minimum, with the longest period. One that has work, and an output that's at most half full, asks for a trickle even if its minimum is 0.
- An idle stage's need fades at the pace that its items came, so after slow ones it stays high long after the share has gone.
- Shares are rounded down to a millionth, so overload may leave about a millionth for each stage unused.
- The interval is a power of two from 1 to 1024 ms. A queue holds from 1 to 2^32 - 1 items.
- A pipeline with no stages is refused.
