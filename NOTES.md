# Notes

## Open questions
- **Does importance mean weight or rank?** Here it's a weight. In overload a more important stage keeps more of what it asks for, but can still be squeezed. Only a minimum is safe from that.
- **Should one processor run several pipelines?** The spec speaks of one. A lone pipeline's stages all have to move at one pace, so importance could decide little there. A simulation therefore takes any number of pipelines. Each is a straight line, with no forks or joins.
- **When is a stage blocked?** Here, when its output queue is full at the moment of an adjustment. If having been full earlier counted, a stage with a short queue after it might never get a larger share.

## Rules that must always hold
1. The shares that are granted never total more than the processor.
2. Every stage keeps its declared minimum. Minimums that can't all be kept are refused at the start.
3. A stage that's blocked by a full output queue isn't given a larger share.
4. Every item that enters is counted as finished, still inside or dropped.
5. An adjustment is one pass over the stages, and allocates nothing.
6. Nobody is squeezed unless the processor is overloaded, and then a more important stage never loses a larger part of its request than a less important one.
7. A simulated stage with work to do gets the time that its share stands for, in every period, and no more.
