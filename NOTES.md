# Notes

## Open questions
- **Who chooses the starting map?** The brief doesn't say. Here the visitor does, from three maps that come with the town.
- **Does pausing begin the chart again?** The brief's sentence can be read that way. Here it doesn't, since a pause changes no requirement.
- **What is the population tolerance?** The brief gives no number. Here it's 5% either side of an equal share of the residents.
- **Who wins a tied district?** Here nobody does, so it counts for neither side.

## Rules that must always hold
1. Every block belongs to exactly one district.
2. Every district is in one piece. Blocks that meet only at a corner, or across water, don't touch.
3. Every district's population is within the tolerance.
4. Votes never influence where the lines are drawn, and no voter moves or changes sides.
5. A neighborhood that I've required to stay whole is whole in every map that I'm shown or that's counted.
6. The chart counts each map visited once, under its true result, and never mixes maps drawn under different requirements.
7. A tally is only ever described as a sample.
