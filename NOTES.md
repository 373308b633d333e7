# Notes

## Open questions
- **Who chooses the starting map?** The brief doesn't say. Here the visitor does, from three maps that come with the town.
- **Does pausing begin the chart again?** The brief's sentence can be read that way. Here it doesn't, since a pause changes no requirement.
- **What is the population tolerance?** The brief gives no number. Here it's 5% either side of an equal share of the residents.
- **Who wins a tied district?** Here nobody does, so it counts for neither side.
- **Will it run unattended?** Here any visitor can quit, which loses the samples, or leave it paused for good. It could instead ignore `q` and resume when idle.
- **Can one sample race for over a week?** At 80 columns, the chart's caption loses the end of the word "maps" at 100 million maps (9 days), and the table cuts the count short at a billion (87 days). A slightly wider window shows both whole.

## Rules that must always hold
1. Every block belongs to exactly one district.
2. Every district is in one piece. Blocks that meet only at a corner, or across water, don't touch.
3. Every district's population is within the tolerance.
4. Votes never influence where the lines are drawn, and no voter moves or changes sides.
5. A neighborhood that I've required to stay whole is whole in every map that I'm shown or that's counted.
6. The chart counts each map visited once, under its true result, and never mixes maps drawn under different requirements.
7. A tally is only ever described as a sample.
8. I can read every mark, with 16 colors or with 256. All that's drawn, apart from the water, has a contrast of at least 3 to 1 with its background, by the WCAG formula and xterm's default colors.

## Other rules
- The starting map counts as the first map of a sample. A map that's visited again is counted again, but a search that finds no new border counts nothing.
- A map is counted when its new border appears. Two merged districts are a moment of the animation and not a map, so a pause shows the whole map from before they merged.
- Each new sample makes its own random choices, so coming back to the same settings doesn't replay an earlier one.
- Favoring compact shapes is a preference: each split takes the shortest of several new borders. It rules out no map.
- One neighborhood at a time can be required to stay whole. Every starting map keeps all four whole.
- Of the earlier samples, the largest is kept for each set of requirements, whichever map it started from, and the later of two that are as large. One that never left its starting map isn't kept. Nothing is saved after quitting.
- The walk goes on while the starting map or the table of samples is shown, and while the window is too small.
- A block's mark is large if a party leads there by 20 votes or more. A block whose vote is tied is marked `=`, and so is a tied district's seat. A tied district is gray. The legend explains all five marks, in one whole row at 80 columns.
- With 16 colors, Amber's districts are yellow, Teal's are cyan, a tied one is light gray, and two that have merged are magenta. The marks and the shading on them are black, so only a mark's shape shows who leads. The lit bar is yellow, and the others are gray.
- The chart's scale steps up whenever the longest bar would outgrow it. A result that has come up always has a visible bar.
- The lit bar is the result of the map on the screen. That's the starting map while it's shown, and the map from before while two districts are merged.
- The table rounds each share to a whole percent, but shows `<1%` or `>99%` where that would make a result look as if it never came up, or always did.
