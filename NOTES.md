# Notes

## Open questions
- **Should Ctrl-Z suspend an unattended exhibit?** The ticket doesn't name it. Here it does nothing with `--unattended`, since it would leave a shell on the screen for good, against rule 9.
- **What if a visitor leaves the window too small?** The program can't resize it, so rule 9 can't be kept there. The exhibit still goes back to drawing maps, but shows them only once the window is 80 by 24 again.

## Rules that must always hold
1. Every block belongs to exactly one district.
2. Every district is in one piece. Blocks that meet only at a corner, or across water, don't touch.
3. Every district's population is within the tolerance.
4. Votes never influence where the lines are drawn, and no voter moves or changes sides.
5. A neighborhood that I've required to stay whole is whole in every map that I'm shown or that's counted.
6. The chart counts each map visited once, under its true result, and never mixes maps drawn under different requirements.
7. A tally is only ever described as a sample.
8. I can read every mark, with 16 colors or with 256. All that's drawn, apart from the water, has a contrast of at least 3 to 1 with its background, by the WCAG formula and xterm's default colors.
9. An unattended exhibit that's left alone is always back to drawing maps, in view, within two minutes.
10. Being left alone never ends, alters or mixes a sample, and never changes which maps a seed draws.

## Other rules
- The visitor chooses the starting map, from three that come with the town.
- A pause keeps the chart, since it changes no requirement.
- The population tolerance is 5% either side of an equal share of the residents.
- Nobody wins a tied district, so it counts for neither side.
- With `--unattended`, the screen never offers `q`, even when the window is too small. Every key starts the two minutes again, even one that does nothing, and so does a paste. Resizing the window doesn't.
- The starting map counts as the first map of a sample. A map that's visited again is counted again, but a search that finds no new border counts nothing.
- A map is counted when its new border appears. Two merged districts are a moment of the animation and not a map, so a pause shows the whole map from before they merged.
- Each new sample makes its own random choices, so coming back to the same settings doesn't replay an earlier one.
- Favoring compact shapes is a preference: each split takes the shortest of several new borders. It rules out no map.
- One neighborhood at a time can be required to stay whole. Every starting map keeps all four whole.
- Of the earlier samples, the largest is kept for each set of requirements, whichever map it started from, and the later of two that are as large. One that never left its starting map isn't kept. Nothing is saved after quitting.
- The walk goes on while the starting map or the table of samples is shown, and while the window is too small.
- A block's mark is large if a party leads there by 20 votes or more. A block whose vote is tied is marked `=`, and so is a tied district's seat. A tied district is gray. The legend explains all five marks, in one whole row at 80 columns.
- With 16 colors, Amber's districts are yellow, Teal's are cyan, a tied one is light gray, and two that have merged are magenta. The marks and the shading on them are black, so only a mark's shape shows who leads. The lit bar is yellow, and the others are gray.
- The chart's scale steps up whenever the longest bar would outgrow it. A result that has come up always has a visible bar.
- The lit bar is the result of the map on the screen. That's the starting map while it's shown, and the map from before while two districts are merged.
- The table rounds each share to a whole percent, but shows `<1%` or `>99%` where that would make a result look as if it never came up, or always did.
