# Notes

## Open questions
None.

## Rules that must always hold
1. Every block belongs to exactly one district.
2. Every district is in one piece. Blocks that meet only at a corner, or across water, don't touch.
3. Every district's population is within the tolerance.
4. Votes never influence where the lines are drawn, and no voter moves or changes sides.
5. A neighborhood that I've required to stay whole is whole in every map that I'm shown or that's counted.
6. The chart counts each map visited once, under its true result, and never mixes maps drawn under different requirements.
7. A tally is only ever described as a sample.
8. I can read every mark, with 16 colors or with 256. All that's drawn, apart from the water, has a contrast of at least 3 to 1 with its background, by the WCAG formula and xterm's default colors.
9. An unattended exhibit that's left alone is always back to drawing maps within two minutes. They're in view if the window is at least 80 by 24.
10. Being left alone never ends, alters or mixes a sample, and never changes which maps a seed draws.
11. An example is always a map that this very sample counted, with the result shown, and none counted with that result has a shorter border.
12. The figures are those of the map beside them, and add up to the town's residents and votes.
13. Keeping or viewing examples never changes which maps are drawn or counted.
14. Yours is block for block the map that I took, until I take another.
15. The town's three starting maps never change.
16. Whatever was typed or pasted, Ctrl-C ends the exhibit, and after two quiet seconds every key works.
17. The starting map that I chose is the start whenever it meets the requirements, until I choose another.

## Other rules
- The visitor chooses the starting map, from three that come with the town, and from Yours once `m` has taken one.
- `m` takes the live map, or the starting map while that's shown. While two districts are merged, it takes the map from before. It does nothing on the extremes or the table, or while the window is too small to show a map.
- On a digit's page, `m` takes nothing and says why. That's so even while the live map stands in for the example, since the votes decide how long it does.
- The screen says which neighborhood Yours splits after each `n` that leaves Wards standing in, and after an `s` that passes over Yours. It doesn't after `c`.
- An `m` that takes nothing chooses nothing, so Wards goes on standing in.
- An explanation about `m` or Yours replaces the line about connected districts, until the next key that's offered, or until an unattended exhibit is left alone. The extremes don't have that line, so there it replaces the legend.
- Two maps with the same borders are the same map to `m` and to a seed, even if their districts have different letters.
- A pause keeps the chart, since it changes no requirement.
- The population tolerance is 5% either side of an equal share of the residents.
- Nobody wins a tied district, so it counts for neither side.
- With `--unattended`, the screen never offers `q`, even when the window is too small. Every key starts the two minutes again, even one that does nothing, and so does a paste when it's over, with or without its end. Resizing the window doesn't.
- A Ctrl-C in pasted text ends the program too, since it can't be told from one that's pressed. So does Ctrl-Alt-C, which a terminal sends as Esc and Ctrl-C.
- Input that arrives while the program is held up, as by a terminal that lags, counts as arriving when it's read. So it's still part of a paste that was under way.
- The starting map counts as the first map of a sample. A map that's visited again is counted again, but a search that finds no new border counts nothing.
- A map is counted when its new border appears. Two merged districts are a moment of the animation and not a map, so a pause shows the whole map from before they merged.
- Each new sample makes its own random choices, so coming back to the same settings doesn't replay an earlier one.
- Favoring compact shapes is a preference: each split takes the shortest of several new borders. It rules out no map.
- One neighborhood at a time can be required to stay whole. Each of the town's three starting maps keeps all four whole, but Yours may not.
- Of the earlier samples, the largest is kept for each set of requirements, whichever map it started from, and the later of two that are as large. One that never left its starting map isn't kept. Nothing is saved after quitting.
- The walk goes on whichever page is shown, and while the window is too small.
- A block's mark is large if a party leads there by 20 votes or more. A block whose vote is tied is marked `=`, and so is a tied district's seat. A tied district is gray. The legend explains all five marks, in one whole row at 80 columns.
- With 16 colors, Amber's districts are yellow, Teal's are cyan, a tied one is light gray, and two that have merged are magenta. The marks and the shading on them are black, so only a mark's shape shows who leads. The lit bar is yellow, and the others are gray.
- The chart's scale steps up whenever the longest bar would outgrow it. A result that has come up always has a visible bar.
- The lit bar is the result of the map on the screen. That's the starting map or an example while it's shown, and the map from before while two districts are merged.
- The table rounds each share to a whole percent, but shows `<1%` or `>99%` where that would make a result look as if it never came up, or always did.
- The current sample keeps one example of each result: the map with the shortest border, counted in block sides between districts, without the shores. Of two as short, the earlier stays. The starting map is map 1. Earlier samples keep no examples.
- A digit whose result hasn't come up shows the live map until it does, and says that no map in this sample has it so far. No result is ever called impossible.
- `c`, `n`, `s` and `m` leave the page up, and the figures on or off. An unattended exhibit that's left alone goes back to the chart, and keeps its examples and Yours.
- The extremes are the examples of Amber's fewest districts, on the left, and of its most. With only one result so far, there's one map, of the same size. A tied district is in neither party's seats there. Their captions take the place of the line about connected districts.
- The figures stay on behind the extremes and the table of samples. On those two pages, `d` goes to the live map with its figures on.
- A district's letter is drawn only with the figures, beside a mark near the district's middle, and hides no mark, border or shading. It keeps its letter until it's redrawn. During a merge, the letters and figures are those from before it.
- A district's difference from an equal share is rounded to the nearest tenth of a percent, and 0.0% has no sign.
- At 80 by 24, every page offers every key.
