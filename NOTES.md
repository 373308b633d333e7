# Notes

## Rules that must always hold
1. Every block belongs to exactly one district.
2. Every district is in one piece. Blocks that meet only at a corner, or across water, don't touch.
3. Every district's population is within the tolerance.
4. Votes never influence where the lines are drawn, and no voter moves or changes sides.
5. A neighborhood that I've required to stay whole is whole in every map that I'm shown or that's counted.
6. The chart counts each map visited once, under its true result, and never mixes maps drawn under different requirements.
7. A tally is only ever described as a sample.
8. I can read every mark, with 16 colors or with 256. All that's drawn, apart from the water, has a contrast of at least 3 to 1 with its background, by the WCAG formula and xterm's default colors.
9. An unattended exhibit that's left alone is always back to drawing maps within two minutes. They're in view if the window is at least 80 by 24.
10. Being left alone never ends, alters or mixes a sample, and never changes which maps a seed draws.
11. An example is always a map that this very sample counted, with the result shown, and none counted with that result has a shorter border.
12. The figures are those of the map beside them, and add up to the town's residents and votes.
13. Keeping or viewing examples never changes which maps are drawn or counted.
14. Yours is block for block the map that I took, until I take another.
15. The town's three starting maps never change.
16. Whatever was typed or pasted, Ctrl-C ends the exhibit, and after two quiet seconds every key works.
17. The starting map that I chose is the start whenever it meets the requirements, until I choose another.

## Other rules
### Samples
- The starting map is map 1 of a sample, and each later map is counted when its new border appears, even if it has been visited before. Two merged districts are a moment of the animation and not a map. So a pause then shows the map from before, and the lit bar, the letters and the figures are that map's.
- The walk goes on whichever page is shown, and while the window is too small.
- Each new sample makes its own random choices, so coming back to the same settings doesn't replay an earlier one.
- Favoring compact shapes is a preference: each split takes the shortest of several new borders. It rules out no map.
- Only the largest earlier sample is kept for each set of requirements, whichever map it started from, and the later of two that are as large. It keeps no examples. Nothing is saved after quitting.

### The screen
- A block's mark is large if a party leads there by 20 votes or more. The legend explains all five marks, in one whole row at 80 columns.
- A tied district is gray, and counts for neither party. Its seat is marked `=`, as a tied block is.
- With 16 colors, Amber's districts are yellow, Teal's are cyan, a tied one is light gray, and two that have merged are magenta. The marks and the shading on them are black, so only a mark's shape shows who leads. The lit bar is yellow, and the others are gray.
- The chart's lit bar is the result of the map on the screen. Its scale steps up whenever the longest bar would outgrow it, and a result that has come up always has a visible bar.
- No result is ever called impossible, and a digit's page only says that no map in this sample has it so far. The table rounds each share to a whole percent, but shows `<1%` or `>99%` where that would make a result look as if it never came up, or always did.
- The extremes have Amber's fewest districts on the left. With only one result so far, there's one map, of the same size. Their captions take the place of the line about connected districts.
- A district's letter is drawn only with the figures, beside a mark near the district's middle, and hides no mark, border or shading. The district keeps its letter until it's redrawn.
- A district's difference from an equal share is rounded to the nearest tenth of a percent, and 0.0% has no sign.
- The screen says which neighborhood Yours splits after each `n` that leaves Wards standing in, and after an `s` that passes over Yours, but not after `c`. Any explanation about `m` or Yours replaces the line about connected districts, or the legend on the extremes. It lasts until the next key that's offered, or until an unattended exhibit is left alone.

### Keys
- At 80 by 24, every page offers every key. With `--unattended`, `q` is never offered, even when the window is too small.
- `c`, `n`, `s` and `m` leave the page up, and the figures on or off. The figures stay on behind the extremes and the table, and there `d` goes to the live map with its figures on.
- Every key starts an unattended exhibit's two minutes again, even one that does nothing, and so does a paste when it's over, with or without its end. Resizing the window doesn't.
- A Ctrl-C in pasted text can't be told from one that's pressed, and nor can the one in Ctrl-Alt-C, which a terminal sends as Esc and Ctrl-C. So both end the program.
- Input that arrives while the program is held up, as by a terminal that lags, counts as arriving when it's read. So it's still part of a paste that was under way.
