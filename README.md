# The Restless District Map
This full-screen terminal exhibit shows visitors how much district lines matter. Larkhaven, an invented town, has seven districts and two parties, Amber and Teal. Two neighboring districts merge and split again along a new border, over and over, while no voter moves or changes sides.

A map's *result* is how many districts Amber wins on it. A growing chart counts the results of the maps drawn so far, which make up a *sample*, with the starting map marked for comparison. Visitors can favor compact shapes, require a neighborhood to stay whole, call up a map behind each bar, check any map's districts against their figures, and start again from a map that strikes them.

## Running it
    stet build
    tmp/main
    tmp/main --seed 7        # draws the same series of maps each time
    tmp/main --unattended    # for a lobby, with or without --seed

It needs a UTF-8 terminal of at least 80 by 24, and grows to fit a larger one. It looks best with 256 colors, and has a second palette for 16.

To see the same votes turn out in two ways, run `tmp/main --seed 7`, and then:
1. Press `5` at once, to ask for a map on which Amber wins five districts. The top line says "So far, no map in this sample has Amber winning 5."
2. Wait half a minute, while the districts merge and split. The top line now says "Map 24, picked for result and short border." Beside the map is its result, `Amber 5 ● ● ● ● ● ▲ ▲ 2 Teal`.
3. Press `v`. The top line says "This is the starting map, Wards." Its result is `Amber 3 ● ● ● ▲ ▲ ▲ ▲ 4 Teal`. On both maps, the votes are `● Amber 7,944  ▲ Teal 7,762`.
4. Press `q` to quit.

## How the maps are drawn
The method is called *recombination*. A random tree joins the blocks of the merged districts, and is cut where both parts are fair-sized. The votes play no part in it.

Each map is close to the one before it, and some shapes come up more often than others. So a chart is only a sample, and doesn't give the odds over all possible maps. Even large samples under the same requirements can differ by 10 points or more, as the table of samples says, so a difference between two of its rows needn't be the effect of a requirement.

## What visitors can do
The exhibit opens on the *live map*, which is the one that's being redrawn. Each result in the sample also has an *example*, which is the sample's map with that result and the shortest border. A border's length is the number of block sides between different districts, without the shores. Until a result has come up, its key shows the live map.

The *figures* give each district's residents, their difference from an equal share, its votes and its winner, under the letter that's drawn in it.

| Key | What it does |
|-|-|
| Space | Pauses or resumes |
| `+` `-` | Changes the pace, from one map in about 3 seconds to over 100 a second |
| `c` | Favors compact shapes, or stops favoring them |
| `n` | Requires the next of four neighborhoods to stay whole, and then none |
| `s` | Chooses the next starting map: Wards, Strips, Bands, and then Yours if there is one |
| `m` | Makes the map on the screen the starting map, under the name Yours |
| `v` | Shows the starting map, or goes back |
| `t` | Shows this sample beside earlier ones, or goes back |
| `0` to `7` | Shows the example on which Amber wins that many districts, or goes back |
| `e` | Shows the examples of Amber's fewest districts and its most side by side, or goes back |
| `d` | Switches between the chart and the districts' figures |
| `q` | Quits, unless the exhibit is unattended |

A capital does just what its small letter does. `c`, `n`, `s` and `m` each begin a new sample, from the starting map. With `--seed`, pressing them in the same order gives the same series of maps, whenever you press them, so long as each `m` takes the same map. Two maps with the same borders are the same map, whatever their districts' letters.

### Starting from a map of your own
`m` takes the live map, or the starting map while `v` shows it. While two districts are merged, it takes the map from before. There's only one Yours, which lasts until `m` takes another or the program ends. `m` does nothing on the extremes or the table, which have no single map, or while the window is too small to show one. Two rules also limit it:
- On a digit's page, `m` takes nothing and says why, even while that page shows the live map. Examples are picked by their results, and votes must never influence the lines.
- Yours can't be the start while it splits the neighborhood that has to stay whole, which the town's three maps never do. If `n` leads there, Wards only *stands in*, and Yours is the start again at the first `n` that leads to a neighborhood that it keeps whole, or to none. Pressing `s`, or taking a map with `m`, is a new choice, which ends that. An `m` that takes nothing isn't a choice. `s` passes over Yours while it can't be the start, and Wards is then the visitor's own choice.

## Running unattended
With `--unattended`, `q` and `Q` do nothing, and nor does Ctrl-Z. **Staff end the program with Ctrl-C,** or with a signal such as SIGTERM.

When no key has been pressed for two minutes, the exhibit goes back to the live map and the chart, unpaused, at the steady pace. The requirements, the starting map, Yours, the walk, the chart's counts, the examples and the earlier samples carry on as they were. Without the option, a pause, a page, the figures or a pace last until they're changed.

## Pastes and very long runs
Pasted text does nothing. A paste with no end is over once nothing has arrived for two seconds, and whatever arrives later counts as typing, even if it's the rest of that paste. Ctrl-C always ends the program, even in the middle of a paste.

At 80 columns, the chart's caption is cut short once a sample has 100 million maps, and the table's count at a billion. The first takes about 9 days of racing, or 3 years at the steady pace. A slightly wider window shows both whole.

## What's proved, and what's only tested
**Every map is checked for these rules, by checks that are proved to let no bad map through:**
- Each block belongs to exactly one district.
- Every district is in one piece, and within 5% of an equal share of the residents.
- A neighborhood that's required to stay whole is whole.

That the search's maps pass these checks is only tested. So are the figure of 5%, and reading the town from its drawings.

**These rules about the lines are proved:**
- Votes never influence the lines. With the same seed, and the same keys at the same moments, any other votes would give the same series of maps. A visitor can still choose a starting map for its result.
- A seed repeats its maps. The series that `c`, `n`, `s` or `m` begins doesn't depend on when those keys were pressed, or on the pace, the pauses or the pages, so long as each `m` takes the same map with the same district letters.
- The votes never change, and no resident moves during a sample.
- A redraw moves blocks only between the two districts that merged.

**These rules about the starting maps are proved:**
- The town's three starting maps never change.
- `m` takes the sample's latest map on the live page, and the starting map while `v` shows it. It takes nothing on any other page.
- Yours is block for block the map that `m` took, until it takes another.
- The map that the visitor chose with `s` or `m` is the start whenever it meets the requirements, until they choose another.
- While their choice is Yours, Wards stands in only when Yours splits the required neighborhood, and always does then.

**These rules about the results are proved:**
- The chart's counts include each map of the current sample once, under its true result, and nothing else. The marked result is the starting map's.
- Each result that has come up in the current sample has an example, and no other result does. It's the sample's map with that result and the shortest border, or the earliest of several as short, and it has the right map number.
- The two extremes are the examples of Amber's fewest districts in the sample, and of its most.
- A district's residents and votes are those of its own blocks, and the districts add up to the town.
- An earlier sample that's kept has just the counts that it ended with. The largest under each set of requirements is always kept, unless it had only its starting map.

**These rules about the controls are proved:**
- A requirement stands until the visitor changes that very one.
- Changing a requirement, or choosing or taking a starting map, begins a new sample, which is labeled with the requirements that its maps are drawn under.
- Pausing, or changing the pace, leaves the sample as it was. Turning to a page or to the figures changes only what's shown.
- Going back after being left alone brings up the live map and the chart, unpaused, at the steady pace. It changes no sample, requirement or starting map, and none of the maps that a seed draws.

All of these proofs have two limits:
- They cover what the exhibit holds, and what each action does to that. Reading the keys, keeping time and drawing the screen are only tested.
- They don't rule out a panic, which is an internal error, and say nothing of an action that ends in one. `stet prove` lists what they assume will finish: a step of a redraw, beginning a sample, choosing the next neighborhood, and checking Yours against it. If a redraw ever panicked, the screen would say so, and the map would stand still until `c`, `n`, `s` or `m` was pressed.

The compiler also holds the code to two limits in package.stet: only main can fetch Larkhaven's votes, and only the view can send the exhibit an event.

**The rest is only tested:**
- The search finds a new border, counts nothing when it finds none, and can reach every map of some small towns.
- Favoring compact shapes shortens the borders, by about a sixth, and still shortens them when a neighborhood stays whole.
- The keys, the timer and all that's drawn are right, including the word "sample". A simulated visitor presses keys, races, walks away and resizes the window, and after each step reads back the districts, the marks, the chart with its lit bar, the letters and figures, the extremes, or the table of samples. That covers all six scales of the map, and the narrower one of the extremes.
- The screen shows the example that was asked for, the figures are those of the map beside them, and each row has the right percentage and winner. The visitor works these out for itself.
- `m` takes the map on the screen. While the maps are moving, it can take one that isn't drawn yet, above all on a terminal that lags, so pause first to be sure.
- The district letters of the map that `m` takes make no difference to the maps that follow.
- Ctrl-C always ends the program, the keys work after two quiet seconds, and a paste's text does nothing. The tests send broken keys and pastes at several speeds.
- An unattended exhibit ignores `q`, and goes back two minutes after the last key.
- All but the water has a contrast of at least 3 to 1, in xterm's default 16 or 256 colors. The visitor checks that after each step too.
- The view gives the votes no way to sway the lines. Under four different elections, the visitor has to see the same maps as a search that was never given any votes.

To check all of this, run `stet prove --thorough`, and then `stet test --thorough --scripts`.

## Where things are
| In src/ | What it has |
|-|-|
| town, plan, requirements | Blocks, the rules that every map keeps, and those that a visitor adds |
| larkhaven, larkhaven_votes | The town, its neighborhoods, its starting maps and its votes |
| starts | The starting maps, with Yours: which is chosen, and which is in use |
| redraw, walk | One merge and split, and an endless series of them. Neither is given any votes |
| election, figures | Who wins, and each district's residents and votes |
| tally, gallery, shelf | The chart's counts, the examples, and earlier samples |
| exhibit, exhibit_events | The whole state, and what each event does to it |
| exhibit_example_proofs, exhibit_run_proofs | The proofs about examples, and about whole runs |
| view, idle_timer | The keys and timers, and the events that they send |
| layout, content | Each page's size and arrangement, and what's on it |
| *_view, view_parts, palette | Each part of the screen with its wording, the pieces that they share, and the colors |
| main, keyboard | The options and the terminal, ending a paste that has no end, and letting nothing swallow Ctrl-C |

A module's tests are in the module itself, or in the .tests file of the same name. These others span several modules:

| .tests files in src/ | What they have |
|-|-|
| examples, yours, stand_in | Known examples, extremes and taken maps of known seeds, and Wards standing in |
| visits, visitor, screen_checks | The simulated visitor's scenarios, the visitor itself, and its checks of one screen |
| kiosk, screen_reader, xterm, exhibit_model | What runs the view, reads its screen, measures its colors and says what it should show |
| small_towns | Towns and plans that are small enough to try every map of |

test/run.stet types into the built program. NOTES.md has the rules that must always hold, and the finer ones that this page leaves out.
