# The Restless District Map
A full-screen terminal exhibit. Two neighboring districts of Larkhaven, an invented town, merge and split again along a new border, over and over, while no voter moves or changes sides. A growing chart counts how many of the seven districts the Amber party wins on each map, with the starting map marked for comparison.

    stet build
    tmp/main
    tmp/main --seed 7    # draws the same series of maps each time

It needs a UTF-8 terminal of at least 80 by 24, and looks best with 256 colors. It grows to fit a larger one.

| Key | What it does |
|-|-|
| Space | Pauses or resumes |
| `+` `-` | Changes the pace, from one map in about 3 seconds to over 100 a second |
| `c` | Favors compact shapes, or stops favoring them |
| `n` | Requires the next of four neighborhoods to stay whole, and then none |
| `s` | Chooses the next of three starting maps |
| `v` | Shows the starting map, or goes back |
| `t` | Shows this sample beside earlier ones, or goes back |
| `q` | Quits |

`c`, `n` and `s` each begin the chart again, from the starting map.

The maps are drawn by *recombination*: a random tree joins the blocks of the merged districts, and is cut where both parts are fair-sized. Each map is close to the one before it, and some shapes come up more often than others. So a chart is only a sample, and doesn't give the odds over all possible maps.

## How sure it is
**Checked on every map, by checks that are proved to let no bad map through:**
- Each block belongs to exactly one district.
- Every district is in one piece, and within 5% of an equal share of the residents.
- A neighborhood that's required to stay whole is whole.

**Proved:**
- Votes never influence the lines. Two exhibits that differ only in their votes draw the same maps, given the same keys and timer beats. No key or beat changes a vote.
- A redraw moves blocks only between the two districts that merged.
- The tally behind the chart counts each map of the current walk once, under its true result, and nothing else. The result that it marks is the starting map's.
- A change of requirements begins a new walk and a new tally, which is labeled with those requirements. Putting a finished tally with the earlier ones never alters it, or displaces one that had other requirements.

**Only tested:**
- That the search finds a new border, that its maps pass the checks, and that it can reach every map of some small towns.
- That favoring compact shapes shortens the borders, by about a fifth.
- The keys, the timer and all that's drawn, including the word "sample". One test reads the districts and the chart back from the screen, and checks the rules from those.

## Where things are
| In src/ | What it has |
|-|-|
| town, plan, requirements | Blocks, the rules that every map keeps, and those that a visitor adds |
| redraw, walk | One merge and split, and an endless series of them. Neither is given any votes |
| election, tally, shelf | Who wins, the chart's counts, and earlier samples |
| exhibit | The whole state, and what each event does to it |
| view, *_view, palette | The screen and its keys |
| larkhaven, larkhaven_votes | The town, its neighborhoods, its starting maps and its votes |
