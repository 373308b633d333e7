# Reviews

## 2027-01-09, at 4396b50
One small bug, in reading keys. No wrong map, count, example or figure was found.

### What was tried
All of it ran the built program on a pseudo-terminal, and read its screen with separate code.
- About 1,900 random keys on two seeds, with races between them and 61 maps taken. The maps were checked for seven connected, fair-sized districts, the required neighborhood and their results, and so were the figures, the extremes and the chart's total. Some had a tied district.
- A sample of 100 maps from Yours, map by map, against its chart and its examples. The same series came at another pace, and from the same borders under other letters.
- `m` twice, on each page, and about 500 times at random moments of a moving map. Yours under each neighborhood.
- `--unattended` left alone on several pages, and in a window that's too small. 40,000 keys during a race left it under 4 MB.
- Windows from 1 by 1 to 400 by 120 and 1,000 by 24, odd terminal types, control and function keys, pastes, a held key, the largest and smallest seeds, a stalled terminal, a hangup and no terminal.

### Bugs
1. **A paste that never ends kills every key, even Ctrl-C.** A visitor can begin one from the keyboard, though hardly by accident.
   - Input: run `--unattended --seed 7`. Press Alt-[ (the bytes Esc `[`), and then `2`, `0`, `0` and `~`, with 0.3 to 1.2 seconds between keys. Then press `t`, and Ctrl-C. Sending the six bytes at once, like a paste that's cut short, does the same.
   - Right answer: the keys work again, at the latest once the exhibit has been left alone, and Ctrl-C ends it. README.md and `--help` tell the staff to end it that way, and a lobby's next visitor needs the keys.
   - What it did: the maps went on, but `t` and Ctrl-C did nothing, even after 130 seconds without a key. Without `--unattended`, `q` is dead too. SIGTERM still ends it, and Esc `[201~` brings the keys back.

### For the owner to decide
README.md or NOTES.md names each of these, so they aren't counted as bugs. Each begins with `--seed 7`.
1. **`m` refuses an example** (question 1 in NOTES.md). At 24 maps, `5` shows map 24, the very map that's live, and the hints offer `m start here`. `m` takes nothing, and says why. The ticket excepts only the extremes and the table, and the examples are where a visitor finds a striking map, which may never be live again. A visitor can already choose a map for its result on the live page.
2. **`n` drops Yours as the start on the way past a neighborhood** (question 2). At 24 maps, press `m`, `n` and `n`. Yours keeps The Docks whole, but Old Town came first, so the start is Wards, and the explanation has gone. It's still Wards when `n` comes round to none. On the extremes, no explanation appears at all. Only the name in the hints and `v` tell the visitor that the mark is no longer their map's.
3. **`m` takes the program's latest map, which can be ahead of the screen.** Racing after `c` and `n`, 3 of 328 presses took a map that hadn't been drawn yet, and at the brisk pace none of 178 did. That's too close for a person to notice, unless the terminal lags. After one had stopped reading for 6 seconds of a race, with map 121 showing, `m` took map 881. Pausing first avoids it.

## 2027-01-09, at e3f3843
No new bug was found. The code is the same as in the review above, so its bug and its three points still stand.

### What was tried
This review looked where that one didn't. It too ran the built program on a pseudo-terminal, and read its screen with separate code.
- The ticket's eight cases. Also 24 runs without `m`, on three seeds, against a build from before the ticket (471ad61). Their maps and charts agreed at about every 20th map, up to 301.
- The table of samples after each of 210 random choices, against shares worked out from the charts. That included all ten earlier samples at once at 80 by 24.
- 10,001 maps from each of the four starts, under each of the ten sets of requirements. None stalled. Two races of 120,000 maps kept up 133 a second, in under 4 MB. Their extremes were worked out again from the town's drawings, and were right, including a map on which Amber wins all seven.
- The contrast of the colors that are really sent, under seven terminal settings. No tied district came up in those runs. Also `NO_COLOR`, and seven views at 242 window sizes, including those where the map changes scale.
- Every control key and every Alt key, and other unfinished escape sequences than a paste. None left the keys dead.
- Which of 20 kinds of input start the two minutes again. All did, and resizing or stopping the process didn't.
- Ctrl-Z, `bg` and `fg` in a shell, with a resize in between. The terminal's state after SIGTERM, SIGINT, SIGHUP and SIGQUIT. Bad options, and redirected input or output, which is refused.

### For the owner to decide
README.md names this gap, and the screen says "only a sample", so it isn't counted as a bug.
1. **Even large samples can mislead about what a requirement does.** With `--seed 5`, race each of these to 10,001 maps, and press `t`. With Old Town whole, Amber wins five districts on 15% of maps, whether from Wards (`n`) or from Bands (`nss`). With compact shapes too, it's 6% from Wards (`cn`), but 20% from Bands (`cnss`). So one visitor would conclude that compact shapes hurt Amber, and another that they help. The table invites that comparison, and 10,001 maps looks conclusive, but nothing on the screen says that two samples under the same requirements can differ so much.
