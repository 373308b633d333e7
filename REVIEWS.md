# Reviews

## 2027-01-09, at 4396b50
One small bug, in reading keys. No wrong map, count, example or figure was found.

### What was tried
All of it ran the built program on a pseudo-terminal, and read its screen with separate code.
- About 1,900 random keys on two seeds, with races between them and 61 maps taken. The maps were checked for seven connected, fair-sized districts, the required neighborhood and their results, and so were the figures, the extremes and the chart's total. Some had a tied district.
- A sample of 100 maps from Yours, map by map, against its chart and its examples. The same series came at another pace, and from the same borders under other letters.
- `m` twice, on each page, and about 500 times at random moments of a moving map. Yours under each neighborhood.
- `--unattended` left alone on several pages, and in a window that's too small. 40,000 keys during a race left it under 4 MB.
- Windows from 1 by 1 to 400 by 120 and 1,000 by 24, odd terminal types, control and function keys, pastes, a held key, the largest and smallest seeds, a stalled terminal, a hangup and no terminal.

### Bugs
1. **A paste that never ends kills every key, even Ctrl-C.** A visitor can begin one from the keyboard, though hardly by accident.
   - Input: run `--unattended --seed 7`. Press Alt-[ (the bytes Esc `[`), and then `2`, `0`, `0` and `~`, with 0.3 to 1.2 seconds between keys. Then press `t`, and Ctrl-C. Sending the six bytes at once, like a paste that's cut short, does the same.
   - Right answer: the keys work again, at the latest once the exhibit has been left alone, and Ctrl-C ends it. README.md and `--help` tell the staff to end it that way, and a lobby's next visitor needs the keys.
   - What it did: the maps went on, but `t` and Ctrl-C did nothing, even after 130 seconds without a key. Without `--unattended`, `q` is dead too. SIGTERM still ends it, and Esc `[201~` brings the keys back.

### For the owner to decide
README.md or NOTES.md names each of these, so they aren't counted as bugs. Each begins with `--seed 7`.
1. **`m` refuses an example** (question 1 in NOTES.md). At 24 maps, `5` shows map 24, the very map that's live, and the hints offer `m start here`. `m` takes nothing, and says why. The ticket excepts only the extremes and the table, and the examples are where a visitor finds a striking map, which may never be live again. A visitor can already choose a map for its result on the live page.
2. **`n` drops Yours as the start on the way past a neighborhood** (question 2). At 24 maps, press `m`, `n` and `n`. Yours keeps The Docks whole, but Old Town came first, so the start is Wards, and the explanation has gone. It's still Wards when `n` comes round to none. On the extremes, no explanation appears at all. Only the name in the hints and `v` tell the visitor that the mark is no longer their map's.
3. **`m` takes the program's latest map, which can be ahead of the screen.** Racing after `c` and `n`, 3 of 328 presses took a map that hadn't been drawn yet, and at the brisk pace none of 178 did. That's too close for a person to notice, unless the terminal lags. After one had stopped reading for 6 seconds of a race, with map 121 showing, `m` took map 881. Pausing first avoids it.
