# Reviews
The questions below are all settled. The ticket "Five ways that I lose progress or a tip unawares" changed what the first review's questions 1 to 3 and the second's 1 and 2 describe, and kept the rest as built.

## 2027-01-07, after "Serve a table with one key"
**No bug found.**

### What I tried
- **Keys,** in the built game at 80 by 24: several in one write, both forms of the arrows (whose codes end in A to D), function keys, Alt and a key, a paste and non-ASCII text.
- **The clock:** three minutes with 1 held down (over 500 baskets) and with A held down. It kept real time. It stood still while the game was suspended or the terminal was too small. I resized from 1 by 1 to 300 by 100.
- **Random keys** through three whole shifts on each day, in a `Session`. Nothing panicked, and the marker and the score stayed on the screen.
- **Saving,** after whole Mondays: in the home, through links to a file and to a folder, under an odd name, with two games on one file, in a missing folder, and with the file damaged during the shift.
- **Loading** a file that's empty, cut short, doubled, a folder, or has a byte-order mark, an extra field, or a negative or huge best. Also bests of $107 and $108, and bad options.

### For the owner to decide
Each of these follows the ticket, README.md or NOTES.md, but could hurt a player. The worst is first.

1. **A table's key can lose the tip while the screen shows a good dish for that table.** With `--day monday --seed 1`, press 1 at 0 s, and j, 1 and Space at 5 s. At 13 s the upper rice roll shows "soggy -". The lower one is marked and shows "READY A", and the advice is "Enter serves this Rice roll to table A." Pressing A serves the soggy one for $2, with no tip and no warning. The ticket says to take the highest, but the letters in the tower go by another order. Should the key prefer a good dish, or the letters show what the key would take?
2. **"Nothing to serve to table B." beside a basket that shows "READY B".** With `--day monday --seed 1`, press 3 at 0 s and at 1 s, and B at 16 s. Both siu mai are ready, and B's order says "Siu mai now", but A has waited longer. So B can't get its dish without starting the clock on A's tip. This is the open question in NOTES.md. If the rule stays, should the message say that A comes first?
3. **A save that can never work is noticed only after a shift.** With `--save` in a folder that doesn't exist, the game starts a new week and says nothing. The results say "Not saved", with no reason. The week page then shows the best ($223 in my run) and Tuesday as open, with no such mark, and quitting loses both. Should the game say so at the start, or on the week page?
4. **With the tables' keys, always using the top earns five stars more often than the balance test allows.** The scripted cooks serve only with the arrows and Enter. In a scratch copy, I had them press the table's key whenever it would serve. The cook "on_top, with_its_table, 6 baskets" went from five stars on 1 of Wednesday's 40 seeds to 8, and test/balance.stet, which allows 4, failed. Its other aims held: the best who chooses heights earned five stars 19 times, and averaged $579 against the top's $516. slow/week_balance.stet passed. Should the cooks use the keys, and does Wednesday's $600 still stand?

### What's called proved
In a scratch copy, `stet prove` passed with all three of these slips, so README.md now calls those parts only tested. The committed code has none of them.
- A table's key never forgets the party that it lifted for, so the next one doesn't jump to the highest basket.
- Saving ignores what's in the file, and so can lower another game's best.
- Loading always gives a new week.

## 2027-01-07, a second look, where the first didn't go
**No bug found.** The four questions above are still open.

### What I tried
- **Whether the screen is true,** under random commands through 12 whole shifts on each day. Left alone, 3,541 baskets finished at just the tick of their countdowns. The menu's "need" matched the orders that had no basket, and Enter did as the advice said.
- **Whether five stars are possible,** by adding up the bills and full tips of every rush that the week can deal, seeds 0 to 99,999, on each day.
- **The gaps that NOTES.md names,** in the built game: the counter, the warning of no tip, late baskets, a full queue of keys, and Alt.
- **The terminal:** mouse reports in three encodings, focus events, a terminal's replies, the keypad's Enter, control keys, Shift and an arrow, capitals, four signals, and closing it mid-shift. Also 16 colors, no color and no TERM.
- **Saving,** after whole Mondays: a private file stayed private, and a dangling link, a relative path and a relative HOME worked. So did a save that was deleted or replaced during the shift. A write that was cut short said "Not saved", and left the old file whole.
- **Loading** five or seven bests, a repeated field, a fraction, deep nesting and a loop of links. Each was refused, with exit 1.

### For the owner to decide
None of these breaks a ticket, but each could hurt a player. The worst is first. All but the third use `--seed 1`.

1. **There's no warning of no tip while a section is up,** which is how a table's second dish is usually served from under others. Press 5 at 0 s, 4 at 1 s, 2 at 2 s, and j and Enter at 27.5 s. A gets a good bun and shows "full tip", and the marker is on soggy spareribs. The status line says "Pork bun to table A: $6", and then "They're cooling!". Only the basket's row says "soggy". Enter at 30 s gives "Soggy or cold: $10, no tip". NOTES.md says that the warning takes the place of that news, but it does so only when nothing is lifted. Should it show here too?
2. **The counter can cost a new party's tip before the player sees its order.** Press 1 at 0 s and Enter at 8 s, and leave the rice roll on the counter. At 23 s table D sits down, gets it cold for $2 in the same tick, and shows "no tip". That tip could have been $44. Neither the rules page nor README.md's "How to play" says that the counter serves by itself. Should they, or should a spoiled dish wait for a key?
3. **Some Mondays can't earn five stars, however well they're played.** `--day monday --seed 512` has ten parties whose bills come to $88, so full tips make $264, and five stars take $270. That's so for 612 of the week's 100,000 Monday rushes, and the poorest is worth $228. The results still say what was missing for the next star, and offer the same rush again. On the other days every rush's orders are worth enough. Should such a rush be dealt again?
4. **A key that's dropped from a full queue leaves no sign.** Press 1 six times at 0 s, then j six times and 4 at 3 s. During that lift, press k seven times, as holding it would, and then 5. The spareribs never go in. Nothing shows that keys are waiting, or that one was dropped. Should the status line say so?
5. **"!" leaves out the lift.** Press 5 at 55.5 s, and 1 five times at 57 s. The spareribs have no "!", and show "READY A" at 74.7 s. But A, pressed then, needs a lift of 1.2 seconds, and the party walks out at 75 s. Only lifting beforehand would serve them. Should the mark allow for the baskets above?
6. **With Caps Lock on, as a player might leave it for A to D, P and Q don't pause,** and J, K and X do nothing. With Shift held, the arrows do nothing. Should the capitals that aren't tables act as their small letters?
