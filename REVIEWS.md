# Reviews

## 2027-01-07, after "Serve a table with one key"
**No bug found.**

### What I tried
- **Keys,** in the built game at 80 by 24: several in one write, both forms of the arrows (whose codes end in A to D), function keys, Alt and a key, a paste and non-ASCII text.
- **The clock:** three minutes with 1 held down (over 500 baskets) and with A held down. It kept real time. It stood still while the game was suspended or the terminal was too small. I resized from 1 by 1 to 300 by 100.
- **Random keys** through three whole shifts on each day, in a `Session`. Nothing panicked, and the marker and the score stayed on the screen.
- **Saving,** after whole Mondays: in the home, through links to a file and to a folder, under an odd name, with two games on one file, in a missing folder, and with the file damaged during the shift.
- **Loading** a file that's empty, cut short, doubled, a folder, or has a byte-order mark, an extra field, or a negative or huge best. Also bests of $107 and $108, and bad options.

### For the owner to decide
Each of these follows the ticket, README.md or NOTES.md, but could hurt a player. The worst is first.

1. **A table's key can lose the tip while the screen shows a good dish for that table.** With `--day monday --seed 1`, press 1 at 0 s, and j, 1 and Space at 5 s. At 13 s the upper rice roll shows "soggy -". The lower one is marked and shows "READY A", and the advice is "Enter serves this Rice roll to table A." Pressing A serves the soggy one for $2, with no tip and no warning. The ticket says to take the highest, but the letters in the tower go by another order. Should the key prefer a good dish, or the letters show what the key would take?
2. **"Nothing to serve to table B." beside a basket that shows "READY B".** With `--day monday --seed 1`, press 3 at 0 s and at 1 s, and B at 16 s. Both siu mai are ready, and B's order says "Siu mai now", but A has waited longer. So B can't get its dish without starting the clock on A's tip. This is the open question in NOTES.md. If the rule stays, should the message say that A comes first?
3. **A save that can never work is noticed only after a shift.** With `--save` in a folder that doesn't exist, the game starts a new week and says nothing. The results say "Not saved", with no reason. The week page then shows the best ($223 in my run) and Tuesday as open, with no such mark, and quitting loses both. Should the game say so at the start, or on the week page?
4. **With the tables' keys, always using the top earns five stars more often than the balance test allows.** The scripted cooks serve only with the arrows and Enter. In a scratch copy, I had them press the table's key whenever it would serve. The cook "on_top, with_its_table, 6 baskets" went from five stars on 1 of Wednesday's 40 seeds to 8, and test/balance.stet, which allows 4, failed. Its other aims held: the best who chooses heights earned five stars 19 times, and averaged $579 against the top's $516. slow/week_balance.stet passed. Should the cooks use the keys, and does Wednesday's $600 still stand?

### What's called proved
In a scratch copy, `stet prove` passed with all three of these slips, so README.md now calls those parts only tested. The committed code has none of them.
- A table's key never forgets the party that it lifted for, so the next one doesn't jump to the highest basket.
- Saving ignores what's in the file, and so can lower another game's best.
- Loading always gives a new week.
