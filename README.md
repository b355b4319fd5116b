# The Steamer Tower
The Steamer Tower is a game for the terminal. You're the cook in a dim sum rush, with one wok and one towering stack of steamer baskets. Every basket steals steam from those above it, so the height at which you slip a dish in decides when it will be ready. Tables tip best when their dishes come together, and your score is your sales plus your tips.

The game needs a terminal of at least 80 by 24, and looks best in 256 colors. A shift takes up to about four minutes.

## A first game
Build the game, and start a practice Monday whose orders are always the same.

    stet build
    tmp/main --day monday --seed 1

1. Read the rules, and press Enter to open the doors. Table A orders a rice roll and siu mai.
2. Press 3 at once. That puts the siu mai, which is the slower dish, on the wok.
3. After 7 seconds, when the header says "Doors close in 1:23", press 1 to put the rice roll on top.
4. At about 16 seconds, both baskets show "READY  A". Press capital A twice to serve them.
5. Table A shows "All together! $10 + $20 tip", and your takings in the top right corner are $30.

Table B is waiting by now, so carry on, or press q twice to quit.

## How to play
The tower is on the left of the screen, and the tables are on the right. The marker ▶ shows the height at which you're working.

| Key | What it does |
|-|-|
| ↑ ↓, or k j | Moves the marker ▶, and sets back anything that's lifted |
| 1 to 6 | Lifts what's above the marker, and slips that dish in, if it's on the day's menu |
| Enter | Lifts what's above the marker, and slips the marked basket out |
| A to D, in capitals | Jumps to a finished basket that would go to that table, a good one if it can, and serves it |
| Space | Sets the lifted baskets back, or just lifts them |
| c, x | Puts the counter's basket back in, or bins it |
| Backspace | Cancels keys that were typed ahead |
| p, q or Esc | Pauses and shows the rules. Then q quits, and w goes back to the week |

- **Steam.** The wok gives 100 units each tenth of a second, except on Thursday. Each basket takes a share of what reaches it, from 8% for a rice roll to 33% for lotus rice, and twice that when it's stone cold. The gauge on the left shows where the steam goes.
- **Lifting.** A lift takes 0.2 seconds, and 0.2 more for each basket. Lifted baskets get no steam and cool, and have to warm up again before they go on cooking. A cold basket says "cold", in the tower or on the counter.
- **Serving.** A finished dish that you slip out goes to the table that has waited longest for it. Any other basket goes to the counter, which holds one. A dish that's soggy from staying in too long, or has gone cold, sells at half price. A party that isn't in a hurry walks out after 75 seconds.
- **Tips.** A table whose dishes all come within 5 seconds of each other tips twice its bill, and that falls to nothing at 12 seconds. A party that's served any soggy or cold dish leaves no tip, though it waits for the rest and pays its bill. What counts is the dish as it's served, so a cold one that has warmed up again is fine.
- **Planning.** Beside each basket are its countdown and the table that it should go to. The menu shows how long each dish would take at the marker. Pick heights that make a table's countdowns match. A "!", beside the basket and in its table's order, means that at this pace the party will walk out first. The mark goes if you speed the basket up enough.
- **The counter.** A good dish on the counter goes by itself to the table that has waited longest for it, as soon as there is one. One that would be served soggy or cold stays there until you press c or x.

**A table's key** serves one dish, as if you had moved the marker there in no time and pressed Enter. Of the baskets that would go to its table, it takes the highest that's neither soggy nor cold. If there's no such basket, it takes the highest of the rest. It judges them as it picks, so one may still turn soggy during the lift.

The key passes over a dish that another table has waited longer for, until that table has been served. If it finds nothing to take, it changes nothing, and says which table to serve first, or else "Nothing to serve". If the party walks out during the lift, it says "Nothing to serve", and the basket stays in with the section up.

## The week
Run `tmp/main` with no options to play the week, from Monday to Saturday. Wednesday is the usual rush: there are four tables and six dishes, the doors are open for three minutes, and a party orders two to four different dishes.

| Day | What's different | Five stars |
|-|-|-|
| Monday | Only tables A and B are laid, and the doors are open for 90 seconds. Orders are two different dishes, from 1 to 3. | $270 |
| Tuesday | Tables A to C are laid, and the doors are open for two minutes. Orders are two or three different dishes, from 1 to 5. | $450 |
| Wednesday | Nothing is different. | $600 |
| Thursday | The wok gives 150 units instead of 100. | $840 |
| Friday | Every third party is in a hurry. It keeps only the two lowest-numbered dishes of its order, walks out after 45 seconds, and its full tip is four times its bill. | $600 |
| Saturday | Every order is two baskets of one dish and one of another. A party waits for the doubled dish until it has both. | $480 |

One to four stars take 1/6, 2/5, 3/5 and 4/5 of the day's figure. Monday is always open, and two stars open the next day for good.

On the week page, ↑ ↓ or k j choose a day, Enter shows its rules, and Enter again opens the doors. From the rules, the pause or the results, w goes back to the week, and an unfinished shift counts for nothing. From the results, n plays a new rush of the same day, and r plays the same rush again.

## Practice
With `--day` you can practice any day, even a locked one. With `--seed` you get the same parties and orders each time.

    tmp/main --day friday           # a new rush on Friday
    tmp/main --day friday --seed 7  # Friday's rush number 7
    tmp/main --seed 7               # Wednesday's rush number 7

Practice has no week page, and never reads or writes a save. So the game refuses `--save` with either option.

## Saving
Each day's best is saved as its shift ends, in `~/.steamer-tower.json`. To use another file, run `tmp/main --save FILE`. A missing file is a new week, and several games may use one file at once.

The game checks the save as it starts. If the file can't be read as a save, or its folder is missing or isn't a folder, the game names the file, changes nothing and exits with 1. Any other trouble, such as a full disk, a read-only folder or a link that leads into a missing folder, may show only when a save is tried.

If saving fails, you can play on. The results and the week page say "Not saved" until a save works, and that save includes what was missed.

If you quit before then, the game tries once more. If that fails too, it names the file on standard error and says that progress wasn't saved, and q exits with 1. Ctrl-C always exits with 130.

## What's proved
The main rules of the kitchen are proved. No steam appears or vanishes, and lifted baskets keep their order. A dish goes to the party that has waited longest for it, and the same dishes in the same state never earn a smaller tip for coming closer together. While a game runs, no best falls and no open day locks.

The proofs don't cover the keyboard, the screen, or reading and writing the save, which are only tested. Nor do they rule out a crash.

The lists below say just what's proved, on every day, and where the proofs stop. A tick is a tenth of a second, and a command is one key's work in the kitchen.

**Steam**
- The day's steam enters the stack in each tick, and equals the heat that its baskets gain plus the steam that escapes. Each tick adds just those amounts to the shift's totals.
- Each basket on the steam gains exactly its own share of what those below it left, and warms before it cooks.
- Of the same steam, a basket that's at least as dense and at least as cold never takes less. Coldness is the fraction of its warming that it still needs. Stone cold, its percentage is twice what it is when hot.

**Baskets**
- Lifting, setting back and a tick of the tower keep every basket in its place. Slipping one in or out leaves the others in order, even for keys that were typed ahead.
- The counter's basket goes back in at the marker exactly as it is. No command loses any cooking, unless it serves a basket or bins one.
- A taller section takes longer to lift, no command cuts a lift short, and lifted baskets get no steam and cool. Nothing is slipped in or out below a section until it has been lifted.
- The key of a dish that's off the menu changes neither the tower nor the queue.
- Commands leave the queue oldest first, and wait only while the cook is busy. Canceling them changes nothing else in the kitchen.

**Tables**
- A finished dish that's slipped out, or is on the counter at a tick and neither soggy nor cold, goes to the party that has waited longest for it, if any is waiting. A tie goes to the one that was seated first. An unfinished dish is never served.
- No command or tick serves a soggy or cold dish, unless that command or a waiting one is Enter or a table's key. With no key waiting, a tick leaves such a dish on the counter.
- However many dishes a command or a tick serves, each goes to a party that was waiting for it, and nobody who sat down earlier is left waiting for that dish.
- A table's key never gives a dish to another table, and never changes the counter. Its lift takes the usual time, and its dish costs the same as with Enter.
- When a table's key picks a basket, it takes the highest good one that would go to its table, or else the highest soggy or cold one. If there's neither, it changes neither the tower nor the tables. It's only tested that each press picks afresh, keeps to its basket through the lift, and serves at the same moment as Enter.
- Parties sit down only before closing, and only at one of the day's tables that isn't in use.
- A party's wait starts when it sits down. It never walks out before its patience has run out, and never stays after that. Once it has left, it gets nothing more, and its bill and tip stand.
- A party that's served a soggy or cold dish never tips, whatever it gets afterward. Any other party that gets its whole order tips by its own bill and the time from its first dish to its last. The full tip is twice the bill, or four times in a hurry.
- For the same dishes in the same state, getting them closer together never earns a smaller tip.

**The week**
- While a game runs, no best falls and no open day locks. A day is open just if it's Monday or the day before has two stars, and the week page's marker is always on an open day.
- A tick changes the bests only if it ends a shift, and then that day's best is the better of the old one and the takings.
- Merging this game's week with a save that the game wrote lowers no best and locks no day, in either of them. Reading and writing the file are only tested. So it isn't proved that your progress is there at the next start, or that it survives a kill or two games saving at once.
- The last try at saving either succeeds, or reports an error and gives an exit code other than 0. It's only tested that quitting makes that try whenever a save has failed, and what the error says.

**Where the proofs stop**
- They take the game's numbers as they are, and don't cover the keyboard or the screen.
- Those about baskets and a table's key cover one step at a time: a command, a pass through the keys that were typed ahead, or a tick. It's only tested that every key in the queue is really carried out.
- Each tick steams the tower and cools the counter just once. But the heat that the baskets end up with is proved only when no key is waiting.
- It's only tested that a tip is timed by the shift's own clock.
- They don't rule out a crash. Arithmetic and list indexes that aren't proved safe are checked as the game runs.

## What's only tested
- **A plain model** of the rules, in src/model.tests, is compared with the game after every command and tick of whole shifts on every day. That checks keys that are typed ahead or canceled, the marker, the numbers for cooking, lifting and tips, the line for tables, who's in a hurry, prices and the score.
- **Examples and generated inputs** check each key on each screen, the stars and the figures in the results, the parties that a seed gives and the command line. They check what happens to a damaged save or a missing folder, and that practice leaves the save alone. They also check the countdowns, the marks for late and cold baskets, the warning of no tip, what a table's key says when it serves nothing, and the rest of the screen's text. Colors aren't tested.
- **A table's key** is compared with the arrows and Enter, whenever the cook is free in whole shifts on every day. It has to serve at the same moment and for the same money, and leave the tower the same.
- **Recorded figures** check what three scripted cooks take on eight of Wednesday's rushes, and when they finish.
- **A simulated disk** checks that a shift is saved as it ends and can be loaded again. It also tries games that save at once, each way of quitting after a failed save, and a kill, a power cut or a failing disk at each step of a save.

The balance is tested only by a few scripted cooks. In test/balance.stet they play Wednesday's seeds 1 to 40 at 0.4 seconds a key, serving at once or holding dishes for their table, with limits of 4 to 16 baskets. No cook who always uses the top earns five stars more than 4 times. The best who chooses heights earns them at least 12 times, and averages at least 10% more than any who always uses the top or the bottom. The top can still earn five stars on a lucky rush, such as seed 5, or with faster keys.

Those cooks serve with the arrows and Enter. In trials with the tables' keys, a cook who always used the top earned five stars on 7 or 8 of Wednesday's 40 seeds. No test checks this.

In slow/week_balance.stet the cooks play the same seeds on every day. The best who chooses heights earns five stars at least 3 times on each, and from Tuesday on averages more than any who always uses the top. It takes over a minute, so the ordinary tests play a sample. Run it with `stet run slow/week_balance.stet`.

## The code
| In src/ | What it has |
|-|-|
| basket, steam, tower | The menu, how steam is shared, and lifting |
| dining, kitchen, table_key, shift | Tables and tips, the player's commands, a table's key, and the rush |
| day, week | How the days differ, and the player's bests |
| save, saving | The file that keeps the bests, and when it's loaded and saved |
| forecast | The countdowns |
| app, view, main | The phases of the program, its keys and the terminal |
| status_line | The messages under the menu, and which of them wins |
| shift_view, tower_view, dining_view, pages, paint | Drawing |
| cooks | Scripted cooks for the balance tests |

A module's tests are beside it, in a .tests file of the same name, and tips, counter and balance have the tests of those subjects. The helpers that tests share are in player, layout, samples, random_cook and finished_shifts. Run them all with `stet test --scripts`, and check the proofs with `stet prove`.
