# The Steamer Tower
A game for the terminal. Serve a dim sum rush from one towering stack of baskets, where every basket steals steam from those above it.

    stet build
    tmp/main              # a new rush
    tmp/main --seed 7     # the same parties and orders each time

It needs a terminal of at least 80 by 24, and looks best in 256 colors. A shift takes about four minutes, and nothing is saved.

## How to play
| Key | What it does |
|-|-|
| ↑ ↓, or k j | Moves the marker ▶, and sets back anything that's lifted |
| 1 to 6 | Lifts what's above the marker, and slips that dish in |
| Enter | Lifts what's above the marker, and slips the marked basket out |
| Space | Sets the lifted baskets back, or just lifts them |
| c, x | Puts the counter's basket back in, or bins it |
| Backspace | Cancels keys that were typed ahead |
| p, q or Esc | Pauses and shows the rules. Then q quits |

- **Steam.** The wok gives 100 units each tenth of a second. Each basket takes a share of what reaches it, from 8% for a rice roll to 33% for lotus rice, and twice that when it's stone cold. The gauge on the left shows where it goes.
- **Lifting** takes 0.2 seconds, and 0.2 more for each basket. Lifted baskets get no steam and cool, and have to warm up again before they go on cooking. A cold basket says "cold", in the tower or on the counter.
- **Serving.** A finished dish that you slip out goes to the table that has waited longest for it. Any other basket goes to the counter, which holds one. A dish that's soggy from staying in too long, or has gone cold, sells at half price.
- **Tips.** A table whose dishes all come within 5 seconds of each other tips twice its bill, and that falls to nothing at 12 seconds. A party that's served any soggy or cold dish leaves no tip, though it waits for the rest and pays its bill. What counts is the dish as it's served, so a cold one that has warmed up again is fine. A party walks out after 75 seconds. Your score is the sales and the tips, and $600 earns five stars.
- **Planning.** Beside each basket are its countdown and the table that it should go to. The menu shows how long each dish would take at the marker. Pick heights that make a table's countdowns match. A "!", beside the basket and in its table's order, means that it's late: at this pace the party will walk out first. The mark goes if you speed it up enough.

## What's proved
**Steam**
- The steam that enters the stack equals the heat that its baskets gain plus the steam that escapes. Each tick adds just those amounts to the shift's totals.
- Each basket on the steam gains exactly its own share of what those below it left, and warms before it cooks.
- Of the same steam, a basket that's at least as dense and at least as cold never takes less. Coldness is the fraction of its warming that it still needs. Stone cold, its percentage is twice what it is when hot.

**Baskets**
- Lifting, setting back and a tick of the tower keep every basket in its place. Slipping one in or out leaves the others in order, even for keys that were typed ahead.
- The counter's basket goes back in at the marker exactly as it is. No command loses any cooking, unless it serves a basket or bins one.
- A taller section takes longer to lift, no command cuts a lift short, and lifted baskets get no steam and cool. Nothing is slipped in or out below a section until it has been lifted.
- Commands leave the queue oldest first, and wait only while the cook is busy. Canceling them changes nothing else in the kitchen.

**Tables**
- A finished dish that's slipped out, or is on the counter at a tick, goes to the party that has waited longest for it, if any is waiting. A tie goes to the one that was seated first. An unfinished dish is never served.
- However many dishes a command or a tick serves, each goes to a party that was waiting for it, and nobody who sat down earlier is left waiting for that dish.
- A party's wait starts when it sits down. Nobody is seated at a table that's in use or after closing, leaves hungry before their patience has run out, or stays once it has. A party that has left gets nothing more, and its bill and tip stand.
- A party that's served a soggy or cold dish never tips, whatever it gets afterward. Any other party that gets its whole order tips by its own bill and the time from its first dish to its last.
- For the same dishes in the same state, getting them closer together never earns a smaller tip.

**Where the proofs stop.** Those about baskets cover one command, one pass through the queue of keys that were typed ahead, or one tick of the tower. That every command which leaves the queue has its effect is only tested. The kitchen's tick always ticks the tower and the counter just once, but the heat that they hold at its end is proved only for a tick with no key in the queue. That a tip is timed by the shift's own clock is only tested. Every proof takes the game's numbers as they are, and ends before the keyboard and the screen. They cover calls that return: arithmetic overflow and list indexes that aren't proved safe are checked as the game runs.

## What's only tested
- **Against a plain model** of the rules, src/model.tests, after every command and tick of whole shifts: keys that are typed ahead or canceled, the marker, the numbers for cooking, lifting and tips, the line for tables, prices and the score.
- **By examples and generated inputs:** each key on each screen, the figures in the results, the parties that a seed gives, the countdowns, the marks for late and cold baskets, the warning of no tip and the rest of the screen's text. Colors aren't tested.

The balance is tested only by a few scripted cooks. test/balance.stet plays seeds 1 to 40 at 0.4 seconds a key, serving at once or holding dishes for their table, with limits of 4 to 16 baskets. No cook who always uses the top earns five stars more than 4 times. The best who chooses heights earns them at least 12 times, and averages at least 10% more than any who always uses the top or the bottom. The top can still earn five stars on a lucky rush, such as seed 5, or with faster keys.

## The code
| In src/ | What it has |
|-|-|
| basket, steam, tower | The menu, how steam is shared, and lifting |
| dining, kitchen, shift | Tables and tips, the player's commands, and the rush |
| forecast | The countdowns |
| app, view, main | The phases of the program, its keys and the terminal |
| shift_view, tower_view, dining_view, pages, paint | Drawing |
| cooks | Scripted cooks for the balance tests |
