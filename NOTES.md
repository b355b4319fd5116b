# Notes

## Open questions about the spec
None.

## Rules that must always hold
These hold on every day, unless they name one.

1. No steam appears or vanishes: what enters the stack is what the baskets soak up plus what escapes from the top.
2. A basket steals steam only from those above it, and being colder or denser never makes it steal less.
3. Baskets that I lift come back in the same order, and none is lost or doubled.
4. Lifting a taller section takes longer, and lifted baskets get no steam and cool.
5. Every dish that's served goes to the table that has waited longest for that dish, even if it's soggy or cold, or a later party is in a hurry. Nobody gets raw food, or a dish that they aren't waiting for.
6. No soggy or cold dish is ever served except by Enter or a table's key.
7. A table's key serves only its own table, at the same moment and for the same money as moving the marker to that basket at once and pressing Enter. It never picks a soggy or cold basket while a good one would go to that table, and never puts a basket on the counter.
8. A party that was served a soggy or cold dish never tips, even if it's in a hurry. Every other party tips by how close together its dishes came, and for the same dishes in the same state, closer together never earns less.
9. Five stars take a choice of heights on Wednesday, as far as test/balance.stet measures it. On every day a cook who chooses heights can earn them, and from Tuesday on choosing pays more than always using the top.
10. A seed gives the same parties on Wednesday, Thursday and Friday.
11. A saved best never falls and an open day never locks, even if a game is killed while saving or two games share the file. Quitting never loses a best without saying so.
12. Practice never reads or writes a save, and a file that can't be read as a save is never changed.

## Other rules that a player would notice
**Parties**
- Parties that are still in line when the doors close go home, and the shift ends when the last table is cleared.
- A table takes three seconds to clear.
- Orders grow as a shift goes on, up to the day's largest. On Saturday, any dish may be the doubled one.
- Of a doubled dish's two entries, the first is the one that's served first.
- A party that walks out pays for what it had, with no tip. The results count it only as a walkout, even if it had a soggy or cold dish.

**Baskets**
- Slipping a basket in or out takes 0.3 seconds. Setting baskets back takes no time, and the top of the stack needs no lift.
- A hot basket that's off the steam is cold after five seconds and stone cold after ten. Cooking is never undone, and a basket on the stack never cools.
- A dish is soggy once it has had half as much cooking again as it needs.
- A finished dish stays in the tower, and goes on soaking up steam, until it's slipped out.
- If the counter is full, a basket that can't be served stays in the tower.
- A dish on the counter is judged after that tick's cooling.
- Ingredients are free, so binning a basket costs only the steam and the time.

**Keys**
- Up to eight keys wait their turn while the cook is busy, and any more are dropped. A key whose lift has begun is still one of them, so Backspace cancels it, and the section stays up.
- The key of a dish that's off the menu is answered at once, however busy the cook is.
- A table's key gets its turn when the cook's hands are free, even if the table is free or isn't one of the day's. It picks its basket then, from the lifted ones too, and keeps to that basket and that party through the lift. So a new party that sits down there meanwhile doesn't get the dish.
- Alt and a key count as Esc and then that key, since a terminal sends them alike.

**The status line**
- The warning of no tip goes by the marked dish as it is now, though the dish may turn soggy or warm up during the lift. It shows whether or not a section is up, in place of "They're cooling!", "Holding up…" and the news of the last dish served, but waits for any other news.
- "Nothing to serve" goes as soon as the tower has a finished dish that its table awaits, unless it was said because the party walked out during the lift.
- "Table A has waited longer" goes as soon as either party leaves, or the key would serve something, even another dish. It keeps the dish that it named if a higher one is finished meanwhile.
- "Nobody wants it" goes as soon as a table awaits the counter's dish, even if that's soggy or cold.

**The rest of the shift's screen**
- The shift runs in real time. It stands still while it's paused, or while the terminal is too small.
- The tower has no height limit. It's drawn tighter, and then scrolls, when it doesn't fit. The steam that escapes is shown only while the lid or the gap is in view.
- Countdowns suppose that the tower is set back now and left alone. A basket's table supposes that baskets are served in the order that they finish. Of those that are ready together, the marked one goes first, and then the lowest.
- An unfinished basket is late if its countdown is at least its party's remaining patience, before rounding. So one that shows 99+ is late, unless it has no table.
- A basket on the counter counts toward no order, so the menu says that the dish is still needed.

**The week and saving**
- In practice, the best score lasts until the program ends, and no day opens.
- The week page's marker starts on the last open day, also after w. An open day that hasn't been played shows $0.
- The dollars that were missing for the next star go by this shift's takings, and not by the day's best.
- A game learns of another's bests each time that it saves. Its results announce only a day that its own shift opened.
- A save fails if the file has been damaged since the game started, if its folder is missing, or if another game keeps it busy for two seconds.
- The last try after a failed save is also made if a signal such as SIGTERM or a closed terminal ends the game. It's made even if the shift set no new best.
- A missing home counts as a missing folder for the save. With no HOME and no `--save`, the week doesn't start: the game says so, and exits with 2.
