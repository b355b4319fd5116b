# Notes

## Open questions about the spec
- **Is it played against the clock?** The spec speaks of a rush and of baskets that cool, so the game runs in real time.
- **What does "together" mean?** It's taken to be the time from a table's first dish to its last, which sets the tip.
- **When does a finished dish leave the stack?** Only when the player slips it out. Until then it goes on soaking up steam.

## Rules that must always hold
1. No steam appears or vanishes: what enters the stack is what the baskets soak up plus what escapes from the top.
2. A basket steals steam only from those above it, and a colder or denser one never steals less.
3. Baskets that I lift come back in the same order, and none is lost or doubled.
4. Lifting a taller section takes longer, and lifted baskets get no steam and cool.
5. A finished dish goes to the table that has waited longest for that dish. Nobody gets raw food, or a dish that they aren't waiting for.
6. A table never tips less for getting its dishes closer together.
