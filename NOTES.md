# Notes

## Open questions
SPEC.md leaves these open. Each has the answer that the program gives today.

- **Is a frame's reach the relays that repeated it, or those that heard it?** Those that repeated it. The number that heard it is reported beside it.
- **What is a duplicate transmission?** A repeat that at least one relay hears, when every relay that hears it already has the frame. It's airtime that took the frame nowhere new.
- **Can a path have several aliases?** Yes. Relays act on the first one that has hops left, so a frame's count is zero once all of its aliases are at zero.
- **Does a repeat take time?** No. A frame spreads at the instant that it was logged, and no copy is lost to a collision.
- **Is a frame that comes exactly one dupe window later still within it?** Yes, so it isn't repeated.

## Rules that must always hold
1. A relay never repeats a frame whose source and content match one that it repeated within its dupe window, however their paths differ.
2. Rewriting an alias lowers its hop count by exactly one.
3. A frame whose count is already zero is never repeated.
4. A frame's reach never exceeds the number of relays in the rule set.
5. Replaying the same log with the same rules always gives the same report, even if the server crashes partway.
6. One club's month of logs doesn't hold up another club's quick check.
7. Nobody outside a club sees or changes what it has uploaded, or its results.
