# Notes

## Open questions
SPEC.md is a short brief, so these were decided here. The owner may want them otherwise.
- **Which amount does "half of the butter" mean, if butter was measured twice?** The one that's marked `divided`. If neither is, the recipe is refused, since a guess would print a wrong amount.
- **Does a measured part of a fixed amount scale?** No. If it did, doubling a sound recipe would overuse the ingredient.
- **Whose cups and spoons?** American ones, at their kitchen sizes. That only matters where one unit is turned into another.
- **Is overuse a failure?** No. The card is printed with its warnings, and the exit code is 0.

## Rules that must always hold
1. My amounts are scaled exactly, and never rounded.
2. My times, temperatures, pans and fixed amounts stay as I wrote them.
3. Mentioning part of an ingredient never makes me buy more of it.
4. A weight is never added to a volume, or taken from one.
5. The list has all that I measured, so I don't run out halfway.
6. If a step takes more than is left I'm warned, and if it doesn't I'm not.
