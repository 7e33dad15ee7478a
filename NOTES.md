# Notes

## Open questions
- **Should a local alteration survive an update?** The spec wants every ship at the same target, so it doesn't stay in the live tree. The whole replaced tree is kept in the work folder, but only until the next update.
- **Must an update prove who made it?** The spec doesn't say so. Damage in transit is detected, but nothing is signed, so whoever can write to an update decides what the ship gets.

## Rules that must always hold
1. One update is enough for every ship whose inventory it was built from.
2. We never pay to send a content twice, or to send one that every ship already has.
3. Nothing that was altered or damaged, aboard or in transit, gets into the new tree.
4. The live tree stays untouched until every target file has a verified source.
5. Whatever fails, even the power, passengers see the whole old tree or the whole new one.
6. A request asks for just the contents that the ship can't find, and its answer is enough to finish.
7. An update doesn't destroy the tree that it replaces.
