# Notes

## Open questions
- **Which lanes belong to which rank group?** The spec doesn't say. On eight lanes, a heat's four fastest draw lanes 3 to 6, the next two draw 2 and 7, and the last two draw 1 and 8. That's used for races round a bend too, though some rule books favour the outer lanes there.
- **May a published heat sheet show marks?** A coach sees only their own club's entries, but a heat sheet is for everyone. It shows each athlete's name, club and mark, as printed ones do. Until it's published, nothing of one club's is shown to another.
- **How much should a late scratch change?** The event is seeded afresh, with a new draw, so anyone's heat and lane may change.

## Rules that must always hold
1. Every entered athlete is in exactly one heat and one lane, and no lane is used twice in a heat. That's still so after a scratch, and a scratched athlete is in none.
2. Heat sizes differ by at most one.
3. An athlete's heat is the one that serpentine order gives to their seed position.
4. Nobody is seeded behind a slower athlete. Clubmates are separated only by exchanging athletes whose marks are identical.
5. An athlete draws only from the lanes of their rank group, so the fastest get the centre lanes.
6. A coach sees and changes only their own club's entries, and only the secretary seeds and publishes.
