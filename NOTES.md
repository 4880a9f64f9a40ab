# Notes

## Open questions about the spec
- **A move that's reported late.** The spec says that moving a mount affects exactly the items
  beneath it. But suppose that a deck sensor was measured from a mast at 11:00, and only later does
  someone report that the mast was moved at 10:00. The sensor's position was then worked out from a
  place where the mast no longer stood. We recompute it, so that the sheet is what it would have
  been had the reports come in order. Likewise, an item on the mast that was measured from the deck
  at 11:00 stays where it was measured.
- **What a correction recomputes.** A move carries what's *attached* to the item. A correction
  recomputes what was *measured from* it. Those are usually the same items. But an antenna that's
  on a mast, and was measured straight from the deck, doesn't change when the mast's measurement is
  corrected, since nothing moved and its own measurement is as good as before.
- **Whether describing is saved.** We take "describing a sensor from a different reference mark" to
  be a way of reading the sheet. It saves nothing. Its numbers can be entered as a measurement,
  which puts the sensor in the same place.

## Rules that must always hold
1. Describing a sensor from a different mark, or in other axes, never moves it beyond rounding.
2. Moving a mount affects exactly the items attached beneath it.
3. A measurement taken before a physical move never overwrites one taken afterward, whichever is
   uploaded first, and even if it's corrected or an engineer prefers it.
4. When two measurements clash, only a person decides which is right.
5. No offsets are exported while a sensor is unlocated, rests on a clash, or a check distance fails.
6. What I've entered is never lost, changed or entered twice.
7. Only a vessel's crew can see or add to its survey, and only its engineers settle and export.
