# Reviews

## 2027-01-07, at af2bf8e

Two bugs were seen in the built server. Each case starts on a new vessel with the default tolerance.
Readings are in the `ship` convention, on one past day. "Level" means with a rotation of (0, 0, 0).

### Bug 1. Moving a mast ends an antenna's clash, and the disputed offset is exported
`mast` is a mount on the ship. The mark `k` and the antenna `gps` are on the mast. All readings are level.

| Id | Time | Item | From | Offset |
|-|-|-|-|-|
| m1 | 09:00 | mast | ship | (10, 0, -5) |
| k1 | 09:01 | k | ship | (10, 1, -5) |
| k2 | 09:02 | k | mast | (0, 1.3, 0) |
| g1 | 09:03 | gps | mast | (0, 3.3, -4) |
| g2 | 09:04 | gps | k | (0, 2, -4) |

The sheet rightly lists two clashes of 300 mm, k1 with k2 and g1 with g2. gps is `provisional` at
(10, 3, -9), and the export gets 409. Then the mast is moved at 10:00, and read at 10:01 at (12, 0, -5)
from the ship. Nothing else is entered.

- **Right:** gps stays `provisional` at (12, 3, -9), and the export still gets 409. Rule 4 in NOTES.md
  says "Moving a mount never settles a disagreement about where something sits on it". Its exceptions
  don't apply: k has no new reading, and the readings that take over don't agree with those they displace.
- **Seen:** k and gps each shift 300 mm on the mast. The clash on gps is gone from the sheet, gps is
  `located`, and the export gets 200 with gps at (12, 3.3, -9). Only k's clash is still listed. If an
  engineer then keeps k1 over k2, the clash on gps comes back.

### Bug 2. A good fit fails or clashes, because it's made to where a point was moved to afterward
`a`, `b` and `c` are marks on the ship, `mast` is a mount on the ship, and `mru` is a sensor on the
mast. Every number is true. c stood at (8, 6, 0) until 09:20, but wasn't read there.

| Id | Time | Entry |
|-|-|-|
| a1, b1 | 09:00 | a and b as points from the ship, at (0, 0, 0) and (8, 0, 0) |
| m1 | 09:00 | mast from the ship at (10, 0, -5), level |
| f1 | 09:10 | A fit of mru, with a at (-10, -3, 9), b at (-2, -3, 9) and c at (-2, 3, 9) |
| v1 | 09:20 | c is moved |
| c2 | 09:21 | c as a point from the ship, at (0, 6, 0) |
| v2 | 10:00 | mast is moved |
| m2 | 10:01 | mast from the ship at (12, 0, -5), level |
| u2 | 10:02 | mru from the mast at (0, 3, -4), level |

- **Right:** f1 stays `waiting`, as it is until u2 arrives. mru is `located` at (12, 3, -9), and is
  exported. NOTES.md says that a fit is made to where its points were at `taken_at`, or at another time
  only while they all traveled with its item. README.md says that readings which can't be carried to
  one moment hold nothing up.
- **Seen:** f1 has `failed`, with residuals of 2,762, 2,762 and 2,663 mm. It clashes with u2 by 4,804 mm
  and 35 degrees, mru is `provisional`, and the export gets 409. Withdrawing the good reading c2 gives
  the right answer.
- **Also seen:** if all three marks are on a jig that's moved 1 m before it's first read, f1 has `passed`
  with residuals of 0, and clashes with u2 by 1,000 mm.

About 1 in 90 drawn surveys with only true readings had such a false failure or clash. None of them
showed a wrong position for an item.

### For the owner to decide
Each was seen, and ends in an export with no warning. The documents allow it, or don't say.
1. **Should a check count as passed while one of its ends is in doubt?** A mark is read at (0, 0, 0) and
   gps at (11, 0, 0), so a check of 10 m between them fails. A second reading of the mark, at (1, 0, 0),
   clashes with the first. The check now passes, and gps is exported with that clash unsettled. A check
   to a station whose fit has failed passes too, and the export shows its `computed_m`, despite rule 9.
2. **Should a failed fit hold up its points?** gps is read 300 mm out, and is one of a station's five
   points. The fit fails, and gps is exported where it was misread. A failed check would have stopped it.
3. **Should a fit to points that are nearly in a line pass?** Three marks span 10 m, and the middle one
   is 50 mm off the line. A 2 mm error in one sight leaves residuals under 0.03 mm, and an antenna
   20 m above the marks is exported 800 mm out.
4. **Should a fit to points in one plane be flagged?** With y mirrored in the README's station survey, the
   fit passes, and gps is exported at z = 9 instead of -9. README.md warns of this, but no reply does.
5. **Should a failed check pass once the place where it failed is lost?** A check fails by 657 mm, a
   mount is moved, and both ends are read again and match it. Withdrawing one end's earlier reading makes
   it pass, though the other end's earlier reading was the bad one.
6. **Should a reading that can't be compared be flagged?** An antenna whose two readings clash is read
   from the ship after its mast is moved. While the mast isn't read, it's exported, 700 mm or more to the
   side of both. And a reading from a station that was never measured isn't listed on the sheet at all.
7. **Should a misspelled parameter be refused?** `?orgin=cog` gets 200, with offsets from the ship. The
   only sign is that `origin` is missing, and an item's reply never has that. A misspelled field in an
   entry is refused.

### What was tried
- About 130,000 drawn surveys against a model written for this review, with points, fits, moves, changes
  of mount, blunders, corrections, withdrawals and settlements. Some were also shuffled, read from an
  origin, or given one more check or move.
- 400 sensors in 60 conventions, from drawn references and origins, with angles at and near 90 degrees.
  All were within rounding.
- Odd origins, times, tolerances and paging.
- A stranger, a surveyor, someone taken off the crew, six uploaders at once with repeats, and `kill -9`
  followed by a restart and the same uploads. Nothing leaked, was lost or was entered twice.
- Station surveys of up to 7,000 entries and 480 moves. No request took over 0.2 s, and none panicked.
  The survey at every limit at once was left to test/run.stet, which wasn't run.

## 2027-01-07, second review, at d8bb479

The code is the same as above, so bugs 1 and 2 are still open, and the numbers go on from there. Three
more were seen in the built server. None of them gives a wrong offset.

### Bug 3. An account that's named by an email address can't be put on a crew, or taken off one
`sam@example.com` and `eve` each sign up with `POST /join`, and both can log in.

| Who | Request | Right | Seen |
|-|-|-|-|
| eve | `PUT …/crew/sam@example.com` on her own vessel, as a `surveyor` | 204 | 404 |
| sam | `POST /vessels`, and `PUT …/crew/eve` on that vessel, as an `engineer` | 201, 204 | 201, 204 |
| eve | `PUT …/crew/sam@example.com` on sam's vessel, as a `surveyor` | 204 | 404 |
| eve | `DELETE …/crew/sam@example.com` on sam's vessel | 204 | 404 |

- **Right:** NOTES.md says "An engineer can put any account on their crew", and README.md says that
  these routes give an account a role, or remove it. Sign-up accepted the name.
- **Seen:** sam can never join anyone else's crew. On a vessel that he created, nobody can demote or
  remove him, not even he himself, though its crew lists him by that very name. He can still export, and
  can remove eve. Writing `%40` makes no difference. `sam@petrel` can't be added either, but `@sam` can.

### Bug 4. A moved mast's new reading is refused as too long a chain, when it's 24 steps long
A traverse has 11 setups, all at 09:00, in the `ship` convention. Each has five new marks and a new
station, all on the ship. For j from 0 to 4, mark j is read as a point at (5, j, j mod 2) from the
station before, or from the ship at first. The new station is fitted to them, at (-5, j, j mod 2).
`mast` is a mount on the ship, `gps` is an antenna on the mast, and `s11` is the last station.

| Id | Time | Entry |
|-|-|-|
| m1 | 09:10 | mast from s11 at (2, 0, -5), level |
| g1 | 09:11 | gps as a point from s11, at (2, 3, -9). The export now gets 200 |
| v | 10:00 | mast is moved |
| m2 | 10:01 | mast from s11 at (4, 0, -5), level |

- **Right:** m2 is accepted, and gps is exported at (114, 3, -9). NOTES.md allows 64 steps, and says
  that where a chain branches at a fit, "only the longest branch counts". That branch has 24 steps,
  and the chain is far below both limits of 1,000.
- **Seen:** m2 gets 409 `chain_too_long`, "A chain can have 64 measurements." gps stays `waiting`, and
  the export gets 409. With four marks to a setup, the longest branch is the same, and the answer is right.
- **Also seen:** five setups of 11 marks are enough, if gps is on a bracket on the mast, and first the
  mast and then the bracket are moved and read again.

### Bug 5. A survey that's within every limit can't be exported
No real ship is likely to meet this. A traverse like the one above has 22 setups of 20 marks. It reuses
the same marks and two stations, with a move of each before it's read or fitted. Its ids have 40
characters. Then 478 antennas are read from the last station, which makes 1,902 entries.

- **Right:** the export gets 200, since the upload was accepted, and all 500 items are `located`.
- **Seen:** it gets 507 `over_memory`, with "ask for less at a time", which an export has no way to do.
  With ids of 30 characters it gets 200, and is 111 MB.

### For the owner to decide
Each was seen, and the documents allow it, or don't say. All but the last end in an export with no warning.

8. **Should a clash across a mount's move hold up the mount?** A mark on a mast is read before its move
   and after it, and the mast's new reading is 300 mm out. The mark's clash shows exactly that, but gps
   on the same mast is `located`, and is exported 300 mm out.
9. **Should a surveyor's move be able to undo a settlement?** An engineer keeps her reading of gps at
   09:00 over a surveyor's at 09:10, which is 300 mm from it. The surveyor reports that gps was moved at
   09:05. His reading is exported, and neither the sheet nor the export mentions the settlement.
10. **Should a settlement be refused if it was made without seeing a later decision?** One that keeps g1
    over g2 is followed by one that keeps g2 over g1, as two engineers might send. The last to arrive
    wins. One that keeps a reading which has since been corrected by 4 mm exports the uncorrected number.
11. **Should a second correction of one reading replace the first?** Both stand. If they're 100 mm apart,
    they clash. If they're 4 mm apart, the first by id is exported, though the second was meant to fix it.
12. **Should a station's sight of one of its own marks be able to unlocate it?** A mast is moved and read
    again, and a station is fitted to three deck marks and one on the mast. The export gets 200. The
    station then reads the mast's mark as a point, truly, and all that's read from it is `waiting`. This is
    the exception in NOTES.md under "Describing", but ordinary work meets it. In six drawn surveys with
    every move measured, most items ended up `waiting` when each fit had two marks on moving mounts, and
    none did when fits had only deck marks.

### What was tried
- About 44,000 drawn surveys, with points, fits, moves and blunders:
  - Each reading in each item's chain was worked out again from the reply alone, and gave its `result`.
  - Amending kinds and mounts gave the same sheet as declaring them so, as did correcting a reading.
  - A new mark that was read from anything, at any time, changed no other item. No receipt missed a change.
  - After about 16,000 settlements, no overruled reading was used or listed.
  - Entering readings and moves twice, under other ids, changed nine sheets. In the three that I looked
    at, a `waiting` fit became `passed`, and no item's position or status changed.
- 300 items with 230 readings each, near the tolerance and mixed with points. Every clash was right.
- 399 vessels were stored by the build from before points and fits (430414a), which was then killed.
  This build gave the same sheets, exports and logbooks, and skipped the same uploads.
- Data files cut short or removed, a second server on one folder, and a folder reached through a link.
  It refused to start, lost nothing, or logged a warning. Only a log that was cut after a kill lost entries.
- A logbook uploaded into itself, odd account names, and paging through 230 vessels.
- Up to 400 moves of nested mounts, many of them unmeasured. No request took over 0.3 s.
- `stet test --scripts`, which passed. That includes test/run.stet, which the last review didn't run.
