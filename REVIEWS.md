# Reviews

## 2027-01-07, at af2bf8e

Two bugs were seen in the built server. Each case starts on a new vessel with the default tolerance.
Readings are in the `ship` convention, on one past day. "Level" means with a rotation of (0, 0, 0).

### Bug 1. Moving a mast ends an antenna's clash, and the disputed offset is exported
`mast` is a mount on the ship. The mark `k` and the antenna `gps` are on the mast. All readings are level.

| Id | Time | Item | From | Offset |
|-|-|-|-|-|
| m1 | 09:00 | mast | ship | (10, 0, -5) |
| k1 | 09:01 | k | ship | (10, 1, -5) |
| k2 | 09:02 | k | mast | (0, 1.3, 0) |
| g1 | 09:03 | gps | mast | (0, 3.3, -4) |
| g2 | 09:04 | gps | k | (0, 2, -4) |

The sheet rightly lists two clashes of 300 mm, k1 with k2 and g1 with g2. gps is `provisional` at
(10, 3, -9), and the export gets 409. Then the mast is moved at 10:00, and read at 10:01 at (12, 0, -5)
from the ship. Nothing else is entered.

- **Right:** gps stays `provisional` at (12, 3, -9), and the export still gets 409. Rule 4 in NOTES.md
  says "Moving a mount never settles a disagreement about where something sits on it". Its exceptions
  don't apply: k has no new reading, and the readings that take over don't agree with those they displace.
- **Seen:** k and gps each shift 300 mm on the mast. The clash on gps is gone from the sheet, gps is
  `located`, and the export gets 200 with gps at (12, 3.3, -9). Only k's clash is still listed. If an
  engineer then keeps k1 over k2, the clash on gps comes back.

### Bug 2. A good fit fails or clashes, because it's made to where a point was moved to afterward
`a`, `b` and `c` are marks on the ship, `mast` is a mount on the ship, and `mru` is a sensor on the
mast. Every number is true. c stood at (8, 6, 0) until 09:20, but wasn't read there.

| Id | Time | Entry |
|-|-|-|
| a1, b1 | 09:00 | a and b as points from the ship, at (0, 0, 0) and (8, 0, 0) |
| m1 | 09:00 | mast from the ship at (10, 0, -5), level |
| f1 | 09:10 | A fit of mru, with a at (-10, -3, 9), b at (-2, -3, 9) and c at (-2, 3, 9) |
| v1 | 09:20 | c is moved |
| c2 | 09:21 | c as a point from the ship, at (0, 6, 0) |
| v2 | 10:00 | mast is moved |
| m2 | 10:01 | mast from the ship at (12, 0, -5), level |
| u2 | 10:02 | mru from the mast at (0, 3, -4), level |

- **Right:** f1 stays `waiting`, as it is until u2 arrives. mru is `located` at (12, 3, -9), and is
  exported. NOTES.md says that a fit is made to where its points were at `taken_at`, or at another time
  only while they all traveled with its item. README.md says that readings which can't be carried to
  one moment hold nothing up.
- **Seen:** f1 has `failed`, with residuals of 2,762, 2,762 and 2,663 mm. It clashes with u2 by 4,804 mm
  and 35 degrees, mru is `provisional`, and the export gets 409. Withdrawing the good reading c2 gives
  the right answer.
- **Also seen:** if all three marks are on a jig that's moved 1 m before it's first read, f1 has `passed`
  with residuals of 0, and clashes with u2 by 1,000 mm.

About 1 in 90 drawn surveys with only true readings had such a false failure or clash. None of them
showed a wrong position for an item.

### For the owner to decide
Each was seen, and ends in an export with no warning. The documents allow it, or don't say.
1. **Should a check count as passed while one of its ends is in doubt?** A mark is read at (0, 0, 0) and
   gps at (11, 0, 0), so a check of 10 m between them fails. A second reading of the mark, at (1, 0, 0),
   clashes with the first. The check now passes, and gps is exported with that clash unsettled. A check
   to a station whose fit has failed passes too, and the export shows its `computed_m`, despite rule 9.
2. **Should a failed fit hold up its points?** gps is read 300 mm out, and is one of a station's five
   points. The fit fails, and gps is exported where it was misread. A failed check would have stopped it.
3. **Should a fit to points that are nearly in a line pass?** Three marks span 10 m, and the middle one
   is 50 mm off the line. A 2 mm error in one sight leaves residuals under 0.03 mm, and an antenna
   20 m above the marks is exported 800 mm out.
4. **Should a fit to points in one plane be flagged?** With y mirrored in the README's station survey, the
   fit passes, and gps is exported at z = 9 instead of -9. README.md warns of this, but no reply does.
5. **Should a failed check pass once the place where it failed is lost?** A check fails by 657 mm, a
   mount is moved, and both ends are read again and match it. Withdrawing one end's earlier reading makes
   it pass, though the other end's earlier reading was the bad one.
6. **Should a reading that can't be compared be flagged?** An antenna whose two readings clash is read
   from the ship after its mast is moved. While the mast isn't read, it's exported, 700 mm or more to the
   side of both. And a reading from a station that was never measured isn't listed on the sheet at all.
7. **Should a misspelled parameter be refused?** `?orgin=cog` gets 200, with offsets from the ship. The
   only sign is that `origin` is missing, and an item's reply never has that. A misspelled field in an
   entry is refused.

### What was tried
- About 130,000 drawn surveys against a model written for this review, with points, fits, moves, changes
  of mount, blunders, corrections, withdrawals and settlements. Some were also shuffled, read from an
  origin, or given one more check or move.
- 400 sensors in 60 conventions, from drawn references and origins, with angles at and near 90 degrees.
  All were within rounding.
- Odd origins, times, tolerances and paging.
- A stranger, a surveyor, someone taken off the crew, six uploaders at once with repeats, and `kill -9`
  followed by a restart and the same uploads. Nothing leaked, was lost or was entered twice.
- Station surveys of up to 7,000 entries and 480 moves. No request took over 0.2 s, and none panicked.
  The survey at every limit at once was left to test/run.stet, which wasn't run.
