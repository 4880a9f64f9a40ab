# Notes

## Rules that must always hold
1. How an item is measured or described never moves it beyond rounding. That goes for the mark, the axes,
   where the instrument stood and the order of its points.
2. Moving a mount affects exactly the items attached beneath it.
3. A measurement taken before a physical move never overwrites one taken afterward, whichever is
   uploaded first, and even if it's corrected or an engineer prefers it.
4. When two measurements clash, only a person decides which is right. Moving a mount never settles
   a disagreement about where something sits on it, apart from the two exceptions in README.md's
   "When a move ends a clash".
5. Nothing is exported while the sheet lists a clash or a failed fit, a sensor is unlocated or in doubt,
   or a check has failed or is waiting. So nothing that rests on a failed fit is exported.
6. An entry is never lost, changed or entered twice.
7. Only a vessel's crew can see or add to its survey, and only its engineers settle and export.
8. A direction is never invented. None is shown, used or exported unless a rotation or a fit gave it.
9. An origin only shifts the offsets. It changes no rotation and stores nothing, and the difference
   between two items' offsets is the same from every origin, apart from rounding.
10. An engineer can remove anyone from the crew, except its last engineer.
11. If every reading is exact and every move is reported, nothing clashes and no fit fails.

## Other rules
These are the rules that aren't in SPEC.md, in README.md or in its API.md.

### Time and moves
- Everything goes by `taken_at` and `moved_at`, so a late upload gives the sheet that it would have given
  in time, and surveyors' clocks have to agree. A time over five minutes ahead of the server's is refused.
- What's measured at the very moment of a move counts as measured afterward.
- A moved item has no position until it's measured again, and nor has what's beneath it, unless that
  has been measured since from something that's located. An old position is never shown in its place.
- Once an item has been measured after its mount's move, its earlier measurements no longer give its
  current position. They still count for what was measured from it back then, unless that traveled
  with it.
- A move carries an item from where it was just before. If that place can't be found, the item is
  carried from an earlier one, as far back as where it was measured.
- Two reports of one item's move at the same moment have to give the same `onto`.

### Describing, and origins
- Describing a sensor from another mark saves nothing. Entering those numbers as a measurement puts it
  in the same place, with one exception, where rule 3 outranks rule 1. If its mount has moved since it
  was last measured, the entry displaces its older measurements. A mark that was itself found from the
  sensor loses that chain, so both are `waiting`, or follow the mark's other measurements. Withdrawing
  the entry undoes that.
- Only the position of an origin, or of a fit's point, is needed. A doubt further up the chain of only
  its direction makes it `provisional`, but nothing that rests on its position. If that doubt is a
  pending reading, the export goes through, and `origin_chain` has just the steps behind the position.
- An empty `?origin=` is an unknown name. A fault in the origin is reported before one in the convention.

### Which reading is used
- Of several standing measurements, the one with the shortest chain is used, then the latest, and then
  the first by id. They're never averaged. A move can lengthen the chain of the one in use, so that
  another that agrees takes over, and the item shifts on its mount by up to the tolerance.
- Position and direction are each chosen in that way, among the readings that give them. After a
  mount's move, a point displaces only the earlier position, though it's still compared with that.
- If a direction can't be carried across a mount's move, the item has none. That isn't a doubt.
- Measurements that only lead around a loop are accepted, and leave their items `waiting`. That
  includes a mount whose only measurement since a move is from something that the mount carried there.

### Clashes and pending readings
- Measurements clash if any two are further apart than the vessel's tolerance, in position or direction,
  even if the one in use is close to both. That tolerance is fixed when the vessel is created.
- An item's measurements from either side of a mount's move are compared too, however many such moves
  lie between, but never those from either side of its own. Such a clash is listed for the last place
  that they can be carried to, and whatever rests on any of them is `provisional`.
- A clash stays listed if a mount's move leaves its readings with nothing to be compared by, or makes
  them agree because another reading of a mark takes over. Its `result`s are then from before that move,
  and the item isn't `located` until it ends. Clashes aren't compared again at every move.
- A mark's reading from after the move doesn't end such a clash while the mark's earlier readings clash
  with each other, or while another mark on the way has readings to choose between.
- Otherwise a clash between measurements from different marks ends if a new reading of one mark makes
  them agree. If that mark's own readings clash, that's listed, and holds up what's located from it.
- Each `gap` in a clash is from the measurement in use. It's from the first that's listed if the item has
  no position there, or if the clash shows only before a mount's move.
- A measurement is pending while its reference isn't located, or the place that its mount has since been
  moved from. So is a fit that's waiting, even if that's because its points' positions are in a line. Its
  item is `provisional` until it can be compared, or is overruled, corrected or withdrawn. But it's
  ignored if its reference, or any of its points, has no measurement at all.
- A pending reading of a mark or a mount stops the export only if the offsets depend on that item.
- The sheet lists clashes and pending measurements for every past place that's worked out, even one
  that's needed only for a check or a comparison. Only what rests on them is `provisional`.

### Corrections, settlements and withdrawals
- A correction keeps the item and time of what it corrects. To fix either, withdraw and enter it anew.
- A correction or a settlement replaces the whole of a measurement, even if what replaces it is a
  point. The direction then comes from another reading, which may be from before a mount's move.
- A settlement overrules only the measurements that it names, and it lapses if the one that it keeps
  is withdrawn.
- Across a mount's move, an engineer can keep only the later measurement. The earlier is then
  overruled for its own time too, and if no other is left for that time, the kept one takes its place.
  Keeping the earlier is refused with `across_move`, as is settling across the item's own move. If
  the move is reported afterward, such a settlement stops overruling what's on the other side.
- A surveyor can correct or withdraw only their own entry, and not once a settlement has kept it or
  someone else has corrected it.
- Withdrawing a measurement withdraws its corrections. A withdrawal can't be undone.

### Fits
- A fit rests on its points' positions, so a clash, a pending measurement or a failed fit at a point
  holds it up. The ship can be a point.
- A failed fit makes its place `provisional` even if another measurement is in use there.
- A fit is made to where its points were at `taken_at`, and mounts carry the result. Only if that
  can't be done is it made at another time, while its item and all of its points traveled together,
  as for a mast that was surveyed ashore. If it fails at any time that's worked out, it has failed,
  and a mount's next move doesn't undo that.

### Counting steps and work
- A step counts once toward a chain's 64. Toward its 1,000 uses, and in choosing the shortest chain, it
  counts again for each place that's found from it.
- Where a chain branches, at a fit or between a position and a direction, only the longest branch counts.
  A carry isn't a branch, so a mount's old and new readings count as two steps.
- A survey's work is one unit for each present or past position that's needed, and one for each
  measurement or settlement in force there or carried there to be compared. That includes comparing
  again from before a move.

### Replies and people
- Results are rounded to six decimal places of their unit. An export isn't stored, and its `revision`
  is the number of entries that it was worked out from.
- An entry that's identical to the one with its id is skipped, whoever sends it. A different one gets 409.
- An engineer can put any account on their crew, except an old one that's named by an email address. A
  surveyor can't leave a crew. Taking someone off one turns their retries by idempotency key into 409s,
  and their entries stay.
- Accounts and vessels can't be deleted.
