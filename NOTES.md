# Notes

## Rules that must always hold
1. Describing a sensor from a different mark, or in other axes, never moves it beyond rounding.
2. Moving a mount affects exactly the items attached beneath it.
3. A measurement taken before a physical move never overwrites one taken afterward, whichever is
   uploaded first, and even if it's corrected or an engineer prefers it.
4. When two measurements clash, only a person decides which is right. Moving a mount never settles
   a disagreement about where something sits on it, apart from the two exceptions in README.md's
   "Limits on what's compared".
5. Nothing is exported while the sheet lists a clash or a failed fit, a sensor is unlocated or in doubt,
   or a check has failed or is waiting.
6. What I've entered is never lost, changed or entered twice.
7. Only a vessel's crew can see or add to its survey, and only its engineers settle and export.
8. A direction is never invented. None is shown, used or exported unless a rotation or a fit gave it.
9. Nothing that rests on a failed fit is exported.
10. Where the instrument stood, its convention and the order of its points never move what's read from
    it beyond rounding.
11. The difference between two items' offsets is the same from every origin, apart from rounding.
12. Choosing an origin changes no rotation, and stores nothing.
13. An engineer can remove anyone from the crew, except its last engineer.
14. If every reading is exact and every move is reported, nothing clashes and no fit fails.

## Other rules
Time and moves
- Everything goes by `taken_at` and `moved_at`, and not by when it was uploaded, so surveyors' clocks
  have to agree. A time more than five minutes ahead of the server's is refused.
- What's measured at the very moment of a move counts as measured afterward.
- A moved item has no position until it's measured again, and nor has what's beneath it, unless that
  has been measured since from something that's located. An old position is never shown in its place.
- Once an item has been measured after its mount's move, its earlier measurements no longer give its
  current position. They still count for what was measured from it back then, unless that traveled
  with it.
- A move carries an item from where it was just before. If that place can't be found, the item is
  carried from an earlier one, as far back as where it was measured.
- A move that's reported late gives the sheet that it would have given in time. So a deck sensor that
  was measured from a mast after its move is recomputed, and an item on the mast that was measured from
  the deck after it stays where it was measured.
- Two reports of one item's move at the same moment have to give the same `onto`.
- A correction keeps the item and time of what it corrects. To fix either, withdraw and enter it anew.
- A correction recomputes only what was measured from the item. An antenna on a mast that was measured
  straight from the deck doesn't change when the mast's measurement is corrected.

Describing
- Describing a sensor from another mark saves nothing. Entering those numbers as a measurement puts it
  in the same place, with one exception, where rule 3 outranks rule 1. If its mount has moved since it
  was last measured, the entry displaces its older measurements. A mark that was itself found from the
  sensor loses that chain, so both are `waiting`, or follow the mark's other measurements. Withdrawing
  the entry undoes that.

Origins
- Offsets rest on their origin's position, as a fit does on a point's. While that's in doubt, whatever
  has an offset is `provisional`, and the export is refused with the origin in `unsettled_items`.
- A doubt further up the chain of only the origin's direction makes nothing else `provisional`. If it's
  a pending reading, the export goes through, and `origin_chain` has just the steps behind the position.
- An empty `?origin=` is an unknown name. A fault in the origin is reported before one in the convention.

Clashes
- Of several standing measurements, the one with the shortest chain is used, then the latest, and then
  the first by id. They're never averaged. A move can lengthen the chain of the one in use, so that
  another that agrees takes over, and the item shifts on its mount by up to the tolerance.
- They clash if any two are further apart than the vessel's tolerance, in position or direction, even
  if the one in use is close to both. The `gap` that's listed for each is from the one in use.
- An item's measurements from either side of a mount's move are compared too, however many such moves
  lie between, but never those from either side of its own. Whatever rests on any measurement that
  such a clash lists is `provisional`.
- That clash is listed for the last place that they can be carried to, which has `before` if it's a
  past one. If the item has no position there, each `gap` is from the first that's listed.
- A measurement can't be compared while its reference isn't located, or the place that its mount has
  since been moved from. Its item is then `provisional`, until that's located or the measurement is
  overruled, corrected or withdrawn. That holds even if it never was in a clash. But it's ignored if
  its reference has no measurement at all.
- The sheet lists clashes and pending measurements for every past place that's worked out, even one
  that's needed only for a check or a comparison. Only what rests on them is `provisional`.
- A clash between measurements from different marks ends if a new reading of one mark makes them agree.
  If that mark's own readings clash, that's listed, and holds up what's located from it.
- A clash stays listed if a mount's move leaves its readings with nothing to be compared by, or makes
  them agree because another reading of a mark takes over. It then has `before`, its `result`s are from
  that time, and each `gap` is from the first that's listed. The item isn't `located` until that ends.
- A mark's reading from after the move doesn't end such a clash while the mark's earlier readings clash
  with each other, or while another mark on the way has readings to choose between.
- Measurements that only lead around a loop are accepted, and leave their items `waiting`. That
  includes a mount whose only measurement since a move is from something that the mount carried there.
- A settlement overrules only the measurements that it names, and it lapses if the one that it keeps
  is withdrawn. A later one can reverse it.
- Across a mount's move, an engineer can keep only the later measurement. The earlier is then
  overruled for its own time too, and if no other is left for that time, the kept one takes its place.
  Keeping the earlier is refused with `across_move`, as is settling across the item's own move. If
  the move is reported afterward, such a settlement stops overruling what's on the other side.
- A vessel's tolerance is fixed when it's created.

Points
- Position and direction are each chosen by the rules above, among the readings that give them. After
  a mount's move, a point displaces only the earlier position, though it's still compared with that.
- A correction or a settlement replaces the whole of a measurement, even if what replaces it is a
  point. The direction then comes from another reading, which may be from before a mount's move.
- If a direction can't be carried across a mount's move, the item has none. That isn't a doubt.
- A reference whose position and direction have different chains counts as the longer of them.

Fits
- A fit rests on its points' positions, and takes its length and its chain from those. A clash, a
  pending measurement or a failed fit at a point holds it up. A doubt further up the chain of only
  that point's direction doesn't, though it makes the point `provisional`. The ship can be a point.
- A failed fit makes its place `provisional` even if another measurement is in use there.
- A waiting fit is pending like any measurement, even if it's because its points' positions are in a
  line. It's ignored if any of its points has no measurement at all.
- A fit is made to where its points were at `taken_at`, and mounts carry the result. Only if that
  can't be done is it made at another time, while its item and all of its points traveled together,
  as for a mast that was surveyed ashore. If it fails at any time that's worked out, it has failed,
  and a mount's next move doesn't undo that.
- So a fit whose points were unlocated at `taken_at` stops `waiting` once they have been located after
  traveling with its item, just as a measurement does with its reference.

Checks and exports
- A check never changes a position.
- Any failed check stops the export, even an old one, until the cause is corrected or it's withdrawn.
  So does one that's `waiting`, whether or not it ever failed, until its ends are located or it's
  withdrawn.
- Any clash or failed fit on the sheet stops the export, with any reference or origin, even if it's of a
  mark, a retired item or a past place. That changes no status, and adds nothing to `unsettled_items`.
- A pending reading of a mark or a mount stops the export only if the offsets depend on that item.
- Results are rounded to six decimal places of their unit. An export isn't stored, and its `revision`
  is the number of entries that it was worked out from.

Entries and people
- An entry that's identical to the one with its id is skipped, whoever sends it. A different one gets 409.
- A surveyor can correct or withdraw only their own entry, and not once a settlement has kept it or
  someone else has corrected it.
- Withdrawing a measurement withdraws its corrections. A withdrawal can't be undone.
- Sign-up refuses a name with `bad_name` if it couldn't be put on a crew. That includes any with an `@`,
  unless it starts with one.
- An engineer can put any account on their crew, except an old one with such a name. A surveyor can't
  leave a crew. Taking someone off one turns their retries by idempotency key into 409s, and their
  entries stay.
- Accounts and vessels can't be deleted.

Limits
- An account can create 50 vessels. A vessel has up to 100 crew, 500 items, 500 moves and 10,000
  entries. An upload has up to 2 MB, a note 1,000 bytes, and a settlement's `over` 50 ids.
- At 10,000 entries, even a settlement or a withdrawal is refused, for good. One surveyor can bring
  that about.
- Mounts stack up to 20 deep, and can never form a loop. A chain has up to 64 steps, which it may
  use 1,000 times in all. A step counts again for each place that's found from it, here and in
  choosing the shortest chain. Where it branches, at a fit or between a position and a direction, only
  the longest branch counts toward those. A carry isn't a branch, so the steps to both of the mount's
  places count. But all of an item's steps and their fits' points together can't be over 1,000.
- An upload is refused if solving the survey would take over 30,000 steps, counting one for each
  present or past position that's needed, and one for each measurement or settlement in force there
  or carried there to be compared. That includes comparing again from before a move. A stored survey
  that's over this still opens, though that can take seconds if its mounts were moved hundreds of times
  without being measured.
- An upload to an intricate vessel can hold up other uploads for two seconds.
