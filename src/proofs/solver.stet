// Lemmas about which measurements a position comes from.
part of solver

// The measurement that gives an item its position is never from before its own move. Nor is it from
// before a move that took the item along, if there's one from afterward. That holds whatever was
// corrected, settled or withdrawn, and in whatever order.
pub proof fn earlier_measurement_never_wins(
  logbook: Logbook,
  solution: Solution,
  item: Item,
  move: mounts.Move,
) {
  require solution.solves(logbook), has_plausible_times(logbook), item < logbook.items.size
  require logbook.moves().has(move)
  require mounts.takes_along(move, item, logbook.items.map(it => it.first_mount), logbook.moves())

  claim if solution.places[item].fix?.link is some(link) and link.proposal.taken_at < move.at {
    move.item != item and every other in logbook.proposals()[item] { other.taken_at < move.at }
  }

  current_place_is_right(logbook, solution, item)
}

// No move is dated after the year 17,000.
pub spec fn has_plausible_times(logbook: Logbook) -> Bool {
  every move in logbook.moves() { move.at <= dusk }
}

pub proof fn current_place_is_right(logbook: Logbook, solution: Solution, item: Item) {
  require solution.solves(logbook), has_plausible_times(logbook), item < logbook.items.size
  claim standing.is_current_choice(
    solution.places[item].links.map(link => link.proposal),
    solution.proposals[item],
    solution.timeline.shifts[item],
  )
}

pub spec fn Solution.is_self_contained(self, ids: Set<PlaceId>) -> Bool {
  every id in ids {
    @places.get(id)?.fix is some(fix)
      and (fix.link is not some(link) or every needed in link.needed() { ids.has(needed) })
  }
}

// Chains have no loops, so places can't be in doubt only because of each other.
pub proof fn Solution.doubt_has_a_source(self, ids: Set<PlaceId>, doubted: Set<PlaceId>) {
  require @is_self_contained(ids)
  require every id in ids { not doubted.has(id) or @needs_any(id, doubted) }

  claim every id in ids { not doubted.has(id) }

  @first_located_are_undoubted(ids, doubted, @located.size)
}

proof fn Solution.first_located_are_undoubted(
  self,
  ids: Set<PlaceId>,
  doubted: Set<PlaceId>,
  count: Size,
) {
  require @is_self_contained(ids), count <= @located.size
  require every id in ids { not doubted.has(id) or @needs_any(id, doubted) }
  decreases count

  claim every id in @located[..count] { not (ids.has(id) and doubted.has(id)) }

  if count > 0 { @first_located_are_undoubted(ids, doubted, count - 1) }
}
