// Lemmas about which measurements a position comes from.
part of solver

// The measurement that gives an item its position is never from before its own move. Nor is it from
// before a move that took the item along, if there's one from afterward. That holds whatever was
// corrected, settled or withdrawn, and in whatever order.
pub proof fn earlier_measurement_never_wins(
  logbook: Logbook,
  solution: Solution,
  item: Item,
  move: mounts.Move,
) {
  require solution.solves(logbook), has_plausible_times(logbook), item < logbook.items.size
  require logbook.moves().has(move)
  require mounts.takes_along(move, item, logbook.items.map(it => it.first_mount), logbook.moves())

  claim if solution.places[item].position?.link is some(link) and link.proposal.taken_at < move.at {
    move.item != item and every other in logbook.proposals()[item] { other.taken_at < move.at }
  }

  current_place_is_right(logbook, solution, item)
}

// The same goes for its direction, except that a later point leaves it standing, as does a later
// direction that someone has replaced.
pub proof fn earlier_direction_never_wins(
  logbook: Logbook,
  solution: Solution,
  item: Item,
  move: mounts.Move,
) {
  require solution.solves(logbook), has_plausible_times(logbook), item < logbook.items.size
  require logbook.moves().has(move)
  require mounts.takes_along(move, item, logbook.items.map(it => it.first_mount), logbook.moves())

  spec own = logbook.proposals()[item]
  claim if solution.places[item].direction?.link is some(link)
      and link.proposal.taken_at < move.at {
    move.item != item and every other in own {
      other.taken_at < move.at or not other.has_direction or standing.is_replaced(other, own)
    }
  }

  current_place_is_right(logbook, solution, item)
  place = solution.places[item]
  prove place.direction?.link is not some(link)
    or place.for_position().has(link.proposal)
    or place.for_direction_only().has(link.proposal)
}

// No move is dated after the year 17,000.
pub spec fn has_plausible_times(logbook: Logbook) -> Bool {
  every move in logbook.moves() { move.at <= dusk }
}

pub proof fn current_place_is_right(logbook: Logbook, solution: Solution, item: Item) {
  require solution.solves(logbook), has_plausible_times(logbook), item < logbook.items.size
  claim standing.is_current_choice(
    solution.places[item].for_position(),
    solution.proposals[item],
    solution.timeline.shifts[item],
  )
}

pub spec fn Solution.is_self_contained(self, parts: Set<Part>) -> Bool {
  every given in parts {
    fix_of(given, @places) is some(fix)
      and (fix.link is not some(link)
        or every needed: Part { not link.has_need(needed) or parts.has(needed) })
  }
}

// Chains have no loops, so parts can't be in doubt only because of each other.
pub proof fn Solution.doubt_has_a_source(self, parts: Set<Part>, doubted: Set<Part>) {
  require @is_self_contained(parts)
  require every given in parts { not doubted.has(given) or @needs_any(given, doubted) }

  claim every given in parts { not doubted.has(given) }

  @first_located_are_undoubted(parts, doubted, @located.size)
}

proof fn Solution.first_located_are_undoubted(
  self,
  parts: Set<Part>,
  doubted: Set<Part>,
  count: Size,
) {
  require @is_self_contained(parts), count <= @located.size
  require every given in parts { not doubted.has(given) or @needs_any(given, doubted) }
  decreases count

  claim every given in @located[..count] { not (parts.has(given) and doubted.has(given)) }

  if count > 0 { @first_located_are_undoubted(parts, doubted, count - 1) }
}
