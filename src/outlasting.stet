// Finds the disagreements that a mount's move would otherwise take off the sheet.
//
// A move can leave readings with nothing to be compared by. It can also change which reading of a
// mark is in use, and so shift what was read from that mark until it agrees with the rest. Where
// either may have happened, the readings are compared again as they were before the move.
import ./agreement { Reach }
import ./disagreements { Clash }
import ./logbook { Logbook }
import ./mounts { Item }
import ./solver { Limits, Link, Place, PlaceId, Question, Recall, Solution }

// Compares readings again from before each move that's suspect. `clashes` has those that show in
// the solution as it is.
pub fn recalls(
  solution: Solution,
  clashes: [Clash],
  reach: Reach,
  logbook: Logbook,
  limits: Limits,
) -> List<Recall> {
  if logbook.moves().is_empty() { return [] }

  after_clashes = moves_after_clashes(solution, clashes, reach, logbook)
  exposures = solution.places.map(place => Exposure(place, solution, after_clashes))
  var questions = List<Question>()
  for id, place in solution.places {
    for before in reverse suspect_moves(place, solution, exposures, logbook) {
      questions.push(Question { place: id, before })
    }
  }

  if questions.is_empty() { [] } else { solution.recall(questions, logbook, limits) }
}

// Returns the moves that took each item along just after two of its readings had clashed. This
// finds them even if a later reading has displaced those two.
fn moves_after_clashes(
  solution: Solution,
  clashes: [Clash],
  reach: Reach,
  logbook: Logbook,
) -> Map<Item, List<Moment>> {
  var moves = Map<Item, List<Moment>>()
  for clash in clashes {
    if not clash.is_across_move { continue }
    item = solution.places[clash.place].item
    by_next_move = clash.contenders.group_by(it => {
      solution.timeline.next_move(item, logbook.measured(it.measurement).taken_at)
    })

    for next_move, contenders in by_next_move {
      if next_move is some(at) and not reach.all_agree(contenders.map(it => it.placement)) {
        moves.get_or_insert(item, []).push(at)
      }
    }
  }

  moves
}

// What a move could change about a place, for whatever is read from it. Another of its readings can
// take over when a carry lengthens a chain, so `carried_at` has each move that began one.
// `clashed_before` has the moves that came just after two of the item's readings had clashed.
data Exposure {
  needs: List<PlaceId>,
  has_choice: Bool,
  carried_at: List<Moment>,
  clashed_before: List<Moment>,
}

fn Exposure.new(
  place: Place,
  solution: Solution,
  after_clashes: Map<Item, List<Moment>>,
) -> Exposure {
  carries = place.links.flat_map(link => link.carries)
  Exposure {
    needs: places_needed(place.links),
    has_choice: go_different_ways(place.links.filter(it => it.proposal.taken_at < place.since)),
    carried_at: Set.of(carries.filter_map(carry => solution.places[carry.from].until)).keys(),
    clashed_before: after_clashes.get(place.item) else [],
  }
}

fn places_needed(links: [Link]) -> List<PlaceId> {
  Set.of(links.flat_map(link => link.needs().map(needed => needed.place))).keys()
}

fn go_different_ways(links: [Link]) -> Bool {
  links.any(link => link.origin != links[0].origin or link.carries != links[0].carries)
}

// Returns the moves that may have ended a disagreement among a place's readings, in order.
// `exposures` has one for each place.
fn suspect_moves(
  place: Place,
  solution: Solution,
  exposures: [Exposure],
  logbook: Logbook,
) -> List<Moment> {
  links = place.links_to_compare() + place.visitors
  first_read = links.map(link => link.proposal.taken_at).min() else return []
  has_fit = links.any(link => link.origin is :points(_))
  if first_read >= place.since or (links.size == 1 and not has_fit) { return [] }

  var moves = Set<Moment>()
  if links.any(link => solution.is_pending(link, logbook)) { moves.add(place.since) }
  if has_fit or go_different_ways(links) {
    traveling = traveling_with(place.item, places_needed(links), solution, exposures)
    has_choice = traveling.any(id => exposures[id].has_choice)
    for id in traveling {
      if has_choice { moves.extend(exposures[id].carried_at) }

      // Trying only the first limits the work. The mark's clash stops the export meanwhile.
      if exposures[id].clashed_before.filter(at => at > first_read).min() is some(at) {
        moves.add(at)
      }
    }
  }

  moves.keys().filter(at => first_read < at <= place.since).sorted()
}

// Returns these places and all that they need, as long as they came by one of the item's moves.
fn traveling_with(
  item: Item,
  take unread: List<PlaceId>,
  solution: Solution,
  exposures: [Exposure],
) -> List<PlaceId> {
  moves = Set.of(solution.timeline.shifts[item].map(shift => shift.at))
  var found = Set<PlaceId>()
  while unread.pop() is some(id) {
    if found.has(id) or not moves.has(solution.places[id].since) { continue }
    found.add(id)
    unread.extend(exposures[id].needs)
  }

  found.keys()
}
