// Finds the disagreements that a mount's move would otherwise take off the sheet.
//
// A move can leave readings with nothing to be compared by. It can also change which reading of a
// mark is in use, and so shift what was read from that mark until it agrees with the rest. Where
// either may have happened, the readings are compared again as they were before the move.
import ./agreement { Reach }
import ./logbook { Logbook }
import ./mounts { Item, ship }
import ./solver { Limits, Link, Place, PlaceId, Question, Recall, Solution }

// `clashes` leaves out those that are listed already, though `doubted` has their places too.
// `residuals` has each time that a fit was made.
pub data Outlasting {
  clashes: List<Recall> = [],
  doubted: Set<PlaceId> = Set(),
  residuals: List<(Size, List<F64>)> = [],
}

// `clashes` has the places whose readings disagree as they are.
pub fn find(
  solution: Solution,
  clashes: [PlaceId],
  reach: Reach,
  logbook: Logbook,
  limits: Limits,
) -> Outlasting {
  if logbook.moves().is_empty() { return Outlasting {} }

  disputes = moves_in_dispute(solution, clashes, reach, logbook)
  marks = solution.places.map(place => Mark(place, solution, disputes))
  var questions = List<Question>()
  for id, place in solution.places {
    for before in reverse suspect_moves(place, solution, marks, logbook) {
      questions.push(Question { place: id, before })
    }
  }

  var found = Outlasting {}
  if questions.is_empty() { return found }

  var listed = clashes.map(id => Set.of(solution.contenders(id, logbook).map(it => it.measurement)))
  for recall in solution.recall(questions, logbook, limits) {
    found.residuals.extend(recall.residuals)
    if clashes.has(recall.place) { continue }
    if reach.all_agree(recall.contenders.map(it => it.placement)) { continue }

    found.doubted.extend(places_doubted_by(recall, solution, logbook))
    measurements = Set.of(recall.contenders.map(it => it.measurement))
    if listed.any(others => others.has_all(measurements)) { continue }
    listed.push(measurements)
    found.clashes.push(recall)
  }

  found
}

// Returns the moves that took each item along just after two of its readings had clashed. This
// finds them even if a later reading has displaced those two.
fn moves_in_dispute(
  solution: Solution,
  clashes: [PlaceId],
  reach: Reach,
  logbook: Logbook,
) -> Map<Item, List<Moment>> {
  var moves = Map<Item, List<Moment>>()
  for id in clashes.filter(id => solution.places[id].is_meeting) {
    item = solution.places[id].item
    by_next_move = solution.contenders(id, logbook).group_by(it => {
      solution.timeline.next_move(item, logbook.measured(it.measurement).taken_at)
    })

    for next_move, contenders in by_next_move {
      if next_move is some(at) and not reach.all_agree(contenders.map(it => it.placement)) {
        moves.get_or_insert(item, []).push(at)
      }
    }
  }

  moves
}

// What a move could change about a place, for whatever is read from it. Another of its readings can
// take over when a carry lengthens a chain, so `carried_at` has each move that began one.
data Mark {
  needs: List<PlaceId>,
  has_choice: Bool,
  carried_at: List<Moment>,
  disputed_at: List<Moment>,
}

fn Mark.new(place: Place, solution: Solution, disputes: Map<Item, List<Moment>>) -> Mark {
  carries = place.links.flat_map(link => link.carries)
  Mark {
    needs: places_needed(place.links),
    has_choice: go_different_ways(place.links.filter(it => it.proposal.taken_at < place.since)),
    carried_at: Set.of(carries.filter_map(carry => solution.places[carry.from].until)).keys(),
    disputed_at: disputes.get(place.item) else [],
  }
}

fn places_needed(links: [Link]) -> List<PlaceId> {
  Set.of(links.flat_map(link => link.needs().map(needed => needed.place))).keys()
}

fn go_different_ways(links: [Link]) -> Bool {
  links.any(link => link.origin != links[0].origin or link.carries != links[0].carries)
}

// Returns the moves that may have ended a disagreement among a place's readings, in order. `marks`
// has one for each place.
fn suspect_moves(
  place: Place,
  solution: Solution,
  marks: [Mark],
  logbook: Logbook,
) -> List<Moment> {
  links = place.links_to_compare() + place.visitors
  first_read = links.map(link => link.proposal.taken_at).min() else return []
  has_fit = links.any(link => link.origin is :points(_))
  if first_read >= place.since or (links.size == 1 and not has_fit) { return [] }

  var moves = Set<Moment>()
  if links.any(link => solution.is_pending(link, logbook)) { moves.add(place.since) }
  if has_fit or go_different_ways(links) {
    traveling = traveling_with(place.item, places_needed(links), solution, marks)
    has_choice = traveling.any(id => marks[id].has_choice)
    for id in traveling {
      if has_choice { moves.extend(marks[id].carried_at) }

      // Trying only the first limits the work. The mark's clash stops the export meanwhile.
      if marks[id].disputed_at.filter(at => at > first_read).min() is some(at) { moves.add(at) }
    }
  }

  moves.keys().filter(at => first_read < at <= place.since).sorted()
}

// Returns these places and all that they need, as long as they came by one of the item's moves.
fn traveling_with(
  item: Item,
  take unread: List<PlaceId>,
  solution: Solution,
  marks: [Mark],
) -> List<PlaceId> {
  moves = Set.of(solution.timeline.shifts[item].map(shift => shift.at))
  var found = Set<PlaceId>()
  while unread.pop() is some(id) {
    if found.has(id) or not moves.has(solution.places[id].since) { continue }
    found.add(id)
    unread.extend(marks[id].needs)
  }

  found.keys()
}

// As with any clash across a move, that includes each place where one of its readings is in use.
fn places_doubted_by(recall: Recall, solution: Solution, logbook: Logbook) -> List<PlaceId> {
  item = solution.places[recall.place].item
  times = recall.contenders.map(it => logbook.measured(it.measurement).taken_at)
  var doubted: List<PlaceId> = [recall.place]
  if times.all(at => solution.timeline.carrier(item, at, times[0]) == ship) { return doubted }

  for id, place in solution.places {
    if place.item != item { continue }
    in_use = [place.position, place.direction].filter_map(fix => fix?.link?.proposal.measurement)
    if recall.contenders.any(it => in_use.has(it.measurement)) { doubted.push(id) }
  }

  doubted
}
