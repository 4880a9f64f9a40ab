// What disagrees in a survey: readings that clash, and fits that have failed. Each one puts places
// in doubt, and stops the export.
import ./agreement { Reach }
import ./convention { Placement, Tolerance }
import ./logbook { Logbook }
import ./mounts { ship }
import ./outlasting
import ./residuals { Verdict }
import ./solver { Contender, Limits, PlaceId, Recall, Solution }

// Readings of one place that don't all agree.
pub data Clash {
  place: PlaceId,
  contenders: List<Contender>,
  is_across_move: Bool,         // They were taken on both sides of a mount's move.
  only_before: Moment? = none,  // The clash no longer shows after the mount's move at this time.
  is_repeat: Bool = false,      // Another clash has all of its readings, so only that is listed.
}

// When the item was moved from where the readings were compared, unless it's still there.
pub fn Clash.before(self, solution: Solution) -> Moment? {
  @only_before else solution.places[@place].until
}

// What each contender's gap is measured from. That's the position and the direction in use, unless
// the clash shows only before a move. The first contender that gives a part stands in for it then,
// and also if the place lacks that part.
pub fn Clash.baseline(self, solution: Solution) -> Placement {
  in_use = if @only_before is none { solution.placement(@place) } else { none }
  Placement {
    at: in_use?.at else @contenders[0].placement.at,
    turn: in_use?.turn
      else @contenders.first_where(it => it.placement.turn is not none)?.placement.turn,
  }
}

pub type Disagreements {
  pub readonly clashes: List<Clash>,
  pub readonly verdicts: Map<Size, Verdict>,  // of each fit that isn't waiting, by its position
}
  claim @clashes.first()?.is_repeat != true

pub fn Disagreements.new(
  solution: Solution,
  logbook: Logbook,
  tolerance: Tolerance,
  limits: Limits,
) -> Disagreements {
  claim if succeeds {
    are_clashes_of(result.clashes, solution, logbook, Reach(tolerance))
  }

  reach = Reach(tolerance)
  var clashes = clashes_that_show(solution, logbook, reach)
  recalls = outlasting.recalls(solution, clashes, reach, logbook, limits)
  verdicts = residuals.verdicts(solution, recalls, logbook, tolerance)
  add_recalled(edit clashes, recalls, solution, logbook, reach)
  Disagreements { clashes, verdicts }
}

// ## Clashes

fn clashes_that_show(solution: Solution, logbook: Logbook, reach: Reach) -> List<Clash> {
  claim are_clashes_of(result, solution, logbook, reach)
  claim every clash in result { clash.only_before is none }

  var clashes = List<Clash>()
  for id, place in solution.places {
    invariant every clash in clashes {
      clash.only_before is none and clash.place < id and is_faithful(clash, solution, logbook)
    }

    contenders = solution.contenders(id, logbook)
    if reach.all_agree(contenders.map(it => it.placement)) { continue }
    clashes.push(Clash { place: id, contenders, is_across_move: place.is_meeting })
  }

  clashes
}

// Adds those that show only before a mount's move, for places that have no clash as they are.
fn add_recalled(
  edit clashes: List<Clash>,
  take recalls: List<Recall>,
  solution: Solution,
  logbook: Logbook,
  reach: Reach,
) {
  claim only_adds_recalled(clashes, old clashes)

  if recalls.is_empty() { return }

  clashing = Set.of(clashes.map(clash => clash.place))
  var listed = clashes.map(clash => measurements_of(clash.contenders))
  for Recall { place, before, contenders, .. } in take recalls {
    invariant listed.is_empty() == clashes.is_empty()

    if clashing.has(place) or reach.all_agree(contenders.map(it => it.placement)) { continue }

    measurements = measurements_of(contenders)
    is_repeat = listed.any(others => others.has_all(measurements))
    if not is_repeat { listed.push(measurements) }

    item = solution.places[place].item
    times = contenders.map(it => logbook.measured(it.measurement).taken_at)
    is_across_move = times.any(at => solution.timeline.carrier(item, at, times[0]) != ship)
    clashes.push(Clash { place, contenders, is_across_move, only_before: before, is_repeat })
  }
}

spec fn only_adds_recalled(now: [Clash], was: [Clash]) -> Bool {
  was.size <= now.size
    and identical(now[..was.size], was)
    and (every index in was.size..now.size { now[index].only_before is not none })
    and (not was.is_empty() or now.first()?.is_repeat != true)
}

fn measurements_of(contenders: [Contender]) -> Set<Size> {
  Set.of(contenders.map(it => it.measurement))
}

// In the order that the sheet and a refusal have them.
pub fn Disagreements.listed_clashes(self) -> List<Clash> {
  claim result.is_empty() == @clashes.is_empty()

  @clashes.filter(clash => not clash.is_repeat)
}

// Leaving aside those that show only before a move, these are exactly the places whose readings
// don't all agree.
pub spec fn are_clashes_of(
  clashes: [Clash],
  solution: Solution,
  logbook: Logbook,
  reach: Reach,
) -> Bool {
  (every clash in clashes {
    clash.only_before is not none or is_faithful(clash, solution, logbook)
  }) and every id in 0..solution.places.size { is_judged(id, clashes, solution, logbook, reach) }
}

spec fn is_faithful(clash: Clash, solution: Solution, logbook: Logbook) -> Bool {
  not clash.is_repeat
    and solution.places.get(clash.place)?.is_meeting == clash.is_across_move
    and every measurement: Size {
      clash.involves(measurement) == solution.is_contender(measurement, clash.place, logbook)
    }
}

spec fn is_judged(
  id: Int,
  clashes: [Clash],
  solution: Solution,
  logbook: Logbook,
  reach: Reach,
) -> Bool {
  solution.places.get(id) is some(place)
    and (place.links.size + place.visitors.size > 200
      or shows_clash(id, clashes)
        != reach.each_pair_agrees(solution.placements_given(place, logbook)))
}

pub spec fn shows_clash(id: Int, clashes: [Clash]) -> Bool {
  any clash in clashes { clash.place == id and clash.only_before is none }
}

spec fn Clash.involves(self, measurement: Size) -> Bool {
  any it in @contenders { it.measurement == measurement }
}

// ## Failed fits

// Returns the positions of the fits that the sheet lists as failed.
pub fn Disagreements.failed_fits(self, solution: Solution) -> List<Size> {
  solution.fits.filter(fit => @verdicts.get(fit)?.has_failed == true)
}

pub spec fn Disagreements.has_failed(self, fit: Size) -> Bool {
  @verdicts.get(fit)?.has_failed == true
}

// ## What they put in doubt

// Returns the places that are in doubt for a disagreement of their own.
pub fn Disagreements.doubted_places(self, solution: Solution) -> Set<PlaceId> {
  claim every id in 0..solution.places.size { result.has(id) == @puts_in_doubt(id, solution) }

  clashing = Set.of(@clashes.map(clash => clash.place))
  disputed = @disputed_measurements()
  var doubted = Set<PlaceId>()
  for id, place in solution.places {
    invariant every other: PlaceId {
      doubted.has(other) == (other < id and @puts_in_doubt(other, solution))
    }

    if clashing.has(id)
        or place.links.any(link => @verdicts.get(link.proposal.measurement)?.has_failed == true)
        or (place.position?.link is some(link) and disputed.has(link.proposal.measurement))
        or (place.direction?.link is some(link) and disputed.has(link.proposal.measurement)) {
      doubted.add(id)
    }
  }

  doubted
}

// A measurement is *disputed* if it's in a clash across a mount's move. Such a clash is listed at
// one place, but its measurements locate others too.
fn Disagreements.disputed_measurements(self) -> Set<Size> {
  claim every measurement: Size { result.has(measurement) == @is_disputed(measurement) }

  var disputed = Set<Size>()
  for clash in @clashes {
    if clash.is_across_move { disputed.extend(clash.contenders.map(it => it.measurement)) }
  }

  disputed
}

// Whether the place has a clash, one of its measurements is a failed fit, or one in use is
// disputed.
pub spec fn Disagreements.puts_in_doubt(self, id: Int, solution: Solution) -> Bool {
  (any clash in @clashes { clash.place == id })
    or (solution.places.get(id) is some(place)
      and ((any link in place.links { @has_failed(link.proposal.measurement) })
        or (place.position?.link is some(link) and @is_disputed(link.proposal.measurement))
        or (place.direction?.link is some(link) and @is_disputed(link.proposal.measurement))))
}

spec fn Disagreements.is_disputed(self, measurement: Size) -> Bool {
  any clash in @clashes { clash.is_across_move and clash.involves(measurement) }
}
