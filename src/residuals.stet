// Decides whether each fit has failed, by the distances that it leaves.
import ./convention { Rounded, rounded, Tolerance }
import ./logbook { Logbook }
import ./solver { Recall, Solution }

// How a fit came out, with a residual for each point of its sighting.
pub type Verdict { pub readonly residuals_mm: List<Rounded>, pub readonly has_failed: Bool }

fn Verdict.new(metres: [F64], tolerance: Tolerance) -> Verdict {
  claim result.has_failed == any mm in result.residuals_mm { mm > tolerance.mm }

  residuals_mm = metres.map(it => rounded(it * 1000.0))
  has_failed = residuals_mm.any(mm => mm > tolerance.mm)
  Verdict { residuals_mm, has_failed }
}

// One time that a fit was made. A detour or a meeting can make it again, to its points' places at
// another time, and so can a recall from before a mount's move.
data Trial { fit: Size, verdict: Verdict }

// Returns a verdict for each fit that isn't waiting, by its position in the logbook. That's the one
// of its first trial that failed, or else of its first trial.
pub fn verdicts(
  solution: Solution,
  recalls: [Recall],
  logbook: Logbook,
  tolerance: Tolerance,
) -> Map<Size, Verdict> {
  var trials = trials_in(solution, logbook, tolerance)
  trials.append(recalled_failures(recalls, tolerance))

  var found = Map<Size, Verdict>()
  for Trial { fit, verdict } in take trials {
    if found.get(fit) is not some(chosen) or (verdict.has_failed and not chosen.has_failed) {
      found[fit] = verdict
    }
  }

  found
}

// Those for the place where the fit was taken come first, and then those for the latest places.
fn trials_in(solution: Solution, logbook: Logbook, tolerance: Tolerance) -> List<Trial> {
  var ranked = List<((Bool, Moment), Trial)>()
  for place in solution.places {
    for link in place.contender_links() {
      metres = solution.residuals(link, logbook) else continue
      taken_at = link.proposal.taken_at
      is_as_taken = place.since <= taken_at and (place.until is not some(end) or taken_at < end)
      trial = Trial { fit: link.proposal.measurement, verdict: Verdict(metres, tolerance) }
      ranked.push(((is_as_taken, place.since), trial))
    }
  }

  ranked.sort_by(((rank, _)) => rank)
  var trials = List<Trial>()
  while ranked.pop() is some((_, trial)) { trials.push(trial) }
  trials
}

// A fit that's waiting now isn't shown as passed because it could once be made.
fn recalled_failures(recalls: [Recall], tolerance: Tolerance) -> List<Trial> {
  recalls
    .flat_map(recall => recall.residuals)
    .map(((fit, metres)) => Trial { fit, verdict: Verdict(metres, tolerance) })
    .filter(trial => trial.verdict.has_failed)
}
