// Decides whether each fit has failed, by the distances that it leaves.
import ./convention { Rounded, rounded, Tolerance }
import ./logbook { Logbook }
import ./solver { Solution }

// How a fit came out, with a residual for each point of its sighting.
pub type Verdict { pub readonly residuals_mm: List<Rounded>, pub readonly has_failed: Bool }

fn Verdict.new(metres: [F64], tolerance: Tolerance) -> Verdict {
  claim result.has_failed == any mm in result.residuals_mm { mm > tolerance.mm }

  residuals_mm = metres.map(it => rounded(it * 1000.0))
  has_failed = residuals_mm.any(mm => mm > tolerance.mm)
  Verdict { residuals_mm, has_failed }
}

// One time that a fit was made, for the place that its item had `since` then.
data Trial { fit: Size, verdict: Verdict, is_as_taken: Bool, since: Moment }

// Returns a verdict for each fit that isn't waiting, by its position in the logbook. A detour can
// make a fit again, to its points' places at another time. Then a failure is the one that counts.
// So does one among the residuals that were `recalled` from before a mount's move.
pub fn verdicts(
  solution: Solution,
  recalled: [(Size, List<F64>)],
  logbook: Logbook,
  tolerance: Tolerance,
) -> Map<Size, Verdict> {
  var trials = List<Trial>()
  for place in solution.places {
    for link in place.contender_links() {
      metres = solution.residuals(link, logbook) else continue
      taken_at = link.proposal.taken_at
      trials.push(Trial {
        fit: link.proposal.measurement,
        verdict: Verdict(metres, tolerance),
        is_as_taken: place.since <= taken_at and (place.until is not some(end) or taken_at < end),
        since: place.since,
      })
    }
  }

  var found = Map<Size, Verdict>()
  trials.sort_by(it => (it.verdict.has_failed, it.is_as_taken, it.since))
  for trial in take trials { found[trial.fit] = trial.verdict }
  for (fit, metres) in recalled {
    verdict = Verdict(metres, tolerance)
    if verdict.has_failed and found.get(fit)?.has_failed != true { found[fit] = verdict }
  }

  found
}
