// Compares independently measured distances with the positions that were worked out. A check never
// changes a position.
import json { Json }
import ./convention { Millimetres, Rounded, rounded }
import ./logbook { Checked }
import ./solver { CheckEnds, Pair }
import ./survey { Survey }

// A check is `waiting` while either of its ends is unlocated, and a fit while it can't be made.
pub type Outcome = passed | failed | waiting

// Unless it `is_current`, this compares the check with where its ends were `before` a move at that
// time. The difference is measured minus computed.
pub data Comparison {
  id: Text,
  between: [Text; 2],
  by: Text,
  taken_at: Moment,
  is_current: Bool,
  before: Moment?,
  measured_m: Rounded,
  computed_m: Rounded?,
  difference_mm: Rounded?,
  tolerance_mm: Rounded,
  outcome: Outcome,
}

pub Comparison is Json

pub fn compare_all(survey: Survey) -> List<Comparison> {
  claim are_comparisons_of(result, survey)

  survey.solution.check_ends.map(ends => compare(survey, ends))
}

// There's one for each check, with the right outcome.
pub spec fn are_comparisons_of(comparisons: [Comparison], survey: Survey) -> Bool {
  comparisons.size == survey.solution.check_ends.size
    and every index, ends in survey.solution.check_ends {
      (comparisons[index].outcome == :failed) == is_contradicted(survey, ends)
        and (comparisons[index].outcome == :passed) == is_confirmed(survey, ends)
    }
}

pub spec fn is_contradicted(survey: Survey, ends: CheckEnds) -> Bool {
  contradicts(survey, ends.when_taken, ends.check) or contradicts(survey, ends.latest, ends.check)
}

// Nothing contradicts the check, and its ends are located: where they are now, or if they have
// parted, where they were when it was taken.
pub spec fn is_confirmed(survey: Survey, ends: CheckEnds) -> Bool {
  pair = if is_present(survey, ends.latest) { ends.latest } else { ends.when_taken }
  is_located(survey, pair) and not is_contradicted(survey, ends)
}

spec fn is_present(survey: Survey, pair: Pair) -> Bool {
  places = survey.solution.places
  places.get(pair.first)?.until is none and places.get(pair.second)?.until is none
}

spec fn is_located(survey: Survey, pair: Pair) -> Bool {
  places = survey.solution.places
  places.get(pair.first)?.position is not none and places.get(pair.second)?.position is not none
}

// Both places are located, and their distance is further from the measured one than is tolerated.
spec fn contradicts(survey: Survey, pair: Pair, check: Checked) -> Bool {
  first = survey.solution.places.get(pair.first)?.position else return false
  second = survey.solution.places.get(pair.second)?.position else return false
  error_mm = rounded((check.metres - (first.placement.at - second.placement.at).length()) * 1000.0)
  allowed_mm = check.tolerance_mm else survey.tolerance.mm
  error_mm > allowed_mm or error_mm < -allowed_mm
}

// Returns a comparison that fails, if either does. Otherwise it's the one with present positions,
// or if the ends have parted, with those from when the check was taken.
fn compare(survey: Survey, ends: CheckEnds) -> Comparison {
  claim (result.outcome == :failed) == is_contradicted(survey, ends)
  claim (result.outcome == :passed) == is_confirmed(survey, ends)

  latest = compare_with(survey, ends.latest, ends.check)
  if latest.outcome == :failed { return latest }
  when_taken = compare_with(survey, ends.when_taken, ends.check)
  if when_taken.outcome == :failed or not latest.is_current { when_taken } else { latest }
}

fn compare_with(survey: Survey, pair: Pair, check: Checked) -> Comparison {
  claim (result.outcome == :failed) == contradicts(survey, pair, check)
  claim (result.outcome != :waiting) == is_located(survey, pair)
  claim result.is_current == is_present(survey, pair)

  before = [pair.first, pair.second].filter_map(id => survey.solution.places[id].until).min()
  computed = distance_between(survey, pair)
  difference_mm = computed.map(metres => rounded((check.metres - metres) * 1000.0))
  tolerance_mm = check.tolerance_mm else survey.tolerance.mm
  Comparison {
    id: survey.logbook.id(check.position),
    between: [Text(survey.name(check.first)), Text(survey.name(check.second))],
    by: survey.logbook.records[check.position].author,
    taken_at: check.taken_at,
    is_current: before is none,
    before,
    measured_m: rounded(check.metres),
    computed_m: computed.map(rounded),
    difference_mm,
    tolerance_mm,
    outcome: outcome_of(difference_mm, tolerance_mm),
  }
}

fn distance_between(survey: Survey, pair: Pair) -> F64? {
  (first, second) =
    (try survey.solution.position(pair.first), try survey.solution.position(pair.second))
  (first - second).length()
}

fn outcome_of(difference_mm: Rounded?, tolerance_mm: Millimetres) -> Outcome {
  difference = difference_mm else return :waiting
  if -tolerance_mm <= difference <= tolerance_mm { :passed } else { :failed }
}
