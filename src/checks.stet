// Compares independently measured distances with the positions that were worked out. A check never
// changes a position.
import json { Json }
import ./convention { Millimetres, Rounded, rounded }
import ./solver { CheckEnds }
import ./survey { Survey }

// A check is `waiting` while either of its ends is unlocated.
pub type Outcome = passed | failed | waiting

// `is_current` is false if one end has since moved without the other. The check is then compared
// with where they were when it was taken. The difference is measured minus computed.
pub data Comparison {
  id: Text,
  between: [Text; 2],
  by: Text,
  taken_at: Moment,
  is_current: Bool,
  measured_m: Rounded,
  computed_m: Rounded?,
  difference_mm: Rounded?,
  tolerance_mm: Rounded,
  outcome: Outcome,
}

pub Comparison is Json

pub fn compare_all(survey: Survey) -> List<Comparison> {
  claim result.size == survey.solution.check_ends.size
  claim every index, ends in survey.solution.check_ends {
    (result[index].outcome == :failed) == is_contradicted(survey, ends)
  }

  survey.solution.check_ends.map(ends => compare(survey, ends))
}

// Both ends are located, and their distance is further from the measured one than is tolerated.
pub spec fn is_contradicted(survey: Survey, ends: CheckEnds) -> Bool {
  first = survey.solution.places.get(ends.first)?.fix else return false
  second = survey.solution.places.get(ends.second)?.fix else return false
  error_mm = rounded((ends.check.metres - (first.pose.at - second.pose.at).length()) * 1000.0)
  allowed_mm = ends.check.tolerance_mm else survey.tolerance.mm
  error_mm > allowed_mm or error_mm < -allowed_mm
}

fn compare(survey: Survey, ends: CheckEnds) -> Comparison {
  claim (result.outcome == :failed) == is_contradicted(survey, ends)

  check = ends.check
  computed = distance_between(survey, ends)
  difference_mm = computed.map(metres => rounded((check.metres - metres) * 1000.0))
  tolerance_mm = check.tolerance_mm else survey.tolerance.mm
  Comparison {
    id: survey.logbook.id(check.position),
    between: [Text(survey.name(check.first)), Text(survey.name(check.second))],
    by: survey.logbook.records[check.position].author,
    taken_at: check.taken_at,
    is_current: ends.is_current,
    measured_m: rounded(check.metres),
    computed_m: computed.map(rounded),
    difference_mm,
    tolerance_mm,
    outcome: outcome_of(difference_mm, tolerance_mm),
  }
}

fn distance_between(survey: Survey, ends: CheckEnds) -> F64? {
  (first, second) = (try survey.solution.pose(ends.first), try survey.solution.pose(ends.second))
  (first.at - second.at).length()
}

fn outcome_of(difference_mm: Rounded?, tolerance_mm: Millimetres) -> Outcome {
  difference = difference_mm else return :waiting
  if -tolerance_mm <= difference <= tolerance_mm { :passed } else { :failed }
}
