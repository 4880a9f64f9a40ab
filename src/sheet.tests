// The sheet that comes of drawn fieldwork, which mixes every kind of entry with moves.
import ./convention { Tolerance }
import ./entry { Entry }
import ./fieldwork
import ./plain
import ./samples { logbook_of }

fn survey_of(entries: [Entry]) -> Survey { Survey(logbook_of(entries), Tolerance {}) }

test "at every point of a late upload, the measurements that count are those that should" (
  seed: u64,
  conventions: [Convention; 2],
) {
  var work = fieldwork.drawn(seed, 0.0, conventions)
  entries = work.uploaded_late()
  for arrived in 0..=entries.size {
    survey = survey_of(entries[..arrived])
    for item in survey.fitted_items() {
      links = survey.solution.places[item].links
      expect links.map(link => Text(survey.logbook.id(link.proposal.measurement))).sorted()
        == plain.counting_now(survey.name(item), entries[..arrived])
    }
  }
}

// Checks, and the past places that they bring in, are listed in the order of their upload.
fn sorted_sheet(entries: [Entry]) -> Sheet {
  survey = survey_of(entries)
  var found = sheet(survey, survey.frame("ship", "ship"))
  found.checks.sort_by(check => check.id[..])
  found.clashes.sort_by(
    clash => (clash.place.value.item[..], clash.place.value.before?.seconds() else -1)
  )
  found
}

test "late uploads give the same sheet as timely ones" (seed: u64, conventions: [Convention; 2]) {
  var work = fieldwork.drawn(seed, 2.5, conventions)
  expect sorted_sheet(work.uploaded_late()) == sorted_sheet(work.real.entries)
}
