// Readings that have no rotation.
import error
import ./entry { Entry }
import ./readout { exported, gaps, sheet_of, shown, steps, survey_of }
import ./samples { as_point, checked, corrected, item, measured, moved, point, settled }
import ./sheet

// Two stations that face different ways have each read the antenna.
fn stations() -> List<Entry> {
  [
    item("fore", "ship", :mark),
    item("aft", "ship", :mark),
    item("gps", "ship", :antenna),
    measured("s1", "fore", "ship", 0, [20.0, 0.0, 0.0], yaw: 90.0),
    measured("s2", "aft", "ship", 0, [0.0; 3]),
    point("g1", "gps", "fore", 1, [3.0, 16.0, 0.0]),
    point("g2", "gps", "aft", 2, [4.0, 3.0, 0.0]),
  ]
}

test "points from two stations agree, and give no direction" {
  expect exported(stations()) == "gps 4 3 0"
  expect steps("gps", stations()) == "s2 g2:position"
}

test "a gap has degrees only between two directions" {
  turned = [
    measured("g3", "gps", "ship", 3, [4.0, 3.0, 0.0], yaw: 1.0),
    measured("g4", "gps", "ship", 4, [4.0, 3.0, 0.0], yaw: 3.0),
    point("g5", "gps", "ship", 5, [4.0, 3.001, 0.0]),
  ]

  expect gaps(stations() + turned) == "g5 0mm, g4 1mm 0deg, g3 1mm 2deg, g2 1mm, g1 1mm"
}

test "a position is enough for a check, but not for a reference" {
  entries = stations() + [item("pin", "ship", :mark), point("p1", "pin", "gps", 3, [0.0; 3])]
  expect shown("pin", entries) == "waiting for gps"
  expect shown("pin", entries + [point("p2", "pin", "ship", 3, [1.0; 3])])
    == "provisional 1 1 1 for gps"
  expect survey_of(entries).frame("gps", "ship") fails error.Error { status: 409, .. }
  expect sheet_of(entries + [checked("c", "gps", "aft", 3, 5.0)]).checks[0].outcome == :passed
}

fn sensor_as_point() -> List<Entry> {
  stations() + [item("mru", "ship", :sensor), point("u1", "mru", "ship", 3, [1.0; 3])]
}

fn u2() -> Entry {
  measured("u2", "mru", "aft", 4, [1.002, 1.0, 1.0], yaw: 10.0)
}

test "a sensor needs a direction, which can come by a longer chain than its position" {
  expect shown("mru", sensor_as_point()) == "no_direction 1 1 1"
  expect exported(sensor_as_point()) == "refused for mru"

  entries = sensor_as_point() + [u2()]
  expect exported(entries) == "gps 4 3 0, mru 1 1 1 facing 0 0 10"
  expect steps("mru", entries) == "u1:position s2 u2:direction"
  expect survey_of(entries).changed_since(survey_of(sensor_as_point())) == ["mru"]
}

test "a doubt in the chain of a direction makes the item provisional" {
  entries = sensor_as_point() + [point("s3", "aft", "ship", 0, [1.0; 3])]
  expect shown("mru", entries + [u2()]) == "provisional 1 1 1 facing 0 0 10"

  survey = survey_of(entries)
  expect sheet.row(survey, 4, survey.frame("aft", "ship")).status == :provisional
}

test "a direction goes with the measurement that a point corrects or overrules" {
  ending = each(as_point(corrected("fix", "u2", "aft", [1.0; 3])), settled("s", "u1", "u2"))
  expect shown("mru", sensor_as_point() + [u2(), ending]) == "no_direction 1 1 1"
  expect shown("mru", sensor_as_point() + [corrected("fix", "u1", "ship", [1.0; 3])])
    == "located 1 1 1 facing 0 0 0"
}
