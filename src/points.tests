// Readings that have no rotation.
import error
import ./entry { Entry }
import ./readout { exported, gaps, sheet_of, shown, steps, survey_of }
import ./samples { as_point, checked, corrected, item, measured, moved, point, settled }
import ./sheet

// Two stations that face different ways have each read the antenna.
fn stations() -> List<Entry> {
  [
    item("fore", "ship", :mark),
    item("aft", "ship", :mark),
    item("gps", "ship", :antenna),
    measured("s1", "fore", "ship", 0, [20.0, 0.0, 0.0], yaw: 90.0),
    measured("s2", "aft", "ship", 0, [0.0; 3]),
    point("g1", "gps", "fore", 1, [3.0, 16.0, 0.0]),
    point("g2", "gps", "aft", 2, [4.0, 3.0, 0.0]),
  ]
}

test "points from two stations agree, and give no direction" {
  expect exported(stations()) == "gps 4 3 0"
  expect steps("gps", stations()) == "s2 g2:position"
}

test "a gap has degrees only between two directions" {
  turned = [
    measured("g3", "gps", "ship", 3, [4.0, 3.0, 0.0], yaw: 1.0),
    measured("g4", "gps", "ship", 4, [4.0, 3.0, 0.0], yaw: 3.0),
    point("g5", "gps", "ship", 5, [4.0, 3.001, 0.0]),
  ]

  expect gaps(stations() + turned) == "g5 0mm, g4 1mm 0deg, g3 1mm 2deg, g2 1mm, g1 1mm"
}

test "a position is enough for a check, but not for a reference" {
  entries = stations() + [item("pin", "ship", :mark), point("p1", "pin", "gps", 3, [0.0; 3])]
  expect shown("pin", entries) == "waiting for gps"
  expect shown("pin", entries + [point("p2", "pin", "ship", 3, [1.0; 3])])
    == "provisional 1 1 1 for gps"
  expect survey_of(entries).frame("gps", "ship") fails error.Error { status: 409, .. }
  expect sheet_of(entries + [checked("c", "gps", "aft", 3, 5.0)]).checks[0].outcome == :passed
}

test "a mark's pending reading doesn't stop the export" {
  entries = [
    item("a", "ship", :mark),
    item("stn", "ship", :mark),
    item("gps", "ship", :antenna),
    point("a1", "a", "ship", 0, [0.0; 3]),
    point("g1", "gps", "ship", 0, [10.0, 3.0, -9.0]),
    measured("s1", "stn", "ship", 0, [4.0, 3.0, -2.0]),
    moved("move", "stn", 5),
    point("a2", "a", "stn", 6, [1.0, 0.0, 0.0]),
  ]

  expect sheet_of(entries).pending.map(it => it.measurement) == ["a2"]
  expect shown("a", entries) == "provisional 0 0 0 for stn" and exported(entries) == "gps 10 3 -9"
}

fn sensor_as_point() -> List<Entry> {
  stations() + [item("mru", "ship", :sensor), point("u1", "mru", "ship", 3, [1.0; 3])]
}

fn u2() -> Entry {
  measured("u2", "mru", "aft", 4, [1.002, 1.0, 1.0], yaw: 10.0)
}

test "a sensor needs a direction, which can come by a longer chain than its position" {
  expect shown("mru", sensor_as_point()) == "no_direction 1 1 1"
  expect exported(sensor_as_point()) == "refused for unsettled mru"

  entries = sensor_as_point() + [u2()]
  expect exported(entries) == "gps 4 3 0, mru 1 1 1 facing 0 0 10"
  expect steps("mru", entries) == "u1:position s2 u2:direction"
  expect survey_of(entries).changed_since(survey_of(sensor_as_point())) == ["mru"]
}

test "a doubt in the chain of a direction makes the item provisional" {
  entries = sensor_as_point() + [point("s3", "aft", "ship", 0, [1.0; 3])]
  expect shown("mru", entries + [u2()]) == "provisional 1 1 1 facing 0 0 10"

  survey = survey_of(entries)
  expect sheet.row(survey, 4, survey.frame("aft", "ship")).status == :provisional
}

test "a direction goes with the measurement that a point corrects or overrules" {
  ending = each(as_point(corrected("fix", "u2", "aft", [1.0; 3])), settled("s", "u1", "u2"))
  expect shown("mru", sensor_as_point() + [u2(), ending]) == "no_direction 1 1 1"
  expect shown("mru", sensor_as_point() + [corrected("fix", "u1", "ship", [1.0; 3])])
    == "located 1 1 1 facing 0 0 0"
}

// ## Across moves, with minutes counted from 09:00

fn gyro_on_mast() -> List<Entry> {
  [
    item("mast", "ship"),
    item("gyro", "mast", :sensor),
    measured("m1", "mast", "ship", 0, [10.0, 0.0, -5.0]),
    measured("y1", "gyro", "mast", 1, [0.0, 3.0, -4.0], yaw: 10.0),
    moved("move", "mast", 60),
  ]
}

fn mast_turned() -> List<Entry> {
  gyro_on_mast() + [measured("m3", "mast", "ship", 62, [12.0, 0.0, -5.0], yaw: 90.0)]
}

fn gyro_at(x: F64) -> Entry { point("y2", "gyro", "ship", 63, [x, 0.0, -9.0]) }

test "a mount's move leaves an item its direction, and its own move doesn't" {
  mast_as_point = point("m2", "mast", "ship", 61, [12.0, 0.0, -5.0])
  expect shown("mast", gyro_on_mast() + [mast_as_point]) == "located 12 0 -5"
  expect shown("gyro", gyro_on_mast() + [mast_as_point]) == "waiting for mast"

  var entries = mast_turned() + [mast_as_point]
  expect exported(entries) == "gyro 9 0 -9 facing 0 0 100"

  entries.push(gyro_at(9.003))
  expect exported(entries) == "gyro 9.003 0 -9 facing 0 0 100"
  expect steps("gyro", entries) == "y2:position m3 y1:direction"

  entries.extend([moved("own", "gyro", 120), point("y3", "gyro", "ship", 121, [9.0, 1.0, -9.0])])
  expect shown("gyro", entries) == "no_direction 9 1 -9"
  expect exported(entries) == "refused for unsettled gyro"
}

test "a direction that can't be carried is missing, and isn't a doubt" {
  expect shown("gyro", gyro_on_mast() + [gyro_at(9.0)]) == "no_direction 9 0 -9 for mast"
  antenna = [
    item("gps", "mast", :antenna),
    measured("g1", "gps", "mast", 1, [0.0; 3]),
    point("g2", "gps", "ship", 61, [1.0; 3]),
  ]

  expect shown("gps", gyro_on_mast() + antenna) == "located 1 1 1"
}

test "the reading that keeps the direction never brings back its position" {
  from_nowhere = [item("stn", "ship", :mark), point("y2", "gyro", "stn", 63, [0.0; 3])]
  expect shown("gyro", mast_turned() + from_nowhere) == "waiting for stn"
  expect steps("gyro", mast_turned() + from_nowhere) == ""
}

test "a point clashes with the position that it displaced, and holds up what rests on that" {
  pin = [item("pin", "ship", :mark), point("p1", "pin", "gyro", 2, [0.0; 3])]
  entries = mast_turned() + pin + [gyro_at(9.3)]
  expect gaps(entries) == "y2 0mm, y1 300mm 0deg"
  expect shown("pin", entries) == "provisional 10 3 -9"

  decided = entries + [settled("s", "y2", "y1")]
  expect shown("gyro", decided) == "no_direction 9.3 0 -9"
  expect shown("pin", decided) == "waiting for gyro"
}

test "a rotation that's corrected away or overruled doesn't outdate an earlier direction" {
  zeros = measured("zeros", "gyro", "ship", 62, [9.0, 0.0, -9.0])
  again = [
    moved("again", "mast", 70),
    measured("m4", "mast", "ship", 71, [12.0, 0.0, -5.0], yaw: 90.0),
    point("y3", "gyro", "ship", 72, [9.0, 0.0, -9.0]),
  ]

  entries = mast_turned() + [zeros, gyro_at(9.0)] + again
  expect exported(entries) == "refused for unsettled gyro, clashing gyro"

  ending = each(
    as_point(corrected("fix", "zeros", "ship", [9.0, 0.0, -9.0])),
    settled("s", "y2", "zeros"),
    settled("s", "y3", "zeros"),
  )

  expect exported(entries + [ending]) == "gyro 9 0 -9 facing 0 0 100"
}
