// An item that's measured again after a mount above it has moved.
import ./convention { Tolerance }
import ./entry { Entry }
import ./export
import ./samples {
  checked, corrected, item, logbook_of, measured, minute, moved, settled, withdrawn,
}
import ./sheet { Sheet }
import ./survey { Survey }

fn survey_of(entries: [Entry]) -> Survey { Survey(logbook_of(entries), Tolerance {}) }

fn sheet_of(entries: [Entry]) -> Sheet {
  survey = survey_of(entries)
  sheet.sheet(survey, survey.frame("ship", "ship"))
}

// Returns each antenna's and sensor's status and position, then each clash with its gaps in mm, and
// then whether there's an export.
fn summary(entries: [Entry]) -> Text {
  shown = sheet_of(entries)
  var parts = List<Text>()
  for row in shown.items.filter(row => row.kind is :antenna | :sensor) {
    numbers = if row.offset is some(at) {
      List.filled_by(3, i => [at.x, at.y, at.z][i])
    } else {
      []
    }

    words = numbers.map(number => number.text().without_trailing_zeros())
    parts.push(([row.name, Text(row.status.name)] + words).join(" "))
  }

  for clash in shown.clashes {
    gaps = clash.measurements.map(it => "{it.id} {it.gap.mm.text().without_trailing_zeros()}")
    parts.push("clash {gaps.join(" ")}")
  }

  survey = survey_of(entries)
  _ = export.export(survey, survey.frame("ship", "ship")) catch _ {
    return "{parts.join(", ")}: refused"
  }

  "{parts.join(", ")}: exported"
}

// These count minutes from 09:00.
fn rigging() -> List<Entry> {
  [
    item("mast", "ship"),
    item("gps", "mast", :antenna),
    measured("m1", "mast", "ship", 0, [10.0, 0.0, -5.0]),
    measured("g1", "gps", "mast", 1, [0.0, 3.0, -4.0]),
  ]
}

fn mast_moves() -> List<Entry> {
  [moved("move", "mast", 60), measured("m2", "mast", "ship", 61, [12.0, 0.0, -5.0])]
}

fn g2_from_mast(y: F64) -> Entry { measured("g2", "gps", "mast", 62, [0.0, y, -4.0]) }
fn g2_from_ship(y: F64) -> Entry { measured("g2", "gps", "ship", 62, [12.0, y, -9.0]) }

fn mru_from_gps() -> List<Entry> {
  [item("mru", "ship", :sensor), measured("u1", "mru", "gps", 2, [0.0, 0.0, 9.0])]
}

test "readings from either side of a mount's move clash, unless they're within the tolerance" {
  entries = rigging() + mast_moves()
  clashing = entries + [each(g2_from_mast(3.3), g2_from_ship(3.3))]
  expect summary(clashing) == "gps provisional 12 3.3 -9, clash g2 0 g1 300: refused"
  expect sheet_of(clashing).clashes[0].place.value == sheet.PlaceName { item: "gps", before: none }
  expect summary(entries + [g2_from_mast(3.004)]) == "gps located 12 3.004 -9: exported"
}

fn disputed() -> List<Entry> {
  rigging() + mru_from_gps() + mast_moves() + [g2_from_mast(3.3)]
}

const in_dispute = "gps provisional 12 3.3 -9, mru provisional 10 3 0, clash g2 0 g1 300: refused"

test "what rests on the earlier reading is provisional too" {
  expect summary(disputed()) == in_dispute
}

test "keeping the later reading recomputes what was measured by way of the earlier" {
  entries = rigging() + mru_from_gps() + mast_moves() + [each(g2_from_mast(3.3), g2_from_ship(3.3))]
  expect summary(entries + [settled("s", "g2", "g1")])
    == "gps located 12 3.3 -9, mru located 10 3.3 0: exported"
}

test "a clash opens again if the earlier reading was kept before the move was reported" {
  entries = rigging() + mru_from_gps() + [g2_from_mast(3.3)]
  decisions = [settled("first", "g2", "g1"), settled("second", "g1", "g2")]
  expect summary(entries + decisions[each(0, 1)..] + mast_moves()) == in_dispute
}

test "a withdrawal, a correction or the item's own move ends the clash" {
  as_at_first = "gps located 12 3 -9, mru located 10 3 0: exported"
  expect summary(disputed() + [withdrawn("w", "g2")]) == as_at_first
  expect summary(disputed() + [corrected("fix", "g2", "mast", [0.0, 3.0, -4.0])]) == as_at_first
  expect summary(disputed() + [corrected("fix", "g1", "mast", [0.0, 3.3, -4.0])])
    == "gps located 12 3.3 -9, mru located 10 3.3 0: exported"
  expect summary(disputed() + [moved("own", "gps", 61)])
    == "gps located 12 3.3 -9, mru located 10 3 0: exported"
}

test "readings aren't compared until the mount's new place is located" {
  entries = rigging() + [moved("move", "mast", 60), g2_from_ship(3.3)]
  expect summary(entries) == "gps located 12 3.3 -9: exported"
  expect sheet_of(entries).pending.is_empty()
  expect summary(entries + mast_moves()[1..])
    == "gps provisional 12 3.3 -9, clash g2 0 g1 300: refused"
}

// The sensor is measured from the antenna between two moves of the mast.
fn bad_reading_between_moves() -> List<Entry> {
  rigging() + mast_moves() + [
    item("mru", "ship", :sensor),
    checked("c", "mast", "gps", 2, 5.0),
    g2_from_mast(4.0),
    measured("u1", "mru", "gps", 63, [0.0, -3.0, 9.0]),
    moved("again", "mast", 120),
    measured("m3", "mast", "ship", 121, [14.0, 0.0, -5.0]),
    measured("g3", "gps", "mast", 122, [0.0, 3.0, -4.0]),
  ]
}

test "a bad reading between two moves holds up the export until it's overruled" {
  expect summary(bad_reading_between_moves())
    == "gps provisional 14 3 -9, mru provisional 12 1 0, clash g3 0 g2 1000 g1 0: refused"
  expect summary(bad_reading_between_moves() + [settled("s", "g3", "g2")])
    == "gps located 14 3 -9, mru located 12 0 0: exported"
}

test "a move and a new reading don't end a clash that nobody settled" {
  entries = rigging() + [measured("other", "gps", "mast", 2, [0.0, 3.008, -4.0])] + mast_moves()
  expect summary(entries + [g2_from_mast(3.0)])
    == "gps provisional 12 3 -9, clash g2 0 other 8 g1 0: refused"
  expect summary(entries + [g2_from_mast(3.004)])
    == "gps provisional 12 3.004 -9, clash g2 0 other 4 g1 4: refused"
}
