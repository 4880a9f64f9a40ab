// An item that's measured again after a mount above it has moved. Minutes are counted from 09:00.
import error
import random { Rng }
import ./entry { Entry }
import ./model { item_count, name, Ship }
import ./readout { sheet_of, summary, survey_of }
import ./samples {
  antenna_on_mast, checked, corrected, item, logbook_of, mast_moves, measured, minute, moved,
  settled, withdrawn,
}
import ./sheet
import ./solver { Limits }

const level = "facing 0 0 0"

fn g2_from_mast(y: F64) -> Entry { measured("g2", "gps", "mast", 62, [0.0, y, -4.0]) }
fn g2_from_ship(y: F64) -> Entry { measured("g2", "gps", "ship", 62, [12.0, y, -9.0]) }

fn mru_from_gps() -> List<Entry> {
  [item("mru", "ship", :sensor), measured("u1", "mru", "gps", 2, [0.0, 0.0, 9.0])]
}

test "readings from either side of a mount's move clash, unless they're within the tolerance" {
  entries = antenna_on_mast() + mast_moves()
  clashing = entries + [each(g2_from_mast(3.3), g2_from_ship(3.3))]
  expect summary(clashing) == [
    "gps provisional 12 3.3 -9 {level}",
    "g2 0mm 0deg, g1 300mm 0deg",
    "refused for unsettled gps, clashing gps",
  ]
  expect sheet_of(clashing).clashes[0].place.value == sheet.PlaceName { item: "gps", before: none }
  expect summary(entries + [g2_from_mast(3.004)])
    == ["gps located 12 3.004 -9 {level}", "gps 12 3.004 -9 {level}"]
}

fn disputed() -> List<Entry> {
  antenna_on_mast() + mru_from_gps() + mast_moves() + [g2_from_mast(3.3)]
}

fn in_dispute() -> List<Text> {
  [
    "gps provisional 12 3.3 -9 {level}",
    "mru provisional 10 3 0 {level}",
    "g2 0mm 0deg, g1 300mm 0deg",
    "refused for unsettled gps mru, clashing gps",
  ]
}

test "what rests on the earlier reading is provisional too" {
  expect summary(disputed()) == in_dispute()
}

test "keeping the later reading recomputes what was measured by way of the earlier" {
  entries =
    antenna_on_mast() + mru_from_gps() + mast_moves() + [each(g2_from_mast(3.3), g2_from_ship(3.3))]
  expect summary(entries + [settled("s", "g2", "g1")]) == [
    "gps located 12 3.3 -9 {level}",
    "mru located 10 3.3 0 {level}",
    "gps 12 3.3 -9 {level}, mru 10 3.3 0 {level}",
  ]
}

test "a clash opens again if the earlier reading was kept before the move was reported" {
  entries = antenna_on_mast() + mru_from_gps() + [g2_from_mast(3.3)]
  decisions = [settled("first", "g2", "g1"), settled("second", "g1", "g2")]
  expect summary(entries + decisions[each(0, 1)..] + mast_moves()) == in_dispute()
}

test "a withdrawal, a correction or the item's own move ends the clash" {
  as_at_first = [
    "gps located 12 3 -9 {level}",
    "mru located 10 3 0 {level}",
    "gps 12 3 -9 {level}, mru 10 3 0 {level}",
  ]
  expect summary(disputed() + [withdrawn("w", "g2")]) == as_at_first
  expect summary(disputed() + [corrected("fix", "g2", "mast", [0.0, 3.0, -4.0])]) == as_at_first
  expect summary(disputed() + [corrected("fix", "g1", "mast", [0.0, 3.3, -4.0])]) == [
    "gps located 12 3.3 -9 {level}",
    "mru located 10 3.3 0 {level}",
    "gps 12 3.3 -9 {level}, mru 10 3.3 0 {level}",
  ]
  expect summary(disputed() + [moved("own", "gps", 61)]) == [
    "gps located 12 3.3 -9 {level}",
    "mru located 10 3 0 {level}",
    "gps 12 3.3 -9 {level}, mru 10 3 0 {level}",
  ]
}

test "readings aren't compared until the mount's new place is located" {
  entries = antenna_on_mast() + [moved("move", "mast", 60), g2_from_ship(3.3)]
  expect summary(entries) == ["gps located 12 3.3 -9 {level}", "gps 12 3.3 -9 {level}"]
  expect sheet_of(entries).pending.is_empty()
  expect summary(entries + mast_moves()[1..]) == [
    "gps provisional 12 3.3 -9 {level}",
    "g2 0mm 0deg, g1 300mm 0deg",
    "refused for unsettled gps, clashing gps",
  ]
}

// The sensor is measured from the antenna between two moves of the mast.
fn bad_reading_between_moves() -> List<Entry> {
  antenna_on_mast() + mast_moves() + [
    item("mru", "ship", :sensor),
    checked("c", "mast", "gps", 2, 5.0),
    g2_from_mast(4.0),
    measured("u1", "mru", "gps", 63, [0.0, -3.0, 9.0]),
    moved("again", "mast", 120),
    measured("m3", "mast", "ship", 121, [14.0, 0.0, -5.0]),
    measured("g3", "gps", "mast", 122, [0.0, 3.0, -4.0]),
  ]
}

test "a bad reading between two moves holds up the export until it's overruled" {
  expect summary(bad_reading_between_moves()) == [
    "gps provisional 14 3 -9 {level}",
    "mru provisional 12 1 0 {level}",
    "g3 0mm 0deg, g2 1000mm 0deg, g1 0mm 0deg",
    "refused for unsettled gps mru, clashing gps",
  ]
  expect summary(bad_reading_between_moves() + [settled("s", "g3", "g2")]) == [
    "gps located 14 3 -9 {level}",
    "mru located 12 0 0 {level}",
    "gps 14 3 -9 {level}, mru 12 0 0 {level}",
  ]
}

test "a move and a new reading don't end a clash that nobody settled" {
  entries =
    antenna_on_mast() + [measured("other", "gps", "mast", 2, [0.0, 3.008, -4.0])] + mast_moves()
  expect summary(entries + [g2_from_mast(3.0)]) == [
    "gps provisional 12 3 -9 {level}",
    "g2 0mm 0deg, other 8mm 0deg, g1 0mm 0deg",
    "refused for unsettled gps, clashing gps",
  ]
  expect summary(entries + [g2_from_mast(3.004)]) == [
    "gps provisional 12 3.004 -9 {level}",
    "g2 0mm 0deg, other 4mm 0deg, g1 4mm 0deg",
    "refused for unsettled gps, clashing gps",
  ]
}

test "readings clash in direction too" {
  turned = measured("g2", "gps", "mast", 62, [0.0, 3.0, -4.0], yaw: 0.06)
  expect summary(antenna_on_mast() + mast_moves() + [turned]) == [
    "gps provisional 12 3 -9 facing 0 0 0.06",
    "g2 0mm 0deg, g1 0mm 0.06deg",
    "refused for unsettled gps, clashing gps",
  ]
}

test "a clash outlasts another move of the mount, or a later one of the item" {
  expect summary(disputed() + [moved("again", "mast", 120)]) == [
    "gps waiting for mast",
    "mru provisional 10 3 0 {level}",
    "g2 0mm 0deg, g1 300mm 0deg",
    "refused for unsettled gps mru, clashing gps",
  ]

  afterward = [moved("own", "gps", 120), measured("g3", "gps", "mast", 121, [0.0; 3])]
  expect summary(disputed() + afterward) == [
    "gps located 12 0 -5 {level}",
    "mru provisional 10 3 0 {level}",
    "g2 0mm 0deg, g1 300mm 0deg",
    "refused for unsettled mru, clashing gps",
  ]
}

test "readings meet at the earlier moment, if only that is located" {
  entries = antenna_on_mast() + mru_from_gps() + [moved("move", "mast", 60), g2_from_mast(3.3)]
  expect summary(entries) == [
    "gps waiting for mast",
    "mru provisional 10 3 0 {level}",
    "g1 0mm 0deg, g2 300mm 0deg",
    "refused for unsettled gps mru, clashing gps",
  ]
  expect sheet_of(entries).clashes[0].place.value.before == minute(60)
}

test "readings from ashore are compared once their mount is located aboard" {
  ashore = antenna_on_mast() + [withdrawn("w", "m1"), moved("quay", "mast", 60), g2_from_mast(3.3)]
  aboard = [moved("aboard", "mast", 120), measured("m3", "mast", "ship", 121, [14.0, 0.0, -5.0])]
  expect summary(ashore) == ["gps waiting for mast", "refused for unsettled gps"]
  expect summary(ashore + aboard) == [
    "gps provisional 14 3.3 -9 {level}",
    "g2 0mm 0deg, g1 300mm 0deg",
    "refused for unsettled gps, clashing gps",
  ]
}

// The mast is moved again and again, and the antenna's readings creep by this much each time.
fn creeping(moves: u16, metres: F64) -> List<Entry> {
  var entries = antenna_on_mast()
  for n in 1..=moves {
    entries.extend([
      moved("move{n}", "mast", n + 1),
      measured("mast{n}", "mast", "ship", n + 1, [10.0, 0.0, -5.0]),
      measured("gps{n}", "gps", "mast", n + 1, [0.0, 3.0 + F64(n) * metres, -4.0]),
    ])
  }

  entries
}

test "readings are compared however many moves lie between, and each adds one step of work" {
  expect sheet_of(creeping(500, 0.000_01)).clashes.is_empty()
  expect sheet_of(creeping(500, 0.000_010_01)).clashes.size == 1

  work_for_places = 5
  logbook = logbook_of(creeping(500, 0.0))
  _ = solver.solve(logbook, Limits { work: work_for_places + 501 })
  expect solver.solve(logbook, Limits { work: work_for_places + 500 }) fails error.Error {
    status: 409,
    ..,
  }
}

// ## Against a model of a real ship

const sensor = item_count - 1

// `stay` counts the sensor's own moves until then.
data Reading { id: Text, stay: Int, is_good: Bool }

// A stud on the deck, which was measured from the sensor at some time, and is truly at the origin.
data Stud { name: Text, stay: Int }

// Mounts and marks are moved, and are measured only now and then, but without error. Some of the
// sensor's readings are wrong, each in its own way.
data History { entries: List<Entry>, readings: List<Reading>, studs: List<Stud> }

fn History.new(seed: u64) -> History {
  var rng = random.new(seed)
  var real = Ship(edit rng), readings = List<Reading>(), studs = List<Stud>(), stay = 0
  diligence = 1 + rng.below(4)
  for round in 0..7 {
    for other in 1..sensor {
      if rng.below(4) < diligence { real.measure(other, rng.below(other)) }
    }

    for _ in 0..rng.below(3) {
      reading = Reading { id: "r{readings.size}", stay, is_good: rng.below(3) != 0 }
      reference = rng.below(sensor)
      var seen = real.seen(sensor, reference)
      if not reading.is_good { seen[0][3] += F64(1 + readings.size) }
      real.enter(reading.id, sensor, reference, seen)
      readings.push(reading)
    }

    stud = item_count + round
    real.entries.push(item(name(stud), "ship", :mark))
    real.enter("stud{round}", stud, sensor, real.seen(0, sensor))
    studs.push(Stud { name: name(stud), stay })

    moving = if rng.below(2) == 0 { real.mounts[sensor] } else { rng.below(item_count) }
    if moving == sensor { stay += 1 }
    if moving != 0 { real.move(moving, edit rng) }
  }

  History { entries: real.entries, readings, studs }
}

// The times that a reading can be carried to, as shown by the studs that it locates on its own.
fn History.reach(self, reading: Reading) -> Set<Text> {
  others = @readings.filter(other => other != reading).map(other => other.id)
  shown = sheet_of(@entries.filter(entry => not others.has(entry.id)))
  placed = shown.items.filter(row => row.offset is not none).map(row => row.name)
  Set.of(@studs.map(stud => stud.name).filter(stud => placed.has(stud)))
}

fn expect_every_disagreement_is_shown(seed: u64) {
  history = History(seed)
  survey = survey_of(history.entries)
  clashes = sheet_of(history.entries).clashes.map(clash => clash.measurements.map(it => it.id))
  reaches = history.readings.map(reading => history.reach(reading))
  var contradicted = Set<Text>()
  for i, a in history.readings {
    for j, b in history.readings[..i] {
      is_listed = clashes.any(ids => ids.has(a.id) and ids.has(b.id))
      if a.stay != b.stay { expect not is_listed }
      if not (a.is_good and b.is_good) and reaches[i].has_any(reaches[j]) {
        expect is_listed
        contradicted.extend([a.id, b.id])
      }
    }
  }

  for ids in clashes {
    expect history.readings.any(it => ids.has(it.id) and not it.is_good)
  }

  for number in survey.items_except_ship() {
    rests_on = survey.solution.chain(number).values().map(link => link.proposal.measurement)
    if rests_on.any(position => contradicted.has(survey.logbook.id(position))) {
      expect survey.status(number) == :provisional
    }
  }
}

test "two readings that disagree at any moment clash, and nothing final rests on either" {
  // With the first five, a reading gets there only by being handed from one mount to another. With
  // the rest, a reference is moved while the sensor stands still.
  rare_seeds = [1123, 4164, 20563, 43196, 56781, 132191, 135656, 181032, 241654, 258531, 297989]
  for seed in List.filled_by(400, n => n) + rare_seeds {
    expect_every_disagreement_is_shown(u64(seed))
  }
}

test "once a good reading is kept over the bad ones before it, what they located is put right" (
  seed: u64,
) {
  history = History(seed)
  kept = history.readings.last_where(reading => reading.is_good) else return
  var entries = copy history.entries, is_earlier = true
  for reading in history.readings {
    if reading == kept { is_earlier = false }
    if reading.is_good or reading.stay != kept.stay { continue }
    id = "not-{reading.id}"
    entries.push(
      if is_earlier { settled(id, kept.id, reading.id) } else { withdrawn(id, reading.id) }
    )
  }

  rows = sheet_of(entries).items
  for stud in history.studs.filter(stud => stud.stay == kept.stay) {
    at = rows.first_where(row => row.name == stud.name)?.offset else continue
    expect at.x == 0 and at.y == 0 and at.z == 0
  }
}
