// Surveys that are made with a total station. Minutes are counted from 09:00.
import error
import random
import ./entry { Entry }
import ./readout { exported, gaps, outcomes, sheet_of, shown, steps, survey_of }
import ./samples {
  as_point, checked, corners, corrected, deck, fitted, item, logbook_of, mast_moves, measured,
  moved, point, refitted, settled, Sight, sight, withdrawn,
}
import ./solver

fn good_deck() -> List<Entry> { deck(corners()) }

const station = "4 3 -2 facing 0 0 90"
const marks = "a1:position b1:position c1:position d1:position"

test "a station is found from its marks, and an antenna from the station" {
  expect shown("stn", good_deck()) == "located {station}"
  expect outcomes(good_deck()) == "f1 passed 0 0 0 0"
  expect exported(good_deck() + [checked("tape", "a", "c", 12, 10.0)]) == "gps 10 3 -9"
  expect steps("gps", good_deck()) == "{marks} f1 g1:position"

  expect shown("gps", good_deck() + [point("g2", "gps", "ship", 12, [10.0, 3.004, -9.0])])
    == "located 10 3.004 -9"
  expect gaps(good_deck() + [point("g2", "gps", "ship", 12, [10.0, 3.3, -9.0])])
    == "g2 0mm, g1 300mm"
}

// Marks on a sensor's case, as they're read and as its drawing has them.
fn case_marks(reference: Str) -> List<Entry> {
  ["p", "q", "r"].map(name => item(name, "mru", :mark)) + [
    point("p1", "p", reference, 13, [1.0, 1.0, 1.0]),
    point("q1", "q", reference, 13, [1.0, 0.7, 1.0]),
    point("r1", "r", reference, 13, [1.0, 1.0, 1.2]),
  ]
}

fn drawing() -> List<Sight> {
  [sight("p", 0.0, 0.0, 0.0), sight("q", 0.3, 0.0, 0.0), sight("r", 0.0, 0.2, 0.0)]
}

fn sensor_as_point() -> List<Entry> {
  good_deck() + [item("mru", "ship", :sensor), point("u1", "mru", "stn", 12, [1.0; 3])]
}

test "a sensor gets its direction from marks on its case" {
  expect shown("mru", sensor_as_point()) == "no_direction 3 4 -1"
  expect exported(sensor_as_point()) == "refused for unsettled mru"

  entries = sensor_as_point() + case_marks("stn") + [fitted("f2", "mru", 14, drawing())]
  expect exported(entries) == "gps 10 3 -9, mru 3 4 -1 facing 90 0 0"
  expect steps("mru", entries)
    == "{marks} f1 u1:position p1:position q1:position r1:position f2:direction"
}

test "a station can give a direction to one of its own points" {
  entries = good_deck() + [measured("a2", "a", "stn", 12, [-3.0, 4.0, 2.0])]
  expect shown("a", entries) == "located 0 0 0 facing 0 0 90"
  expect steps("a", entries) == "{marks} f1 a2:direction"
  expect steps("gps", entries) == "{marks} f1 g1:position"
}

test "a fit follows a correction of its points, but not their later moves" {
  lowered = [
    corrected("a2", "a1", "ship", [0.0, 0.0, -1.0]),
    corrected("b2", "b1", "ship", [8.0, 0.0, -1.0]),
    corrected("c2", "c1", "ship", [8.0, 6.0, -1.0]),
    corrected("d2", "d1", "ship", [0.0, 6.0, -1.0]),
  ]

  expect exported(good_deck() + lowered.map(as_point)) == "gps 10 3 -10"

  later = good_deck() + [moved("move", "a", 60), point("a2", "a", "ship", 61, [1.0, 0.0, 0.0])]
  expect shown("stn", later) == "located {station}" and exported(later) == "gps 10 3 -9"
  expect outcomes(later) == "f1 passed 0 0 0 0"
}

test "a fit gives nothing while a point is unlocated" {
  entries = good_deck() + [each(moved("move", "a", 5), withdrawn("w", "a1"))]
  expect shown("stn", entries) == "waiting for a" and shown("gps", entries) == "waiting for stn"
  expect outcomes(entries) == "f1 waiting"
}

fn by_hand(yaw: F64) -> Entry { measured("s1", "stn", "ship", 10, [4.0, 3.0, -2.0], yaw) }

fn marks_in_line() -> List<Entry> {
  [corrected("c2", "c1", "ship", [6.0, 0.01, 0.0]), corrected("d2", "d1", "ship", [2.0, 0.0, 0.0])]
}

test "a fit gives nothing while its points' positions are in a line" {
  expect shown("stn", good_deck() + marks_in_line()) == "waiting"
  expect outcomes(good_deck() + marks_in_line()) == "f1 waiting"
}

test "a waiting fit is pending, unless one of its points was never measured" {
  entries = good_deck() + [by_hand(90.0)]
  stuck = entries + each(marks_in_line(), [moved("move", "a", 5)])
  expect sheet_of(stuck).pending.map(it => it.measurement) == ["f1"]
  expect exported(stuck) == "refused for unsettled gps"
  expect exported(entries + [withdrawn("w", "a1")]) == "gps 10 3 -9"
}

test "a fit clashes, and is settled or withdrawn, like any measurement" {
  entries = good_deck() + [by_hand(91.0)]
  expect gaps(entries) == "f1 0mm 1deg, s1 0mm 0deg"
    and exported(entries) == "refused for unsettled gps, clashing stn"
  expect exported(entries + [settled("s", "f1", "s1")]) == "gps 10 3 -9"
  expect shown("stn", entries + [withdrawn("w", "f1")]) == "located 4 3 -2 facing 0 0 91"
}

test "a clash at one of a fit's points holds up what's found from it" {
  expect exported(good_deck() + [point("d2", "d", "ship", 0, [1.0; 3])])
    == "refused for unsettled gps, clashing d"
}

fn refused_field(entry: Entry) -> Text? {
  _ = logbook_of(good_deck() + [entry]) catch e { return error.field_of(e) }
  none
}

fn nearly_in_line(y: F64) -> Entry {
  fitted("f2", "stn", 20, [
    sight("a", 0.0, 0.0, 0.0),
    sight("b", 1.0, y, 0.0),
    sight("c", 2.0, 0.0, 0.0),
  ])
}

test "a fit's points are other items, each listed once, and not in a line" {
  sights = corners() + [sight(each("a", "stn", "keel"), 0.0, 0.0, 0.0)]
  expect refused_field(each(fitted("f2", "stn", 20, sights), refitted("f2", "f1", sights)))
    == "points[4].item"
  expect refused_field(nearly_in_line(0.009)) == "points"
  expect sheet_of(good_deck() + [nearly_in_line(0.011)]).fits[1].outcome == :failed
  expect refused_field(fitted("f2", "ship", 20, corners())) == "item"
  expect refused_field(fitted("f2", "stn", samples.now + 6, corners())) == "taken_at"
}

test "a correction has the form of what it corrects" {
  expect refused_field(corrected("f2", "f1", "ship", [0.0; 3])) == "points"
  expect refused_field(refitted("g2", "g1", corners())) == "points"
  expect steps("stn", good_deck() + [refitted("f2", "f1", corners()[1..])])
    == "b1:position c1:position d1:position f2"
}

// ## Failed fits

fn stretched_deck() -> List<Entry> { deck(corners(3.006, 4.008)) }

test "a fit never scales, and what rests on a failed one waits for its correction" {
  entries = stretched_deck()
  expect outcomes(entries) == "f1 failed 10 10 10 10"
  expect shown("stn", entries) == "provisional {station}" and shown("a", entries) == "located 0 0 0"
  expect shown("gps", entries) == "provisional 10 3 -9"
    and exported(entries) == "refused for unsettled gps, failed fit f1"

  mended = entries + [refitted("f2", "f1", corners(3.003, 4.004))]
  expect outcomes(mended) == "f2 passed 5 5 5 5" and exported(mended) == "gps 10 3 -9"
  expect sheet_of(deck(corners(3.003, 4.004_000_01))).fits[0].outcome == :failed
}

test "a fit never mirrors, which a point off the plane reveals" {
  fifth = [item("e", "ship", :mark), point("e1", "e", "ship", 0, [4.0, 3.0, -6.0])]
  above = sight("e", 0.0, 0.0, -4.0)
  expect outcomes(fifth + deck(corners() + [above])) == "f1 passed 0 0 0 0 0"
  expect shown("stn", fifth + deck(corners() + [above])) == "located {station}"

  mirrored = fifth + deck(corners(3.0, -4.0) + [above])
  expect sheet_of(mirrored).fits[0].outcome == :failed
    and exported(mirrored) == "refused for unsettled gps, failed fit f1"

  // README.md warns of this.
  expect exported(deck(corners(3.0, -4.0))) == "gps -2 3 9"
}

test "each residual is listed with its own point, in the order of entry" {
  sights = [
    sight("c", 3.003, -4.004, 2.0),
    sight("a", -3.003, 4.004, 2.0),
    corners()[3],
    corners()[1],
  ]
  expect outcomes(deck(sights)) == "f1 passed 5 5 0 0"
  expect sheet_of(deck(sights)).fits[0].points.map(it => it.item) == ["c", "a", "d", "b"]
}

test "a failed fit is a doubt even if it isn't in use, until it's overruled" {
  entries = stretched_deck() + [by_hand(90.0)]
  expect gaps(entries) == "" and exported(entries) == "refused for unsettled gps, failed fit f1"
  expect exported(entries + [settled("s", "f1", "s1")])
    == "refused for unsettled gps, failed fit f1"

  ended = entries + [each(settled("s", "s1", "f1"), withdrawn("w", "f1"))]
  expect outcomes(ended) == "" and exported(ended) == "gps 10 3 -9"
}

test "a failed fit of a past place stops the export, but puts in doubt only what rests on it" {
  entries = stretched_deck() + [moved("move", "stn", 20), fitted("f2", "stn", 21, corners())]
  expect shown("stn", entries) == "located {station}"
    and exported(entries) == "refused for unsettled gps, failed fit f1"

  read_again = entries + [withdrawn("w", "g1"), point("g2", "gps", "stn", 22, [0.0, -6.0, -7.0])]
  expect outcomes(read_again) == "f1 failed 10 10 10 10, f2 passed 0 0 0 0"
  expect exported(read_again) == "refused for failed fit f1"
  expect exported(read_again + [withdrawn("not-f1", "f1")]) == "gps 10 3 -9"
}

// ## Mounts that move

fn sensor_on_mast() -> List<Entry> {
  [item("mast", "ship"), item("mru", "mast", :sensor)] + case_marks("mast") + [
    fitted("f2", "mru", 14, drawing()),
    moved("move", "mast", 60),
    measured("m2", "mast", "ship", 61, [20.0, 0.0, 0.0], yaw: 90.0),
  ]
}

test "a mount carries a fit's result, which a later reading of one point doesn't turn" {
  entries = sensor_on_mast()
    + [measured("m1", "mast", "ship", 0, [0.0; 3]), point("q2", "q", "mast", 62, [1.003, 0.7, 1.0])]

  expect exported(entries) == "mru 19 1 1 facing 90 0 0" and outcomes(entries) == "f2 passed 0 0 0"
  expect gaps(entries + [measured("u2", "mru", "ship", 62, [19.0, 1.0, 1.0])])
    == "u2 0mm 0deg, f2 0mm 90deg"
  expect shown("mru", entries + [moved("own", "mru", 70)]) == "moved"
}

test "a fit from ashore is made once its mount is located aboard" {
  expect exported(sensor_on_mast()) == "mru 19 1 1 facing 90 0 0"
  expect outcomes(sensor_on_mast()) == "f2 passed 0 0 0"

  wrong = sensor_on_mast() + [corrected("q2", "q1", "mast", [1.0, 0.6, 1.0])]
  expect sheet_of(wrong).fits[0].outcome == :failed
    and exported(wrong) == "refused for unsettled mru, failed fit f2"
}

test "a fit is compared by way of points that traveled with it, though their mount has no place" {
  entries = [item("mast", "ship"), item("mru", "mast", :sensor)] + case_marks("ship") + [
    fitted("f2", "mru", 1, drawing()),
    moved("move", "mast", 5),
    measured("u2", "mru", "ship", 20, [1.0; 3]),
  ]

  expect gaps(entries) == "u2 0mm 0deg, f2 0mm 120deg"
    and exported(entries) == "refused for unsettled mru, clashing mru"
  expect exported(entries + [withdrawn("w", "u2")]) == "mru 1 1 1 facing 90 0 -90"
  expect exported(entries + [settled("s", "u2", "f2")]) == "mru 1 1 1 facing 0 0 0"
}

// The sensor is fitted to marks on `under`. Its mast is moved later, and it's read again.
fn fitted_then_read(under: Str) -> List<Entry> {
  sights = [sight("a", -10.0, -3.0, 9.0), sight("b", -2.0, -3.0, 9.0), sight("c", -2.0, 3.0, 9.0)]
  ["a", "b", "c"].map(name => item(name, under, :mark))
    + [
      item("mast", "ship"),
      item("mru", "mast", :sensor),
      measured("m1", "mast", "ship", 0, [10.0, 0.0, -5.0]),
      fitted("f1", "mru", 10, sights),
    ]
    + mast_moves()
    + [measured("u2", "mru", "mast", 62, [0.0, 3.0, -4.0])]
}

test "a fit keeps waiting if a point is only read after it has been moved" {
  one_moved = fitted_then_read("ship") + [
    point("a1", "a", "ship", 0, [0.0, 0.0, 0.0]),
    point("b1", "b", "ship", 0, [8.0, 0.0, 0.0]),
    moved("c-move", "c", 20),
    point("c2", "c", "ship", 21, [0.0, 6.0, 0.0]),
  ]

  all_moved = [item("jig", "ship")] + fitted_then_read("jig") + [
    moved("jig-move", "jig", 20),
    point("a2", "a", "ship", 21, [1.0, 0.0, 0.0]),
    point("b2", "b", "ship", 21, [9.0, 0.0, 0.0]),
    point("c2", "c", "ship", 21, [9.0, 6.0, 0.0]),
  ]

  entries = each(one_moved, all_moved)
  expect outcomes(entries) == "f1 waiting" and gaps(entries) == ""
  expect exported(entries) == "mru 12 3 -9 facing 0 0 0"
}

// README.md warns of this.
test "a station unlocates itself by reading one of its points that a mount has carried" {
  entries = ["a", "b", "c", "stn"].map(name => item(name, "ship", :mark))
    + [
      item("gps", "ship", :antenna),
      item("mast", "ship"),
      item("k", "mast", :mark),
      measured("m1", "mast", "ship", 0, [10.0, 0.0, -5.0]),
      point("a1", "a", "ship", 0, [0.0, 0.0, 0.0]),
      point("b1", "b", "ship", 0, [8.0, 0.0, 0.0]),
      point("c1", "c", "ship", 0, [8.0, 6.0, 0.0]),
      point("k1", "k", "mast", 1, [0.0, 1.0, 0.0]),
    ]
    + mast_moves()
    + [
      fitted("f1", "stn", 70, [
        sight("a", -4.0, -3.0, 2.0),
        sight("b", 4.0, -3.0, 2.0),
        sight("c", 4.0, 3.0, 2.0),
        sight("k", 8.0, -2.0, -3.0),
      ]),
      point("g1", "gps", "stn", 71, [6.0, 0.0, -7.0]),
    ]

  expect exported(entries) == "gps 10 3 -9"

  looped = entries + [point("k2", "k", "stn", 72, [8.0, -2.0, -3.0])]
  expect shown("stn", looped) == "waiting for k"
  expect shown(each("k", "gps"), looped) == "waiting for stn"
  expect exported(looped + [withdrawn("w", "k2")]) == "gps 10 3 -9"
}

// ## Long chains

// Each setup has new marks, which the station before reads, and a new station that's fitted to
// them.
fn setup(number: Int, mark_count: Int) -> List<Entry> {
  sights = List.filled_by(mark_count, j => sight("k{number}-{j}", -5.0, F64(j), F64(j % 2)))
  var entries: List<Entry> = [item(station_name(number), "ship", :mark)]
  for Sight { name, xyz } in sights {
    entries.push(item(name, "ship", :mark))
    entries.push(point("r-{name}", name, station_name(number - 1), 0, [5.0, xyz[1], xyz[2]]))
  }

  entries + [fitted("f{number}", station_name(number), 0, sights)]
}

fn station_name(number: Int) -> Text {
  if number == 0 { "ship" } else { "s{number}" }
}

fn traverse(setups: Int, mark_count: Int) -> List<Entry> {
  List.filled_by(setups, n => setup(n + 1, mark_count)).flat_map(entries => entries)
}

// An antenna that's read from the last station.
fn antenna_after(setups: Int, mark_count: Int) -> List<Entry> {
  traverse(setups, mark_count)
    + [item("gps", "ship", :antenna), point("g1", "gps", station_name(setups), 1, [1.0, 0.0, -4.0])]
}

test "stations can follow each other, until the chain is too long or shows too much" {
  expect exported(antenna_after(20, each(4, 20))) == "gps 201 0 -4"
  expect exported(antenna_after(31, 4)) == "gps 311 0 -4"
  expect survey_of(antenna_after(32, 4)) fails error.Error { status: 409, .. }

  // That's 101 steps and 80 points.
  logbook = logbook_of(antenna_after(20, 4))
  _ = solver.solve(logbook, solver.Limits { uses: 181 })
  expect solver.solve(logbook, solver.Limits { uses: 180 }) fails error.Error { status: 409, .. }
}

// An antenna on a stack of mounts, all read from one station. Each mount is moved 2 m forward of
// where the one below took it, and is read again.
fn moved_stack(mounts: Int, from: Str) -> List<Entry> {
  var entries = List<Entry>()
  for n in 1..=mounts {
    (name, at) = ("mount{n}", u16(60 * n))
    entries.extend([
      item(name, if n == 1 { "ship" } else { "mount{n - 1}" }),
      measured("{name}-1", name, from, 10, [2.0, 0.0, -5.0]),
      moved("{name}-move", name, at),
      measured("{name}-2", name, from, at + 1, [2.0 + 2.0 * F64(n), 0.0, -5.0]),
    ])
  }

  entries + [item("gps", "mount{mounts}", :antenna), point("g1", "gps", from, 11, [2.0, 3.0, -9.0])]
}

test "mounts at the end of a traverse with fits can be moved and read again" {
  expect exported(traverse(11, 5) + moved_stack(1, "s11")) == "gps 114 3 -9"
  expect exported(traverse(5, 11) + moved_stack(2, "s5")) == "gps 56 3 -9"
}

// Two steps from the station before, by way of one mark.
fn plain_setup(number: Int) -> List<Entry> {
  (mark, name) = ("k{number}", station_name(number))
  [
    item(mark, "ship", :mark),
    item(name, "ship", :mark),
    measured("r-{mark}", mark, station_name(number - 1), 0, [5.0, 0.0, 0.0]),
    measured("r-{name}", name, mark, 0, [5.0, 0.0, 0.0]),
  ]
}

// The same, with a shorter branch for the station's position.
fn split_setup(number: Int) -> List<Entry> {
  shortcut = point("p{number}", station_name(number), station_name(number - 1), 0, [10.0, 0.0, 0.0])
  plain_setup(number) + [shortcut]
}

test "a chain that branches counts as many steps as its longest branch would alone" (seed: u64) {
  var rng = random.new(seed)
  setups = 1 + rng.below(8)
  stack = moved_stack(1 + rng.below(3), station_name(setups))
  var branching = List<Entry>(), plain = List<Entry>()
  for n in 1..=setups {
    branching.extend(if rng.below(3) == 0 { split_setup(n) } else { setup(n, 3 + rng.below(9)) })
    plain.extend(plain_setup(n))
  }

  count = steps("gps", plain + stack).words().count()
  logbook = logbook_of(branching + stack)
  _ = solver.solve(logbook, solver.Limits { chain: count })
  expect solver.solve(logbook, solver.Limits { chain: count - 1 }) fails error.Error {
    status: 409,
    ..,
  }
}
