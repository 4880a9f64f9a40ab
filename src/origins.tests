// Lever arms, which are offsets from a chosen origin. Minutes are counted from 09:00.
import random
import ./chain
import ./convention { Convention, RoundedOffset }
import ./entry { Amendment, Entry }
import ./fieldwork
import ./model { item_count, name, Ship }
import ./readout { exported, gaps, origin_steps, sheet_of, shown, survey_of }
import ./samples {
  as_point, checked, corners, corrected, deck, entry_of, item, lever_arms, measured, moved, point,
  refitted, Sight, withdrawn,
}
import ./sheet

test "an origin moves the offsets, and doesn't turn the axes" {
  expect exported(lever_arms(), origin: "mru") == "mru 0 0 0 facing 0 0 90, gps 7 -1 -8"
  expect exported(lever_arms(), origin: "cog") == "mru 1 4 -2 facing 0 0 90, gps 8 3 -10"
  expect origin_steps("cog", lever_arms()) == "c1:position"
}

test "the axes and rotations are still the reference's" {
  entries = lever_arms()
  expect exported(entries, reference: "mru") == "mru 0 0 0 facing 0 0 0, gps -1 -7 -8"
  expect exported(entries, origin: "cog", reference: "mru")
    == "mru 4 -1 -2 facing 0 0 0, gps 3 -8 -10"
  expect exported(entries, origin: "ship", reference: "mru")
    == "mru 4 -3 -1 facing 0 0 0, gps 3 -10 -9"
}

test "an origin is where its item is now, after a move or a correction" {
  expect exported(lever_arms(), origin: "mast") == "mru -7 4 4 facing 0 0 90, gps 0 3 -4"

  turned = [
    moved("move", "mast", 60),
    measured("m2", "mast", "ship", 61, [12.0, 0.0, -5.0], yaw: 90.0),
  ]
  expect exported(lever_arms() + turned, origin: "mast") == "mru -9 4 4 facing 0 0 90, gps -3 0 -4"

  fix = as_point(corrected("fix", "c1", "ship", [2.0, 0.0, 1.5]))
  expect exported(lever_arms() + [fix], origin: "cog")
    == "mru 1 4 -2.5 facing 0 0 90, gps 8 3 -10.5"
}

// The antenna no longer rests on the station. `cog` is yet to be read.
fn beside_a_station(sights: [Sight]) -> List<Entry> {
  deck(sights) + [
    withdrawn("w", "g1"),
    point("g2", "gps", "ship", 12, [10.0, 3.0, -9.0]),
    item("cog", "ship", :mark),
  ]
}

fn beside_a_failed_fit() -> List<Entry> { beside_a_station(corners(3.006, 4.008)) }

// `a` has no direction, so what's read from it is pending.
fn beside_a_pending_reading() -> List<Entry> {
  beside_a_station(corners()) + [point("s1", "stn", "a", 10, [4.0, 3.0, -2.0])]
}

fn cog_from_ship() -> Entry { point("o1", "cog", "ship", 12, [2.0, 0.0, 1.0]) }
fn cog_from_station() -> Entry { measured("o2", "cog", "stn", 12, [-3.0, 2.0, 3.0]) }

// A failed fit, a clash, and a reading that's pending because `a` has no direction.
fn doubts_about_cog() -> List<List<Entry>> {
  [
    [cog_from_station()],
    [cog_from_ship(), point("o3", "cog", "ship", 11, [2.0, 0.0, 2.0])],
    [cog_from_ship(), point("o3", "cog", "a", 11, [2.0, 0.0, 1.0])],
  ]
}

test "nothing is final or exported from an origin whose position is in doubt" {
  entries = beside_a_failed_fit() + each(doubts_about_cog())
  expect shown("gps", entries) == "located 10 3 -9"
  expect shown("gps", entries, origin: "cog") == "provisional 8 3 -10"

  disagreements = if gaps(entries) == "" { "failed fit f1" } else { "clashing cog, failed fit f1" }
  expect exported(entries) == "refused for {disagreements}"
  expect exported(entries, origin: "cog") == "refused for unsettled cog, {disagreements}"
}

test "a pending reading behind a mark stops only an export from that origin" {
  entries = beside_a_pending_reading() + [cog_from_station()]
  expect exported(entries) == "gps 10 3 -9"
  expect exported(entries, origin: "cog") == "refused for unsettled cog"
}

test "a refusal lists the origin once, even if it's a sensor and the reference" {
  entries = lever_arms() + [point("u2", "mru", "ship", 1, [0.0; 3])]
  expect exported(entries, origin: "mru", reference: "mru")
    == "refused for unsettled mru, clashing mru"
}

test "a doubt about only the origin's direction leaves it settled, and isn't exported" {
  cog = [cog_from_ship(), cog_from_station()]
  (pending, failed) = (beside_a_pending_reading() + cog, beside_a_failed_fit() + cog)
  for entries in [pending, failed] {
    expect shown("cog", entries, origin: "cog") == "provisional 0 0 0 facing 0 0 90"
    expect shown("gps", entries, origin: "cog") == "located 8 3 -10"
  }

  expect exported(pending, origin: "cog") == "gps 8 3 -10"
  expect origin_steps("cog", pending) == "o1:position"

  expect exported(failed, origin: "cog") == "refused for failed fit f1"
  expect origin_steps("cog", failed + [refitted("f2", "f1", corners())])
    == "o1:position a1:position b1:position c1:position d1:position f2 o2:direction"
}

test "a sensor needs no direction to be the origin, but still does to be exported" {
  entries = lever_arms() + [item("imu", "ship", :sensor), point("i1", "imu", "ship", 0, [1.0; 3])]
  expect shown("imu", entries, origin: "imu") == "no_direction 0 0 0"
  expect shown("gps", entries, origin: "imu") == "located 9 2 -10"
  expect exported(entries, origin: "imu") == "refused for unsettled imu"

  retired = entry_of("retire", :amendment(Amendment { item: "imu", is_retired: true }))
  expect exported(entries + [retired], origin: "imu") == "mru 2 3 -2 facing 0 0 90, gps 9 2 -10"
}

test "an origin shifts a clash's results, but no gap, residual or check" {
  entries = deck(corners(3.003, 4.004))
    + [point("g2", "gps", "ship", 12, [10.0, 3.3, -9.0]), checked("tape", "a", "c", 12, 10.001)]
  (plain, shifted) = (sheet_of(entries), sheet_of(entries, origin: "c"))
  listed = shifted.clashes[0].measurements
  expect listed.map(it => (it.result.offset.x, it.result.offset.y)) == [(2, -2.7), (2, -3)]
  expect listed.map(it => it.gap) == plain.clashes[0].measurements.map(it => it.gap)
  expect shifted.fits == plain.fits and shifted.checks == plain.checks
}

// ## On the model ship

fn xyz(offset: RoundedOffset) -> [F64; 3] { [F64(offset.x), F64(offset.y), F64(offset.z)] }

test "every lever arm is the model's, from any origin and reference" (
  seed: u64,
  convention: Convention,
) {
  var rng = random.new(seed)
  var real = Ship(edit rng)
  real.adopt(convention)
  for number in 1..item_count { real.measure(number, rng.below(number)) }
  mover = 1 + rng.below(item_count - 1)
  real.move(mover, edit rng)
  real.measure(mover, 0)

  (survey, reference) = (survey_of(real.entries), rng.below(item_count))
  for origin in 0..item_count {
    frame = survey.frame(name(reference), real.convention_id, name(origin))
    for index, row in sheet.sheet(survey, frame).items {
      (truth, _) = model.written(real.lever_arm(index + 1, reference, origin), convention)
      found = xyz(row.offset else panic("every item has been measured"))
      for axis, length in [truth.x, truth.y, truth.z] { expect (found[axis] - length).abs() < 1e-6 }
    }
  }
}

test "no origin changes a rotation, or the difference between two offsets" (
  seed: u64,
  conventions: [Convention; 3],
) {
  work = fieldwork.drawn(seed, 2.5, conventions, has_station: true)
  survey = survey_of(work.real.entries)
  items = List.filled_by(item_count, number => number)
  for reference in items.filter(it => survey.solution.pose(it) is not none) {
    plain = sheet.sheet(survey, survey.frame(name(reference), work.real.convention_id)).items
    for origin in items.filter(it => survey.solution.position(it) is not none) {
      frame = survey.frame(name(reference), work.real.convention_id, name(origin))
      shifted = sheet.sheet(survey, frame).items
      expect shifted.map(row => row.rotation) == plain.map(row => row.rotation)

      // Each comparison is of four numbers that were rounded to six places.
      (before, after) = (differences(plain), differences(shifted))
      expect after.size == before.size
      for index, length in before { expect (after[index] - length).abs() < 2.1e-6 }
    }
  }
}

// Between every two offsets, along each axis.
fn differences(rows: [sheet.Row]) -> List<F64> {
  offsets = rows.filter_map(row => xyz(try row.offset))
  offsets.flat_map(a => offsets.flat_map(b => List.filled_by(3, axis => a[axis] - b[axis])))
}

test "an origin is unsettled exactly when its chain has a step that's in doubt" (
  seed: u64,
  conventions: [Convention; 3],
) {
  survey = survey_of(fieldwork.drawn(seed, 1.0, conventions, has_station: true).real.entries)
  listed = sheet.sheet(survey, survey.frame("ship", "ship"))
  failed = listed.fits.filter(fit => fit.outcome == :failed).map(fit => fit.id)
  var places = listed.clashes.map(it => it.place.value) + listed.pending.map(it => it.place.value)
  var disputed = List<Text>()
  for index, clash in survey.disagreements.listed_clashes() {
    if clash.only_before is none and survey.solution.places[clash.place].is_meeting {
      disputed.extend(listed.clashes[index].measurements.map(it => it.id))
    }
  }

  for id, place in survey.solution.places {
    if place.links.any(link => failed.has(survey.logbook.id(link.proposal.measurement))) {
      places.push(sheet.place_name(survey, id))
    }
  }

  for origin in survey.items_except_ship().filter(it => survey.solution.position(it) is not none) {
    frame = survey.frame("ship", "ship", name(origin))
    has_doubt = chain.origin_chain(survey, origin, frame).any(step => {
      places.has(step.place.value) or disputed.has(step.measurement)
    })

    expect has_doubt == (survey.unsettled_origin(frame) is not none)
  }
}
