// The sheet that comes of drawn fieldwork, which mixes every kind of entry with moves.
import error
import ./chain
import ./convention { Offset, Rotation, ship_convention }
import ./entry { Entry, Fact }
import ./export
import ./fieldwork { Fieldwork }
import ./plain
import ./readout { sheet_of, survey_of }
import ./samples { corrected, item, measured, minute, moved, settled }
import ./solver { Limits, Link, Part, position_of }
import ./model

test "at every point of a late upload, the measurements that count are those that should" (
  seed: u64,
  conventions: [Convention; 2],
) {
  var work = fieldwork.drawn(seed, 0.0, conventions)
  entries = work.uploaded_late()
  for arrived in 0..=entries.size {
    survey = survey_of(entries[..arrived])
    for item in survey.items_except_ship() {
      links = survey.solution.places[item].links
      expect links.map(link => Text(survey.logbook.id(link.proposal.measurement))).sorted()
        == plain.counting_now(survey.name(item), entries[..arrived])
    }
  }
}

test "the measurements that count for each past place are those that should" (seed: u64) {
  var work = fieldwork.drawn(seed, 0.0, [ship_convention; 3])
  entries = work.uploaded_late()
  survey = survey_of(entries)
  for place in survey.solution.places {
    if plain.counting_at(survey.name(place.item), place.since, entries) is some(expected) {
      expect place.links.map(link => Text(survey.logbook.id(link.proposal.measurement))).sorted()
        == expected
    } else {
      expect not place.links.is_empty() and place.until is not none
    }
  }
}

// Checks and fits, and the past places that they bring in, are listed in the order of their upload.
fn sorted_sheet(entries: [Entry]) -> Sheet {
  var found = sheet_of(entries)
  found.checks.sort_by(check => check.id[..])
  found.fits.sort_by(fit => fit.id[..])
  found.clashes.sort_by(
    clash => (clash.place.value.item[..], clash.place.value.before?.seconds() else -1)
  )
  found.pending.sort_by(it => (it.measurement[..], it.place.value.before?.seconds() else -1))
  found
}

test "late uploads give the same sheet as timely ones" (seed: u64, conventions: [Convention; 2]) {
  var work = fieldwork.drawn(seed, 2.5, conventions)
  expect sorted_sheet(work.uploaded_late()) == sorted_sheet(work.real.entries)
}

test "the limit on a chain is a limit on the steps that it shows" (seed: u64) {
  entries = fieldwork.drawn(seed, 0.0, [ship_convention; 3]).real.entries
  survey = survey_of(entries)
  frame = survey.frame("ship", "ship")
  sizes = List.filled_by(survey.solution.places.size, id => chain.chain(survey, id, frame).size)
  longest = sizes.max() else panic("the ship has a place")
  _ = solver.solve(survey.logbook, Limits { chain: longest })
  if longest > 0 {
    expect solver.solve(survey.logbook, Limits { chain: longest - 1 }) fails error.Error {
      status: 409,
      ..,
    }
  }
}

// ## Against the truth

// Whether there's no blunder in this link, nor in the chains of what it needs.
fn is_sound(link: Link, survey: Survey, work: Fieldwork) -> Bool {
  not work.blunders.has(survey.logbook.id(link.proposal.measurement))
    and link.needs().all(needed => is_soundly_located(needed, survey, work))
}

fn is_soundly_located(given: Part, survey: Survey, work: Fieldwork) -> Bool {
  fix = survey.solution.places[given.place].fix(given.aspect) else return false
  fix.link is not some(link) or is_sound(link, survey, work)
}

// Whether the place's readings disagree as they are, and not only before a mount's move.
fn has_clash(survey: Survey, id: PlaceId) -> Bool {
  survey.disagreements.listed_clashes().any(it => it.place == id and it.only_before is none)
}

test "good readings give the truth, and a blunder beside one is always a clash" (
  seed: u64,
  conventions: [Convention; 3],
) {
  work = fieldwork.drawn(seed, 0.0, conventions)
  survey = survey_of(work.real.entries)
  for id, place in survey.solution.places {
    if place.until is none and is_soundly_located(position_of(id), survey, work) {
      expect survey.solution.pose(id) is some(pose) and work.real.has_at(place.item, pose)
    }

    links = place.contender_links()
    from_good_marks = links.filter(link => {
      link.needs().all(needed => is_soundly_located(needed, survey, work))
    })

    good = from_good_marks.count(link => is_sound(link, survey, work))
    if good == links.size { expect not has_clash(survey, id) }
    if 0 < good < from_good_marks.size { expect has_clash(survey, id) }
  }

  for index, comparison in checks.compare_all(survey) {
    ends = survey.solution.check_ends[index]
    for pair in [ends.when_taken, ends.latest] {
      both = [pair.first, pair.second]
      if not both.all(end => is_soundly_located(position_of(end), survey, work)) { continue }
      if work.blunders.has(comparison.id) {
        expect comparison.outcome == :failed
      } else if comparison.before
          == both.filter_map(end => survey.solution.places[end].until).min() {
        expect comparison.outcome == :passed
      }
    }
  }
}

// The places with a measurement that isn't compared, though its reference has been measured.
fn pending_places(survey: Survey) -> List<PlaceName> {
  proposals = survey.logbook.proposals()
  var found = List<PlaceName>()
  for id, place in survey.solution.places {
    expected = place.links.count(link => {
      references = survey.logbook.measured(link.proposal.measurement).sighting.references()
      references.all(reference => reference == 0 or not proposals[reference].is_empty())
    })

    if survey.solution.contenders(id, survey.logbook).size < expected + place.visitors.size {
      found.push(place_name(survey, id))
    }
  }

  found
}

// The measurements that the sheet lists in a clash across a mount's move.
fn disputed(survey: Survey, shown: Sheet) -> List<Text> {
  var ids = List<Text>()
  for index, clash in survey.disagreements.listed_clashes() {
    has_visitors = not survey.solution.places[clash.place].visitors.is_empty()
    if clash.only_before is not none or not has_visitors { continue }
    ids.extend(shown.clashes[index].measurements.map(it => it.id))
  }

  ids
}

test "a doubt reaches exactly the items whose chains pass through it, and stops the export" (
  seed: u64,
) {
  var work = Fieldwork(seed, 1.0)
  for _ in 0..40 {
    work.step()
    survey = survey_of(work.real.entries)
    frame = survey.frame("ship", "ship")
    shown = sheet(survey, frame)
    doubted = shown.clashes.map(clash => clash.place.value) + pending_places(survey)
    contested = disputed(survey, shown)
    var is_ready = shown.clashes.is_empty() and shown.checks.all(check => check.outcome == :passed)
    for index, listed in shown.items {
      steps = chain.chain(survey, index + 1, frame)
      has_doubt =
        steps.any(step => doubted.has(step.place.value) or contested.has(step.measurement))
      expect (listed.status == :provisional) == has_doubt
      if listed.kind is :antenna | :sensor and (has_doubt or steps.is_empty()) { is_ready = false }
    }

    if is_ready {
      expect export.export(survey, frame).sensors
          .map(sensor => (sensor.name, some(sensor.offset), sensor.rotation))
        == shown.items.last_items(2).map(listed => (listed.name, listed.offset, listed.rotation))
    } else {
      expect export.export(survey, frame) fails export.NotReady { .. }
    }
  }
}

// ## What one more entry may change
// These readings have noise, so that it shows if an item goes over to another of its measurements.

fn after_each_entry(seed: u64, check: fn(Fieldwork, Fact, Survey, Survey)) {
  var work = Fieldwork(seed, 3.0)
  var before = survey_of(work.real.entries)
  for _ in 0..60 {
    work.step()
    after = survey_of(work.real.entries)
    if after.revision() > before.revision() {
      check(work, after.logbook.fact(after.revision() - 1), before, after)
    }

    before = after
  }
}

test "a check changes nothing, and a move only what's beneath it" (seed: u64) {
  after_each_entry(seed, (work, fact, before, after) => {
    if fact is :check(_) { expect after.changed_since(before).is_empty() }
    if fact is :move(move) {
      mount = after.logbook.item(move.item, "item")
      for item in after.items_except_ship() {
        if work.real.is_on_or_under(item, mount) {
          expect after.solution.pose(item) is none
        } else {
          expect after.solution.pose(item) == before.solution.pose(item)
          expect after.status(item) == before.status(item)
        }
      }
    }
  })
}

test "measurements that once clashed are never let through without being compared" (seed: u64) {
  var clashed = Set<Size>()
  after_each_entry(seed, (_, fact, _, survey) => {
    if fact is :withdrawal(_) { clashed.clear() }  // It may be all that located a reference.
    for item in survey.items_except_ship() {
      compared = survey.solution.contenders(item, survey.logbook).map(it => it.measurement)
      if has_clash(survey, item) { clashed.extend(compared) }
      if survey.status(item) != :located { continue }
      counting = survey.solution.places[item].links.map(link => link.proposal.measurement)
      expect counting.all(measurement => compared.has(measurement) or not clashed.has(measurement))
    }
  })
}

fn row_of(name: Str, entries: [Entry]) -> (Status, List<PlaceName>) {
  listed =
    sorted_sheet(entries).items.first_where(it => it.name == name) else panic("it's declared")
  (listed.status, listed.waiting_for)
}

test "a clash doesn't end because a new reading leaves its reference waiting" {
  entries = [
    item("mast", "ship"),
    item("bracket", "mast"),
    item("mru", "ship", :sensor),
    item("stud", "ship", :mark),
    measured("b1", "bracket", "mast", 1, [1.0, 0.0, 0.0]),
    moved("move", "mast", 5),
    measured("m1", "mast", "ship", 6, [10.0, 0.0, 0.0]),
    measured("u1", "mru", "ship", 7, [12.0, 0.0, 0.0]),
    measured("u2", "mru", "bracket", 7, [2.0, 0.0, 0.0]),
    measured("b2", "bracket", "stud", 8, [0.0; 3]),
  ]

  expect row_of("mru", entries) == (:provisional, [PlaceName { item: "bracket", before: none }])
  expect row_of("mru", entries + [settled("s", "u1", "u2")]) == (:located, [])

  // A mark that nobody has measured can't have been part of a clash.
  expect row_of("mru", entries + [corrected("fix", "u2", "stud", [0.0; 3])]) == (:located, [])
}

test "a clash doesn't end because its mount is moved from a place that nobody measured" {
  entries = [
    item("mast", "ship"),
    item("bracket", "mast"),
    item("gps", "mast", :antenna),
    measured("b1", "bracket", "ship", 1, [10.0, 0.0, 0.0]),
    measured("g1", "gps", "bracket", 1, [1.0, 0.0, 0.0]),
    measured("g2", "gps", "ship", 1, [12.0, 0.0, 0.0]),
    moved("move", "mast", 5),
    measured("m1", "mast", "ship", 6, [20.0, 0.0, 0.0]),
    measured("b2", "bracket", "mast", 6, [0.0; 3]),
  ]

  expect row_of("gps", entries) == (:provisional, [PlaceName { item: "mast", before: minute(5) }])
  expect row_of("gps", entries + [settled("s", "g1", "g2")]) == (:located, [])
}

test "a clash doesn't end because its reference is moved, and hasn't been measured since" {
  entries = [
    item("mast", "ship"),
    item("bracket", "mast"),
    item("gps", "mast", :antenna),
    measured("m1", "mast", "ship", 1, [10.0, 0.0, 0.0]),
    measured("b1", "bracket", "mast", 1, [0.0; 3]),
    measured("g1", "gps", "bracket", 1, [1.0, 0.0, 0.0]),
    measured("g2", "gps", "mast", 1, [2.0, 0.0, 0.0]),
    moved("move", "mast", 5),
    measured("b2", "bracket", "ship", 6, [20.0, 0.0, 0.0]),
  ]

  expect row_of("gps", entries) == (:provisional, [PlaceName { item: "mast", before: none }])
}

test "an item isn't shown as final from a mark that's in doubt" {
  survey = survey_of([
    item("stud", "ship", :mark),
    item("mru", "ship", :sensor),
    measured("s1", "stud", "ship", 1, [1.0, 0.0, 0.0]),
    measured("s2", "stud", "ship", 2, [4.0, 0.0, 0.0]),
    measured("u1", "mru", "ship", 1, [10.0, 0.0, 0.0]),
  ])

  expect row(survey, 2, survey.frame("ship", "ship")).status == :located
  expect row(survey, 2, survey.frame("stud", "ship")).status == :provisional
}

// The stud's old place was never measured, so one reading of the mast's old place can't be
// compared.
test "the sheet says what holds up a sensor that was measured from a mast's old place" {
  shown = sorted_sheet([
    item("mast", "ship"),
    item("stud", "ship", :mark),
    item("mru", "ship", :sensor),
    measured("m1", "mast", "ship", 1, [10.0, 0.0, 0.0]),
    measured("from-stud", "mast", "stud", 1, [9.0, 0.0, 0.0]),
    measured("u1", "mru", "mast", 1, [2.0, 0.0, 0.0]),
    moved("stud-move", "stud", 2),
    measured("s1", "stud", "ship", 3, [1.0, 0.0, 0.0]),
    moved("mast-move", "mast", 4),
    measured("m2", "mast", "ship", 5, [20.0, 0.0, 0.0]),
  ])

  expect shown.items.map(listed => listed.status) == [:located, :located, :provisional]
  expect shown.pending == [
    Pending {
      place: format.Flat(PlaceName { item: "mast", before: minute(4) }),
      measurement: "from-stud",
      waiting_for: [PlaceName { item: "stud", before: minute(2) }],
    },
  ]
}

test "for every provisional item, the sheet shows a cause somewhere in its chain" {
  for seed in 0..200 {
    survey = survey_of(fieldwork.drawn(u64(seed), 1.0, [ship_convention; 2]).real.entries)
    frame = survey.frame("ship", "ship")
    shown = sheet(survey, frame)
    causes = shown.clashes.map(clash => clash.place.value) + shown.pending.map(it => it.place.value)
    contested = disputed(survey, shown)
    for index, listed in shown.items {
      has_cause = chain.chain(survey, index + 1, frame).any(step => {
        causes.has(step.place.value) or contested.has(step.measurement)
      })

      expect has_cause == (listed.status == :provisional)
    }
  }
}

// ## With points and fits

test "points and fits give the truth, invent no direction, and hide no failed fit" (
  seed: u64,
  conventions: [Convention; 3],
) {
  work = fieldwork.drawn(seed, 0.0, conventions, has_station: true)
  survey = survey_of(work.real.entries)
  frame = survey.frame("ship", "ship")
  shown = sheet(survey, frame)
  failed = shown.fits.filter(fit => fit.outcome == :failed).map(fit => fit.id)
  for index, listed in shown.items {
    (id, truth) = (index + 1, work.real.truth(index + 1))
    steps = chain.chain(survey, id, frame)
    if steps.any(step => failed.has(step.measurement)) { expect listed.status == :provisional }

    own = steps.filter(step => step.place.value == PlaceName { item: listed.name, before: none })
    expect (listed.rotation is not none)
      == own.any(step => step.points is not none or step.reading?.rotation is not none)

    if steps.any(step => work.blunders.has(step.measurement)) { continue }
    if survey.solution.pose(id) is some(pose) { expect work.real.has_at(id, pose) }
    if survey.solution.position(id) is some(at) {
      for axis, metres in [at.x, at.y, at.z] { expect (metres - truth[axis][3]).abs() < 1e-7 }
    }
  }
}

test "a refusal lists the sheet's clashing items and failed fits, from any origin" (seed: u64) {
  var work = Fieldwork(seed, 1.0, has_station: true)
  for _ in 0..40 {
    work.step()
    survey = survey_of(work.real.entries)
    origin = work.rng.below(model.item_count)
    frame = survey.frame("ship", "ship", model.name(origin)) catch _ { continue }
    shown = sheet(survey, frame)
    var clashing = List<Text>()
    for listed in shown.clashes { clashing.push_unique(listed.place.value.item) }
    failed = shown.fits.filter(fit => fit.outcome == :failed).map(fit => fit.id)
    _ = export.export(survey, frame) catch export.NotReady(reasons) {
      expect (reasons.clashing_items, reasons.failed_fits) == (clashing, failed)
      continue
    }

    expect clashing.is_empty() and failed.is_empty()
  }
}

test "if every reading is exact, nothing clashes and no fit or check fails" {
  for seed in 0..1000 {
    var work = Fieldwork { ..Fieldwork(u64(seed), 0.0, has_station: true), makes_blunders: false }
    for _ in 0..6 {
      for _ in 0..10 { work.step() }
      shown = sorted_sheet(work.real.entries)
      expect (seed, shown.clashes) == (seed, [])
      expect (seed, shown.fits.filter(fit => fit.outcome == :failed)) == (seed, [])
      expect (seed, shown.checks.filter(check => check.outcome == :failed)) == (seed, [])
    }
  }
}

test "points and fits give the same sheet when they're uploaded late" (seed: u64) {
  var work = fieldwork.drawn(seed, 2.5, [ship_convention; 3], has_station: true)
  expect sorted_sheet(work.uploaded_late()) == sorted_sheet(work.real.entries)
}

test "among points and fits too, a check changes nothing, and a move only what's beneath it" {
  for seed in 0..300 {
    var work = Fieldwork(u64(seed), 2.0, has_station: true)
    var before = survey_of(work.real.entries)
    for _ in 0..50 {
      work.step()
      after = survey_of(work.real.entries)
      changed = after.changed_since(before).map(name => after.logbook.item(name, "item"))
      match after.logbook.fact(after.revision() - 1) {
        :check(_) => expect (seed, changed) == (seed, [])
        :move(move) => {
          mount = after.logbook.item(move.item, "item")
          expect (seed, changed.filter(it => not work.real.is_on_or_under(it, mount))) == (seed, [])
        }
        else => {}
      }

      before = after
    }
  }
}
