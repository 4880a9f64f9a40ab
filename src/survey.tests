import random
import ./convention { Gap, gap_between, Offset, Rotation }
import ./entry { Entry, Id, Measurement }
import ./model { item_count, Ship }
import ./readout { survey_of }
import ./samples { corrected, entry_of, item, measured, minute, moved, settled, withdrawn }

test "an item's status says why it isn't located" {
  var entries: List<Entry> = [item("mast", "ship"), item("gps", "mast", :antenna)]
  entries.push(measured("g1", "gps", "mast", 1, [1.0; 3]))
  expect [1, 2].map(item => survey_of(entries).status(item)) == [:unmeasured, :waiting]
  expect survey_of(entries).frame("mast", "ship") fails error.Error { status: 409, .. }

  entries.push(measured("m1", "mast", "ship", 1, [1.0; 3]))
  expect [1, 2].map(item => survey_of(entries).status(item)) == [:located, :located]

  entries.push(moved("move", "mast", 5))
  expect [1, 2].map(item => survey_of(entries).status(item)) == [:moved, :waiting]
}

// Returns the statuses of a mast, a bracket on it, an antenna on that and a sensor on the deck,
// each measured from its mount, after these entries are added.
fn statuses(entries: [Entry]) -> Text {
  var all = List<Entry>()
  for (name, mount) in [
    ("mast", "ship"),
    ("bracket", "mast"),
    ("gps", "bracket"),
    ("mru", "ship"),
  ] {
    all.extend([item(name, mount), measured("{name}-1", name, mount, 1, [1.0, 0.0, 0.0])])
  }

  survey = survey_of(all + entries)
  survey.items_except_ship().map(item => Text(survey.status(item).name)).join(" ")
}

const all_located = "located located located located"
const mast_in_doubt = "provisional provisional provisional located"

fn mast_again(x: F64, yaw: F64 = 0.0) -> Entry {
  measured("mast-2", "mast", "ship", 2, [x, 0.0, 0.0], yaw)
}

test "measurements clash when they differ by more than the tolerance, in position or direction" {
  expect statuses([mast_again(each(1.005, 0.995), each(0.05, 359.95))]) == all_located
  expect statuses([each(mast_again(1.00501), mast_again(1.0, 0.0501))]) == mast_in_doubt
}

test "a reading between two that clash doesn't end their clash" {
  between = measured("mast-3", "mast", "ship", each(0, 3), [1.004, 0.0, 0.0])
  expect statuses([mast_again(1.008), between]) == mast_in_doubt
  expect statuses([mast_again(1.008), between, settled("s", "mast-3", "mast-1")]) == all_located

  half_turned = measured("mast-3", "mast", "ship", 3, [1.0, 0.0, 0.0], yaw: 0.04)
  expect statuses([mast_again(1.0, 0.08), half_turned]) == mast_in_doubt
}

test "measurements from different marks are compared in the ship frame" {
  expect statuses([measured("u", "gps", "mru", 2, [2.0, 0.0, 0.0])]) == all_located
  expect statuses([measured("u", "gps", "mru", 2, [1.0, 0.0, 0.0])])
    == "located located provisional located"
}

test "a clash ends if a new reading of a reference brings the two together" {
  clash = measured("direct", "bracket", "ship", 2, [2.008, 0.0, 0.0])
  expect statuses([clash]) == "located provisional provisional located"
  expect statuses([clash, mast_again(1.004)]) == all_located
  expect statuses([clash, mast_again(1.008)]) == "provisional located located located"
}

test "a new position isn't a clash if it's a correction, or follows a move" {
  expect statuses([corrected("fix", "mast-1", "ship", [5.0; 3])]) == all_located
  expect statuses([mast_again(5.0), moved("move", "mast", 2)]) == all_located

  fixes = [corrected("a", "mast-1", "ship", [5.0; 3]), corrected("b", "mast-1", "ship", [6.0; 3])]
  expect statuses(fixes) == mast_in_doubt
}

test "a settlement ends a clash, until it lapses or something new disagrees" {
  clash = [mast_again(5.0), settled("s", "mast-1", "mast-2")]
  expect statuses(clash) == all_located
  expect statuses(clash + [settled("second-thoughts", "mast-2", "mast-1")]) == all_located
  expect statuses(clash + [corrected("fix", "mast-1", "ship", [2.0; 3])]) == all_located
  expect statuses(clash + [withdrawn("w", "mast-1")]) == all_located

  expect statuses(clash + [withdrawn("w", "s")]) == mast_in_doubt
  expect statuses(clash + [corrected("fix", "mast-2", "ship", [2.0; 3])]) == mast_in_doubt
  expect statuses([measured("unseen", "mast", "ship", 2, [7.0; 3])] + clash) == mast_in_doubt
}

test "a settlement for the older measurement gives way to a move that's reported later" {
  survey = survey_of([
    item("mast", "ship"),
    measured("older", "mast", "ship", 1, [1.0; 3]),
    measured("newer", "mast", "ship", 9, [2.0; 3]),
    settled("s", "older", "newer"),
    moved("move", "mast", 5),
  ])

  expect survey.solution.pose(1)?.at.x == 2.0
}

test "a clash from before a move matters only to what was worked out from the old position" {
  history = [
    mast_again(5.0),
    moved("move", "mast", 5),
    measured("new", "mast", "ship", 6, [9.0; 3]),
  ]
  expect statuses(history) == all_located
  expect statuses(history + [corrected("fix", "mru-1", "mast", [1.0; 3])])
    == "located located located provisional"
}

// ## Describing a sensor from another mark

// Returns the sensor's description from a mark, as a measurement that's taken now.
fn as_described(real: Ship, sensor: Item, mark: Item) -> Entry {
  survey = survey_of(real.entries)
  frame = survey.frame(model.name(mark), real.convention_id)
  some(Description { offset, rotation: some(rotation) }) =
    survey.describe(sensor, frame) else panic("it's located")
  entry_of("described", :measurement(Measurement {
    item: Id(model.name(sensor)),
    reference: Id(model.name(mark)),
    taken_at: minute(real.clock),
    convention: real.convention_id,
    offset: Offset { x: F64(offset.x), y: F64(offset.y), z: F64(offset.z) },
    rotation: Rotation {
      roll: F64(rotation.roll),
      pitch: F64(rotation.pitch),
      yaw: F64(rotation.yaw),
    },
  }))
}

fn distance_moved(item: Item, before: Survey, after: Survey) -> Gap {
  gap_between(
    before.solution.placement(item) else panic("it was located"),
    after.solution.placement(item) else panic("it's still located"),
  )
}

test "a sensor that's entered as described from another mark doesn't move" (
  seed: u64,
  convention: Convention,
) {
  var rng = random.new(seed)
  var real = Ship(edit rng)
  for item in 1..item_count { real.measure(item, rng.below(item)) }
  mount = 1 + rng.below(item_count - 1)
  real.move(mount, edit rng)
  real.measure(mount, 0)
  real.adopt(convention)

  // The last item has nothing measured from it, so its own measurements can be left out. That makes
  // sure that the description is the one in use.
  sensor = Item(item_count - 1)
  others = real.entries.filter(entry => {
    entry.fact.value is not :measurement(earlier) or earlier.item != model.name(sensor)
  })

  after = survey_of(others + [as_described(real, sensor, rng.below(sensor))])
  gap = distance_moved(sensor, survey_of(real.entries), after)
  expect gap.mm <= 0.001 and gap.degrees is some(degrees) and degrees <= 0.000002
}

// Whether any place of the sensor, now or in the past, is in this place's chain.
fn is_found_from(survey: Survey, id: PlaceId, sensor: Item) -> Bool {
  place = survey.solution.places[id]
  place.item == sensor
    or (place.position?.link is some(link)
      and link.needs().any(needed => is_found_from(survey, needed.place, sensor)))
}

// Whether its mount has moved since it was last measured.
fn was_carried(survey: Survey, sensor: Item) -> Bool {
  place = survey.solution.places[sensor]
  place.links.all(link => link.proposal.taken_at < place.since)
}

test "a description that's entered beside the sensor's own measurements changes nothing" (
  seed: u64,
  convention: Convention,
) {
  var rng = random.new(seed)
  var real = Ship(edit rng)
  for _ in 0..20 {
    item = 1 + rng.below(item_count - 1)
    match rng.below(6) {
      0 => real.move(item, edit rng)
      1 | 2 => real.measure(item, rng.below(item))
      else => real.measure(item, (item + 1 + rng.below(item_count - 1)) % item_count)
    }
  }

  real.adopt(convention)
  before = survey_of(real.entries)
  located = before.items_except_ship().filter(item => before.status(item) == :located)
  for sensor in located {
    for mark in [ship] + located {
      if mark == sensor { continue }
      after = survey_of(real.entries + [as_described(real, sensor, mark)])
      expect after.disagreements.clashes.is_empty()
      makes_loop = is_found_from(before, mark, sensor) and was_carried(before, sensor)
      for item in located {
        if makes_loop and after.status(item) == :waiting { continue }  // See the next test.
        gap = distance_moved(item, before, after)
        if item == sensor {
          expect gap.mm <= 0.001 and gap.degrees is some(degrees) and degrees <= 0.000002
        }

        // The rounding of its angles reaches what's measured from it, up to 200 m away.
        expect gap.mm <= 0.007 and gap.degrees is some(degrees) and degrees <= 0.000002
      }
    }
  }
}

// This is where rules 1 and 3 meet. NOTES.md says that rule 3 wins.
test "a description from a mark that was found from the sensor displaces what located them both" {
  entries = [
    item("mast", "ship"),
    item("gps", "mast", :antenna),
    item("stud", "ship", :mark),
    measured("g1", "gps", "mast", 1, [1.0, 0.0, 0.0]),
    moved("move", "mast", 5),
    measured("m1", "mast", "ship", 6, [10.0, 0.0, 0.0]),
    measured("s1", "stud", "gps", 7, [2.0, 0.0, 0.0]),
    measured("described", "gps", "stud", 8, [-2.0, 0.0, 0.0]),
  ]

  expect [2, 3].map(item => survey_of(entries).status(item)) == [:waiting, :waiting]
  expect survey_of(entries + [withdrawn("w", "described")]).solution.pose(2)?.at.x == 11.0
}
