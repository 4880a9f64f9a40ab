import random
import ./convention { gap_between, Offset, Rotation }
import ./entry { Entry, Id, Measurement }
import ./model { item_count, Ship }
import ./samples { entry_of, item, logbook_of, measured, minute, moved }

fn survey_of(entries: [Entry]) -> Survey { Survey(logbook_of(entries)) }

test "an item's status says why it isn't located" {
  var entries: List<Entry> = [item("mast", "ship"), item("gps", "mast", :antenna)]
  entries.push(measured("g1", "gps", "mast", 1, [1.0; 3]))
  expect [1, 2].map(item => survey_of(entries).status(item)) == [:unmeasured, :waiting]
  expect survey_of(entries).frame("mast", "ship") fails error.Error { status: 409, .. }

  entries.push(measured("m1", "mast", "ship", 1, [1.0; 3]))
  expect [1, 2].map(item => survey_of(entries).status(item)) == [:located, :located]

  entries.push(moved("move", "mast", 5))
  expect [1, 2].map(item => survey_of(entries).status(item)) == [:moved, :waiting]
}

test "a sensor that's entered as described from another mark doesn't move" (
  seed: u64,
  convention: Convention,
) {
  var rng = random.new(seed)
  var real = Ship(edit rng)
  for item in 1..item_count { real.measure(item, rng.below(item)) }
  mount = 1 + rng.below(item_count - 1)
  real.move(mount, edit rng)
  real.measure(mount, 0)
  real.entries.push(entry_of("theirs", :convention(convention)))

  // The last item has nothing measured from it, so its own measurements can be left out.
  sensor = Item(item_count - 1)
  before = survey_of(real.entries)
  mark = model.name(rng.below(sensor))
  Description { offset, rotation } =
    before.describe(sensor, before.frame(mark, "theirs")) else panic("everything is measured")
  described = Measurement {
    item: Id(model.name(sensor)),
    reference: Id(mark),
    taken_at: minute(real.clock),
    convention: "theirs",
    offset: Offset { x: F64(offset.x), y: F64(offset.y), z: F64(offset.z) },
    rotation: Rotation {
      roll: F64(rotation.roll),
      pitch: F64(rotation.pitch),
      yaw: F64(rotation.yaw),
    },
  }

  others = real.entries.filter(entry => {
    entry.fact.value is not :measurement(earlier) or earlier.item != described.item
  })

  after = survey_of(others + [entry_of("described", :measurement(described))])
  gap = gap_between(
    before.solution.pose(sensor) else panic("it was located"),
    after.solution.pose(sensor) else panic("it's still located"),
  )

  expect gap.mm <= 0.001 and gap.degrees <= 0.000002
}
