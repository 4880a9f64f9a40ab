import random { Rng }
import ./entry { Check, Entry }
import ./model { item_count, name, Ship }
import ./readout { survey_of }
import ./samples { checked, entry_of, item, measured, minute, moved, withdrawn }

// The antenna is 5 m from the foot of its mast, and 13 m from the sensor on the deck.
fn comparisons(entries: [Entry]) -> List<Comparison> {
  known_distances: List<Entry> = [
    item("mast", "ship"),
    item("gps", "mast", :antenna),
    item("mru", "ship", :sensor),
    measured("m1", "mast", "ship", 1, [12.0, 0.0, 0.0]),
    measured("g1", "gps", "mast", 1, [0.0, 3.0, -4.0]),
    measured("u1", "mru", "ship", 1, [0.0; 3]),
  ]

  compare_all(survey_of(known_distances + entries))
}

fn outcomes(entries: [Entry]) -> List<(Outcome, Bool)> {
  comparisons(entries).map(comparison => (comparison.outcome, comparison.is_current))
}

test "a check passes up to the vessel's tolerance, too long or too short" {
  expect outcomes([checked("c", "gps", "mru", 2, each(13.005, 12.995))]) == [(:passed, true)]
  expect outcomes([checked("c", "gps", "mru", 2, each(13.0051, 12.9949))]) == [(:failed, true)]
  expect outcomes([checked("c", "gps", "mru", 2, 1.0), withdrawn("w", "c")]) == []
}

test "a check has its own unit, and may have its own tolerance" {
  tape = Check {
    between: ["ship", "gps"],
    taken_at: minute(2),
    distance: 1302.0,
    unit: :cm,
    tolerance_mm: 25,
  }

  found = comparisons([entry_of("tape", :check(tape))])[0]
  expect found.measured_m == 13.02 and found.computed_m == 13 and found.difference_mm == 20
  expect found.outcome == :passed
}

test "after a move, a check is current only if its ends moved together" {
  history: List<Entry> = [
    checked("on-mast", "gps", "mast", 2, 5.0),
    checked("to-deck", "gps", "mru", 2, 13.0),
    checked("wrong", "gps", "mru", 2, 14.0),
    moved("move", "mast", 5),
    checked("after", "gps", "mru", 6, 5.0),
  ]

  expect outcomes(history)
    == [(:waiting, true), (:passed, false), (:failed, false), (:waiting, true)]
  expect outcomes(history + [measured("m2", "mast", "ship", 6, [0.0; 3])])
    == [(:passed, true), (:passed, false), (:failed, false), (:passed, true)]
}

test "a check that fails against past positions says which" {
  found = comparisons([
    checked("c", "gps", "mast", 2, 6.0),
    moved("move", "mast", 5),
    measured("m2", "mast", "ship", 6, [0.0; 3]),
    measured("g2", "gps", "mast", 6, [6.0, 0.0, 0.0]),
  ])[0]

  expect found.outcome == :failed and not found.is_current
  expect found.before == minute(5) and found.computed_m == 5
}

// ## Against a model of a real ship

// One reading in three is a metre out.
fn measure_carelessly(edit real: Ship, item: Int, edit rng: Rng) {
  reference = rng.below(item)
  var seen = real.seen(item, reference)
  if rng.below(3) == 0 { seen[0][3] += 1.0 }
  real.enter("r{real.entries.size}", item, reference, seen)
}

fn failing(real: Ship) -> List<Text> {
  found = compare_all(survey_of(real.entries))
  found.filter(comparison => comparison.outcome == :failed).map(comparison => comparison.id)
}

// Readings from after a move say nothing about a mistake from before it. Only the places between
// two moves of both ends are let off, as README.md says.
test "no move, and no reading after it, clears a check that had failed" (seed: u64) {
  var rng = random.new(seed)
  var real = Ship(edit rng), tapes = Map<Text, (Int, Int)>()
  for item in 1..item_count {
    measure_carelessly(edit real, item, edit rng)
    for other in 0..item {
      tapes["{item}-{other}"] = (item, other)
      real.entries.push(
        checked("{item}-{other}", name(item), name(other), 0, real.metres_between(item, other))
      )
    }
  }

  var for_good = failing(real)
  for _ in 0..6 {
    (mount, failed) = (1 + rng.below(item_count - 1), failing(real))
    real.move(mount, edit rng)
    for id, (first, second) in tapes {
      is_parted = real.is_on_or_under(first, mount) != real.is_on_or_under(second, mount)
      if is_parted and failed.has(id) { for_good.push(id) }
    }

    for item in 1..item_count {
      if real.is_on_or_under(item, mount) and rng.below(3) != 0 {
        measure_carelessly(edit real, item, edit rng)
      }
    }

    still_failed = failing(real)
    expect for_good.filter(id => not still_failed.has(id)) == []
  }
}
