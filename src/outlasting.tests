// A disagreement outlasts a mount's move. Minutes are counted from 09:00.
import ./entry { Entry }
import ./fieldwork { Fieldwork }
import ./model { item_count }
import ./readout { exported, gaps, sheet_of, shown }
import ./samples { corrected, item, measured, moved, settled, withdrawn }
import ./sheet { PlaceName, Sheet }

fn mast_and_mark(k_from_mast: F64) -> List<Entry> {
  [
    item("mast", "ship"),
    item("k", "mast", :mark),
    measured("m1", "mast", "ship", 0, [10.0, 0.0, -5.0]),
    measured("k1", "k", "ship", 1, [10.0, 1.0, -5.0]),
    measured("k2", "k", "mast", 2, [0.0, k_from_mast, 0.0]),
  ]
}

// k1 is in use until the mast is moved, and then k2 has the shorter chain.
fn rigging(k_from_mast: F64, gps_from_mast: F64) -> List<Entry> {
  mast_and_mark(k_from_mast) + [
    item("gps", "mast", :antenna),
    measured("g1", "gps", "mast", 3, [0.0, gps_from_mast, -4.0]),
    measured("g2", "gps", "k", 4, [0.0, 2.0, -4.0]),
  ]
}

fn mast_moves() -> List<Entry> {
  [moved("move", "mast", 60), measured("m2", "mast", "ship", 61, [12.0, 0.0, -5.0])]
}

fn disputed() -> List<Entry> { rigging(1.3, 3.3) + mast_moves() }

fn at(y: Str) -> Text { "12 {y} -9 facing 0 0 0" }

test "a clash outlasts a move that shifts one of its marks" {
  expect shown("gps", disputed()) == "provisional {at("3.3")}"
  expect exported(disputed()) == "refused for gps"
  expect gaps(disputed()) == "k2 0mm 0deg, k1 300mm 0deg, g2 0mm 0deg, g1 300mm 0deg"

  expect exported(disputed() + [settled("s", "k2", "k1")]) == "gps {at("3.3")}"

  k1_kept = disputed() + [settled("s", "k1", "k2")]
  expect gaps(k1_kept) == "g2 300mm 0deg, g1 0mm 0deg" and exported(k1_kept) == "refused for gps"
  expect exported(k1_kept + [settled("t", "g2", "g1")]) == "gps {at("3")}"
}

// ## On the model ship

// Whatever clashed where it sat on the mount still does, and no fit has stopped failing.
fn expect_nothing_settled(seed: Int, beneath: [Text], before: Sheet, after: Sheet) {
  for name in beneath {
    if not before.clashes.any(it => it.place.value == PlaceName { item: name, before: none }) {
      continue
    }

    is_listed = after.clashes.any(it => it.place.value.item == name)
    is_final = after.items.any(row => row.name == name and row.status is :located | :no_direction)
    expect (seed, name, is_listed, is_final) == (seed, name, true, false)
  }

  for index, fit in before.fits {
    if fit.outcome == :failed { expect (seed, after.fits[index].outcome) == (seed, :failed) }
  }
}

fn move_mounts_in(seed: Int) {
  var work = Fieldwork(u64(seed), 2.0)
  for round in 0..5 {
    for _ in 0..work.rng.below(if round == 0 { 30 } else { 8 }) {
      if seed % 2 == 0 { work.step() } else { work.station_step() }
    }

    before = sheet_of(work.real.entries)
    mount = work.real.mounts[1 + work.rng.below(item_count - 1)]
    if mount == 0 { continue }
    beneath = List
      .filled_by(item_count, number => number)
      .filter(number => number != mount and work.real.is_on_or_under(number, mount))
      .map(model.name)

    work.real.move(mount, edit work.rng)
    expect_nothing_settled(seed, beneath, before, sheet_of(work.real.entries))
    if work.rng.below(4) == 0 { continue }
    work.real.measure(mount, 0)
    expect_nothing_settled(seed, beneath, before, sheet_of(work.real.entries))
  }
}

test "moving a mount, and reading it again, never settles a disagreement" {
  for seed in 0..1500 { move_mounts_in(seed) }
}
