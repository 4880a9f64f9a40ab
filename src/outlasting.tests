// A disagreement outlasts a mount's move. Minutes are counted from 09:00.
import ./entry { Entry }
import ./fieldwork { Fieldwork }
import ./model { item_count }
import ./readout { exported, gaps, sheet_of, shown }
import ./samples {
  antenna_on_mast, corrected, fitted, item, mast_moves, measured, minute, moved, point, settled,
  sight, withdrawn,
}
import ./sheet { PlaceName, Sheet }

fn mast_and_mark(k_from_mast: F64) -> List<Entry> {
  [
    item("mast", "ship"),
    item("k", "mast", :mark),
    measured("m1", "mast", "ship", 0, [10.0, 0.0, -5.0]),
    measured("k1", "k", "ship", 1, [10.0, 1.0, -5.0]),
    measured("k2", "k", "mast", 2, [0.0, k_from_mast, 0.0]),
  ]
}

// k1 is in use until the mast is moved, and then k2 has the shorter chain.
fn antenna_read_two_ways(k_from_mast: F64, gps_from_mast: F64) -> List<Entry> {
  mast_and_mark(k_from_mast) + [
    item("gps", "mast", :antenna),
    measured("g1", "gps", "mast", 3, [0.0, gps_from_mast, -4.0]),
    measured("g2", "gps", "k", 4, [0.0, 2.0, -4.0]),
  ]
}

fn outlasting_clash() -> List<Entry> { antenna_read_two_ways(1.3, 3.3) + mast_moves() }

fn at(y: Str) -> Text { "12 {y} -9 facing 0 0 0" }

test "a clash outlasts a move that shifts one of its marks" {
  expect shown("gps", outlasting_clash()) == "provisional {at("3.3")}"
  expect exported(outlasting_clash()) == "refused for unsettled gps, clashing k gps"
  expect gaps(outlasting_clash()) == "k2 0mm 0deg, k1 300mm 0deg; g2 0mm 0deg, g1 300mm 0deg"

  expect exported(outlasting_clash() + [settled("s", "k2", "k1")]) == "gps {at("3.3")}"

  k1_kept = outlasting_clash() + [settled("s", "k1", "k2")]
  expect gaps(k1_kept) == "g2 300mm 0deg, g1 0mm 0deg"
    and exported(k1_kept) == "refused for unsettled gps, clashing gps"
  expect exported(k1_kept + [settled("t", "g2", "g1")]) == "gps {at("3")}"
}

test "it's listed with the move that it was last seen before" {
  expect sheet_of(outlasting_clash()).clashes.map(it => it.place.value)
    == [PlaceName { item: "k", before: none }, PlaceName { item: "gps", before: minute(60) }]
}

test "it follows the clashes that show now, on the sheet and in a refusal" {
  entries = [
    item("mast", "ship"),
    item("gps", "mast", :antenna),
    item("k", "mast", :mark),
    measured("m1", "mast", "ship", 0, [10.0, 0.0, -5.0]),
    measured("k1", "k", "ship", 1, [10.0, 1.0, -5.0]),
    measured("k2", "k", "mast", 2, [0.0, 1.3, 0.0]),
    measured("g1", "gps", "mast", 3, [0.0, 3.3, -4.0]),
    measured("g2", "gps", "k", 4, [0.0, 2.0, -4.0]),
  ] + mast_moves()

  clashes = sheet_of(entries, origin: "mast").clashes
  expect clashes.map(it => it.place.value)
    == [PlaceName { item: "k", before: none }, PlaceName { item: "gps", before: minute(60) }]

  results = clashes.map(clash => clash.measurements.map(it => {
    (it.id, it.result.offset.x, it.result.offset.y, it.result.offset.z, it.gap.mm)
  }))

  expect results[0] == [("k2", 0, 1.3, 0, 0), ("k1", 0, 1, 0, 300)]
  expect results[1] == [("g2", -2, 3, -4, 0), ("g1", -2, 3.3, -4, 300)]
  expect exported(entries) == "refused for unsettled gps, clashing k gps"
}

test "it outlasts more moves, and new readings that side with one of the two" {
  k3 = measured("k3", "k", "mast", 62, [0.0, 1.3, 0.0])
  g3 = measured("g3", "gps", "mast", 63, [0.0, 3.3, -4.0])
  again = [moved("again", "mast", 120), measured("m3", "mast", "ship", 121, [12.0, 0.0, -5.0])]
  entries = outlasting_clash() + each(List<Entry>(), [k3]) + each(List<Entry>(), [g3])
  expect shown("gps", entries + again[..each(0, 2)]) == "provisional {at("3.3")}"
}

test "a reading that agrees takes over, but doesn't end a clash by doing so" {
  expect exported(antenna_read_two_ways(1.004, 3.004) + mast_moves()) == "gps {at("3.004")}"

  entries = antenna_read_two_ways(1.004, 3.008) + mast_moves()
  expect shown("k", entries) == "located 12 1.004 -5 facing 0 0 0"
  expect gaps(entries) == "g2 0mm 0deg, g1 8mm 0deg"
    and exported(entries) == "refused for unsettled gps, clashing gps"

  ending = each(
    settled("s", "g1", "g2"),
    corrected("fix", "g2", "k", [0.0, 2.004, -4.0]),
    withdrawn("w", "g2"),
    measured("k3", "k", "mast", 62, [0.0, 1.004, 0.0]),
  )

  expect exported(entries + [ending]) == "gps {at("3.008")}"
}

test "a mark's clash doesn't put in doubt what never clashed" {
  entries = antenna_read_two_ways(1.0, 3.0)
    + [measured("k0", "k", "mast", 0, [0.0, 1.3, 0.0])]
    + mast_moves()
  expect shown("gps", entries) == "located {at("3")}"
    and exported(entries) == "refused for clashing k"
}

test "a clash stays on the sheet, once, while its mount is yet to be read" {
  entries =
    mast_and_mark(1.3) + [moved("move", "mast", 60), moved("again", "mast", 70)][..each(1, 2)]
  expect gaps(entries) == "k2 0mm 0deg, k1 300mm 0deg"
    and exported(entries) == "refused for clashing k"

  mru = [item("mru", "ship", :sensor), measured("u1", "mru", "k", 5, [0.0; 3])]
  expect sheet_of(entries + mru).clashes.size == 1
}

// README.md gives this limit.
test "an item that's read after the move isn't compared while its mount is yet to be read" {
  entries = mast_and_mark(1.0) + [
    item("gps", "mast", :antenna),
    measured("g1", "gps", "ship", 3, [10.0, 3.0, -9.0]),
    measured("g2", "gps", "ship", 4, [10.0, 3.3, -9.0]),
    moved("move", "mast", 60),
    measured("g3", "gps", "ship", 62, [12.0, 4.0, -9.0]),
  ]

  expect exported(entries) == "gps {at("4")}"
}

// README.md gives this exception.
test "a mount's move can end a clash from before the item's own move" {
  entries = antenna_on_mast() + [
    measured("g2", "gps", "mast", 2, [0.0, 3.3, -4.0]),
    point("back", "mast", "gps", 3, [0.0, -3.3, 4.0]),
    moved("own", "gps", 10),
    measured("g3", "gps", "mast", 11, [0.0, 5.0, -4.0]),
  ]

  expect shown("gps", entries) == "located 10 5 -9 facing 0 0 0"
  expect sheet_of(entries).clashes.map(it => it.place.value)
    == [PlaceName { item: "gps", before: minute(10) }]
  expect exported(entries) == "refused for clashing gps"
  expect gaps(entries + mast_moves()) == "" and exported(entries + mast_moves()) == "gps {at("5")}"
}

test "a fit from ashore that failed aboard has still failed after another move" {
  entries = ["p", "q", "r", "stn"].map(name => item(name, "mast", :mark)) + [
    point("p1", "p", "mast", 0, [0.0, 0.0, 0.0]),
    point("q1", "q", "mast", 0, [1.0, 0.0, 0.0]),
    point("r1", "r", "mast", 0, [0.0, 1.3, 0.0]),
    fitted("f1", "stn", 1, [
      sight("p", 0.0, 0.0, 0.0),
      sight("q", 1.0, 0.0, 0.0),
      sight("r", 0.0, 1.0, 0.0),
    ]),
  ]

  aboard = [item("mast", "ship")] + entries + mast_moves()
  expect exported(aboard + [moved("again", "mast", 120)][..each(0, 1)])
    == "refused for failed fit f1"
}

// ## On the model ship

// Whatever clashed where it sat on the mount still does, and no fit has stopped failing.
fn expect_nothing_settled(seed: Int, beneath: [Text], before: Sheet, after: Sheet) {
  for name in beneath {
    if not before.clashes.any(it => it.place.value == PlaceName { item: name, before: none }) {
      continue
    }

    is_listed = after.clashes.any(it => it.place.value.item == name)
    is_final = before.items.any(row => row.name == name and row.status == :provisional)
      and after.items.any(row => row.name == name and row.status is :located | :no_direction)
    expect (seed, name, is_listed, is_final) == (seed, name, true, false)
  }

  for index, fit in before.fits {
    if fit.outcome == :failed { expect (seed, after.fits[index].outcome) == (seed, :failed) }
  }
}

fn move_mounts_in(seed: Int) {
  var work = Fieldwork(u64(seed), 2.0, has_station: seed % 2 == 1)
  for round in 0..5 {
    for _ in 0..work.rng.below(if round == 0 { 30 } else { 8 }) { work.step() }

    before = sheet_of(work.real.entries)
    mount = work.real.mounts[1 + work.rng.below(item_count - 1)]
    if mount == 0 { continue }
    beneath = List
      .filled_by(item_count, number => number)
      .filter(number => number != mount and work.real.is_on_or_under(number, mount))
      .map(model.name)

    work.real.move(mount, edit work.rng)
    expect_nothing_settled(seed, beneath, before, sheet_of(work.real.entries))
    if work.rng.below(4) == 0 { continue }
    work.real.measure(mount, 0)
    expect_nothing_settled(seed, beneath, before, sheet_of(work.real.entries))
  }
}

test "moving a mount, and reading it again, never settles a disagreement" {
  // With these, it's a carrier that shifts, or the readings could only meet on a reference.
  rare_seeds = [5970, 22156, 38845, 46400, 74261, 83366, 84737]
  for seed in List.filled_by(1500, n => n) + rare_seeds { move_mounts_in(seed) }
}
