// A disagreement outlasts a mount's move. Minutes are counted from 09:00.
import ./entry { Entry }
import ./readout { exported, gaps, sheet_of, shown }
import ./samples { corrected, item, measured, moved, settled, withdrawn }

fn mast_and_mark(k_from_mast: F64) -> List<Entry> {
  [
    item("mast", "ship"),
    item("k", "mast", :mark),
    measured("m1", "mast", "ship", 0, [10.0, 0.0, -5.0]),
    measured("k1", "k", "ship", 1, [10.0, 1.0, -5.0]),
    measured("k2", "k", "mast", 2, [0.0, k_from_mast, 0.0]),
  ]
}

// k1 is in use until the mast is moved, and then k2 has the shorter chain.
fn rigging(k_from_mast: F64, gps_from_mast: F64) -> List<Entry> {
  mast_and_mark(k_from_mast) + [
    item("gps", "mast", :antenna),
    measured("g1", "gps", "mast", 3, [0.0, gps_from_mast, -4.0]),
    measured("g2", "gps", "k", 4, [0.0, 2.0, -4.0]),
  ]
}

fn mast_moves() -> List<Entry> {
  [moved("move", "mast", 60), measured("m2", "mast", "ship", 61, [12.0, 0.0, -5.0])]
}

fn disputed() -> List<Entry> { rigging(1.3, 3.3) + mast_moves() }

fn at(y: Str) -> Text { "12 {y} -9 facing 0 0 0" }

test "a clash outlasts a move that shifts one of its marks" {
  expect shown("gps", disputed()) == "provisional {at("3.3")}"
  expect exported(disputed()) == "refused for gps"
  expect gaps(disputed()) == "k2 0mm 0deg, k1 300mm 0deg, g2 0mm 0deg, g1 300mm 0deg"

  expect exported(disputed() + [settled("s", "k2", "k1")]) == "gps {at("3.3")}"

  k1_kept = disputed() + [settled("s", "k1", "k2")]
  expect gaps(k1_kept) == "g2 300mm 0deg, g1 0mm 0deg" and exported(k1_kept) == "refused for gps"
  expect exported(k1_kept + [settled("t", "g2", "g1")]) == "gps {at("3")}"
}
