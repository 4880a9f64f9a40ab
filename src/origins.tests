// Lever arms, which are offsets from a chosen origin. Minutes are counted from 09:00.
import ./entry { Entry }
import ./readout { sheet_of, shown }
import ./samples { checked, corners, deck, item, lever_arms, measured, point, withdrawn }

// The station's fit has failed, but the antenna no longer rests on it. `cog` is yet to be read.
fn beside_a_failed_fit() -> List<Entry> {
  deck(corners(3.006, 4.008)) + [
    withdrawn("w", "g1"),
    point("g2", "gps", "ship", 12, [10.0, 3.0, -9.0]),
    item("cog", "ship", :mark),
  ]
}

fn cog_from_ship() -> Entry { point("o1", "cog", "ship", 12, [2.0, 0.0, 1.0]) }
fn cog_from_station() -> Entry { measured("o2", "cog", "stn", 12, [-3.0, 2.0, 3.0]) }

// A failed fit, a clash, and a reading that's pending because `a` has no direction.
fn doubts_about_cog() -> List<List<Entry>> {
  [
    [cog_from_station()],
    [cog_from_ship(), point("o3", "cog", "ship", 11, [2.0, 0.0, 2.0])],
    [cog_from_ship(), point("o3", "cog", "a", 11, [2.0, 0.0, 1.0])],
  ]
}

test "nothing is final from an origin whose position is in doubt" {
  entries = beside_a_failed_fit() + each(doubts_about_cog())
  expect shown("gps", entries) == "located 10 3 -9"
  expect shown("gps", entries, origin: "cog") == "provisional 8 3 -10"
}

test "a doubt about only the origin's direction holds nothing up" {
  entries = beside_a_failed_fit() + [cog_from_ship(), cog_from_station()]
  expect shown("cog", entries, origin: "cog") == "provisional 0 0 0 facing 0 0 90"
  expect shown("gps", entries, origin: "cog") == "located 8 3 -10"
}

test "a sensor needs no direction to be the origin" {
  entries = lever_arms() + [item("imu", "ship", :sensor), point("i1", "imu", "ship", 0, [1.0; 3])]
  expect shown("imu", entries, origin: "imu") == "no_direction 0 0 0"
  expect shown("gps", entries, origin: "imu") == "located 9 2 -10"
}

test "an origin shifts a clash's results, but no gap, residual or check" {
  entries = deck(corners(3.003, 4.004))
    + [point("g2", "gps", "ship", 12, [10.0, 3.3, -9.0]), checked("tape", "a", "c", 12, 10.001)]
  (plain, shifted) = (sheet_of(entries), sheet_of(entries, origin: "c"))
  rivals = shifted.clashes[0].measurements
  expect rivals.map(it => (it.result.offset.x, it.result.offset.y)) == [(2, -2.7), (2, -3)]
  expect rivals.map(it => it.gap) == plain.clashes[0].measurements.map(it => it.gap)
  expect shifted.fits == plain.fits and shifted.checks == plain.checks
}
