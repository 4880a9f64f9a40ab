import random { Rng }
import ./convention { Gap, gap_between, Offset, Rotation, ship_convention }

// A pose that's up to this far from the ship's own along each axis, and about each.
fn drawn_pose(edit rng: Rng, metres: F64, degrees: F64) -> Placement {
  n = List.filled_by(6, _ => rng.float() * 2.0 - 1.0)
  yaw = if n[5] < 0.0 { 360.0 + n[5] * degrees } else { n[5] * degrees }
  ship_convention.placement(
    Offset { x: n[0] * metres, y: n[1] * metres, z: n[2] * metres },
    Rotation { roll: n[3] * degrees, pitch: n[4] * degrees, yaw },
  )
}

test "two poses agree exactly when the gap that's shown is within the tolerance" (seed: u64) {
  var rng = random.new(seed)
  for (metres, angle) in [(0.25, 180.0), (0.002, 0.02)] {
    (a, b) = (drawn_pose(edit rng, metres, angle), drawn_pose(edit rng, metres, angle))
    Gap { mm, degrees: some(degrees) } = gap_between(a, b) else panic("both have directions")
    if mm <= 0.01 or degrees <= 0.0001 { continue }  // No tolerance is smaller than this gap.
    expect Reach(Tolerance { mm, degrees }).all_agree([a, b, a])
    expect not Reach(Tolerance { mm: mm - 0.000001, degrees }).all_agree([a, b])
    expect not Reach(Tolerance { mm, degrees: degrees - 0.000001 }).all_agree([b, a])
  }
}

test "the shortcut for many poses finds the one pair that's furthest apart" {
  var rng = random.new(u64(each(0..8)))
  var poses = List.filled_by(each(3, 10, few + 1), _ => drawn_pose(edit rng, 0.002, 0.02))
  if each(false, true) {
    for index in 0..poses.size by 3 { poses[index].turn = none }
  }

  gaps = poses.flat_map(a => poses.map(b => gap_between(a, b)))
  mm = gaps.map(gap => gap.mm).max() else panic("there are poses")
  degrees = gaps.filter_map(gap => gap.degrees).max() else panic("there are poses")
  for (tolerance, is_enough) in [
    (Tolerance { mm, degrees }, true),
    (Tolerance { mm: mm - 0.000001, degrees: 180 }, false),
    (Tolerance { mm: 1000, degrees: degrees - 0.000001 }, false),
  ] {
    expect Reach(tolerance).outermost_agree(poses) == is_enough
    expect Reach(tolerance).all_agree(poses) == is_enough
  }
}
