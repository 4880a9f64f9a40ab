import random { Rng }
import ./convention { Gap, gap_between, Placement }

fn drawn_position(edit rng: Rng, reach: F64) -> Position {
  vec3(rng.float() - 0.5, rng.float() - 0.5, rng.float() - 0.5) * (2.0 * reach)
}

fn drawn_pose(edit rng: Rng, reach: F64) -> Pose {
  turn = space.Quat.from_rotation_vector(drawn_position(edit rng, reach))
  Pose { turn, at: drawn_position(edit rng, reach) }
}

fn expect_found(truth: Pose, offsets: [Position]) {
  found = best_pose(offsets, offsets.map(it => truth.transform_point(it)))
  expect gap_between(Placement(found), Placement(truth)) == Gap { mm: 0, degrees: 0 }
}

test "exact points give the true pose, even if they're in one plane" (seed: u64, is_flat: Bool) {
  var rng = random.new(seed)
  offsets = List.filled_by(3 + rng.below(18), _ => drawn_position(edit rng, 30.0))
  expect_found(
    drawn_pose(edit rng, 50.0),
    offsets.map(it => vec3(it.x, it.y, if is_flat { 2.0 } else { it.z })),
  )
}

test "a half turn is found, as is no turn at all" {
  axis = each(vec3(1.0, 0.0, 0.0), vec3(0.0, 1.0, 0.0), vec3(0.0, 0.0, 1.0), vec3(0.6, 0.8, 0.0))
  turn = space.Quat.from_rotation_vector(axis * each(0.0, 90.0, 180.0).to_radians())
  square = [vec3(1.0, 1.0, 0.0), vec3(1.0, -1.0, 0.0), vec3(-1.0, -1.0, 0.0), vec3(-1.0, 1.0, 0.0)]
  expect_found(Pose { turn, at: vec3(1.0, 2.0, 3.0) }, square)
}

test "points that are barely out of line along a whole ship still give the true pose" (seed: u64) {
  var rng = random.new(seed)
  seen_from = drawn_pose(edit rng, 10.0)
  thin = [vec3(-200.0, 0.0, 0.0), vec3(30.0, 0.011, 0.0), vec3(200.0, 0.0, 0.0)]
  expect_found(drawn_pose(edit rng, 10.0), thin.map(it => seen_from.transform_point(it)))
}

fn sum_of_squares(pose: Pose, offsets: [Position], targets: [Position]) -> F64 {
  List
    .filled_by(offsets.size, i => (pose.transform_point(offsets[i]) - targets[i]).length_squared())
    .sum()
}

test "no other pose fits better, whether the points are noisy, wrong or mirrored" (
  seed: u64,
  is_mirrored: Bool,
) {
  var rng = random.new(seed)
  (truth, noise) = (drawn_pose(edit rng, 10.0), [0.003, 0.5, 30.0][rng.below(3)])
  offsets = List.filled_by(3 + rng.below(18), _ => drawn_position(edit rng, 10.0))
  targets = offsets.map(it => {
    truth.transform_point(if is_mirrored { -it } else { it }) + drawn_position(edit rng, noise)
  })

  found = best_pose(offsets, targets)
  expect (found.turn.parts.sum(it => it * it) - 1.0).abs() < 1e-13

  least = sum_of_squares(found, offsets, targets)
  for n in 0..300 {
    other = found.times(drawn_pose(edit rng, [1e-5, 0.01, 3.0][n % 3]))
    expect least <= sum_of_squares(other, offsets, targets)
  }
}

test "points are in a line up to 10 mm from it, or if they're all in one spot" {
  ends = [vec3(0.0, 0.0, 0.0), vec3(2.0, 0.0, 0.0)]
  expect are_in_line([vec3(1.0, each(0.0, 0.009, 0.01), 0.0)] + ends)
  expect not are_in_line([vec3(1.0, 0.0, each(0.010_001, 0.011))] + ends)
  expect are_in_line([vec3(1.0, 2.0, 3.0); 3])
}

// Both of the far points are equally far from the first, and only one line is close to the middle.
test "a tie for the furthest pair doesn't make the order matter" (seed: u64) {
  var points = [
    vec3(0.0, 0.0, 0.0),
    vec3(2.0, 0.004, 0.0),
    vec3(2.0, -0.004, 0.0),
    vec3(1.0, 0.011, 0.0),
  ]
  var rng = random.new(seed)
  rng.shuffle(edit points)
  seen_from = drawn_pose(edit rng, 10.0)
  expect are_in_line(points.map(it => seen_from.transform_point(it)))
}

test "where the station stood doesn't move what's read from it, even with noisy marks" (seed: u64) {
  var rng = random.new(seed)
  antenna = drawn_position(edit rng, 30.0)
  var marks = List.filled_by(4 + rng.below(17), _ => {
    truly = drawn_position(edit rng, 30.0)
    (truly, truly + drawn_position(edit rng, 0.003))
  })

  results = List.filled_by(2, _ => {
    rng.shuffle(edit marks)
    view = drawn_pose(edit rng, 30.0)
    station = best_pose(marks.map(it => view.transform_point(it.0)), marks.map(it => it.1))
    station.transform_point(view.transform_point(antenna))
  })

  expect (results[0] - results[1]).length() < 1e-9
}
