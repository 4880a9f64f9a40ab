// Decides whether measurements of one place agree, given the poses that they would give it.
import ./convention { Pose, Tolerance }

// Beyond this many poses, comparing every pair would slow a request down.
const few = 200

// A tolerance in a form that's quick to test. A chord is the distance between two quaternions.
pub data Reach { metres_squared: F64, chord_squared: F64 }

// A gap is allowed if it rounds to the tolerance, so what's shown as 5 mm isn't more than 5 mm.
pub fn Reach.new(tolerance: Tolerance) -> Reach {
  rounding = 0.000_000_5
  metres = (F64(tolerance.mm) + rounding) / 1000.0
  chord = 2.0 * ((F64(tolerance.degrees) + rounding).to_radians() / 4.0).sin()
  Reach { metres_squared: metres * metres, chord_squared: chord * chord }
}

pub fn Reach.agree(self, a: Pose, b: Pose) -> Bool {
  metres_squared(a, b) <= @metres_squared and chord_squared(a, b) <= @chord_squared
}

fn metres_squared(a: Pose, b: Pose) -> F64 { (a.at - b.at).length_squared() }

// A quaternion and its negative are the same turn, so this is the chord to the nearer of them.
fn chord_squared(a: Pose, b: Pose) -> F64 {
  var direct = 0.0, opposite = 0.0
  for part in 0..4 {
    (p, q) = (a.turn.parts[part], b.turn.parts[part])
    direct += (p - q) * (p - q)
    opposite += (p + q) * (p + q)
  }

  if direct < opposite { direct } else { opposite }
}

// Every pair has to agree, since a pose that's between two others can be close to both.
pub fn Reach.all_agree(self, poses: [Pose]) -> Bool {
  claim if poses.size <= 200 { result == @each_pair_agrees(poses) }

  if poses.size > few { return @outermost_agree(poses) }
  for later, pose in poses {
    for earlier in 0..later {
      if not @agree(poses[earlier], pose) { return false }
    }
  }

  true
}

pub spec fn Reach.each_pair_agrees(self, poses: [Pose]) -> Bool {
  every later in 0..poses.size {
    every earlier in 0..later { @agree(poses[earlier], poses[later]) }
  }
}

// Gives the same answer, but skips a pair whose distances from the middle add up to less than the
// tolerance, since they can't be further apart than that.
fn Reach.outermost_agree(self, poses: [Pose]) -> Bool {
  middle = middle_of(poses)
  var ranked = poses.map(pose => (@share_used(middle, pose), pose))
  ranked.sort_by(((share, _)) => -share)
  ranked.dedup()
  for rank, (share, pose) in ranked {
    for (outer_share, outer) in ranked[..rank] {
      if share + outer_share < 0.999_999_999 { break }
      if not @agree(outer, pose) { return false }
    }
  }

  true
}

// How far apart two poses are, as a fraction of the tolerance.
fn Reach.share_used(self, a: Pose, b: Pose) -> F64 {
  max(metres_squared(a, b) / @metres_squared, chord_squared(a, b) / @chord_squared).sqrt()
}

// A rough average. A poor one would cost time, but couldn't change an answer.
fn middle_of(poses: [Pose]) -> Pose {
  var middle = poses[0]
  for index, pose in poses {
    weight = 1.0 / F64(index + 1)
    middle.turn = middle.turn.slerp(pose.turn, weight)
    middle.at += (pose.at - middle.at) * weight
  }

  middle
}
