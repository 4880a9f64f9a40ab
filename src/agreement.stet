// Decides whether measurements of one place agree, given the placements that they would give it.
import ./convention { Placement, Tolerance }

// Beyond this many placements, comparing every pair would slow a request down.
const few = 200

// A tolerance in a form that's quick to test. A chord is the distance between two quaternions.
pub data Reach { metres_squared: F64, chord_squared: F64 }

// A gap is allowed if it rounds to the tolerance, so what's shown as 5 mm isn't more than 5 mm.
pub fn Reach.new(tolerance: Tolerance) -> Reach {
  rounding = 0.000_000_5
  metres = (F64(tolerance.mm) + rounding) / 1000.0
  chord = 2.0 * ((F64(tolerance.degrees) + rounding).to_radians() / 4.0).sin()
  Reach { metres_squared: metres * metres, chord_squared: chord * chord }
}

pub fn Reach.agree(self, a: Placement, b: Placement) -> Bool {
  metres_squared(a, b) <= @metres_squared and chord_squared(a, b) <= @chord_squared
}

fn metres_squared(a: Placement, b: Placement) -> F64 { (a.at - b.at).length_squared() }

// A quaternion and its negative are the same turn, so this is the chord to the nearer of them. A
// point has no direction to differ in.
fn chord_squared(a: Placement, b: Placement) -> F64 {
  first = a.turn else return 0.0
  second = b.turn else return 0.0
  var direct = 0.0, opposite = 0.0
  for part in 0..4 {
    (p, q) = (first.parts[part], second.parts[part])
    direct += (p - q) * (p - q)
    opposite += (p + q) * (p + q)
  }

  if direct < opposite { direct } else { opposite }
}

// Every pair has to agree, since a placement that's between two others can be close to both.
pub fn Reach.all_agree(self, placements: [Placement]) -> Bool {
  claim if placements.size <= 200 { result == @each_pair_agrees(placements) }

  if placements.size > few { return @outermost_agree(placements) }
  for later, placement in placements {
    for earlier in 0..later {
      if not @agree(placements[earlier], placement) { return false }
    }
  }

  true
}

pub spec fn Reach.each_pair_agrees(self, placements: [Placement]) -> Bool {
  every later in 0..placements.size {
    every earlier in 0..later { @agree(placements[earlier], placements[later]) }
  }
}

// Gives the same answer, but skips a pair whose distances from the middle add up to less than the
// tolerance, since they can't be further apart than that.
fn Reach.outermost_agree(self, placements: [Placement]) -> Bool {
  middle = middle_of(placements)
  var ranked = placements.map(placement => (@share_used(middle, placement), placement))
  ranked.sort_by(((share, _)) => -share)
  ranked.dedup()
  for rank, (share, placement) in ranked {
    for (outer_share, outer) in ranked[..rank] {
      if share + outer_share < 0.999_999_999 { break }
      if not @agree(outer, placement) { return false }
    }
  }

  true
}

// How far apart two placements are, as a fraction of the tolerance.
fn Reach.share_used(self, a: Placement, b: Placement) -> F64 {
  max(metres_squared(a, b) / @metres_squared, chord_squared(a, b) / @chord_squared).sqrt()
}

// A rough average, which has a direction if any of them does. A poor one would cost time, but
// couldn't change an answer.
fn middle_of(placements: [Placement]) -> Placement {
  var middle = placements[0]
  for index, placement in placements {
    weight = 1.0 / F64(index + 1)
    if placement.turn is some(turn) { middle.turn = (middle.turn else turn).slerp(turn, weight) }
    middle.at += (placement.at - middle.at) * weight
  }

  middle
}
