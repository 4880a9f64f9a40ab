// A plain model of a real ship, which knows where everything truly is. Surveyors measure it without
// error, so whatever the service locates has to be where the model has it. It uses none of the
// service's geometry.
import random { Rng }
import ./convention { Offset, Rotation }
import ./entry { Entry, Id, Measurement }
import ./samples { entry_of, item, minute, moved }

pub type Matrix = [[F64; 4]; 4]

fn identity() -> Matrix {
  var matrix = [[0.0; 4]; 4]
  for i in 0..4 { matrix[i][i] = 1.0 }
  matrix
}

fn product(a: Matrix, b: Matrix) -> Matrix {
  var matrix = [[0.0; 4]; 4]
  for i in 0..4 {
    for j in 0..4 {
      for k in 0..4 { matrix[i][j] += a[i][k] * b[k][j] }
    }
  }

  matrix
}

fn inverse(a: Matrix) -> Matrix {
  var matrix = identity()
  for i in 0..3 {
    for j in 0..3 {
      matrix[i][j] = a[j][i]
      matrix[i][3] -= a[j][i] * a[j][3]
    }
  }

  matrix
}

fn random_pose(edit rng: Rng) -> Matrix {
  var matrix = identity()
  for i in 0..3 { matrix[i][3] = rng.float() * 40.0 - 20.0 }
  for (a, b) in [(0, 1), (2, 0), (1, 2)] {
    angle = rng.float() * 6.28
    var turn = identity()
    turn[a][a] = angle.cos()
    turn[b][b] = angle.cos()
    turn[b][a] = angle.sin()
    turn[a][b] = -angle.sin()
    matrix = product(matrix, turn)
  }

  matrix
}

pub const item_count = 6  // counting the ship, which is number 0

pub fn name(number: Int) -> Text {
  if number == 0 { "ship" } else { "i{number}" }
}

// `bolted` is each item's pose on its mount. Mounts have lower numbers than what's on them.
pub data Ship { mounts: List<Int>, bolted: List<Matrix>, entries: List<Entry> = [], clock: u16 = 0 }

pub fn Ship.new(edit rng: Rng) -> Ship {
  var ship = Ship { mounts: [0], bolted: [identity()] }
  for number in 1..item_count {
    mount = rng.below(number)
    ship.mounts.push(mount)
    ship.bolted.push(random_pose(edit rng))
    ship.entries.push(item(name(number), name(mount)))
  }

  ship
}

pub fn Ship.truth(self, number: Int) -> Matrix {
  if number == 0 { identity() } else { product(@truth(@mounts[number]), @bolted[number]) }
}

pub fn Ship.is_on_or_under(self, number: Int, mount: Int) -> Bool {
  number == mount or (number != 0 and @is_on_or_under(@mounts[number], mount))
}

pub fn Ship.move(edit self, number: Int, edit rng: Rng) {
  @clock += 1
  @bolted[number] = random_pose(edit rng)
  var onto: Id? = none
  if rng.below(3) == 0 {
    @mounts[number] = rng.below(number)
    onto = Id(name(@mounts[number]))
  }

  @entries.push(moved("e{@clock}", name(number), @clock, onto))
}

pub fn Ship.measure(edit self, number: Int, reference: Int) {
  @clock += 1
  seen = product(inverse(@truth(reference)), @truth(number))
  measurement = Measurement {
    item: Id(name(number)),
    reference: Id(name(reference)),
    taken_at: minute(@clock),
    convention: "ship",
    offset: Offset { x: seen[0][3], y: seen[1][3], z: seen[2][3] },
    rotation: Rotation {
      roll: seen[2][1].atan2(seen[2][2]).to_degrees(),
      pitch: -seen[2][0].asin().to_degrees(),
      yaw: seen[1][0].atan2(seen[0][0]).to_degrees(),
    },
  }

  @entries.push(entry_of("e{@clock}", :measurement(measurement)))
}
