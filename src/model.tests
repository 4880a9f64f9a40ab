// A plain model of a real ship, which knows where everything truly is. Whatever the service locates
// by readings without error has to be where the model has it. It uses none of the service's
// geometry.
import random { Rng }
import vectors { vec3 }
import ./convention { Convention, Direction, Offset, Pose, Rotation, ship_convention, Unit }
import ./entry { Entry, Id, Kind, Measurement }
import ./samples { entry_of, item, minute, moved }

pub type Matrix = [[F64; 4]; 4]

fn identity() -> Matrix {
  var matrix = [[0.0; 4]; 4]
  for i in 0..4 { matrix[i][i] = 1.0 }
  matrix
}

fn product(a: Matrix, b: Matrix) -> Matrix {
  var matrix = [[0.0; 4]; 4]
  for i in 0..4 {
    for j in 0..4 {
      for k in 0..4 { matrix[i][j] += a[i][k] * b[k][j] }
    }
  }

  matrix
}

fn inverse(a: Matrix) -> Matrix {
  var matrix = identity()
  for i in 0..3 {
    for j in 0..3 {
      matrix[i][j] = a[j][i]
      matrix[i][3] -= a[j][i] * a[j][3]
    }
  }

  matrix
}

fn random_pose(edit rng: Rng) -> Matrix {
  var matrix = identity()
  for i in 0..3 { matrix[i][3] = rng.float() * 40.0 - 20.0 }
  for (a, b) in [(0, 1), (2, 0), (1, 2)] { matrix = turned(matrix, a, b, rng.float() * 6.28) }
  matrix
}

// Turns a pose where it stands, from its axis `a` toward its axis `b`.
pub fn turned(pose: Matrix, a: Int, b: Int, radians: F64) -> Matrix {
  var turn = identity()
  turn[a][a] = radians.cos()
  turn[b][b] = radians.cos()
  turn[b][a] = radians.sin()
  turn[a][b] = -radians.sin()
  product(pose, turn)
}

table units_per_metre(unit: Unit) -> F64 {
  :m    => 1.0
  :cm   => 100.0
  :mm   => 1000.0
  :inch => 1000.0 / 25.4
  :ft   => 1000.0 / 25.4 / 12.0
}

fn metres_toward(direction: Direction, seen: Matrix) -> F64 {
  match direction {
    :forward => seen[0][3]
    :aft => -seen[0][3]
    :starboard => seen[1][3]
    :port => -seen[1][3]
    :down => seen[2][3]
    :up => -seen[2][3]
  }
}

// Returns what a surveyor who uses this convention writes down.
pub fn written(seen: Matrix, convention: Convention) -> (Offset, Rotation) {
  scale = units_per_metre(convention.unit)
  offset = Offset {
    x: metres_toward(convention.axes.x, seen) * scale,
    y: metres_toward(convention.axes.y, seen) * scale,
    z: metres_toward(convention.axes.z, seen) * scale,
  }

  [i, j, k] = convention.order.name.split('_')
      .filter_map(turn => ["roll", "pitch", "yaw"].find(turn))
    else panic("an order names three turns")
  sign = if (i + 1) % 3 == j { 1.0 } else { -1.0 }
  var angles = [0.0; 3]
  angles[i] = (-sign * seen[j][k]).atan2(seen[k][k]).to_degrees()
  angles[j] = (sign * seen[i][k]).asin().to_degrees()
  angles[k] = (-sign * seen[i][j]).atan2(seen[i][i]).to_degrees()
  rotation = Rotation {
    roll: if convention.roll is :port_up { angles[0] } else { -angles[0] },
    pitch: if convention.pitch is :bow_up { angles[1] } else { -angles[1] },
    yaw: if convention.yaw is :to_starboard { angles[2] } else { -angles[2] },
  }

  (offset, rotation)
}

pub const item_count = 6  // counting the ship, which is number 0
const kinds: List<Kind> = [:mark, :mount, :mount, :mark, :antenna, :sensor]

pub fn name(number: Int) -> Text {
  if number == 0 { "ship" } else { "i{number}" }
}

// `bolted` is each item's pose on its mount. Mounts have lower numbers than what's on them.
pub data Ship {
  mounts: List<Int>,
  bolted: List<Matrix>,
  entries: List<Entry> = [],
  clock: u16 = 0,
  convention_id: Id = "ship",
  convention: Convention = ship_convention,
}

pub fn Ship.new(edit rng: Rng) -> Ship {
  var ship = Ship { mounts: [0], bolted: [identity()] }
  for number in 1..item_count {
    mount = rng.below(number)
    ship.mounts.push(mount)
    ship.bolted.push(random_pose(edit rng))
    ship.entries.push(item(name(number), name(mount), kinds[number]))
  }

  ship
}

pub fn Ship.truth(self, number: Int) -> Matrix {
  if number == 0 { identity() } else { product(@truth(@mounts[number]), @bolted[number]) }
}

// Three points that aren't in a line pin down both position and direction.
pub fn Ship.has_at(self, number: Int, pose: Pose, within_metres: F64 = 1e-7) -> Bool {
  truth = @truth(number)
  for axis, point in [vec3(1.0, 0.0, 0.0), vec3(0.0, 1.0, 0.0), vec3(0.0, 0.0, 1.0)] {
    [x, y, z] = [0, 1, 2].map(row => truth[row][axis] + truth[row][3]) else panic("three rows")
    if not (pose.transform_point(point) - vec3(x, y, z)).length() < within_metres { return false }
  }

  true
}

pub fn Ship.is_on_or_under(self, number: Int, mount: Int) -> Bool {
  number == mount or (number != 0 and @is_on_or_under(@mounts[number], mount))
}

pub fn Ship.move(edit self, number: Int, edit rng: Rng) {
  @clock += 1
  @bolted[number] = random_pose(edit rng)
  var onto: Id? = none
  if rng.below(3) == 0 {
    @mounts[number] = rng.below(number)
    onto = Id(name(@mounts[number]))
  }

  @entries.push(moved("e{@clock}", name(number), @clock, onto))
}

// The surveyors write in this convention from now on.
pub fn Ship.adopt(edit self, convention: Convention) {
  (@convention_id, @convention) = (Id("c{@entries.size}"), convention)
  @entries.push(entry_of(@convention_id, :convention(convention)))
}

pub fn Ship.measure(edit self, number: Int, reference: Int) {
  @clock += 1
  @enter("e{@clock}", number, reference, @seen(number, reference))
}

pub fn Ship.seen(self, number: Int, reference: Int) -> Matrix {
  product(inverse(@truth(reference)), @truth(number))
}

// The same, less the origin's offset, as an engineer would subtract it by hand.
pub fn Ship.lever_arm(self, number: Int, reference: Int, origin: Int) -> Matrix {
  var seen = @seen(number, reference)
  for axis in 0..3 { seen[axis][3] -= @seen(origin, reference)[axis][3] }
  seen
}

pub fn Ship.metres_between(self, first: Int, second: Int) -> F64 {
  seen = @seen(first, second)
  (seen[0][3].powi(2) + seen[1][3].powi(2) + seen[2][3].powi(2)).sqrt()
}

// Enters a reading that's taken now, whether or not it's true.
pub fn Ship.enter(edit self, id: Str, number: Int, reference: Int, seen: Matrix) {
  (offset, rotation) = written(seen, @convention)
  measurement = Measurement {
    item: Id(name(number)),
    reference: Id(name(reference)),
    taken_at: minute(@clock),
    convention: @convention_id,
    offset,
    rotation,
  }

  @entries.push(entry_of(id, :measurement(measurement)))
}
