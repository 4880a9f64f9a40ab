// Converts between the numbers that a surveyor writes down and poses in the ship frame.
//
// The ship frame has x forward, y to starboard and z down, in metres. Every item has a frame of its
// own, with its own forward, starboard and down, and a reading is in the frame of its reference.
import json { Json }
import vectors { vec3 }
import extra/space

pub type Pose = space.Pose<F64>
pub type Position = vectors.Vec3<F64>

// A position, with a direction if a rotation or a fit has given it one.
pub data Placement { at: Position, turn: space.Quat<F64>? = none }

pub fn Placement.new(pose: Pose) -> Placement { Placement { at: pose.at, turn: pose.turn } }

// Takes a placement that's in the frame of something with this pose out of that frame.
pub fn Placement.out_of(self, frame: Pose) -> Placement {
  claim (result.turn is none) == (@turn is none)

  turn = @turn else return Placement { at: frame.transform_point(@at) }
  Placement(frame.times(Pose { turn, at: @at }))
}

// `axis` is the ship frame's axis that a direction lies along.
pub table Direction | axis: vectors.Axis | is_negative: Bool {
  forward           | 0                  | false
  aft               | 0                  | true
  starboard         | 1                  | false
  port              | 1                  | true
  down              | 2                  | false
  up                | 2                  | true
}

pub table Unit | metres: F64 {
  m            | 1.0
  cm           | 0.01
  mm           | 0.001
  ft           | 0.3048
  inch         | 0.0254
}

// The order of the three turns. Each is about an axis of the item, as the earlier turns left it.
pub table Order  | euler: space.EulerOrder | axes: [vectors.Axis; 3] {
  yaw_pitch_roll | :zyx                    | [2, 1, 0]
  yaw_roll_pitch | :zxy                    | [2, 0, 1]
  pitch_yaw_roll | :yzx                    | [1, 2, 0]
  pitch_roll_yaw | :yxz                    | [1, 0, 2]
  roll_yaw_pitch | :xzy                    | [0, 2, 1]
  roll_pitch_yaw | :xyz                    | [0, 1, 2]
}

// What a positive angle does. Naming that leaves no doubt, even if the axes are left-handed.
pub type RollSense = port_up | starboard_up
pub type PitchSense = bow_up | bow_down
pub type YawSense = to_starboard | to_port

pub data Axes { x: Direction, y: Direction, z: Direction }
  where x.axis != y.axis and y.axis != z.axis and x.axis != z.axis, "must be at right angles"

pub data Convention {
  axes: Axes,
  unit: Unit,
  roll: RollSense,
  pitch: PitchSense,
  yaw: YawSense,
  order: Order,
}

pub Convention is Json

pub const ship_convention: Convention = Convention {
  axes: Axes { x: :forward, y: :starboard, z: :down },
  unit: :m,
  roll: :port_up,
  pitch: :bow_up,
  yaw: :to_starboard,
  order: :yaw_pitch_roll,
}

// A length in any unit. In millimetres, this still reaches twice the length of the longest ship.
pub type Length = F64 where -1_000_000.0 <= it <= 1_000_000.0, "must be within 1,000,000 of zero"
pub type Degrees = F64 where -360.0 <= it <= 360.0, "must be from -360 to 360"

// What a surveyor enters.
pub data Offset { x: Length, y: Length, z: Length }
pub data Rotation { roll: Degrees, pitch: Degrees, yaw: Degrees }
pub Offset is Json
pub Rotation is Json

// What the service reports. Only this is rounded, so rounding doesn't build up along a chain.
pub type Rounded = Decimal(6)
pub data RoundedOffset { x: Rounded, y: Rounded, z: Rounded }
pub data RoundedRotation { roll: Rounded, pitch: Rounded, yaw: Rounded }
pub data Description { offset: RoundedOffset, rotation: RoundedRotation? }
pub Description is Json

pub fn rounded(value: F64) -> Rounded {
  Rounded.from_float(value, :half_even) else panic("lengths and chains are limited")
}

// Returns where a reading puts an item, in the frame of its reference.
pub fn Convention.placement(self, offset: Offset, rotation: Rotation?) -> Placement {
  claim (result.turn is none) == (rotation is none)

  Placement { at: @position(offset), turn: rotation.map(given => @turn(given)) }
}

pub fn Convention.position(self, offset: Offset) -> Position {
  [forward, starboard, down] = @axes.to_ship([offset.x, offset.y, offset.z])
  vec3(forward, starboard, down) * @unit.metres
}

fn Convention.turn(self, rotation: Rotation) -> space.Quat<F64> {
  angles = @with_senses([rotation.roll, rotation.pitch, rotation.yaw])
  [first, second, third] = @order.axes
  space.Quat.from_euler(
    @order.euler,
    angles[first].to_radians(),
    angles[second].to_radians(),
    angles[third].to_radians(),
  )
}

// Returns the reading that gives `placement`.
pub fn Convention.describe(self, placement: Placement) -> Description {
  claim (result.rotation is none) == (placement.turn is none)

  at = placement.at / @unit.metres
  [x, y, z] = @axes.from_ship([at.x, at.y, at.z])
  Description {
    offset: RoundedOffset { x: rounded(x), y: rounded(y), z: rounded(z) },
    rotation: placement.turn.map(turn => @rotation(turn)),
  }
}

fn Convention.rotation(self, turn: space.Quat<F64>) -> RoundedRotation {
  (first, second, third) = turn.to_euler(@order.euler)
  var angles = [0.0; 3]
  for nth, angle in [first, second, third] { angles[@order.axes[nth]] = angle.to_degrees() }
  [roll, pitch, yaw] = @with_senses(angles)
  RoundedRotation { roll: rounded(roll), pitch: rounded(pitch), yaw: rounded(yaw) }
}

fn Axes.to_ship(self, xyz: [F64; 3]) -> [F64; 3] {
  var ship = [0.0; 3]
  ship[@x.axis] = negated_if(@x.is_negative, xyz[0])
  ship[@y.axis] = negated_if(@y.is_negative, xyz[1])
  ship[@z.axis] = negated_if(@z.is_negative, xyz[2])
  ship
}

fn Axes.from_ship(self, ship: [F64; 3]) -> [F64; 3] {
  [
    negated_if(@x.is_negative, ship[@x.axis]),
    negated_if(@y.is_negative, ship[@y.axis]),
    negated_if(@z.is_negative, ship[@z.axis]),
  ]
}

// Converts roll, pitch and yaw to the ship frame's senses, or back.
fn Convention.with_senses(self, angles: [F64; 3]) -> [F64; 3] {
  [
    negated_if(@roll is :starboard_up, angles[0]),
    negated_if(@pitch is :bow_down, angles[1]),
    negated_if(@yaw is :to_port, angles[2]),
  ]
}

fn negated_if(is_negated: Bool, value: F64) -> F64 {
  if is_negated { -value } else { value }
}

// Converting an offset to the ship's axes and back changes nothing, whatever the axes are.
pub proof fn axes_lose_nothing(axes: Axes, offset: Offset) {
  claim axes.from_ship(axes.to_ship([offset.x, offset.y, offset.z]))
    == [offset.x, offset.y, offset.z]
}

// How far apart two placements are in position, and in direction if both have one.
pub data Gap { mm: Rounded, degrees: Rounded? }
pub Gap is Json

pub fn gap_between(a: Placement, b: Placement) -> Gap {
  var gap = Gap { mm: rounded((a.at - b.at).length() * 1000.0), degrees: none }
  if a.turn is some(p) and b.turn is some(q) {
    gap.degrees = rounded(p.inverse().times(q).to_rotation_vector().length().to_degrees())
  }

  gap
}

// The least that these allow is well above the rounding in a description.
pub type Millimetres = Rounded where 0.01 <= it <= 1000, "must be from 0.01 to 1,000"
pub type AngleTolerance = Rounded where 0.0001 <= it <= 180, "must be from 0.0001 to 180"

// How far apart two measurements of one item can be, and still agree.
pub data Tolerance { mm: Millimetres = 5, degrees: AngleTolerance = 0.05 }
pub Tolerance is Json
