const no_offset: Offset = Offset { x: 0.0, y: 0.0, z: 0.0 }
const no_rotation: Rotation = Rotation { roll: 0.0, pitch: 0.0, yaw: 0.0 }

fn in_ship_frame(convention: Convention, offset: Offset) -> RoundedOffset {
  ship_convention.describe(convention.placement(offset, no_rotation)).offset
}

test "offsets are converted from other axes and units, even left-handed ones" {
  offset = Offset { x: 1000.0, y: 2000.0, z: 3000.0 }
  axes = Axes { x: :starboard, y: :forward, z: :up }
  expect in_ship_frame(Convention { ..ship_convention, axes, unit: :mm }, offset)
    == RoundedOffset { x: 2, y: 1, z: -3 }

  left_handed = Axes { x: :up, y: :aft, z: :starboard }
  expect in_ship_frame(Convention { ..ship_convention, axes: left_handed, unit: :ft }, offset)
    == RoundedOffset { x: -609.6, y: 914.4, z: -304.8 }

  to_port = Axes { x: :port, y: :down, z: :forward }
  expect in_ship_frame(Convention { ..ship_convention, axes: to_port, unit: :inch }, offset)
    == RoundedOffset { x: 76.2, y: -25.4, z: 50.8 }
  expect in_ship_frame(Convention { ..ship_convention, unit: :cm }, offset).x == 10
}

test "axes have to be at right angles" {
  expect json.try_decode<Convention>(json.encode(ship_convention)) == ship_convention
  expect json.try_decode<Convention>(json.encode(ship_convention).replace("down", "aft")) is none
}

// Returns the way that one side of an item points after it's turned.
fn pointing(convention: Convention, rotation: Rotation, side: Direction) -> Direction? {
  turned = convention.turn(rotation).rotate(unit_vector(side))
  for direction in Direction.all {
    if (turned - unit_vector(direction)).length() < 1e-9 { return direction }
  }

  none
}

table unit_vector(direction: Direction) -> vectors.Vec3<F64> {
  :forward   => vec3(1.0, 0.0, 0.0)
  :aft       => vec3(-1.0, 0.0, 0.0)
  :starboard => vec3(0.0, 1.0, 0.0)
  :port      => vec3(0.0, -1.0, 0.0)
  :down      => vec3(0.0, 0.0, 1.0)
  :up        => vec3(0.0, 0.0, -1.0)
}

test "a positive angle does what its sense says, whatever the axes and order" (base: Convention) {
  roll = Rotation { ..no_rotation, roll: 90.0 }
  expect pointing(Convention { ..base, roll: :port_up }, roll, :port) == :up
  expect pointing(Convention { ..base, roll: :starboard_up }, roll, :starboard) == :up

  pitch = Rotation { ..no_rotation, pitch: 90.0 }
  expect pointing(Convention { ..base, pitch: :bow_up }, pitch, :forward) == :up
  expect pointing(Convention { ..base, pitch: :bow_down }, pitch, :forward) == :down

  yaw = Rotation { ..no_rotation, yaw: 90.0 }
  expect pointing(Convention { ..base, yaw: :to_starboard }, yaw, :forward) == :starboard
  expect pointing(Convention { ..base, yaw: :to_port }, yaw, :forward) == :port
}

test "the turns are made in the order that's named, each about the item's own axis" {
  convention = Convention { ..ship_convention, order: each(Order.all) }
  var expected = space.Quat<F64>.identity()
  for name in convention.order.name.split('_') {
    single = match name {
      "roll" => Rotation { ..no_rotation, roll: 10.0 }
      "pitch" => Rotation { ..no_rotation, pitch: 20.0 }
      else => Rotation { ..no_rotation, yaw: 30.0 }
    }

    expected = expected.times(ship_convention.turn(single))
  }

  pose = convention.placement(no_offset, Rotation { roll: 10.0, pitch: 20.0, yaw: 30.0 })
  expect gap_between(pose, Placement { at: vec3(0.0, 0.0, 0.0), turn: expected })
    == Gap { mm: 0, degrees: 0 }
}

fn expect_same_when_entered(pose: Placement, convention: Convention) {
  Description { offset, rotation: some(rotation) } =
    convention.describe(pose) else panic("it has a direction")
  entered = convention.placement(
    Offset { x: F64(offset.x), y: F64(offset.y), z: F64(offset.z) },
    Rotation { roll: F64(rotation.roll), pitch: F64(rotation.pitch), yaw: F64(rotation.yaw) },
  )

  gap = gap_between(pose, entered)
  expect gap.mm <= 0.001 and gap.degrees is some(degrees) and degrees <= 0.000002
}

test "a description in any convention gives the same pose" (
  offset: Offset,
  rotation: Rotation,
  written_in: Convention,
  described_in: Convention,
) {
  pose = Convention { ..written_in, unit: :mm }.placement(offset, rotation)
  expect_same_when_entered(pose, described_in)
}

test "a sensor that points straight up or down keeps its direction" {
  pitch = each(90.0, -90.0, 89.9999999, 89.99999, 89.999)
  pose = ship_convention.placement(no_offset, Rotation { roll: 25.0, pitch, yaw: -70.0 })
  expect_same_when_entered(pose, Convention { ..ship_convention, order: each(Order.all) })
}

test "a gap goes the short way around" {
  a = ship_convention.placement(no_offset, Rotation { ..no_rotation, yaw: 359.0 })
  b = ship_convention.placement(
    Offset { x: 0.003, y: 0.0, z: 0.004 },
    Rotation { ..no_rotation, yaw: 1.0 },
  )
  expect gap_between(a, b) == Gap { mm: 5, degrees: 2 }
}
