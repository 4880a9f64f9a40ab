fn at(second: u16) -> Moment { Moment.from_seconds(second) }
fn own_move(second: u16) -> Shift { Shift { at: at(second), moved: 2, height: 0 } }
fn mount_move(second: u16) -> Shift { Shift { at: at(second), moved: 1, height: 1 } }

// Returns which of the measurements that were taken at these times are in force at `now`.
fn times_in_force(taken: [u16], shifts: [Shift], now: u16) -> List<Int> {
  proposals = taken.map(second => Proposal {
    entry: second,
    measurement: second,
    taken_at: at(second),
    has_direction: true,
  })

  in_force(proposals, shifts, at(now)).map(proposal => proposal.taken_at.seconds())
}

test "what's measured before a move gives way to what's measured after, in any order" {
  shifts = [each(own_move(5), mount_move(5))]
  expect times_in_force([8, 1, 5, 4], shifts, 9) == [8, 5]
  expect times_in_force([8, 1, 5, 4], shifts, 2) == [1, 4]
}

test "a measurement outlasts the mount's move, but not the item's own" {
  expect times_in_force([1], [mount_move(5)], 9) == [1]
  expect times_in_force([1], [own_move(5)], 9) == []
  expect times_in_force([], [], 9) == []
}

test "a later measurement says where the item was before its mount moved" {
  expect times_in_force([8, 6], [mount_move(5), mount_move(7)], 1) == [6]
  expect times_in_force([8, 6], [own_move(5), mount_move(7)], 1) == []
  expect times_in_force([1, 8], [mount_move(5), mount_move(7)], 6) == [1]
}

fn measurements_standing(entries: [(Size, List<Size>)]) -> List<Size> {
  proposals = entries.map(((measurement, replaces)) => {
    Proposal { entry: measurement, measurement, taken_at: at(0), has_direction: true, replaces }
  })

  standing(proposals).map(proposal => proposal.measurement).sorted()
}

test "a measurement stands until one replaces it, and an engineer can bring it back" {
  expect measurements_standing([(1, []), (2, [])]) == [1, 2]
  expect measurements_standing([(1, []), (2, [1]), (3, [1])]) == [2, 3]
  expect measurements_standing([(1, []), (2, []), (1, [2]), (3, [])]) == [1, 3]
  expect measurements_standing([(1, []), (2, []), (1, [2]), (2, [1])]) == [2]
}

fn reading(second: u16) -> Proposal {
  Proposal { entry: second, measurement: second, taken_at: at(second), has_direction: true }
}

fn keeping(second: u16, over: u16) -> Proposal { Proposal { ..reading(second), replaces: [over] } }

// Readings are taken at 1, 3, 5 and 7, and the mount is moved between each two unless it's given.
fn counting_at(now: u16, decisions: [Proposal], middle: Shift = mount_move(4)) -> List<Size> {
  proposals = [reading(1), reading(3), reading(5), reading(7)] + decisions
  shifts = [mount_move(2), middle, mount_move(6)]
  (found, _) = counting(proposals, shifts, at(now), overruled_later(proposals, shifts))
  found.map(proposal => proposal.measurement)
}

test "a reading that's kept from after a mount's move takes the place of the one it overrules" {
  expect counting_at(3, [keeping(7, 3)]) == [7]
  expect counting_at(1, [keeping(7, 3)]) == [1]
  expect counting_at(1, [keeping(3, 1), keeping(5, 3)]) == [5]
}

test "a settlement doesn't reach forward over a move, or back over the item's own" {
  expect counting_at(5, [keeping(3, 5)]) == [5]
  expect counting_at(3, [keeping(5, 3)], own_move(4)) == [3]
  expect counting_at(3, [keeping(5, 3), keeping(3, 5)]) == [3]
}
