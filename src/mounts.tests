const mast: Item = 1
const bracket: Item = 2
const antenna: Item = 3
const pole: Item = 4
const first_mounts: List<Item> = [ship, ship, mast, bracket, ship]

fn at(second: u16) -> Moment { Moment.from_seconds(second) }

fn moved(item: Item, second: u16, onto: Item? = none) -> Move {
  Move { item, at: at(second), onto }
}

fn shift_counts(moves: [Move]) -> List<Int> {
  Timeline(first_mounts, moves).shifts.map(shifts => Int(shifts.size))
}

test "a move shifts what's beneath it, and nothing above or beside it" {
  expect shift_counts([moved(mast, 5)]) == [0, 1, 1, 1, 0]
  expect shift_counts([moved(bracket, 5)]) == [0, 0, 1, 1, 0]
}

test "an item follows the mount that it was on at the time, whatever order moves come in" {
  moves = [moved(pole, 9), moved(mast, 7), moved(bracket, 5, pole), moved(pole, 3), moved(mast, 1)]
  timeline = Timeline(first_mounts, moves)
  expect timeline.shifts[antenna].map(shift => shift.at) == [at(1), at(5), at(9)]
  expect timeline.mounts_above(antenna) == [bracket, pole, ship]
}

test "an item's carrier is the nearest thing above it that moved" {
  timeline = Timeline(first_mounts, [moved(mast, 3), moved(bracket, 5), moved(mast, 7)])
  expect timeline.carrier(antenna, at(0), at(2)) == ship
  expect timeline.carrier(antenna, at(0), at(3)) == mast
  expect timeline.carrier(antenna, at(3), at(4)) == ship
  expect timeline.carrier(antenna, at(9), at(0)) == bracket
  expect timeline.carrier(bracket, at(0), at(9)) == bracket
  expect timeline.carrier(pole, at(0), at(9)) == ship
}

test "mounts can't form a loop, even for a while" {
  expect Timeline([ship, 2, 1], []) fails Tangled {}
  expect Timeline(first_mounts, [moved(mast, 5, mast)]) fails Tangled {}
  expect Timeline(first_mounts, [moved(mast, 5, antenna), moved(mast, 6, ship)]) fails Tangled {}

  swapped = Timeline(first_mounts, [moved(mast, 5, bracket), moved(bracket, 5, ship)])
  expect swapped.mounts_above(mast) == [bracket, ship]
}

test "mounts can be stacked 20 deep" {
  stack = List.filled_by(22, item => Item(max(item - 1, 0)))
  expect Timeline(stack[..21], []).mounts_above(20).size == 20
  expect Timeline(stack, []) fails Tangled {}
}
