// What is attached to what, and which items each physical move took along. There's no geometry
// here.

// Items are numbered, and the ship itself is the first.
pub type Item = Size
pub const ship: Item = 0

pub const max_depth = 20

// `onto` is the item's new mount, if it changed.
pub data Move { item: Item, at: Moment, onto: Item? = none }

// A move, as it affected one item. `height` is how many mounts above that item the `moved` one was,
// so it's 0 for the item's own move.
pub data Shift { at: Moment, moved: Item, height: Int }

// At some time, mounts formed a loop or were stacked more than `max_depth` deep.
pub data Tangled {}

pub type Timeline {
  pub readonly mounts: List<Item>,         // each item's mount, after every move
  pub readonly shifts: List<List<Shift>>,  // each item's shifts, earliest first
}

// `mounts` has each item's mount before any move. The moves may be in any order.
pub fn Timeline.new(take mounts: List<Item>, moves: [Move]) -> Timeline {
  var timeline = Timeline { shifts: List.filled(mounts.size, List<Shift>()), mounts }
  for item in 0..timeline.mounts.size { _ = height_of(ship, item, timeline.mounts) }

  // Moves at the same moment are made together, so that two items can swap places in a stack.
  in_order = moves.sorted_by(move => move.at)
  for together in in_order.chunks_by(move => move.at) {
    for move in together {
      if move.onto is some(mount) { timeline.mounts[move.item] = mount }
    }

    for move in together {
      if move.onto is not none {
        for item in 0..timeline.mounts.size { _ = height_of(ship, item, timeline.mounts) }
      }

      record_move(edit timeline.shifts, timeline.mounts, move)
    }
  }

  timeline
}

// The item that's `height` mounts above this one. Above the ship, there's only the ship.
spec fn above(item: Int, height: Int, mounts: [Item]) -> Int {
  if height <= 0 { return item }
  below = above(item, height - 1, mounts)
  if below == ship { ship } else { mounts.get(below) else ship }
}

// Whether the item is this mount, or is attached beneath it.
spec fn rides_on(mount: Int, item: Int, mounts: [Item]) -> Bool {
  any height: Int { height >= 0 and above(item, height, mounts) == mount }
}

// Returns how many mounts above the item `mount` is, or none if the item doesn't ride on it.
fn height_of(mount: Item, item: Item, mounts: [Item]) -> Int? {
  claim if succeeds { (result is not none) == rides_on(mount, item, mounts) }
  claim if succeeds and result is some(height) { (height == 0) == (item == mount) }

  var current = item
  for height in 0..max_depth + 1 {
    invariant current == above(item, height, mounts)

    if current == mount { return height }
    if current == ship {
      prove every higher: Int { higher < height or above(item, higher, mounts) == ship }

      return none
    }

    current = mounts[current]
  }

  fail Tangled {}
}

fn record_move(edit shifts: List<List<Shift>>, mounts: [Item], move: Move) {
  // A move shifts exactly the moved item and those that are attached beneath it.
  claim shifts.size == (old shifts).size
  claim if succeeds {
    every item in 0..shifts.size {
      is_recorded((old shifts)[item], shifts[item], item, mounts, move)
    }
  }

  for item in 0..shifts.size {
    if height_of(move.item, item, mounts) is some(height) {
      shifts[item].push(Shift { at: move.at, moved: move.item, height })
    }
  }
}

spec fn is_recorded(was: [Shift], now: [Shift], item: Int, mounts: [Item], move: Move) -> Bool {
  if not rides_on(move.item, item, mounts) { return now == was }
  now.last() is some(shift)
    and now == was + [shift]
    and shift.at == move.at
    and shift.moved == move.item
    and (shift.height == 0) == (item == move.item)
}

// Whether a shift comes between two times, in either order. What's measured at the very moment of a
// move counts as measured afterward.
pub fn Shift.is_between(self, a: Moment, b: Moment) -> Bool { (a < @at) != (b < @at) }

// Returns the nearest thing that the item was rigidly fixed to between two times, and that moved in
// between. That's the item itself if it was moved, and the ship if nothing took it along. So two
// items with the same carrier kept their positions relative to each other.
pub fn Timeline.carrier(self, item: Item, a: Moment, b: Moment) -> Item {
  between = @shifts[item].filter(shift => shift.is_between(a, b))
  between.min_by(shift => shift.height)?.moved else ship
}

// Returns the item's mounts as they are now, from its own up to the ship.
pub fn Timeline.mounts_above(self, item: Item) -> List<Item> {
  var found = List<Item>(), current = item
  while current != ship {
    current = @mounts[current]
    found.push(current)
  }

  found
}
