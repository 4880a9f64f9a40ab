// What is attached to what, and which items each physical move took along. There's no geometry
// here.
part proofs/mounts

// Items are numbered, and the ship itself is the first.
pub type Item = Size
pub const ship: Item = 0

pub const max_depth = 20

// `onto` is the item's new mount, if it changed.
pub data Move { item: Item, at: Moment, onto: Item? = none }

// A move, as it affected one item. `height` is how many mounts above that item the `moved` one was,
// so it's 0 for the item's own move.
pub data Shift { at: Moment, moved: Item, height: Int }

// At some time, mounts formed a loop or were stacked more than `max_depth` deep.
pub data Tangled {}

pub type Timeline {
  pub readonly mounts: List<Item>,         // each item's mount, after every move
  pub readonly shifts: List<List<Shift>>,  // each item's shifts, earliest first
}

// `first` has each item's mount before any move. The moves may be in any order.
pub fn Timeline.new(first: [Item], moves: [Move]) -> Timeline {
  claim if succeeds { result.is_history_of(first, moves) }

  var mounts = copy first, shifts = List.filled(first.size, List<Shift>())
  check_untangled(mounts)
  in_order = moves.sorted_by(move => move.at)
  for done, move in in_order {
    invariant shifts.size == first.size
    invariant every item in 0..first.size {
      every shift in shifts[item] { is_caused(shift, item, first, moves) }
    }

    invariant every item in 0..first.size {
      every at in 0..done { is_noted(in_order[at], shifts[item], item, first, moves) }
    }

    invariant every item in 0..first.size { is_in_order(shifts[item]) }
    invariant every item in 0..first.size {
      every shift in shifts[item] {
        every at in done..in_order.size { shift.at <= in_order[at].at }
      }
    }

    mounts = mounts_at(move.at, first, moves)
    if move.onto is not none { check_untangled(mounts) }
    record_move(edit shifts, mounts, move)
  }

  Timeline { mounts, shifts }
}

// An item's shifts are exactly the moves of what it rode on at the time, in order of time.
pub spec fn Timeline.is_history_of(self, first: [Item], moves: [Move]) -> Bool {
  @shifts.size == first.size and every item in 0..first.size {
    is_in_order(@shifts[item])
      and (every shift in @shifts[item] { is_caused(shift, item, first, moves) })
      and every move in moves { is_noted(move, @shifts[item], item, first, moves) }
  }
}

pub spec fn is_in_order(shifts: [Shift]) -> Bool {
  every later in 0..shifts.size {
    every earlier in 0..later { shifts[earlier].at <= shifts[later].at }
  }
}

spec fn is_caused(shift: Shift, item: Int, first: [Item], moves: [Move]) -> Bool {
  shift.height >= 0
    and above(item, shift.height, attached_at(shift.at, first, moves)) == shift.moved
    and any move in moves { move.at == shift.at and move.item == shift.moved }
}

spec fn is_noted(move: Move, shifts: [Shift], item: Int, first: [Item], moves: [Move]) -> Bool {
  not takes_along(move, item, first, moves) or any shift in shifts {
    is_shift_for(shift, move, item, attached_at(move.at, first, moves))
  }
}

// Whether the item is the one that's moved, or is attached beneath it at that time.
pub spec fn takes_along(move: Move, item: Int, first: [Item], moves: [Move]) -> Bool {
  rides_on(move.item, item, attached_at(move.at, first, moves))
}

// Each item is on the mount that it was last moved onto, or else on its first. Moves at the same
// moment are made together, so that two items can swap places in a stack.
spec fn attached_at(at: Moment, first: [Item], moves: [Move]) -> [Item] {
  range_list(0, first.size)
    .map(item => last_remount(item, at, moves)?.onto else first.get(item) else ship)
}

spec fn last_remount(item: Int, at: Moment, moves: [Move]) -> Move? {
  claim if result is some(found) { moves.has(found) and remounts(found, item, at) }
  claim every move in moves {
    if remounts(move, item, at) { result is some(found) and move.at <= found.at }
  }

  move = moves.last() else return none
  found = last_remount(item, at, moves[..moves.size - 1])
  if remounts(move, item, at) and (found is not some(other) or other.at < move.at) {
    move
  } else {
    found
  }
}

spec fn remounts(move: Move, item: Int, by: Moment) -> Bool {
  move.item == item and move.at <= by and move.onto is not none
}

fn mounts_at(at: Moment, first: [Item], moves: [Move]) -> List<Item> {
  claim result == attached_at(at, first, moves)

  var latest: List<Move?> = List.filled(first.size, none)
  for done, move in moves {
    invariant every item in 0..first.size { latest[item] == last_remount(item, at, moves[..done]) }

    if move.at > at or move.onto is none { continue }
    if latest[move.item] is not some(other) or other.at < move.at { latest[move.item] = move }
  }

  List.filled_by(first.size, item => latest[item]?.onto else first[item])
}

fn check_untangled(mounts: [Item]) {
  for item in 0..mounts.size { _ = height_of(ship, item, mounts) }
}

// The item that's `height` mounts above this one. Above the ship, there's only the ship.
spec fn above(item: Int, height: Int, mounts: [Item]) -> Int {
  if height <= 0 { return item }
  below = above(item, height - 1, mounts)
  if below == ship { ship } else { mounts.get(below) else ship }
}

// Whether the item is this mount, or is attached beneath it.
spec fn rides_on(mount: Int, item: Int, mounts: [Item]) -> Bool {
  any height: Int { height >= 0 and above(item, height, mounts) == mount }
}

// Returns how many mounts above the item `mount` is, or none if the item doesn't ride on it.
fn height_of(mount: Item, item: Item, mounts: [Item]) -> Int? {
  claim if succeeds { (result is not none) == rides_on(mount, item, mounts) }
  claim if succeeds and result is some(height) { (height == 0) == (item == mount) }
  claim if succeeds and result is some(height) { is_height_of(height, mount, item, mounts) }

  var current = item
  for height in 0..max_depth + 1 {
    invariant current == above(item, height, mounts)

    if current == mount { return height }
    if current == ship {
      prove every higher: Int { higher < height or above(item, higher, mounts) == ship }

      return none
    }

    current = mounts[current]
  }

  fail Tangled {}
}

spec fn is_height_of(height: Int, mount: Int, item: Int, mounts: [Item]) -> Bool {
  height >= 0
    and above(item, height, mounts) == mount
    and every lower in 0..height { above(item, lower, mounts) != mount }
}

fn record_move(edit shifts: List<List<Shift>>, mounts: [Item], move: Move) {
  // A move shifts exactly the moved item and those that are attached beneath it.
  claim shifts.size == (old shifts).size
  claim if succeeds {
    every item in 0..shifts.size {
      is_recorded((old shifts)[item], shifts[item], item, mounts, move)
    }
  }

  for item in 0..shifts.size {
    if height_of(move.item, item, mounts) is some(height) {
      shifts[item].push(Shift { at: move.at, moved: move.item, height })
    }
  }
}

spec fn is_recorded(was: [Shift], now: [Shift], item: Int, mounts: [Item], move: Move) -> Bool {
  if not rides_on(move.item, item, mounts) { return now == was }
  now.last() is some(shift) and now == was + [shift] and is_shift_for(shift, move, item, mounts)
}

spec fn is_shift_for(shift: Shift, move: Move, item: Int, mounts: [Item]) -> Bool {
  shift.at == move.at
    and shift.moved == move.item
    and (shift.height == 0) == (item == move.item)
    and is_height_of(shift.height, move.item, item, mounts)
}

// Whether a shift comes between two times, in either order. What's measured at the very moment of a
// move counts as measured afterward.
pub fn Shift.is_between(self, a: Moment, b: Moment) -> Bool { (a < @at) != (b < @at) }

// Returns the nearest thing that the item was rigidly fixed to between two times, and that moved in
// between. That's the item itself if it was moved, and the ship if nothing took it along. So two
// items with the same carrier kept their positions relative to each other.
pub fn Timeline.carrier(self, item: Item, a: Moment, b: Moment) -> Item {
  claim if every shift in @shifts[item] { not separates(shift.at, a, b) } {
    result == ship
  } else {
    any shift in @shifts[item] {
      shift.moved == result and is_lowest(shift, @shifts[item], a, b)
    }
  }

  between = @shifts[item].filter(shift => shift.is_between(a, b))
  between.min_by(shift => shift.height)?.moved else ship
}

pub spec fn separates(move_at: Moment, a: Moment, b: Moment) -> Bool {
  a < move_at <= b or b < move_at <= a
}

spec fn is_lowest(shift: Shift, shifts: [Shift], a: Moment, b: Moment) -> Bool {
  separates(shift.at, a, b) and every other in shifts {
    not separates(other.at, a, b) or shift.height <= other.height
  }
}

// A time for which an item rode on one carrier.
pub data Leg { carrier: Item, from: Moment, to: Moment }

pub fn Leg.has(self, at: Moment) -> Bool { @from <= at <= @to }
pub fn Leg.overlaps(self, other: Leg) -> Bool { @from <= other.to and other.from <= @to }
pub fn Leg.nearest(self, at: Moment) -> Moment { max(@from, min(at, @to)) }

// Splits an item's travels between two times, in order. Each leg starts just before a move of a
// lower mount than any that had moved until then.
pub fn Timeline.legs(self, item: Item, start: Moment, end: Moment) -> List<Leg> {
  require start <= end

  var legs = List<Leg>(), to = end
  loop {
    carrier = @carrier(item, start, to)
    if carrier == ship { return legs }
    first_move = shifts_after(@shifts[item], start).first_where(shift => shift.moved == carrier)
      else panic("a carrier is something that moved")
    from = first_move.at - 1us
    legs.insert(0, Leg { carrier, from, to })
    to = from
  }
}

// Returns the last moment from `start` to `end` before one of two items was moved without the
// other.
pub fn Timeline.together_until(self, a: Item, b: Item, start: Moment, end: Moment) -> Moment {
  (of_a, of_b) = (shifts_after(@shifts[a], start), shifts_after(@shifts[b], start))
  var shared = 0
  while of_a.get(shared) is some(mine)
      and of_b.get(shared) is some(theirs)
      and (mine.at, mine.moved) == (theirs.at, theirs.moved) {
    shared += 1
  }

  parting = [of_a, of_b].filter_map(shifts => shifts.get(shared)?.at).min() else return end
  min(parting - 1us, end)
}

// Returns the part of a leg, around a moment, in which another item only moved together with its
// carrier. That item is the result's carrier.
pub fn Timeline.shared_leg(self, leg: Leg, other: Item, at: Moment) -> Leg {
  (of_a, of_b) = (shifts_until(@shifts[leg.carrier], at), shifts_until(@shifts[other], at))
  var shared = 0
  while of_a.get(of_a.size - 1 - shared) is some(mine)
      and of_b.get(of_b.size - 1 - shared) is some(theirs)
      and (mine.at, mine.moved) == (theirs.at, theirs.moved) {
    shared += 1
  }

  joining = [of_a, of_b].filter_map(shifts => shifts.get(shifts.size - 1 - shared)?.at).max()
  Leg {
    carrier: other,
    from: max(joining else leg.from, leg.from),
    to: @together_until(leg.carrier, other, at, leg.to),
  }
}

// Returns when the item was next moved or taken along.
pub fn Timeline.next_move(self, item: Item, after: Moment) -> Moment? {
  shifts_after(@shifts[item], after).first()?.at
}

fn shifts_until(shifts: [Shift], end: Moment) -> [Shift] {
  shifts[..shifts.partition_point(shift => shift.at <= end)]
}

fn shifts_after(shifts: [Shift], start: Moment) -> [Shift] {
  shifts[shifts.partition_point(shift => shift.at <= start)..]
}

// Returns the item's mounts as they are now, from its own up to the ship.
pub fn Timeline.mounts_above(self, item: Item) -> List<Item> {
  var found = List<Item>(), current = item
  while current != ship {
    current = @mounts[current]
    found.push(current)
  }

  found
}
