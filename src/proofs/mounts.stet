// Lemmas about what a move takes along.
part of mounts

// Between two times, an item stays beneath its carrier, and every move that takes the item along
// takes the carrier too. So its pose on the carrier is the same at both times.
pub proof fn item_travels_with_its_carrier(
  timeline: Timeline,
  first: [Item],
  moves: [Move],
  item: Item,
  a: Moment,
  b: Moment,
) {
  require timeline.is_history_of(first, moves), item < first.size
  require every move in moves { move.item != ship }

  spec carrier = timeline.carrier(item, a, b)
  claim (carrier != ship) == any move in moves {
    separates(move.at, a, b) and takes_along(move, item, first, moves)
  }

  claim if carrier != ship {
    every at: Moment {
      not is_within(at, a, b) or rides_on(carrier, item, attached_at(at, first, moves))
    }
  }

  claim every move in moves {
    if separates(move.at, a, b) and takes_along(move, item, first, moves) {
      takes_along(move, carrier, first, moves)
    }
  }

  shifts = timeline.shifts[item]
  if shifts.first_where(shift => shift.moved == carrier and is_lowest(shift, shifts, a, b))
      is some(lowest) {
    prove every at: Moment {
      if is_within(at, a, b) {
        above(item, lowest.height, attached_at(at, first, moves)) == carrier
      }
    } by {
      stack_stays(timeline, first, moves, item, a, b, lowest.height, at)
      stack_stays(timeline, first, moves, item, a, b, lowest.height, lowest.at)
    }

    prove every shift in shifts {
      if separates(shift.at, a, b) {
        rides_on(shift.moved, carrier, attached_at(shift.at, first, moves))
      }
    } by {
      heights_add(
        item,
        lowest.height,
        shift.height - lowest.height,
        attached_at(shift.at, first, moves),
      )
    }
  }
}

// The stack of mounts above an item stays as it is, up to the lowest one that's moved.
proof fn stack_stays(
  timeline: Timeline,
  first: [Item],
  moves: [Move],
  item: Item,
  a: Moment,
  b: Moment,
  height: Int,
  at: Moment,
) {
  require timeline.is_history_of(first, moves), item < first.size, is_within(at, a, b), height >= 0
  require every shift in timeline.shifts[item] {
    not separates(shift.at, a, b) or height <= shift.height
  }

  claim above(item, height, attached_at(at, first, moves))
    == above(item, height, attached_at(a, first, moves))
  decreases height

  if height > 0 {
    below = above(item, height - 1, attached_at(a, first, moves))
    stack_stays(timeline, first, moves, item, a, b, height - 1, at)
    prove every move in moves {
      if separates(move.at, a, b) { move.item != below }
    } by {
      stack_stays(timeline, first, moves, item, a, b, height - 1, move.at)
    }

    mount_stays(below, a, at, moves)
  }
}

proof fn mount_stays(item: Int, a: Moment, b: Moment, moves: [Move]) {
  require every move in moves { move.item != item or not separates(move.at, a, b) }
  claim last_remount(item, a, moves) == last_remount(item, b, moves)
}

proof fn heights_add(item: Int, lower: Int, more: Int, mounts: [Item]) {
  require lower >= 0, more >= 0
  claim above(above(item, lower, mounts), more, mounts) == above(item, lower + more, mounts)
}

spec fn is_within(at: Moment, a: Moment, b: Moment) -> Bool { a <= at <= b or b <= at <= a }
