// Which measurements count, worked out slowly from the entries by the words of NOTES.md. It uses
// none of the service's code.
import ./entry { Entry, Move }

fn is_withdrawn(id: Str, entries: [Entry]) -> Bool {
  entries.any(entry => match entry.fact.value {
    :withdrawal(given) => given.withdraws == id
    :correction(given) => entry.id == id and is_withdrawn(given.corrects, entries)
    :settlement(given) => entry.id == id and is_withdrawn(given.keep, entries)
    else => false
  })
}

fn moves(live: [Entry]) -> List<Move> {
  live.filter_map(entry => if entry.fact.value is :move(move) { move } else { none })
}

fn mount_at(item: Str, at: Moment, live: [Entry]) -> Text {
  remounts = moves(live).filter(move => {
    move.item == item and move.moved_at <= at and move.onto is not none
  })

  if remounts.max_by(move => move.moved_at)?.onto is some(mount) { return mount }
  for entry in live {
    if entry.id == item and entry.fact.value is :item(declared) { return declared.mount }
  }

  panic("every item is declared")
}

fn takes_along(move: Move, item: Str, live: [Entry]) -> Bool {
  item == move.item
    or (item != "ship" and takes_along(move, mount_at(item, move.moved_at, live), live))
}

// Returns when this entry's reading was taken, if it's a measurement or a correction of the item.
fn taken_at(entry: Entry, item: Str, live: [Entry]) -> Moment? {
  match entry.fact.value {
    :measurement(given) if given.item == item => given.taken_at
    :correction(given) => taken_at(try live.first_where(it => it.id == given.corrects), item, live)
    else => none
  }
}

// The last decision that names a measurement is the one that holds.
fn is_overruled(id: Str, live: [Entry], can_overrule: fn(Str) -> Bool) -> Bool {
  for entry in reverse live {
    match entry.fact.value {
      :correction(given) if given.corrects == id => return true
      :settlement(given) if given.keep == id => return false
      :settlement(given) if given.over.any(it => it == id) and can_overrule(given.keep) =>
        return true
      else => {}
    }
  }

  false
}

// Returns the ids of the measurements that count for where an item is now, in order of id.
pub fn counting_now(item: Str, entries: [Entry]) -> List<Text> {
  live = entries.filter(entry => not is_withdrawn(entry.id, entries))
  var readings = live.filter_map(entry => (Text(entry.id), try taken_at(entry, item, live)))
  for move in moves(live).filter(move => takes_along(move, item, live)) {
    if move.item == item or readings.any(((_, at)) => at >= move.moved_at) {
      readings.retain(((_, at)) => at >= move.moved_at)
    }
  }

  ids = readings.map(((id, _)) => id)
  ids.filter(id => not is_overruled(id, live, kept => ids.any(it => it == kept))).sorted()
}

// `stretch` counts the moves that had taken the item along by then, and `stay` just its own.
data Reading { id: Text, stretch: Int, stay: Int }

// Returns the ids of the measurements that count for where an item was at a time, in order of id.
// That's none if they're all overruled, since the one that was kept then counts.
pub fn counting_at(item: Str, at: Moment, entries: [Entry]) -> List<Text>? {
  live = entries.filter(entry => not is_withdrawn(entry.id, entries))
  shifts = moves(live).filter(move => takes_along(move, item, live))
  now = reading_at("", at, item, shifts)
  readings = live
    .filter_map(entry => reading_at(entry.id, try taken_at(entry, item, live), item, shifts))
    .filter(reading => reading.stay == now.stay)
  stretches = readings.map(reading => reading.stretch)
  stretch = stretches.filter(it => it <= now.stretch).max() else stretches.min() else return []

  kept_later = readings.filter(reading => reading.stretch >= stretch).map(reading => reading.id)
  ids = readings.filter(reading => reading.stretch == stretch).map(reading => reading.id)
  left = ids.filter(id => not is_overruled(id, live, kept => kept_later.any(it => it == kept)))
  if left.is_empty() { none } else { left.sorted() }
}

fn reading_at(id: Str, at: Moment, item: Str, shifts: [Move]) -> Reading {
  past = shifts.filter(move => move.moved_at <= at)
  Reading { id, stretch: past.size, stay: past.count(move => move.item == item) }
}
