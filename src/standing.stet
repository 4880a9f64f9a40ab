// Decides which of an item's measurements count at a given time. There's no geometry here.
import ./mounts { separates, Shift }

// A measurement, a correction and an engineer's settlement each put one measurement forward, in
// place of any that it `replaces`. The numbers are positions in the logbook, and `entry` is the
// proposal's own.
pub data Proposal {
  entry: Size,
  measurement: Size,
  taken_at: Moment,
  has_direction: Bool,
  replaces: List<Size> = [],
}

// Returns the proposals that can say where an item was at a time. They come from the latest stretch
// between shifts in which it was measured. If its mount was moved before anyone measured it, they
// come from the first such stretch afterward.
pub fn in_force(proposals: [Proposal], shifts: [Shift], at: Moment) -> List<Proposal> {
  // Nothing is used from the other side of the item's own move.
  claim every used in result {
    proposals.has(used) and stayed_put(shifts, used.taken_at, at)
  }

  // Once all of the moves are over, what was measured before one gives way to what came after.
  claim if every shift in shifts { shift.at <= at } {
    every used in result {
      every other in proposals {
        every shift in shifts { not used.taken_at < shift.at <= other.taken_at }
      }
    }
  }

  // Nothing that's usable is ignored, unless a move separates it from what's used.
  claim result.is_empty() == every other in proposals { not stayed_put(shifts, other.taken_at, at) }
  claim every used in result {
    every other in proposals {
      result.has(other) == is_still(shifts, used.taken_at, other.taken_at)
    }
  }

  claim if every shift in shifts { shift.at <= at } {
    every given in proposals { result.has(given) != is_outdated(given, proposals, shifts) }
  }

  stay = span_around(shifts, at, own_only: true)
  usable = proposals.filter(proposal => stay.has(proposal.taken_at))
  stretch = span_around(shifts, at, own_only: false)
  so_far = usable.filter(proposal => stretch.ends_after(proposal.taken_at))
  nearest = so_far.max_by(proposal => proposal.taken_at)
    else usable.min_by(proposal => proposal.taken_at)
    else return []

  chosen = span_around(shifts, nearest.taken_at, own_only: false)
  usable.filter(proposal => chosen.has(proposal.taken_at))
}

// The item itself wasn't moved between these times, though its mount may have been.
spec fn stayed_put(shifts: [Shift], a: Moment, b: Moment) -> Bool {
  every shift in shifts { shift.height != 0 or not separates(shift.at, a, b) }
}

// Neither the item nor anything above it was moved between these times.
spec fn is_still(shifts: [Shift], a: Moment, b: Moment) -> Bool {
  every shift in shifts { not separates(shift.at, a, b) }
}

// The time between two shifts, including its start. A none means that it's open at that end.
data Span { start: Moment? = none, end: Moment? = none }

fn Span.starts_by(self, at: Moment) -> Bool { @start is not some(start) or start <= at }
fn Span.ends_after(self, at: Moment) -> Bool { @end is not some(end) or at < end }
fn Span.has(self, at: Moment) -> Bool { @starts_by(at) and @ends_after(at) }

fn span_around(shifts: [Shift], at: Moment, own_only: Bool) -> Span {
  claim result.has(at) and is_bounded_by(result, shifts, own_only)

  var span = Span {}
  for shift in shifts {
    if own_only and shift.height != 0 { continue }
    if not span.has(shift.at) { continue }
    if shift.at <= at { span.start = shift.at } else { span.end = shift.at }
  }

  span
}

// Each end of the span is a shift, and there's none inside it.
spec fn is_bounded_by(span: Span, shifts: [Shift], own_only: Bool) -> Bool {
  (span.start is none or any shift in shifts { counts(shift, own_only) and span.start == shift.at })
    and (span.end is none
      or any shift in shifts { counts(shift, own_only) and span.end == shift.at })
    and every shift in shifts {
      not counts(shift, own_only)
        or (span.start is some(start) and shift.at <= start)
        or (span.end is some(end) and end <= shift.at)
    }
}

spec fn counts(shift: Shift, own_only: Bool) -> Bool { not own_only or shift.height == 0 }

// Returns the proposals that no later one has replaced or repeated, latest first. They have to be
// given in the order that they were entered.
pub fn standing(proposals: [Proposal]) -> List<Proposal> {
  // A measurement stops counting only when someone has named it as the one to replace.
  claim every kept in result {
    any at in 0..proposals.size { proposals[at] == kept and not is_displaced(proposals, at) }
  }

  claim every at in 0..proposals.size { is_displaced(proposals, at) or result.has(proposals[at]) }
  claim every given in proposals {
    is_replaced(given, proposals) or has_measurement(result, given.measurement)
  }

  var kept = List<Proposal>(), displaced = Set<Size>()
  for at, proposal in reverse proposals {
    invariant every measurement: Size {
      displaced.has(measurement)
        == any later in at..proposals.size { displaces(proposals[later], measurement) }
    }

    invariant every done in at..proposals.size {
      is_displaced(proposals, done) or kept.has(proposals[done])
    }

    invariant every measurement in displaced {
      has_measurement(kept, measurement)
        or any other in proposals { other.replaces.has(measurement) }
    }

    if not displaced.has(proposal.measurement) { kept.push(proposal) }
    displaced.add(proposal.measurement)
    displaced.extend(proposal.replaces)
  }

  kept
}

spec fn is_displaced(proposals: [Proposal], at: Int) -> Bool {
  proposals.get(at) is some(proposal)
    and any later in at + 1..proposals.size { displaces(proposals[later], proposal.measurement) }
}

spec fn displaces(later: Proposal, measurement: Size) -> Bool {
  later.measurement == measurement or later.replaces.has(measurement)
}

// Whether a correction or a settlement names this measurement as one to replace.
pub spec fn is_replaced(given: Proposal, proposals: [Proposal]) -> Bool {
  any other in proposals { other.replaces.has(given.measurement) }
}

spec fn has_measurement(proposals: [Proposal], measurement: Size) -> Bool {
  any proposal in proposals { proposal.measurement == measurement }
}

// The measurements that an engineer has overruled in favor of one from after a mount's move, each
// with the time of the one that was kept.
pub type OverruledLater = Map<Size, Moment>

// A settlement never reaches forward over a move, nor back over the item's own.
pub fn overruled_later(proposals: [Proposal], shifts: [Shift]) -> OverruledLater {
  var overruled = OverruledLater(), times = Map<Size, Moment>()
  for proposal in proposals {
    times[proposal.measurement] = proposal.taken_at
    _ = overruled.swap_remove(proposal.measurement)
    if proposal.replaces.is_empty() { continue }

    stay = span_around(shifts, proposal.taken_at, own_only: true)
    stretch = span_around(shifts, proposal.taken_at, own_only: false)
    for replaced in proposal.replaces {
      if times.get(replaced) is some(at) and stay.has(at) and not stretch.starts_by(at) {
        overruled[replaced] = proposal.taken_at
      }
    }
  }

  overruled
}

// Returns the proposals that say where an item was at a time, and how many it had to look at. If
// all that are in force have been overruled, those from the time of the kept one take their place.
pub fn counting(
  proposals: [Proposal],
  shifts: [Shift],
  at: Moment,
  overruled: OverruledLater,
) -> (List<Proposal>, Int) {
  claim every used in result.0 { proposals.has(used) }
  claim if every shift in shifts { shift.at <= at } {
    is_current_choice(result.0, proposals, shifts)
  }

  var from = at, looked_at = 0
  loop {
    usable = in_force(proposals, shifts, from)
    looked_at += usable.size
    chosen = standing(usable)
    if shifts.all(shift => shift.at <= from) {
      proof choice_is_current(proposals, shifts, usable, chosen)
      return (chosen, looked_at)
    }

    left = chosen.filter(proposal => not overruled.has(proposal.measurement))
    if chosen.is_empty() or not left.is_empty() { return (left, looked_at) }
    from = chosen.filter_map(proposal => overruled.get(proposal.measurement)).max()
      else panic("each was overruled")
  }
}

// Returns every proposal that stands for the time when it was taken.
pub fn ever_standing(
  proposals: [Proposal],
  shifts: [Shift],
  overruled: OverruledLater,
) -> List<Proposal> {
  stretches = proposals.group_by(it => stretch_at(it.taken_at, shifts))
  stretches.values().flat_map(standing).filter(proposal => not overruled.has(proposal.measurement))
}

// Stretches are numbered by the shifts before them.
fn stretch_at(at: Moment, shifts: [Shift]) -> Size {
  shifts.partition_point(shift => shift.at <= at)
}

// Returns the proposals that a direction is chosen among. One that a point has replaced is left
// out, so that it doesn't outdate an earlier direction with nothing to put in its place.
pub fn with_direction(
  proposals: [Proposal],
  shifts: [Shift],
  overruled: OverruledLater,
) -> List<Proposal> {
  claim are_directions_of(result, proposals)

  var lost = replaced_among(proposals), with_one = Set<Size>()
  stretches = proposals.group_by(it => stretch_at(it.taken_at, shifts))
  spec named = lost
  for stretch in reverse stretches.keys().sorted() {
    invariant every measurement in lost { named.has(measurement) }

    for proposal in standing(stretches[stretch]).filter(it => it.has_direction) {
      if overruled.get(proposal.measurement) is some(kept_at)
          and not with_one.has(stretch_at(kept_at, shifts)) {
        continue
      }

      _ = lost.swap_remove(proposal.measurement)
      with_one.add(stretch)
    }
  }

  proposals.filter(it => it.has_direction and not lost.has(it.measurement))
}

fn replaced_among(proposals: [Proposal]) -> Set<Size> {
  claim every measurement in result {
    any other in proposals { other.replaces.has(measurement) }
  }

  var replaced = Set<Size>()
  for proposal in proposals { replaced.extend(proposal.replaces) }
  replaced
}

pub spec fn are_directions_of(directions: [Proposal], proposals: [Proposal]) -> Bool {
  (every kept in directions { proposals.has(kept) and kept.has_direction })
    and every given in proposals {
      directions.has(given) or not given.has_direction or is_replaced(given, proposals)
    }
}

// Whether the item has been moved since this was taken, or has been taken along and then measured.
pub spec fn is_outdated(given: Proposal, proposals: [Proposal], shifts: [Shift]) -> Bool {
  any shift in shifts {
    given.taken_at < shift.at
      and (shift.height == 0 or any other in proposals { shift.at <= other.taken_at })
  }
}

// What counts for an item's current place: nothing outdated, and all else that nobody has replaced.
pub spec fn is_current_choice(chosen: [Proposal], proposals: [Proposal], shifts: [Shift]) -> Bool {
  (every used in chosen {
    proposals.has(used) and not is_outdated(used, proposals, shifts)
  })
    and every given in proposals {
      is_outdated(given, proposals, shifts)
        or is_replaced(given, proposals)
        or has_measurement(chosen, given.measurement)
    }
}

pub proof fn choice_is_current(
  proposals: [Proposal],
  shifts: [Shift],
  usable: [Proposal],
  chosen: [Proposal],
) {
  require every given in proposals { usable.has(given) != is_outdated(given, proposals, shifts) }
  require every given in usable { proposals.has(given) }
  require every used in chosen { usable.has(used) }
  require every given in usable {
    is_replaced(given, usable) or has_measurement(chosen, given.measurement)
  }

  claim is_current_choice(chosen, proposals, shifts)
}
