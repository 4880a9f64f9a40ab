// Brings an item's readings from either side of its mounts' moves to one place, to be compared.
//
// They can meet wherever something that traveled with the item is located, which is a mount that
// moved or a reference that rode along. Each of those is tried at the last moment that it's
// located, and usually the first is enough, so a reading isn't carried once for every move.
part of solver

// A time between an item's own moves, in which it was read on both sides of a mount's move.
data Stay { item: Item, batches: List<Batch>, mounts: List<Ride>, references: List<Ride> }

// Readings from one reference, while that only moved together with the item. So they can all be
// carried in the same way. The leg's carrier is that reference, and the latest reading is last.
// A fit is in a batch of its own, whose leg is on the ship, for as long as the item stood still.
data Batch { leg: Leg, sighting: Sighting, readings: List<Proposal> }

// When to apply a batch that leaves its leg at this moment. A fit's points may have been moved
// during the leg, so it's still made to where they were when it was taken.
fn Batch.applied_at(self, leaving: Moment) -> Moment {
  if @sighting is :fitted_to(_) { @readings[0].taken_at } else { leaving }
}

// Readings can meet on this leg's carrier, from `earliest` on. For a mount that's its first move,
// since it has carried nothing until then. A fit's `points` can stand in for a carrier.
data Ride { leg: Leg, earliest: Moment, points: List<Item> = [] }

fn Solution.stays(self, logbook: Logbook) -> List<Stay> {
  var stays = List<Stay>()
  for item, shifts in @timeline.shifts {
    own_moves = shifts.filter(shift => shift.height == 0).map(shift => shift.at)
    all = in_order(standing.ever_standing(@proposals[item], shifts, @overruled[item]), logbook)
    for readings in all.chunks_by(it => own_moves.partition_point(at => at <= it.taken_at)) {
      (first, last) = (readings[0].taken_at, readings[readings.size - 1].taken_at)
      if @timeline.carrier(item, first, last) == ship { continue }

      whole = Leg {
        carrier: item,
        from: own_moves.last_where(at => at <= first) else dawn,
        to: own_moves.first_where(at => at > first).map(at => at - 1us) else dusk,
      }

      // Readings between which nothing moved are compared by their own place.
      var stay = @stay(whole, readings, logbook)
      stay.references.retain(ride => @timeline.carrier(item, ride.leg.from, ride.leg.to) != ship)
      stays.push(stay)
    }
  }

  stays
}

fn in_order(readings: [Proposal], logbook: Logbook) -> List<Proposal> {
  readings.sorted_by(proposal => (proposal.taken_at, logbook.id(proposal.measurement)))
}

// The readings have to be in order of time.
fn Solution.stay(self, whole: Leg, readings: [Proposal], logbook: Logbook) -> Stay {
  batches = @batches(whole, readings, logbook)
  references = Set.of(batches.map(batch => @reference_ride(whole, batch))).keys()
  Stay { item: whole.carrier, batches, mounts: @mount_rides(whole), references }
}

fn Solution.batches(self, stay: Leg, readings: [Proposal], logbook: Logbook) -> List<Batch> {
  var batches = List<Batch>(), open = Map<Item, Size>()
  for reading in readings {
    sighting = logbook.measured(reading.measurement).sighting
    :seen_from(reference, _) = sighting else {
      leg = @timeline.shared_leg(stay, ship, reading.taken_at)
      batches.push(Batch { leg, sighting, readings: [reading] })
      continue
    }

    if open.get(reference) is some(index) and reading.taken_at <= batches[index].leg.to {
      batches[index].readings.push(reading)
    } else {
      open[reference] = batches.size
      leg = @timeline.shared_leg(stay, reference, reading.taken_at)
      batches.push(Batch { leg, sighting, readings: [reading] })
    }
  }

  batches
}

fn Solution.reference_ride(self, stay: Leg, batch: Batch) -> Ride {
  if batch.sighting is not :fitted_to(_) {
    return Ride { leg: batch.leg, earliest: batch.leg.from }
  }

  points = batch.sighting.references()
  var leg = stay
  for point in points {
    leg = @timeline.shared_leg(leg, point, batch.readings[0].taken_at)
  }

  Ride { leg, earliest: leg.from, points }
}

// The lowest mount that moved comes first, since it was with the item for the whole stay.
fn Solution.mount_rides(self, stay: Leg) -> List<Ride> {
  shifts = @timeline.shifts[stay.carrier].filter(shift => shift.is_between(stay.from, stay.to))
  var rides = List<Ride>()
  for shift in shifts.sorted_by(shift => shift.height) {
    if rides.last()?.leg is some(leg) and leg.carrier == shift.moved and leg.has(shift.at) {
      continue
    }

    rides.push(Ride { leg: @timeline.shared_leg(stay, shift.moved, shift.at), earliest: shift.at })
  }

  rides
}

// Gives places their visitors. Returns whether that needs places that have yet to be linked, in
// which case it has to be done again once they are.
fn Solution.meet(edit self, stays: [Stay], max_work: Int) -> Bool {
  claim if succeeds { result or @linked == @places.size }

  @handovers.clear()
  var arrivals = Map<PlaceId, List<Link>>(), work = @work
  for stay in stays {
    for Meeting { at, links } in @meetings(stay, edit work, max_work) {
      if links.size > 1 {
        arrivals.get_or_insert(@place_at(stay.item, at), []).append(links)
      }
    }
  }

  if @needs_links() { return true }
  for id, links in arrivals {
    own = copy @places[id].links
    from_afar = @not_compared_by(own[..@places[id].position_links], links)
    if from_afar.is_empty() { continue }
    @places[id].is_meeting = true
    @places[id].visitors = @not_compared_by(own, from_afar)
  }

  false
}

// The readings that were brought together at one moment.
data Meeting { at: Moment, links: List<Link> }

// Tries each ride until all of the batches have met, and counts the readings that it carries.
fn Solution.meetings(edit self, stay: Stay, edit work: Int, max_work: Int) -> List<Meeting> {
  var meetings = List<Meeting>()
  var met = Set<Size>()  // the most batches that have met so far, by index
  for ride in stay.mounts + stay.references {
    if met.size == stay.batches.size { break }
    (at, ways) = @gather_on(stay, ride, met) else continue
    if ways.size > met.size { met = Set.of(ways.keys()) }

    var links = List<Link>()
    for index, way in ways {
      links.extend(stay.batches[index].readings.map(proposal => Link { ..way, proposal }))
    }

    work += links.size
    check_work(work, max_work)
    meetings.push(Meeting { at, links })
  }

  meetings
}

// Returns when batches can meet on a ride, and a way there for each that has one, by its index.
// That's none unless it brings in one that hasn't `met` the others yet.
fn Solution.gather_on(
  edit self,
  stay: Stay,
  ride: Ride,
  met: Set<Size>,
) -> (Moment, Map<Size, Link>)? {
  reach = @widened(ride.leg, stay.item)
  aboard = List
    .filled_by(stay.batches.size, index => Size(index))
    .filter(index => stay.batches[index].leg.overlaps(reach))
  if aboard.all(index => met.has(index)) { return none }

  // With one carrier on both sides, this is the last moment that it's located.
  at = if ride.points.is_empty() {
    try @handover(Leg { ..ride.leg, from: ride.earliest }, ride.leg)
  } else {
    try @last_located(ride.points, [:position], ride.earliest, ride.leg.to)
  }

  // The newcomers go first, so that the rest aren't carried for nothing.
  var ways = Map<Size, Link>()
  for has_met in [false, true] {
    for index in aboard.filter(index => met.has(index) == has_met) {
      if @link_to_meeting(stay, stay.batches[index], ride, at) is some(link) { ways[index] = link }
    }

    if ways.is_empty() { return none }
  }

  (at, ways)
}

// Extends a leg at both ends, for as long as the item stood still.
fn Solution.widened(self, leg: Leg, item: Item) -> Leg {
  shifts = @timeline.shifts[item]
  from = shifts.last_where(shift => shift.at <= leg.from)?.at else dawn
  next = shifts.first_where(shift => shift.at > leg.to)
  Leg { ..leg, from, to: next.map(shift => shift.at - 1us) else dusk }
}

// A batch is carried as it would be to locate the item. Failing that, it's handed over from its
// reference to the ride's carrier, either directly or by way of one of the item's mounts.
fn Solution.link_to_meeting(edit self, stay: Stay, batch: Batch, ride: Ride, at: Moment) -> Link? {
  (sighting, proposal) = (batch.sighting, batch.readings[batch.readings.size - 1])
  usual = @link(stay.item, at, sighting, proposal)
  if usual.needs().all(needed => @may_be_located(needed)) { return usual }
  if @find_detour(stay.item, at, sighting, proposal) is some(detour) { return detour }
  if not ride.points.is_empty() { return none }  // Points have no frame to carry anything in.

  // If one carrier left before the other came, the item stood still in between.
  if not batch.leg.overlaps(ride.leg) {
    onward = Leg { ..ride.leg, from: ride.leg.nearest(batch.leg.from), to: at }
    applied_at = batch.applied_at(batch.leg.nearest(ride.leg.from))
    link = @link_by(proposal, sighting, applied_at, [onward])
    if @length_by(link) is not none { return link }
  }

  for between in [ride] + stay.mounts {
    from = @handover(batch.leg, between.leg) else continue
    to = @handover(between.leg, ride.leg) else continue
    if max(from, to) < between.earliest { continue }
    legs = [Leg { ..between.leg, from, to }, Leg { ..ride.leg, from: to, to: at }]
    link = @link_by(proposal, sighting, batch.applied_at(from), legs)
    if @length_by(link) is not none { return link }
  }

  none
}

// Returns the last moment in both legs when both of their carriers are located. Every item on a
// mount asks the same, so the answer is kept until more places are linked.
fn Solution.handover(edit self, a: Leg, b: Leg) -> Moment? {
  (start, end) = (max(a.from, b.from), min(a.to, b.to))
  key = (a.carrier, b.carrier, start, end)
  if not @handovers.has(key) {
    @handovers[key] = @last_located([a.carrier, b.carrier], Aspect.all, start, end)
  }

  @handovers[key]
}

// Hoping for the best from a place that's new keeps the ones that aren't needed from being added.
fn Solution.may_be_located(self, wanted: Part) -> Bool {
  wanted.place >= @linked or @places[wanted.place].fix(wanted.aspect) is not none
}

// Returns the last moment from `start` to `end` when all of these are located. They have to move
// only together in that time. It's a guess if it adds places, and the further back it has had to
// go, the more it adds at once, so that a long search doesn't solve the survey for every move.
fn Solution.last_located(
  edit self,
  items: [Item],
  aspects: [Aspect],
  start: Moment,
  end: Moment,
) -> Moment? {
  var at = end, spare = 0
  while at >= start {
    var ids = List<PlaceId>()
    for item in items { ids.push(@place_at(item, at)) }
    if not ids.all(place => aspects.all(aspect => @may_be_located(Part { place, aspect }))) {
      spare += 4
    } else if spare == 0 or ids.all(id => id < @linked) {
      return at
    } else {
      spare -= 1
    }

    at = @places[ids[0]].since - 1us
  }

  none
}

// Returns the links whose measurements a place's `own` can't apply, once each and latest first.
fn Solution.not_compared_by(self, own: [Link], links: [Link]) -> List<Link> {
  applied = own.filter(link => @length_by(link) is not none)
  var seen = Set.of(applied.map(link => link.proposal.measurement)), visitors = List<Link>()
  for link in links {
    if not seen.has(link.proposal.measurement) { visitors.push(link) }
    seen.add(link.proposal.measurement)
  }

  visitors.sorted_by(link => -link.proposal.taken_at.micros())
}
