// Finds another way to apply a measurement, when its link needs a place that can't be located.
part of solver

// Gives stuck links their detours. Returns whether there's more to link or locate.
fn Solution.take_detours(edit self, logbook: Logbook) -> Bool {
  claim result or @linked == @places.size

  var detours = List<(PlaceId, Size, Link)>()
  for id in 0..@linked {
    (item, since) = (@places[id].item, @places[id].since)
    links = copy @places[id].links
    for index, link in links {
      is_in_use = @places[id].position?.link?.proposal == link.proposal
        or @places[id].direction?.link?.proposal == link.proposal
      if is_in_use or @length_by(link) is not none { continue }

      // If the item is located, this reading waits to be compared by way of its own reference.
      if not @places[id].has_use_for(index) and link.carries.is_empty() { continue }

      sighting = logbook.measured(link.proposal.measurement).sighting
      if @find_detour(item, since, sighting, link.proposal) is some(detour) {
        detours.push((id, index, detour))
      }
    }
  }

  if @needs_links() { return true }
  for (id, index, detour) in detours {
    invariant every planned in detours { is_detour(planned, @places) }

    spec chosen = @places[id].links.map(link => link.proposal)
    @places[id].links[index] = detour
    prove @places[id].links.map(link => link.proposal) == chosen
    @has_detours = true
  }

  not detours.is_empty()
}

// A detour is another way to apply a measurement that a place already has, and isn't located by.
spec fn is_detour(planned: (PlaceId, Size, Link), places: [Place]) -> Bool {
  (id, index, detour) = planned
  places.get(id) is some(place)
    and place.links.get(index)?.proposal == detour.proposal
    and place.position?.link?.proposal != detour.proposal
    and place.direction?.link?.proposal != detour.proposal
}

// Whether there are new places. Every place has to be there before the first detour is taken.
// Otherwise the first would be those whose places something else happened to need, and a check or a
// move could change a position.
fn Solution.needs_links(edit self) -> Bool {
  claim result or (identical(self, old self) and @linked == @places.size)

  if @linked == @places.size { return false }
  if @has_detours { @start_again() }
  true
}

// Keeps the list of places, and forgets what was worked out about them.
fn Solution.start_again(edit self) {
  for id in 0..@places.size {
    @places[id].links.clear()
    if @places[id].position?.link is not none { @places[id].position = none }
    if @places[id].direction?.link is not none { @places[id].direction = none }
  }

  (@located, @linked, @work, @has_detours) = ([], 0, 0, false)
}

// A link is stuck if a place along its way can't be found, as when the reference's new place was
// measured from this very item. Returns a way around that, by places that are located.
fn Solution.find_detour(
  edit self,
  item: Item,
  since: Moment,
  sighting: Sighting,
  proposal: Proposal,
) -> Link? {
  claim result is not some(found) or found.proposal == proposal
  claim identical(@places[..old @places.size], old @places)

  taken_at = proposal.taken_at
  if taken_at < since {
    journey = try @plan_journey(item, sighting, taken_at, since)
    return @link_by(proposal, sighting, journey.start, journey.legs)
  }

  carrier = @timeline.carrier(item, taken_at, since)
  if carrier == ship { return none }

  is_open = @is_located(carrier, since)
    and @is_located(carrier, taken_at)
    and @can_apply(sighting, taken_at)
  if is_open {
    return @link_by(proposal, sighting, taken_at, [Leg { carrier, from: taken_at, to: since }])
  }

  // For anything but a fit, this was the first choice.
  has_same_shape = sighting is :fitted_to(_) and @all_rode_on(carrier, sighting, taken_at, since)
  if not (has_same_shape and @can_apply(sighting, since)) { return none }
  @link_by(proposal, sighting, since, [])
}

// When a measurement is applied, and how its item is carried from then to the `end`.
data Journey { start: Moment, end: Moment, legs: List<Leg> = [] }

// A journey starts when the measurement was taken, or when the item and its reference parted. Each
// carrier takes over from the latest journey that it can, so a move only adds to the journey in
// use.
fn Solution.plan_journey(
  edit self,
  item: Item,
  sighting: Sighting,
  taken_at: Moment,
  end: Moment,
) -> Journey? {
  claim identical(@places[..old @places.size], old @places)

  // The item was on a leg's carrier during the earlier legs too.
  starts = [taken_at, @together_until(item, sighting, taken_at, end)]
  var rides = List<Leg>(), can_end = false
  for start in starts {
    for leg in @timeline.legs(item, start, end) {
      rides.push(Leg { ..leg, from: start })
      if leg.to == end and @is_located(leg.carrier, end) { can_end = true }
    }
  }

  // A fit needs no carrier if its points came all the way. Anything else has tried that already.
  if not can_end and not (sighting is :fitted_to(_) and starts[1] == end) { return none }

  var journeys = List<Journey>()
  for start in starts {
    if @can_apply(sighting, start) { journeys.push(Journey { start, end: start }) }
  }

  for ride in rides.sorted_by(ride => ride.to) {
    if not @is_located(ride.carrier, ride.to) { continue }
    so_far = journeys.filter(journey => ride.from <= journey.end < ride.to)
    for journey in reverse so_far.sorted_by(journey => (journey.end, journey.start)) {
      if not @is_located(ride.carrier, journey.end) { continue }
      legs = journey.legs + [Leg { ..ride, from: journey.end }]
      journeys.push(Journey { start: journey.start, end: ride.to, legs })
      break
    }
  }

  try journeys.last_where(journey => journey.end == end)
}

// A place that's new isn't located yet, but it's added, so `take_detours` will ask again.
fn Solution.is_located(edit self, item: Item, at: Moment) -> Bool {
  claim identical(@places[..old @places.size], old @places)

  id = @place_at(item, at)
  @pose(id) is not none
}

fn Solution.can_apply(edit self, sighting: Sighting, at: Moment) -> Bool {
  claim identical(@places[..old @places.size], old @places)

  origin = @origin_at(sighting, at)
  @origin_length(origin) is not none
}
