// Adds the places that are needed, and gives each a link for every measurement that counts there.
part of solver

// Returns the item's place at a time, and adds it if it's new.
fn Solution.place_at(edit self, item: Item, at: Moment) -> PlaceId {
  claim result < @places.size and @places[result].item == item
  claim identical(@places[..old @places.size], old @places)

  since = @timeline.shifts[item].last_where(shift => shift.at <= at)?.at else dawn
  if @place_ids.get((item, since)) is some(id) { return id }
  @place_ids[(item, since)] = @places.size
  until = @timeline.shifts[item].first_where(shift => shift.at > at)?.at
  @places.push(Place { item, since, until })
  @places.size - 1
}

fn Solution.add_check(edit self, check: Checked) {
  claim identical(@places[..old @places.size], old @places)
  claim @check_ends.last() is some(added)
    and identical(@check_ends, old @check_ends + [added])
    and identical(added.check, check)

  Checked { first, second, taken_at, .. } = check
  last = @timeline.together_until(first, second, taken_at, dusk)
  when_taken = Pair { first: @place_at(first, taken_at), second: @place_at(second, taken_at) }
  latest = Pair { first: @place_at(first, last), second: @place_at(second, last) }
  @check_ends.push(CheckEnds { check, when_taken, latest })
}

// The sheet shows how every fit came out, so the place that it measures is always worked out.
fn Solution.add_fits(edit self, logbook: Logbook) {
  claim identical(@places[..old @places.size], old @places)

  for item in 0..@proposals.size {
    if not @proposals[item].any(it => logbook.is_fit(it.measurement)) { continue }
    readings = standing.ever_standing(@proposals[item], @timeline.shifts[item], @overruled[item])
    for fit in readings.filter(it => logbook.is_fit(it.measurement)) {
      _ = @place_at(item, fit.taken_at)
      @fits.push(fit.measurement)
    }
  }

  @fits.sort()
}

// Links each place to those that it was measured from, which may add earlier places to the list.
fn Solution.add_links(edit self, logbook: Logbook, max_work: Int) {
  claim if succeeds { @linked == @places.size }

  while @linked < @places.size {
    id = @linked
    (item, since) = (@places[id].item, @places[id].since)
    (for_position, looked_at) = @counting(@proposals[item], item, since, logbook)
    @work += 1 + looked_at

    var chosen = copy for_position
    if not for_position.any(it => it.has_direction) {
      (for_direction, also_looked_at) = @counting(@directions[item], item, since, logbook)
      @work += also_looked_at
      chosen.append(for_direction)
    }

    check_work(@work, max_work)

    var links = List<Link>()
    for done, proposal in chosen {
      invariant links.map(link => link.proposal) == chosen[..done]

      links.push(@link(item, since, logbook.measured(proposal.measurement).sighting, proposal))
    }

    @places[id].links = links
    @places[id].position_links = for_position.size
    prove has_right_links(@places[id], @proposals, @directions, @timeline)
    @linked += 1
  }
}

// Returns those of an item's proposals that count at a time, latest first, and the work that took.
fn Solution.counting(
  self,
  among: [Proposal],
  item: Item,
  at: Moment,
  logbook: Logbook,
) -> (List<Proposal>, Int) {
  claim is_choice_at(at, result.0, among, @timeline.shifts[item])

  (found, looked_at) = standing.counting(among, @timeline.shifts[item], at, @overruled[item])

  // Ties go by id, so that the order of uploads makes no difference.
  (found.sorted_by(it => (-it.taken_at.micros(), logbook.id(it.measurement))), looked_at)
}

fn Solution.link(
  edit self,
  item: Item,
  since: Moment,
  sighting: Sighting,
  proposal: Proposal,
) -> Link {
  claim result.proposal == proposal and identical(@places[..old @places.size], old @places)

  // A fit is made to where its points were when it was taken, even if they traveled with the item.
  // Otherwise a new reading of one point would turn the item, and change the residuals.
  (taken_at, is_fit) = (proposal.taken_at, sighting is :fitted_to(_))
  if taken_at < since {
    // Any other reading holds for as long as the two travel together. From then on, each mount
    // takes the item from where it was just before. Going back any further would bring back
    // readings that have been outdated, or need places that were never measured.
    applied_at = if is_fit { taken_at } else { @together_until(item, sighting, taken_at, since) }
    return @link_by(proposal, sighting, applied_at, @timeline.legs(item, applied_at, since))
  }

  // The item was measured at this place, or not until its mount had moved on from there.
  carrier = @timeline.carrier(item, taken_at, since)
  if carrier == ship { return @link_by(proposal, sighting, taken_at, []) }
  if not is_fit and @all_rode_on(carrier, sighting, taken_at, since) {
    return @link_by(proposal, sighting, since, [])
  }

  @link_by(proposal, sighting, taken_at, [Leg { carrier, from: taken_at, to: since }])
}

// Returns the last moment from `start` to `end` before the item and any of its references parted.
fn Solution.together_until(
  self,
  item: Item,
  sighting: Sighting,
  start: Moment,
  end: Moment,
) -> Moment {
  var last = end
  for reference in sighting.references() {
    last = @timeline.together_until(item, reference, start, last)
  }

  last
}

fn Solution.all_rode_on(self, carrier: Item, sighting: Sighting, a: Moment, b: Moment) -> Bool {
  sighting.references().all(reference => @timeline.carrier(reference, a, b) == carrier)
}

// Applies a measurement to where its references were at a time, and carries the item on from there.
fn Solution.link_by(
  edit self,
  proposal: Proposal,
  sighting: Sighting,
  applied_at: Moment,
  legs: [Leg],
) -> Link {
  claim result.proposal == proposal and identical(@places[..old @places.size], old @places)

  var carries = List<Carry>()
  for Leg { carrier, from, to } in legs {
    carries.push(Carry { from: @place_at(carrier, from), to: @place_at(carrier, to) })
  }

  Link { proposal, origin: @origin_at(sighting, applied_at), carries }
}

fn Solution.origin_at(edit self, sighting: Sighting, at: Moment) -> Origin {
  claim identical(@places[..old @places.size], old @places)

  match sighting {
    :seen_from(reference, _) => :reference(@place_at(reference, at))
    :fitted_to(points) => {
      var ids = List<PlaceId>()
      for point in points { ids.push(@place_at(point.item, at)) }
      :points(ids)
    }
  }
}
