// Lemmas about which places are in doubt.
part of survey

// These parts are located, from each other alone, and none of their places has a doubt of its own.
pub spec fn Survey.is_sound(self, trusted: Set<Part>) -> Bool {
  @solution.is_self_contained(trusted)
    and every given in trusted { not @has_own_doubt(given.place) }
}

// `trusted` has the place's position, and its direction if it has or needs one.
pub spec fn Survey.is_covered(self, id: PlaceId, trusted: Set<Part>) -> Bool {
  trusted.has(position_of(id))
    and (trusted.has(direction_of(id)) or @solution.places.get(id)?.direction is none)
    and not @is_sensor_without_direction(id)
}

pub proof fn Survey.sound_places_are_final(self, trusted: Set<Part>) {
  require @is_worked_out(), @is_sound(trusted)

  claim every id: PlaceId { not @is_covered(id, trusted) or @is_final(id) }
  claim every given in trusted { @is_certain(given) }

  @solution.doubt_has_a_source(trusted, @provisional)
}

// These are the only ways that a clash can end, short of a withdrawal. If an item's position is
// final, then of any two of its measurements:
// - a correction or a settlement has named one as the one to replace,
// - a move has outdated one,
// - one is from a reference that has no measurement at all, or
// - the two have been compared, and now agree.
pub proof fn ways_a_clash_can_end(survey: Survey, item: Item, first: Proposal, second: Proposal) {
  require survey.is_worked_out(), solver.has_plausible_times(survey.logbook)
  require item < survey.logbook.items.size, survey.is_undoubted(item)
  require has_few_contenders(survey.solution.places[item])
  require survey.solution.proposals[item].has(first), survey.solution.proposals[item].has(second)

  spec (own, shifts) = (survey.solution.proposals[item], survey.solution.timeline.shifts[item])
  spec links = survey.solution.places[item].links_to_compare()
  claim standing.is_replaced(first, own)
    or standing.is_replaced(second, own)
    or standing.is_outdated(first, own, shifts)
    or standing.is_outdated(second, own, shifts)
    or any a in links {
      any b in links {
        a.proposal.measurement == first.measurement
          and b.proposal.measurement == second.measurement
          and survey.are_reconciled(a, b)
      }
    }

  solver.current_place_is_right(survey.logbook, survey.solution, item)
  undoubted_links_agree(survey, item)
}

// This holds for past places too, and so for every place in an exported chain.
pub proof fn undoubted_links_agree(survey: Survey, id: PlaceId) {
  require survey.is_worked_out(), not survey.has_own_doubt(id)
  require id < survey.solution.places.size, has_few_contenders(survey.solution.places[id])

  spec place = survey.solution.places[id]
  claim every a in place.links_to_compare() {
    every b in place.links_to_compare() { survey.are_reconciled(a, b) }
  }

  placements = survey.solution.placements_given(place, survey.logbook)
  prove Reach(survey.tolerance).each_pair_agrees(placements)
  prove every link in place.links {
    survey.solution.placement_given(link, survey.logbook) is not some(placement)
      or any at in 0..placements.size { identical(placements[at], placement) }
  }
}

// A measurement that disagrees with another across a mount's move gives no place a final position,
// whether that's past or present, and wherever the two were compared.
pub proof fn nothing_final_comes_of_a_disagreement(
  survey: Survey,
  meeting: PlaceId,
  first: Link,
  second: Link,
  found: Part,
) {
  require survey.is_worked_out(), meeting < survey.solution.places.size

  spec place = survey.solution.places[meeting]

  require has_few_contenders(place), place.is_meeting or place.visitors.size > 0
  require (place.links + place.visitors).has(first), (place.links + place.visitors).has(second)
  require survey.solution.placement_given(first, survey.logbook) is some(p)
    and survey.solution.placement_given(second, survey.logbook) is some(q)
    and not survey.are_alike(p, q)
  require solver.fix_of(found, survey.solution.places)?.link?.proposal.measurement
    == first.proposal.measurement

  claim shows_clash(meeting, survey.disagreements.clashes) and not survey.is_undoubted(found.place)

  prove shows_clash(meeting, survey.disagreements.clashes)
  prove survey.solution.is_contender(first.proposal.measurement, meeting, survey.logbook)
}

spec fn has_few_contenders(place: solver.Place) -> Bool {
  place.links.size + place.visitors.size <= 200
}

spec fn Survey.are_reconciled(self, a: Link, b: Link) -> Bool {
  if @solution.starts_from_nowhere(a) or @solution.starts_from_nowhere(b) { return true }
  p = @solution.placement_given(a, @logbook) else return false
  q = @solution.placement_given(b, @logbook) else return false
  @are_alike(p, q)
}

spec fn Survey.are_alike(self, p: Placement, q: Placement) -> Bool {
  identical(p, q) or Reach(@tolerance).agree(p, q) or Reach(@tolerance).agree(q, p)
}

// `shifted` and `plain` describe one placement, with an origin and without.
pub proof fn an_origin_changes_no_rotation(
  survey: Survey,
  reference: Str,
  convention: Str,
  origin: Str,
  placement: Placement,
  shifted: Description,
  plain: Description,
) {
  require survey.frame(reference, convention, origin) succeeds
  require shifted == survey.frame(reference, convention, origin).describe(placement)
  require plain == survey.frame(reference, convention).describe(placement)

  claim shifted.rotation == plain.rotation
}
