// The readings that have to agree on where a place is.
part of solver

// Returns where each standing measurement and each visitor puts a place, leaving out any that lacks
// a chain.
pub fn Solution.candidates(self, id: PlaceId, logbook: Logbook) -> List<Placement> {
  claim identical(result, @placements_given(@places[id], logbook))

  @places[id].contenders().filter_map(link => @placement_by(link, logbook))
}

pub spec fn Solution.placements_given(self, place: Place, logbook: Logbook) -> [Placement] {
  (place.links + place.visitors).filter_map(link => @placement_given(link, logbook))
}

// Returns the measurements that give a place its candidates.
pub fn Solution.compared(self, id: PlaceId, logbook: Logbook) -> List<Size> {
  claim every measurement: Size {
    result.has(measurement) == @is_compared(measurement, id, logbook)
  }

  with_chains = @places[id].contenders().filter(link => @is_usable(link, logbook))
  with_chains.map(link => link.proposal.measurement)
}

pub spec fn Solution.is_compared(self, measurement: Size, id: PlaceId, logbook: Logbook) -> Bool {
  @places.get(id) is some(place) and any link in place.links + place.visitors {
    link.proposal.measurement == measurement and @placement_given(link, logbook) is not none
  }
}

// Where one standing measurement puts a place, and how far that is from the parts in use.
pub data Rival { measurement: Size, placement: Placement, gap: Gap }

// Includes the measurements in use, and leaves out any whose reference isn't located. Visitors can
// meet at a place that lacks a part, and then the first of them that gives it stands in.
pub fn Solution.rivals(self, id: PlaceId, logbook: Logbook) -> List<Rival> {
  @rivals_among(@places[id].contenders(), @placement(id), logbook)
}

fn Solution.rivals_among(self, links: [Link], shown: Placement?, logbook: Logbook) -> List<Rival> {
  candidates = links.filter_map(link => @placement_by(link, logbook))
  var in_use = shown else copy candidates.first() else return []
  if in_use.turn is none {
    in_use.turn = candidates.first_where(it => it.turn is not none)?.turn
  }

  links.filter_map(link => {
    placement = try @placement_by(link, logbook)
    Rival { measurement: link.proposal.measurement, placement, gap: gap_between(in_use, placement) }
  })
}
