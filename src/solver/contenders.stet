// The readings that have to agree on where a place is.
part of solver

// A measurement, and where it puts a place.
pub data Contender { measurement: Size, placement: Placement }

// A place's standing measurements, and then its visitors.
pub fn Place.contender_links(self) -> List<Link> { @links + @visitors }

// Has one for each of `contender_links` that can be applied, including those in use.
pub fn Solution.contenders(self, id: PlaceId, logbook: Logbook) -> List<Contender> {
  claim identical(result.map(it => it.placement), @placements_given(@places[id], logbook))
  claim every measurement: Size {
    (any it in result { it.measurement == measurement }) == @is_contender(measurement, id, logbook)
  }

  @contenders_among(@places[id].contender_links(), logbook)
}

fn Solution.contenders_among(self, links: [Link], logbook: Logbook) -> List<Contender> {
  var found = List<Contender>()
  for done, link in links {
    invariant identical(
      found.map(it => it.placement),
      links[..done].filter_map(earlier => @placement_given(earlier, logbook)),
    )

    invariant every measurement: Size {
      (any it in found { it.measurement == measurement })
        == @is_applied_by(measurement, links[..done], logbook)
    }

    placement = @placement_by(link, logbook) else continue
    found.push(Contender { measurement: link.proposal.measurement, placement })
  }

  found
}

pub spec fn Solution.placements_given(self, place: Place, logbook: Logbook) -> [Placement] {
  (place.links + place.visitors).filter_map(link => @placement_given(link, logbook))
}

pub spec fn Solution.is_contender(self, measurement: Size, id: PlaceId, logbook: Logbook) -> Bool {
  @places.get(id) is some(place)
    and @is_applied_by(measurement, place.links + place.visitors, logbook)
}

spec fn Solution.is_applied_by(self, measurement: Size, links: [Link], logbook: Logbook) -> Bool {
  any link in links {
    link.proposal.measurement == measurement and @placement_given(link, logbook) is not none
  }
}
