// Says which measurements can't be applied yet, and which places they're waiting for.
part of solver

// Whether a measurement can't be compared with the others, though its references have been
// measured. It may have clashed with them before a move or a later reading left it without a chain.
pub fn Solution.is_pending(self, link: Link, logbook: Logbook) -> Bool {
  claim result == (@placement_given(link, logbook) is none and not @starts_from_nowhere(link))

  not @is_usable(link, logbook) and match link.origin {
    :reference(id) => @was_ever_measured(@places[id].item)
    :points(ids) => ids.all(id => @was_ever_measured(@places[id].item))
  }
}

fn Solution.was_ever_measured(self, item: Item) -> Bool {
  item == ship or not @proposals[item].is_empty()
}

// Whether the link starts from an item that has no measurement at all.
pub spec fn Solution.starts_from_nowhere(self, link: Link) -> Bool {
  match link.origin {
    :reference(id) => @is_nowhere(id)
    :points(ids) => any id in ids { @is_nowhere(id) }
  }
}

spec fn Solution.is_nowhere(self, id: PlaceId) -> Bool {
  @places.get(id) is some(origin) and origin.item != ship and @proposals.get(origin.item)?.size == 0
}

// Returns the places that keep this one from being located, or if it is, that keep one of its
// measurements pending or its direction unknown.
pub fn Solution.missing_for(self, id: PlaceId, logbook: Logbook) -> List<PlaceId> {
  place = @places[id]
  stuck = place.links.filter(link => {
    place.position is none
      or (place.direction is none and link.proposal.has_direction)
      or @is_pending(link, logbook)
  })

  @unlocated(stuck.flat_map(link => link.needs()))
}

// Returns the places that lack any of these parts, once each.
pub fn Solution.unlocated(self, parts: [Part]) -> List<PlaceId> {
  missing = parts.filter(it => @places[it.place].fix(it.aspect) is none)
  Set.of(missing.map(it => it.place)).keys()
}
