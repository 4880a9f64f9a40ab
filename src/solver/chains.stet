// Follows the chains of a solved survey: back to what a place was located from, and onward to all
// that rests on it, which is how a doubt spreads.
part of solver

// Returns a place's parts and all that they were located from, each with its link, and after those
// that it needs. A link that gives both parts is listed once, for the position. That's empty for
// the ship, and for a place that isn't located.
pub fn Solution.chain(self, id: PlaceId) -> Map<Part, Link> {
  var links = @position_chain(id)
  if @places[id].position is not none { @collect_links(direction_of(id), edit links) }
  links
}

// Returns the start of a place's chain, as far as its position.
pub fn Solution.position_chain(self, id: PlaceId) -> Map<Part, Link> {
  var links = Map<Part, Link>()
  @collect_links(position_of(id), edit links)
  links
}

// Whatever needs a direction has asked for that place's position first.
fn Solution.collect_links(self, wanted: Part, edit links: Map<Part, Link>) {
  place = @places[wanted.place]
  if (wanted.aspect == :direction and place.is_fixed_at_once()) or links.has(wanted) { return }
  link = place.fix(wanted.aspect)?.link else return

  // allow(may-not-terminate): each part needs only shorter chains, and `locate` limits those.
  for needed in link.needs() { @collect_links(needed, edit links) }
  links[wanted] = link
}

// Returns both parts of these places, and all that were located by way of them.
pub fn Solution.resting_on(self, ids: [PlaceId]) -> Set<Part> {
  claim @is_spread_from(ids, result)

  var found = Set.of(ids.map(position_of) + ids.map(direction_of))
  for done, next in @located {
    invariant every given: Part { not ids.has(given.place) or found.has(given) }
    invariant every doubted in found {
      ids.has(doubted.place) or (@located[..done].has(doubted) and @needs_any(doubted, found))
    }

    invariant every rank in 0..done {
      found.has(@located[rank]) or not @needs_any(@located[rank], found)
    }

    if @places[next.place].fix(next.aspect)?.link is some(link)
        and link.needs().any(needed => found.has(needed)) {
      found.add(next)
    }
  }

  found
}

// A part is among those found exactly if it's of one of `ids`, or was located from one that's
// found.
pub spec fn Solution.is_spread_from(self, ids: [PlaceId], found: Set<Part>) -> Bool {
  every given: Part {
    found.has(given) == (ids.has(given.place) or @needs_any(given, found))
  }
}

pub spec fn Solution.needs_any(self, given: Part, others: Set<Part>) -> Bool {
  fix_of(given, @places)?.link is some(link) and any needed in others { link.has_need(needed) }
}
