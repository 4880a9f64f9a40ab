// Places, their parts, and the links between them.
//
// An item has a new *place* each time that it's moved or taken along. A measurement *links* the
// item's place at that time to its reference's. So when a reference is moved later, what was
// measured from it stays put, and when its measurement is corrected, what was measured from it
// follows.
//
// A place's position and its direction are its two *parts*, and each is found by a chain of its
// own.
part of solver

// An index in `Solution.places`. An item's own number is also that of its current place.
pub type PlaceId = Size

pub type Aspect = position | direction
pub Aspect is Json

pub data Part { place: PlaceId, aspect: Aspect }

pub fn position_of(place: PlaceId) -> Part { Part { place, aspect: :position } }
pub fn direction_of(place: PlaceId) -> Part { Part { place, aspect: :direction } }
fn both_parts(place: PlaceId) -> [Part; 2] { [position_of(place), direction_of(place)] }

// `links` has one way to locate the place for each standing measurement, latest first. If those
// `position_links` are all points, the rest bring only a direction from across a mount's move.
// `visitors` are carried to a meeting only to be compared. A current place has no `until`.
pub data Place {
  item: Item,
  since: Moment,
  until: Moment?,
  links: List<Link> = [],
  position_links: Size = 0,
  is_meeting: Bool = false,
  visitors: List<Link> = [],
  position: Fix? = none,
  direction: Fix? = none,
}

pub fn Place.fix(self, aspect: Aspect) -> read Fix? {
  if aspect == :position { @position } else { @direction }
}

// Whether one of its links could give the place a part that it doesn't have yet.
fn Place.wants(self, index: Size, aspect: Aspect) -> Bool {
  match aspect {
    :position => @position is none and index < @position_links
    :direction => @direction is none and @links[index].proposal.has_direction
  }
}

fn Place.has_use_for(self, index: Size) -> Bool {
  @wants(index, :position) or @wants(index, :direction)
}

// The links that put the place in doubt if they can't be compared. One that brings only a direction
// has nothing to contradict unless the place has one.
pub fn Place.links_to_compare(self) -> [Link] {
  if @direction is none { @links.first_items(@position_links) } else { @links }
}

// Whether one measurement gives it both parts.
pub fn Place.is_fixed_at_once(self) -> Bool {
  @position?.link?.proposal.entry == @direction?.link?.proposal.entry
}

pub spec fn Place.for_position(self) -> [Proposal] {
  @links.map(link => link.proposal)[..min(@position_links, @links.size)]
}

pub spec fn Place.for_direction_only(self) -> [Proposal] {
  @links.map(link => link.proposal)[min(@position_links, @links.size)..]
}

// The measurement is applied from its `origin`, and the `carries` follow in order.
pub data Link { proposal: Proposal, origin: Origin, carries: List<Carry> = [] }

// The place of a reference, or that of each of a fit's points.
pub type Origin = reference(PlaceId) | points(List<PlaceId>)

// The parts that have to be located before a link can be used.
pub fn Link.needs(self) -> List<Part> {
  claim every given: Part { result.has(given) == @has_need(given) }

  var parts = List<Part>()
  match @origin {
    :reference(id) => parts.extend(both_parts(id))
    :points(ids) => parts.append(ids.map(position_of))
  }

  ends = @carries.map(carry => carry.from) + @carries.map(carry => carry.to)
  spec of_origin = parts
  for done, id in ends {
    invariant every given: Part {
      parts.has(given) == (of_origin.has(given) or ends[..done].has(given.place))
    }

    parts.push(position_of(id))
    parts.push(direction_of(id))
  }

  parts
}

pub spec fn Link.has_need(self, given: Part) -> Bool {
  (any carry in @carries { given.place == carry.from or given.place == carry.to })
    or match @origin {
      :reference(id) => given.place == id
      :points(ids) => given.aspect == :position and ids.has(given.place)
    }
}

// The item's mount has moved without the reference, so the item keeps its pose on that mount. These
// are the mount's places at each end of that leg.
pub data Carry { from: PlaceId, to: PlaceId }

// The link that gives a place one of its parts, and where that puts it. `length` counts each use of
// a measurement that it took. Only the ship has no link.
pub data Fix { placement: Placement, link: Link?, length: Int }

pub spec fn fix_of(wanted: Part, places: [Place]) -> Fix? {
  place = try places.get(wanted.place)
  if wanted.aspect == :position { place.position } else { place.direction }
}
