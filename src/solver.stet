// Works out where every item is in the ship frame, from a vessel's logbook.
part solver/places, solver/linking, solver/detours, solver/meetings, solver/recalls, proofs/solver

import error
import json { Json }
import ./convention { Gap, gap_between, Placement, Pose, Position }
import ./fitting
import ./logbook { Checked, Logbook, Sighting }
import ./mounts { Item, Leg, Shift, ship, Timeline }
import ./standing { Overruled, Proposal }

// These keep one vessel from tying up the server. Real surveys come nowhere near them. A carry can
// use a chain's measurements several times each, and `uses` keeps the result small enough to show.
pub data Limits { chain: Int = 64, uses: Int = 1000, work: Int = 30_000 }

// A stored survey has to stay readable, even if this version finds longer chains in it than the one
// that accepted it.
pub const no_limits: Limits = Limits {
  chain: Int.max_value(),
  uses: Int.max_value(),
  work: Int.max_value(),
}

// Earlier and later than any time that can be entered.
const dawn: Moment = Moment.from_seconds(-500_000_000_000)
const dusk: Moment = Moment.from_seconds(500_000_000_000)

// The places of a check's two ends at one time.
pub data Pair { first: PlaceId, second: PlaceId }

// A check holds for as long as its ends only move together. It's compared with their places at the
// start of that time and at its end, which may be now.
pub data CheckEnds { check: Checked, when_taken: Pair, latest: Pair }

pub type Solution {
  pub readonly timeline: Timeline,
  pub readonly proposals: List<List<Proposal>>,   // by item
  pub readonly directions: List<List<Proposal>>,  // by item, those that can give a direction
  pub readonly places: List<Place> = [],
  pub readonly fits: List<Size> = [],  // those that stand, in order of entry
  pub readonly check_ends: List<CheckEnds> = [],
  overruled: List<Overruled>,  // by item
  located: List<Part> = [],    // each after those that it needs
  place_ids: Map<(Item, Moment), PlaceId> = Map(),
  handovers: Map<(Item, Item, Moment, Moment), Moment?> = Map(),  // see `Solution.handover`
  linked: Size = 0,  // how many of the places have their links
  work: Int = 0,
  has_detours: Bool = false,
}
  claim @linked <= @places.size
  claim @directions.size == @proposals.size
  claim every item, own in @proposals { standing.are_directions_of(@directions[item], own) }
  claim every id in 0..@linked {
    has_right_links(@places[id], @proposals, @directions, @timeline)
  }
  claim every id in @linked..@places.size { @places[id].links.is_empty() }
  claim every place in @places { place.is_meeting or place.visitors.is_empty() }
  claim every key, id in @place_ids { id < @places.size and @places[id].item == key.0 }
  // Only the ship is located without one of its own links.
  claim every id, place in @places {
    is_own_fix(place.position, id, place.links.first_items(place.position_links))
      and is_own_fix(place.direction, id, place.links)
  }
  claim every id, place in @places {
    (place.position?.link is none or @located.has(position_of(id)))
      and (place.direction?.link is none or @located.has(direction_of(id)))
  }
  // A direction comes only from a reading that has one.
  claim every place in @places {
    place.direction?.link is not some(link) or link.proposal.has_direction
  }
  claim every rank, found in @located {
    fix_of(found, @places)?.link is some(link)
      and not @located[..rank].has(found)
      and every needed: Part {
        not link.has_need(needed) or needed.place == ship or @located[..rank].has(needed)
      }
  }
  claim (every place in @places { place.position is none and place.direction is none })
    or (@places[ship].position is not none and @places[ship].direction is not none)
  claim every ends in @check_ends {
    is_pair_for(ends.check, ends.when_taken, @places)
      and is_pair_for(ends.check, ends.latest, @places)
  }
  claim every method { keeps_places((old self).places, @places) }

spec fn is_own_fix(fix: Fix?, id: Int, links: [Link]) -> Bool {
  fix is not some(found)
    or if found.link is some(link) { id != ship and links.has(link) } else { id == ship }
}

spec fn is_pair_for(check: Checked, pair: Pair, places: [Place]) -> Bool {
  places.get(pair.first)?.item == check.first and places.get(pair.second)?.item == check.second
}

spec fn keeps_places(was: [Place], now: [Place]) -> Bool {
  was.size <= now.size
    and every id, place in was { now[id].item == place.item and now[id].since == place.since }
}

spec fn has_right_links(
  place: Place,
  proposals: [List<Proposal>],
  directions: [List<Proposal>],
  timeline: Timeline,
) -> Bool {
  proposals.get(place.item) is some(own)
    and directions.get(place.item) is some(facing)
    and timeline.shifts.get(place.item) is some(shifts)
    and place.position_links <= place.links.size
    and is_choice_at(place.since, place.for_position(), own, shifts)
    and if any used in place.for_position() { used.has_direction } {
      place.position_links == place.links.size
    } else {
      is_choice_at(place.since, place.for_direction_only(), facing, shifts)
    }
}

spec fn is_choice_at(at: Moment, chosen: [Proposal], among: [Proposal], shifts: [Shift]) -> Bool {
  (every used in chosen { among.has(used) })
    and ((any shift in shifts { shift.at > at })
      or standing.is_current_choice(chosen, among, shifts))
}

// Whether the place with the item's number is where it has been since its last shift.
pub spec fn Solution.has_current_place(self, item: Int) -> Bool {
  @places.get(item) is some(place)
    and place.item == item
    and @timeline.shifts.get(item) is some(shifts)
    and every shift in shifts { shift.at <= place.since or shift.at > dusk }
}

// Fails if the entries don't make sense together, in which case they mustn't be saved.
pub fn solve(logbook: Logbook, limits: Limits = Limits {}) -> Solution {
  claim if succeeds { result.solves(logbook) }

  timeline = Timeline(logbook.items.map(item => item.first_mount), logbook.moves()) catch _ {
    fail error.conflict(
      "Mounts can't form a loop, or be stacked more than {mounts.max_depth} deep.",
      code: "tangled_mounts",
    )
  }

  proposals = logbook.proposals()
  overruled = overruled_by_item(proposals, timeline)
  directions = List.filled_by(proposals.size, item => {
    standing.with_direction(proposals[item], timeline.shifts[item], overruled[item])
  })

  var solution = Solution { timeline, proposals, directions, overruled }
  for item in 0..logbook.items.size {
    invariant solution.places.size == item
    invariant every done in 0..item { solution.has_current_place(done) }

    _ = solution.place_at(item, dusk)
  }

  checks = logbook.checks()
  for done, check in checks {
    invariant identical(solution.check_ends.map(ends => ends.check), checks[..done])

    solution.add_check(check)
  }

  solution.add_fits(logbook)

  datum = Fix { placement: Placement(Pose.identity()), link: none, length: 0 }
  solution.places[ship].position = datum
  solution.places[ship].direction = datum
  stays = solution.stays(logbook)
  loop {
    solution.work_out_places(logbook, limits)
    if not solution.meet(stays, limits.work) { break }
  }

  solution.check_chains(limits)
  solution
}

// Links every place that's new, and locates all that can be, by detours if need be.
fn Solution.work_out_places(edit self, logbook: Logbook, limits: Limits) {
  claim if succeeds { @linked == @places.size }

  loop {
    @add_links(logbook, limits.work)
    @locate(logbook, limits.uses)
    if not @take_detours(logbook) { return }
  }
}

fn overruled_by_item(proposals: [List<Proposal>], timeline: Timeline) -> List<Overruled> {
  List.filled_by(proposals.size, item => {
    standing.overruled_later(proposals[item], timeline.shifts[item])
  })
}

pub spec fn Solution.solves(self, logbook: Logbook) -> Bool {
  @timeline.is_history_of(logbook.items.map(item => item.first_mount), logbook.moves())
    and @proposals == logbook.proposals()
    and (every own in @proposals {
      every given in own { logbook.find_measured(given.measurement) is not none }
    })
    and @linked == @places.size
    and identical(@check_ends.map(ends => ends.check), logbook.checks())
    and every item in 0..logbook.items.size { @has_current_place(item) }
}

fn check_work(work: Int, max_work: Int) {
  if work > max_work {
    fail error.conflict("The survey's history is too intricate to work out.", code: "quota")
  }
}

// Spreads out from the ship, locating each part by its shortest chain, which has the least error.
// Measurements that only lead around a loop locate nothing, and nor does a fit to points in a line.
fn Solution.locate(edit self, logbook: Logbook, max_uses: Int) {
  var in_line = Set<(PlaceId, Size)>()
  loop {
    var offers = List<(Part, Size, Int)>()
    for id, place in @places {
      if place.position is not none and place.direction is not none { continue }
      for index, link in place.links {
        if not place.has_use_for(index) { continue }
        length = @length_by(link) else continue
        if in_line.has((id, index)) { continue }
        for offered in both_parts(id) { offers.push((offered, index, length)) }
      }
    }

    shortest = offers.map(offer => offer.2).min() else return
    check_uses(shortest, max_uses)

    for (offered, index, length) in offers {
      if length > shortest or not @places[offered.place].wants(index, offered.aspect) { continue }
      if not @fix_part(offered, index, logbook) { in_line.add((offered.place, index)) }
    }
  }
}

// Locates a part by one of its place's links. Returns false if that gives nothing.
fn Solution.fix_part(edit self, wanted: Part, index: Size, logbook: Logbook) -> Bool {
  require wanted.place < @places.size, index < @places[wanted.place].links.size
  require @places[ship].position is not none, @places[wanted.place].wants(index, wanted.aspect)

  link = copy @places[wanted.place].links[index]
  length = @length_by(link) else return false
  placement = @placement_by(link, logbook) else return false
  prove wanted.place != ship and not @located.has(wanted)
  prove every needed: Part {
    not link.has_need(needed) or needed.place == ship or @located.has(needed)
  }

  match wanted.aspect {
    :position => @places[wanted.place].position = Fix { placement, link, length }
    :direction => @places[wanted.place].direction = Fix { placement, link, length }
  }

  @located.push(wanted)
  true
}

fn Solution.check_chains(self, limits: Limits) {
  var known = Map<Part, Set<Part>>()
  for id, place in @places {
    longest = @pose_length(id) else place.position?.length else continue
    if longest > limits.chain and @longest_branch(both_parts(id), edit known).size > limits.chain {
      fail error.conflict("A chain can have {limits.chain} measurements.", code: "chain_too_long")
    }

    // The links that aren't in use are shown too, if they clash.
    for link in place.links {
      if @length_by(link) is some(length) { check_uses(length, limits.uses) }
    }
  }

  // A fit's length is only that of its longest branch, but a chain shows them all, and every point.
  for item in 0..@proposals.size {
    shown =
      @chain(item).values().sum(link => if link.origin is :points(ids) { 1 + ids.size } else { 1 })
    check_uses(shown, limits.uses)
  }
}

// Returns the steps of whichever of these parts has the most, each once however often it's used.
// The chains of a mount that carried something aren't branches, so they add to its steps.
fn Solution.longest_branch(self, ends: [Part], edit known: Map<Part, Set<Part>>) -> Set<Part> {
  var longest = Set<Part>()
  for end in ends {
    place = @places[end.place]
    if end.aspect == :direction and place.is_fixed_at_once() { continue }
    link = place.fix(end.aspect)?.link else continue
    if not known.has(end) {
      // allow(may-not-terminate): each part needs only shorter chains, and `locate` limits those.
      var steps = @longest_branch(Link { ..link, carries: [] }.needs(), edit known)
      for id in link.carries.flat_map(carry => [carry.from, carry.to]) {
        steps.add_all(@longest_branch(both_parts(id), edit known))
      }

      steps.add(end)
      known[end] = steps
    }

    if known[end].size > longest.size { longest = known[end] }
  }

  longest
}

fn check_uses(length: Int, max_uses: Int) {
  if length > max_uses {
    fail error.conflict(
      "A chain can use its measurements {max_uses} times.",
      code: "chain_too_long",
    )
  }
}

// Returns a place's parts and all that they were located from, each with its link, and after those
// that it needs. A link that gives both parts is listed once, for the position. That's empty for
// the ship, and for a place that isn't located.
pub fn Solution.chain(self, id: PlaceId) -> Map<Part, Link> {
  var links = @position_chain(id)
  if @places[id].position is not none { @collect_links(direction_of(id), edit links) }
  links
}

// Returns the start of a place's chain, as far as its position.
pub fn Solution.position_chain(self, id: PlaceId) -> Map<Part, Link> {
  var links = Map<Part, Link>()
  @collect_links(position_of(id), edit links)
  links
}

// Whatever needs a direction has asked for that place's position first.
fn Solution.collect_links(self, wanted: Part, edit links: Map<Part, Link>) {
  place = @places[wanted.place]
  if (wanted.aspect == :direction and place.is_fixed_at_once()) or links.has(wanted) { return }
  link = place.fix(wanted.aspect)?.link else return

  // allow(may-not-terminate): each part needs only shorter chains, and `locate` limits those.
  for needed in link.needs() { @collect_links(needed, edit links) }
  links[wanted] = link
}

fn Solution.length_by(self, link: Link) -> Int? {
  claim (result is none) == @lacks_chain(link)

  var length = 1 + try @origin_length(link.origin)
  for carry in link.carries {
    length += (try @pose_length(carry.from)) + try @pose_length(carry.to)
  }

  length
}

fn Solution.origin_length(self, origin: Origin) -> Int? {
  match origin {
    :reference(id) => @pose_length(id)
    :points(ids) => {
      var longest = 0
      for id in ids { longest = max(longest, try @places[id].position?.length) }
      longest
    }
  }
}

fn Solution.pose_length(self, id: PlaceId) -> Int? {
  max(try @places[id].position?.length, try @places[id].direction?.length)
}

// Returns where a link puts its place, or none if it needs a part that isn't located, or is a fit
// whose points' positions are in a line.
fn Solution.placement_by(self, link: Link, logbook: Logbook) -> Placement? {
  claim identical(result, @placement_given(link, logbook))

  applied = try @applied(logbook.measured(link.proposal.measurement).sighting, link.origin)
  var placement = applied
  for done, carry in link.carries {
    invariant identical(@carried(applied, link.carries[..done]), some(placement))

    on_mount = placement.out_of((try @pose(carry.from)).inverse())
    placement = on_mount.out_of(try @pose(carry.to))
  }

  placement
}

fn Solution.applied(self, sighting: Sighting, origin: Origin) -> Placement? {
  match (sighting, origin) {
    (:seen_from(_, placement), :reference(id)) => placement.out_of(try @pose(id))
    (:fitted_to(points), :points(ids)) => {
      Placement(fitting.best_pose(points.map(point => point.at), try @targets(ids)))
    }
    else => panic("an origin is made for its sighting")
  }
}

// Returns the distance that's left at each point, unless the link isn't a fit or can't be applied.
pub fn Solution.residuals(self, link: Link, logbook: Logbook) -> List<F64>? {
  :points(ids) = link.origin else return none
  :fitted_to(points) = logbook.measured(link.proposal.measurement).sighting
    else panic("an origin is made for its sighting")
  targets = try @targets(ids)
  pose = fitting.best_pose(points.map(point => point.at), targets)
  List.filled_by(points.size, i => (pose.transform_point(points[i].at) - targets[i]).length())
}

// Returns the positions of a fit's points, unless one is unlocated or they're in a line.
fn Solution.targets(self, ids: [PlaceId]) -> List<Position>? {
  found = ids.filter_map(id => @position(id))
  if found.size < ids.size or fitting.are_in_line(found) { none } else { found }
}

pub spec fn Solution.placement_given(self, link: Link, logbook: Logbook) -> Placement? {
  reading = try logbook.find_measured(link.proposal.measurement)
  @carried(try @applied(reading.sighting, link.origin), link.carries)
}

spec fn Solution.carried(self, placement: Placement, carries: [Carry]) -> Placement? {
  claim (result is none) == any carry in carries { @lacks_an_end(carry) }

  last = carries.last() else return placement
  so_far = try @carried(placement, carries[..carries.size - 1])
  so_far.out_of((try @known_pose(last.from)).inverse()).out_of(try @known_pose(last.to))
}

spec fn Solution.lacks_an_end(self, carry: Carry) -> Bool {
  @known_pose(carry.from) is none or @known_pose(carry.to) is none
}

spec fn Solution.known_pose(self, id: PlaceId) -> Pose? {
  if id < @places.size { @pose(id) } else { none }
}

pub fn Solution.position(self, id: PlaceId) -> Position? { @places[id].position?.placement.at }

pub fn Solution.placement(self, id: PlaceId) -> Placement? {
  Placement { at: try @position(id), turn: @places[id].direction?.placement.turn }
}

// Returns none unless the place has both parts, as it must for anything to be in its frame.
pub fn Solution.pose(self, id: PlaceId) -> Pose? {
  Pose { at: try @position(id), turn: try @places[id].direction?.placement.turn }
}

fn Solution.is_usable(self, link: Link, logbook: Logbook) -> Bool {
  claim result == (@placement_given(link, logbook) is not none)

  @placement_by(link, logbook) is not none
}

// Whether a measurement can't be compared with the others, though its references have been
// measured. It may have clashed with them before a move or a later reading left it without a chain.
pub fn Solution.is_pending(self, link: Link, logbook: Logbook) -> Bool {
  claim result == (@placement_given(link, logbook) is none and not @starts_from_nowhere(link))

  not @is_usable(link, logbook) and match link.origin {
    :reference(id) => @was_ever_measured(@places[id].item)
    :points(ids) => ids.all(id => @was_ever_measured(@places[id].item))
  }
}

fn Solution.was_ever_measured(self, item: Item) -> Bool {
  item == ship or not @proposals[item].is_empty()
}

spec fn Solution.lacks_a_part(self, id: PlaceId) -> Bool {
  @places.get(id)?.position is none or @places.get(id)?.direction is none
}

spec fn Solution.lacks_chain(self, link: Link) -> Bool {
  (any carry in link.carries { @lacks_a_part(carry.from) or @lacks_a_part(carry.to) })
    or match link.origin {
      :reference(id) => @lacks_a_part(id)
      :points(ids) => any id in ids { @places.get(id)?.position is none }
    }
}

// Whether the link starts from an item that has no measurement at all.
pub spec fn Solution.starts_from_nowhere(self, link: Link) -> Bool {
  match link.origin {
    :reference(id) => @is_nowhere(id)
    :points(ids) => any id in ids { @is_nowhere(id) }
  }
}

spec fn Solution.is_nowhere(self, id: PlaceId) -> Bool {
  @places.get(id) is some(origin) and origin.item != ship and @proposals.get(origin.item)?.size == 0
}

// Returns the places that keep this one from being located, or if it is, that keep one of its
// measurements pending or its direction unknown.
pub fn Solution.missing_for(self, id: PlaceId, logbook: Logbook) -> List<PlaceId> {
  place = @places[id]
  stuck = place.links.filter(link => {
    place.position is none
      or (place.direction is none and link.proposal.has_direction)
      or @is_pending(link, logbook)
  })

  @unlocated(stuck.flat_map(link => link.needs()))
}

// Returns the places that lack any of these parts, once each.
pub fn Solution.unlocated(self, parts: [Part]) -> List<PlaceId> {
  missing = parts.filter(it => @places[it.place].fix(it.aspect) is none)
  Set.of(missing.map(it => it.place)).keys()
}

// Returns where each standing measurement and each visitor puts a place, leaving out any that lacks
// a chain.
pub fn Solution.candidates(self, id: PlaceId, logbook: Logbook) -> List<Placement> {
  claim identical(result, @placements_given(@places[id], logbook))

  @places[id].contenders().filter_map(link => @placement_by(link, logbook))
}

pub spec fn Solution.placements_given(self, place: Place, logbook: Logbook) -> [Placement] {
  (place.links + place.visitors).filter_map(link => @placement_given(link, logbook))
}

// Returns the measurements that give a place its candidates.
pub fn Solution.compared(self, id: PlaceId, logbook: Logbook) -> List<Size> {
  claim every measurement: Size {
    result.has(measurement) == @is_compared(measurement, id, logbook)
  }

  with_chains = @places[id].contenders().filter(link => @is_usable(link, logbook))
  with_chains.map(link => link.proposal.measurement)
}

pub spec fn Solution.is_compared(self, measurement: Size, id: PlaceId, logbook: Logbook) -> Bool {
  @places.get(id) is some(place) and any link in place.links + place.visitors {
    link.proposal.measurement == measurement and @placement_given(link, logbook) is not none
  }
}

// Where one standing measurement puts a place, and how far that is from the parts in use.
pub data Rival { measurement: Size, placement: Placement, gap: Gap }

// Includes the measurements in use, and leaves out any whose reference isn't located. Visitors can
// meet at a place that lacks a part, and then the first of them that gives it stands in.
pub fn Solution.rivals(self, id: PlaceId, logbook: Logbook) -> List<Rival> {
  @rivals_among(@places[id].contenders(), @placement(id), logbook)
}

fn Solution.rivals_among(self, links: [Link], shown: Placement?, logbook: Logbook) -> List<Rival> {
  candidates = links.filter_map(link => @placement_by(link, logbook))
  var in_use = shown else copy candidates.first() else return []
  if in_use.turn is none {
    in_use.turn = candidates.first_where(it => it.turn is not none)?.turn
  }

  links.filter_map(link => {
    placement = try @placement_by(link, logbook)
    Rival { measurement: link.proposal.measurement, placement, gap: gap_between(in_use, placement) }
  })
}

// Returns both parts of these places, and all that were located by way of them.
pub fn Solution.resting_on(self, ids: [PlaceId]) -> Set<Part> {
  claim @is_spread_from(ids, result)

  var found = Set.of(ids.map(position_of) + ids.map(direction_of))
  for done, next in @located {
    invariant every given: Part { not ids.has(given.place) or found.has(given) }
    invariant every doubted in found {
      ids.has(doubted.place) or (@located[..done].has(doubted) and @needs_any(doubted, found))
    }

    invariant every rank in 0..done {
      found.has(@located[rank]) or not @needs_any(@located[rank], found)
    }

    if @places[next.place].fix(next.aspect)?.link is some(link)
        and link.needs().any(needed => found.has(needed)) {
      found.add(next)
    }
  }

  found
}

// A part is among those found exactly if it's of one of `ids`, or was located from one that's
// found.
pub spec fn Solution.is_spread_from(self, ids: [PlaceId], found: Set<Part>) -> Bool {
  every given: Part {
    found.has(given) == (ids.has(given.place) or @needs_any(given, found))
  }
}

pub spec fn Solution.needs_any(self, given: Part, others: Set<Part>) -> Bool {
  fix_of(given, @places)?.link is some(link) and any needed in others { link.has_need(needed) }
}
