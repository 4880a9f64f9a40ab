// Works out where every item is in the ship frame, from a vessel's logbook.
//
// This file has the `Solution`, what's always true of it, and the order of the work. Each job has a
// file in solver/, and places.stet explains the terms that they share.
part solver/places, solver/geometry, solver/limits

// These work a solution out, in this order.
part solver/linking, solver/locating, solver/detours, solver/meetings

// These answer questions about it.
part solver/chains, solver/pending, solver/contenders, solver/recalls

part proofs/solver

import error
import json { Json }
import ./convention { Placement, Pose, Position }
import ./fitting
import ./logbook { Checked, Logbook, Sighting }
import ./mounts { Item, Leg, Shift, ship, Timeline }
import ./standing { OverruledLater, Proposal }

// Earlier and later than any time that can be entered.
const dawn: Moment = Moment.from_seconds(-500_000_000_000)
const dusk: Moment = Moment.from_seconds(500_000_000_000)

// The places of a check's two ends at one time.
pub data Pair { first: PlaceId, second: PlaceId }

// A check holds for as long as its ends only move together. It's compared with their places at the
// start of that time and at its end, which may be now.
pub data CheckEnds { check: Checked, when_taken: Pair, latest: Pair }

pub type Solution {
  pub readonly timeline: Timeline,
  pub readonly proposals: List<List<Proposal>>,   // by item
  pub readonly directions: List<List<Proposal>>,  // by item, those that can give a direction
  pub readonly places: List<Place> = [],
  pub readonly fits: List<Size> = [],  // those that stand, in order of entry
  pub readonly check_ends: List<CheckEnds> = [],
  overruled: List<OverruledLater>,  // by item
  located: List<Part> = [],         // each after those that it needs
  place_ids: Map<(Item, Moment), PlaceId> = Map(),
  handovers: Map<(Item, Item, Moment, Moment), Moment?> = Map(),  // see `Solution.handover`
  linked: Size = 0,  // how many of the places have their links
  work: Int = 0,
  has_detours: Bool = false,
}
  claim @linked <= @places.size
  claim @directions.size == @proposals.size
  claim every item, own in @proposals { standing.are_directions_of(@directions[item], own) }
  claim every id in 0..@linked {
    has_right_links(@places[id], @proposals, @directions, @timeline)
  }
  claim every id in @linked..@places.size { @places[id].links.is_empty() }
  claim every place in @places { place.is_meeting or place.visitors.is_empty() }
  claim every key, id in @place_ids { id < @places.size and @places[id].item == key.0 }
  // Only the ship is located without one of its own links.
  claim every id, place in @places {
    is_own_fix(place.position, id, place.links.first_items(place.position_links))
      and is_own_fix(place.direction, id, place.links)
  }
  claim every id, place in @places {
    (place.position?.link is none or @located.has(position_of(id)))
      and (place.direction?.link is none or @located.has(direction_of(id)))
  }
  // A direction comes only from a reading that has one.
  claim every place in @places {
    place.direction?.link is not some(link) or link.proposal.has_direction
  }
  claim every rank, found in @located {
    fix_of(found, @places)?.link is some(link)
      and not @located[..rank].has(found)
      and every needed: Part {
        not link.has_need(needed) or needed.place == ship or @located[..rank].has(needed)
      }
  }
  claim (every place in @places { place.position is none and place.direction is none })
    or (@places[ship].position is not none and @places[ship].direction is not none)
  claim every ends in @check_ends {
    is_pair_for(ends.check, ends.when_taken, @places)
      and is_pair_for(ends.check, ends.latest, @places)
  }
  claim every method { keeps_places((old self).places, @places) }

spec fn is_own_fix(fix: Fix?, id: Int, links: [Link]) -> Bool {
  fix is not some(found)
    or if found.link is some(link) { id != ship and links.has(link) } else { id == ship }
}

spec fn is_pair_for(check: Checked, pair: Pair, places: [Place]) -> Bool {
  places.get(pair.first)?.item == check.first and places.get(pair.second)?.item == check.second
}

spec fn keeps_places(was: [Place], now: [Place]) -> Bool {
  was.size <= now.size
    and every id, place in was { now[id].item == place.item and now[id].since == place.since }
}

spec fn has_right_links(
  place: Place,
  proposals: [List<Proposal>],
  directions: [List<Proposal>],
  timeline: Timeline,
) -> Bool {
  proposals.get(place.item) is some(own)
    and directions.get(place.item) is some(facing)
    and timeline.shifts.get(place.item) is some(shifts)
    and place.position_links <= place.links.size
    and is_choice_at(place.since, place.for_position(), own, shifts)
    and if any used in place.for_position() { used.has_direction } {
      place.position_links == place.links.size
    } else {
      is_choice_at(place.since, place.for_direction_only(), facing, shifts)
    }
}

spec fn is_choice_at(at: Moment, chosen: [Proposal], among: [Proposal], shifts: [Shift]) -> Bool {
  (every used in chosen { among.has(used) })
    and ((any shift in shifts { shift.at > at })
      or standing.is_current_choice(chosen, among, shifts))
}

// Whether the place with the item's number is where it has been since its last shift.
pub spec fn Solution.has_current_place(self, item: Int) -> Bool {
  @places.get(item) is some(place)
    and place.item == item
    and @timeline.shifts.get(item) is some(shifts)
    and every shift in shifts { shift.at <= place.since or shift.at > dusk }
}

// Fails if the entries don't make sense together, in which case they mustn't be saved.
pub fn solve(logbook: Logbook, limits: Limits = Limits {}) -> Solution {
  claim if succeeds { result.solves(logbook) }

  timeline = Timeline(logbook.items.map(item => item.first_mount), logbook.moves()) catch _ {
    fail error.conflict(
      "Mounts can't form a loop, or be stacked more than {mounts.max_depth} deep.",
      code: "tangled_mounts",
    )
  }

  proposals = logbook.proposals()
  overruled = overruled_by_item(proposals, timeline)
  directions = List.filled_by(proposals.size, item => {
    standing.with_direction(proposals[item], timeline.shifts[item], overruled[item])
  })

  var solution = Solution { timeline, proposals, directions, overruled }
  for item in 0..logbook.items.size {
    invariant solution.places.size == item
    invariant every done in 0..item { solution.has_current_place(done) }

    _ = solution.place_at(item, dusk)
  }

  checks = logbook.checks()
  for done, check in checks {
    invariant identical(solution.check_ends.map(ends => ends.check), checks[..done])

    solution.add_check(check)
  }

  solution.add_fits(logbook)

  datum = Fix { placement: Placement(Pose.identity()), link: none, length: 0 }
  solution.places[ship].position = datum
  solution.places[ship].direction = datum
  stays = solution.stays(logbook)
  loop {
    solution.work_out_places(logbook, limits)
    if not solution.meet(stays, limits.work) { break }
  }

  solution.check_chains(limits)
  solution
}

// Links every place that's new, and locates all that can be, by detours if need be.
fn Solution.work_out_places(edit self, logbook: Logbook, limits: Limits) {
  claim if succeeds { @linked == @places.size }

  loop {
    @add_links(logbook, limits.work)
    @locate(logbook, limits.uses)
    if not @take_detours(logbook) { return }
  }
}

fn overruled_by_item(proposals: [List<Proposal>], timeline: Timeline) -> List<OverruledLater> {
  List.filled_by(proposals.size, item => {
    standing.overruled_later(proposals[item], timeline.shifts[item])
  })
}

pub spec fn Solution.solves(self, logbook: Logbook) -> Bool {
  @timeline.is_history_of(logbook.items.map(item => item.first_mount), logbook.moves())
    and @proposals == logbook.proposals()
    and (every own in @proposals {
      every given in own { logbook.find_measured(given.measurement) is not none }
    })
    and @linked == @places.size
    and identical(@check_ends.map(ends => ends.check), logbook.checks())
    and every item in 0..logbook.items.size { @has_current_place(item) }
}
