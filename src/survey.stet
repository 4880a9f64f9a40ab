// A vessel's logbook, with all that follows from it.
part proofs/survey

import error
import json { Json }
import ./agreement { Reach }
import ./convention { Convention, Description, Placement, Pose, Tolerance }
import ./disagreements { are_clashes_of, Disagreements, shows_clash }
import ./entry { Settlement }
import ./logbook { Logbook }
import ./mounts { Item, ship }
import ./solver { direction_of, Limits, Link, Part, PlaceId, position_of, Solution }
import ./standing { Proposal }

pub type Survey {
  pub readonly logbook: Logbook,
  pub readonly tolerance: Tolerance,
  pub readonly solution: Solution,
  pub readonly disagreements: Disagreements,
  provisional: Set<Part>,
}

pub fn Survey.new(
  take logbook: Logbook,
  tolerance: Tolerance,
  limits: Limits = Limits {},
) -> Survey {
  claim if succeeds {
    identical(result.logbook, old logbook) and result.tolerance == tolerance
  }

  claim if succeeds { result.is_worked_out() }

  solution = solver.solve(logbook, limits)
  disagreements = Disagreements(solution, logbook, tolerance, limits)
  var survey = Survey { logbook, tolerance, solution, disagreements, provisional: Set() }
  survey.provisional = survey.solution.resting_on(survey.doubted_places())
  survey
}

fn Survey.doubted_places(self) -> List<PlaceId> {
  claim every id in 0..@solution.places.size { result.has(id) == @has_own_doubt(id) }

  contradicted = @disagreements.doubted_places(@solution)
  places = List.filled_by(@solution.places.size, id => PlaceId(id))
  places.filter(id => contradicted.has(id) or @has_pending(id))
}

fn Survey.has_pending(self, id: PlaceId) -> Bool {
  @solution.places[id].links_to_compare().any(link => @solution.is_pending(link, @logbook))
}

pub spec fn Survey.is_worked_out(self) -> Bool {
  @solution.solves(@logbook)
    and are_clashes_of(@disagreements.clashes, @solution, @logbook, Reach(@tolerance))
    and every given: Part {
      given.place >= @solution.places.size
        or @provisional.has(given)
          == (@has_own_doubt(given.place) or @solution.needs_any(given, @provisional))
    }
}

// Whether a disagreement puts the place in doubt, or one of its measurements is pending.
pub spec fn Survey.has_own_doubt(self, id: PlaceId) -> Bool {
  @disagreements.puts_in_doubt(id, @solution)
    or (@solution.places.get(id) is some(place) and any link in place.links_to_compare() {
      @solution.placement_given(link, @logbook) is none and not @solution.starts_from_nowhere(link)
    })
}

pub spec fn Survey.has_no_disagreement(self) -> Bool {
  @disagreements.clashes.is_empty()
    and every fit in @solution.fits { not @disagreements.has_failed(fit) }
}

// Refuses a settlement across the item's own move, or one that keeps a measurement over another
// from after a mount's move. It would have no effect, and the engineer should know that. Only the
// whole survey can tell, since the move may be of any mount.
pub fn Survey.check_settlement(self, settlement: Settlement) {
  kept = @logbook.measured_as(settlement.keep)
  for id in settlement.over {
    overruled = @logbook.measured_as(id)
    carrier = @solution.timeline.carrier(kept.item, kept.taken_at, overruled.taken_at)
    if carrier == kept.item or (carrier != ship and kept.taken_at < overruled.taken_at) {
      refusal = error.conflict("was taken on the other side of a move", code: "across_move")
      fail error.with_field(refusal, "over")
    }
  }
}

// The number of entries, which identifies this version of the survey.
pub fn Survey.revision(self) -> Size { @logbook.records.size }

pub fn Survey.name(self, item: Item) -> Str { @logbook.items[item].name }

pub fn Survey.items_except_ship(self) -> List<Item> {
  claim every item: Item { result.has(item) == (ship < item < @logbook.items.size) }

  items = List.filled_by(@logbook.items.size - 1, index => Item(index + 1))
  items
}

// The antennas and sensors in service, which are what the positioning system needs.
pub fn Survey.equipment(self) -> List<Item> {
  claim every item: Item { result.has(item) == @is_in_service(item) }

  @items_except_ship().filter(item => {
    declared = @logbook.items[item]
    declared.kind is :antenna | :sensor and not declared.is_retired
  })
}

pub spec fn Survey.is_in_service(self, item: Item) -> Bool {
  item != ship
    and @logbook.items.get(item) is some(declared)
    and (declared.kind == :antenna or declared.kind == :sensor)
    and not declared.is_retired
}

// From the item's own mount up to the ship.
pub fn Survey.mount_names(self, item: Item) -> List<Text> {
  @solution.timeline.mounts_above(item).map(mount => Text(@name(mount)))
}

// A `provisional` item has a position, but somewhere in its chain there's a clash, a failed fit or
// a pending measurement. A sensor with `no_direction` has a final position, but needs a direction
// too. A `moved` item hasn't been measured since its move. One that's `waiting` has been measured,
// but from something that isn't located, or it's on a mount that has moved and isn't.
pub type Status = located | no_direction | provisional | unmeasured | moved | waiting
pub Status is Json

pub fn Survey.status(self, id: PlaceId) -> Status {
  claim (result is :located | :no_direction | :provisional)
    == (@solution.places[id].position is not none)
  claim (result is :located | :no_direction) == @is_undoubted(id)
  claim (result == :located) == @is_final(id)

  place = @solution.places[id]
  if place.position is not none {
    if @provisional.has(position_of(id)) or @provisional.has(direction_of(id)) {
      return :provisional
    }

    is_sensor = @logbook.items[place.item].kind == :sensor
    return if is_sensor and @solution.pose(id) is none { :no_direction } else { :located }
  }

  if not place.links.is_empty() { return :waiting }

  has_moved = @solution.timeline.shifts[place.item].any(shift => shift.height == 0)
  if has_moved { :moved } else { :unmeasured }
}

pub spec fn Survey.is_final(self, id: PlaceId) -> Bool {
  @is_undoubted(id) and not @is_sensor_without_direction(id)
}

// The place has a position, and there's no doubt about either of its parts.
pub spec fn Survey.is_undoubted(self, id: PlaceId) -> Bool {
  @is_certain(position_of(id)) and not @provisional.has(direction_of(id))
}

pub spec fn Survey.is_certain(self, given: Part) -> Bool {
  solver.fix_of(given, @solution.places) is not none and not @provisional.has(given)
}

pub spec fn Survey.is_sensor_without_direction(self, id: PlaceId) -> Bool {
  @solution.places.get(id) is some(place)
    and @logbook.items.get(place.item)?.kind == :sensor
    and place.direction?.placement.turn is none
}

// Returns the items whose placement or status is different than in an earlier version of this
// survey.
pub fn Survey.changed_since(self, earlier: Survey) -> List<Text> {
  changed = @items_except_ship().filter(item => {
    item >= earlier.logbook.items.size
      or @status(item) != earlier.status(item)
      or @solution.placement(item) != earlier.solution.placement(item)
  })

  changed.map(item => Text(@name(item)))
}

// How items are described. `pose` faces as the reference does. It stands at the origin if one was
// chosen, and otherwise at the reference.
pub data Frame { reference: Item, origin: Item?, pose: Pose, convention: Convention }

pub fn Frame.describe(self, placement: Placement) -> Description {
  @convention.describe(placement.out_of(@pose.inverse()))
}

pub fn Survey.frame(self, reference: Str, convention: Str, origin: Str? = none) -> Frame {
  // An origin that's asked for is never ignored, and the frame stands at its position.
  claim if succeeds and origin is some(name) {
    result.origin is some(chosen)
      and @logbook.find_item(name) == chosen
      and @solution.position(chosen) is some(at)
      and identical(result.pose.at, at)
  }

  item = @logbook.item(reference, "reference")
  var pose = @solution.pose(item) else fail unlocated("reference")
  origin_item = origin.map(name => @logbook.item(name, "origin"))
  if origin_item is some(chosen) {
    pose.at = @solution.position(chosen) else fail unlocated("origin")
  }

  Frame { reference: item, origin: origin_item, pose, convention: @logbook.convention(convention) }
}

fn unlocated(field: Str) -> error.Error {
  error.with_field(error.conflict("isn't located yet", code: "unlocated"), field)
}

// Returns the frame's origin if its position isn't final. Its status wouldn't tell, since that
// depends on its direction too.
pub fn Survey.unsettled_origin(self, frame: Frame) -> Item? {
  claim (result is none) == @has_certain_origin(frame)

  origin = try frame.origin
  is_settled = @solution.position(origin) is not none and not @provisional.has(position_of(origin))
  if is_settled { none } else { origin }
}

pub spec fn Survey.has_certain_origin(self, frame: Frame) -> Bool {
  frame.origin is not some(origin) or @is_certain(position_of(origin))
}

// Returns none if the place isn't located.
pub fn Survey.describe(self, id: PlaceId, frame: Frame) -> Description? {
  frame.describe(try @solution.placement(id))
}
