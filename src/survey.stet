// A vessel's logbook, with all that follows from it.
import error
import json { Json }
import ./agreement { Reach }
import ./convention { Convention, Description, Pose, Tolerance }
import ./entry { Settlement }
import ./logbook { Logbook }
import ./mounts { Item, ship }
import ./solver { Limits, PlaceId, Solution }

pub type Survey {
  pub readonly logbook: Logbook,
  pub readonly tolerance: Tolerance,
  pub readonly solution: Solution,
  pub readonly clashes: List<PlaceId>,
  provisional: Set<PlaceId>,
}

pub fn Survey.new(
  take logbook: Logbook,
  tolerance: Tolerance,
  limits: Limits = Limits {},
) -> Survey {
  solution = solver.solve(logbook, limits)
  reach = Reach(tolerance)
  places = List.filled_by(solution.places.size, id => PlaceId(id))
  clashes = places.filter(id => {
    not reach.all_agree(solution.rivals(id, logbook).map(rival => rival.pose))
  })

  pending = places.filter(id => solution.places[id].links.any(link => solution.is_pending(link)))
  provisional = solution.resting_on(clashes + pending)
  Survey { logbook, tolerance, solution, clashes, provisional }
}

// Refuses a settlement between measurements that a move separates. It would have no effect, and the
// engineer should know that. Only the whole survey can tell, since the move may be of any mount.
pub fn Survey.check_settlement(self, settlement: Settlement) {
  kept = @logbook.measured_as(settlement.keep)
  for id in settlement.over {
    overruled = @logbook.measured_as(id)
    if @solution.timeline.carrier(kept.item, kept.taken_at, overruled.taken_at) != ship {
      refusal = error.conflict("was taken on the other side of a move", code: "across_move")
      fail error.with_field(refusal, "over")
    }
  }
}

// The number of entries, which identifies this version of the survey.
pub fn Survey.revision(self) -> Size { @logbook.records.size }

pub fn Survey.name(self, item: Item) -> Str { @logbook.items[item].name }

// Every item but the ship itself.
pub fn Survey.fitted_items(self) -> List<Item> {
  List.filled_by(@logbook.items.size - 1, index => Item(index + 1))
}

// The antennas and sensors in service, which are what the positioning system needs.
pub fn Survey.equipment(self) -> List<Item> {
  @fitted_items().filter(item => {
    declared = @logbook.items[item]
    declared.kind is :antenna | :sensor and not declared.is_retired
  })
}

// From the item's own mount up to the ship.
pub fn Survey.mount_names(self, item: Item) -> List<Text> {
  @solution.timeline.mounts_above(item).map(mount => Text(@name(mount)))
}

// A `provisional` item has a position, but somewhere in its chain there's a clash, or a measurement
// that's pending.
// A `moved` item hasn't been measured since its move. One that's `waiting` has been measured, but
// from something that isn't located, or it's on a mount that has moved and isn't.
pub type Status = located | provisional | unmeasured | moved | waiting
pub Status is Json

pub fn Survey.status(self, id: PlaceId) -> Status {
  place = @solution.places[id]
  if place.fix is not none {
    return if @provisional.has(id) { :provisional } else { :located }
  }

  if not place.links.is_empty() { return :waiting }

  has_moved = @solution.timeline.shifts[place.item].any(shift => shift.height == 0)
  if has_moved { :moved } else { :unmeasured }
}

// Returns the items whose pose or status is different than in an earlier version of this survey.
pub fn Survey.changed_since(self, earlier: Survey) -> List<Text> {
  changed = @fitted_items().filter(item => {
    item >= earlier.logbook.items.size
      or @status(item) != earlier.status(item)
      or @solution.pose(item) != earlier.solution.pose(item)
  })

  changed.map(item => Text(@name(item)))
}

// The mark that items are described from, and the convention that they're described in.
pub data Frame { reference: Item, origin: Pose, convention: Convention }

pub fn Frame.describe(self, pose: Pose) -> Description {
  @convention.describe(@origin.inverse().times(pose))
}

pub fn Survey.frame(self, reference: Str, convention: Str) -> Frame {
  item = @logbook.item(reference, "reference")
  origin = @solution.pose(item)
    else fail error.with_field(error.conflict("isn't located yet", code: "unlocated"), "reference")

  Frame { reference: item, origin, convention: @logbook.convention(convention) }
}

// Returns none if the place isn't located.
pub fn Survey.describe(self, id: PlaceId, frame: Frame) -> Description? {
  frame.describe(try @solution.pose(id))
}
