// Where a place is, and where a link would put it.
part of solver

pub fn Solution.position(self, id: PlaceId) -> Position? { @places[id].position?.placement.at }

pub fn Solution.placement(self, id: PlaceId) -> Placement? {
  Placement { at: try @position(id), turn: @places[id].direction?.placement.turn }
}

// Returns none unless the place has both parts, as it must for anything to be in its frame.
pub fn Solution.pose(self, id: PlaceId) -> Pose? {
  Pose { at: try @position(id), turn: try @places[id].direction?.placement.turn }
}

// Returns where a link puts its place, or none if it needs a part that isn't located, or is a fit
// whose points' positions are in a line.
fn Solution.placement_by(self, link: Link, logbook: Logbook) -> Placement? {
  claim identical(result, @placement_given(link, logbook))

  applied = try @applied(logbook.measured(link.proposal.measurement).sighting, link.origin)
  var placement = applied
  for done, carry in link.carries {
    invariant identical(@carried(applied, link.carries[..done]), some(placement))

    on_mount = placement.out_of((try @pose(carry.from)).inverse())
    placement = on_mount.out_of(try @pose(carry.to))
  }

  placement
}

fn Solution.is_usable(self, link: Link, logbook: Logbook) -> Bool {
  claim result == (@placement_given(link, logbook) is not none)

  @placement_by(link, logbook) is not none
}

fn Solution.applied(self, sighting: Sighting, origin: Origin) -> Placement? {
  match (sighting, origin) {
    (:seen_from(_, placement), :reference(id)) => placement.out_of(try @pose(id))
    (:fitted_to(points), :points(ids)) => {
      Placement(fitting.best_pose(points.map(point => point.at), try @targets(ids)))
    }
    else => panic("an origin is made for its sighting")
  }
}

// Returns the positions of a fit's points, unless one is unlocated or they're in a line.
fn Solution.targets(self, ids: [PlaceId]) -> List<Position>? {
  found = ids.filter_map(id => @position(id))
  if found.size < ids.size or fitting.are_in_line(found) { none } else { found }
}

// Returns the distance that's left at each point, unless the link isn't a fit or can't be applied.
pub fn Solution.residuals(self, link: Link, logbook: Logbook) -> List<F64>? {
  :points(ids) = link.origin else return none
  :fitted_to(points) = logbook.measured(link.proposal.measurement).sighting
    else panic("an origin is made for its sighting")
  targets = try @targets(ids)
  pose = fitting.best_pose(points.map(point => point.at), targets)
  List.filled_by(points.size, i => (pose.transform_point(points[i].at) - targets[i]).length())
}

pub spec fn Solution.placement_given(self, link: Link, logbook: Logbook) -> Placement? {
  reading = try logbook.find_measured(link.proposal.measurement)
  @carried(try @applied(reading.sighting, link.origin), link.carries)
}

spec fn Solution.carried(self, placement: Placement, carries: [Carry]) -> Placement? {
  claim (result is none) == any carry in carries { @lacks_an_end(carry) }

  last = carries.last() else return placement
  so_far = try @carried(placement, carries[..carries.size - 1])
  so_far.out_of((try @known_pose(last.from)).inverse()).out_of(try @known_pose(last.to))
}

spec fn Solution.lacks_an_end(self, carry: Carry) -> Bool {
  @known_pose(carry.from) is none or @known_pose(carry.to) is none
}

spec fn Solution.known_pose(self, id: PlaceId) -> Pose? {
  if id < @places.size { @pose(id) } else { none }
}
