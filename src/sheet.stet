// The survey sheet, as the crew sees it.
import format
import json { Json }
import ./checks { Comparison }
import ./convention { Convention, Description, Gap, gap_between, RoundedOffset, RoundedRotation }
import ./disagreements { Clash }
import ./entry { Kind }
import ./fits { ListedFit }
import ./mounts { Item }
import ./solver { PlaceId }
import ./survey { Frame, Status, Survey }

pub data Sheet {
  revision: Int,
  reference: Text,
  origin: Text?,
  convention: Convention,
  items: List<Row>,
  clashes: List<ListedClash>,
  pending: List<Pending>,
  checks: List<Comparison>,
  fits: List<ListedFit>,
}

pub Sheet is Json

pub fn sheet(survey: Survey, frame: Frame) -> Sheet {
  // What it lists is exactly what stops an export, from any reference or origin.
  claim survey.has_no_disagreement()
    == (result.clashes.is_empty() and every fit in result.fits { fit.outcome != :failed })

  // No clash is left out, unless it repeats another.
  claim result.clashes.size == survey.disagreements.clashes.filter(it => not it.is_repeat).size

  Sheet {
    revision: survey.revision(),
    reference: survey.name(frame.reference),
    origin: frame.origin.map(origin => Text(survey.name(origin))),
    convention: frame.convention,
    items: survey.items_except_ship().map(item => row(survey, item, frame)),
    clashes: survey.disagreements.listed_clashes().map(it => list_clash(survey, it, frame)),
    pending: pending(survey),
    checks: checks.compare_all(survey),
    fits: fits.list_all(survey),
  }
}

// `mounts` goes from the item's own up to the ship. An unlocated item has no offset or rotation.
pub data Row {
  name: Text,
  kind: Kind,
  is_retired: Bool,
  mounts: List<Text>,
  status: Status,
  offset: RoundedOffset?,
  rotation: RoundedRotation?,
  waiting_for: List<PlaceName>,
}

pub fn row(survey: Survey, item: Item, frame: Frame) -> Row {
  // An offset is final only if the item, the reference and any origin's position are.
  claim (result.status == :located)
    == (survey.is_final(item)
      and survey.is_final(frame.reference)
      and survey.has_certain_origin(frame))

  // A rotation is shown only for an item that has been given a direction.
  claim result.rotation is none or survey.solution.places[item].direction is not none

  var status = survey.status(item)
  is_frame_final =
    survey.status(frame.reference) == :located and survey.unsettled_origin(frame) is none
  if status is :located | :no_direction and not is_frame_final { status = :provisional }

  description = survey.describe(item, frame)
  missing = if survey.status(item) == :located {
    []
  } else {
    survey.solution.missing_for(item, survey.logbook)
  }

  Row {
    name: survey.name(item),
    kind: survey.logbook.items[item].kind,
    is_retired: survey.logbook.items[item].is_retired,
    mounts: survey.mount_names(item),
    status,
    offset: description?.offset,
    rotation: description?.rotation,
    waiting_for: missing.map(id => place_name(survey, id)),
  }
}

// An item, or with `before`, where the item was before it was moved at that time.
pub data PlaceName { item: Text, before: Moment? }

pub fn place_name(survey: Survey, id: PlaceId) -> PlaceName {
  place = survey.solution.places[id]
  PlaceName { item: survey.name(place.item), before: place.until }
}

pub data ListedClash { place: format.Flat<PlaceName>, measurements: List<ListedContender> }

// Where one measurement would put the item, and how far that is from `Clash.baseline`.
pub data ListedContender { id: Text, by: Text, taken_at: Moment, result: Description, gap: Gap }

fn list_clash(survey: Survey, clash: Clash, frame: Frame) -> ListedClash {
  (logbook, baseline) = (survey.logbook, clash.baseline(survey.solution))
  measurements = clash.contenders.map(it => ListedContender {
    id: logbook.id(it.measurement),
    by: logbook.records[it.measurement].author,
    taken_at: logbook.measured(it.measurement).taken_at,
    result: frame.describe(it.placement),
    gap: gap_between(baseline, it.placement),
  })

  name = PlaceName { ..place_name(survey, clash.place), before: clash.before(survey.solution) }
  ListedClash { place: format.Flat(name), measurements }
}

// A measurement of a located place that can't be compared with the one in use.
pub data Pending { place: format.Flat<PlaceName>, measurement: Text, waiting_for: List<PlaceName> }

// This has past places too, which can keep an item provisional though they have no row.
fn pending(survey: Survey) -> List<Pending> {
  solution = survey.solution
  var found = List<Pending>()
  for id, place in solution.places {
    if place.position is none { continue }
    for link in place.links_to_compare() {
      if not solution.is_pending(link, survey.logbook) { continue }
      found.push(Pending {
        place: format.Flat(place_name(survey, id)),
        measurement: survey.logbook.id(link.proposal.measurement),
        waiting_for: solution.unlocated(link.needs()).map(needed => place_name(survey, needed)),
      })
    }
  }

  found
}
