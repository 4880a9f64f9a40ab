// The measurements behind an item's position, in enough detail to work it out again by hand.
import format
import json { Json }
import ./convention { Description, Offset, Rotation }
import ./entry { Fact }
import ./fits { ListedPoint }
import ./sheet { place_name, PlaceName }
import ./solver { Aspect, Link, Part, PlaceId }
import ./survey { Frame, Survey }

// One measurement, and the `result` that it gives. `settlement` is the one that kept it, if any.
// It has `gives` if it supplies only one of the place's parts. A fit has `convention` and `points`
// in place of `reference` and `reading`.
pub data Step {
  place: format.Flat<PlaceName>,
  gives: Aspect?,
  reference: PlaceName?,
  measurement: Text,
  corrects: Text?,
  settlement: Text?,
  by: Text,
  taken_at: Moment,
  reading: Reading?,
  convention: Text?,
  points: List<ListedPoint>?,
  carried: List<Carried>,
  result: Description,
}

pub Step is Json

// The numbers as they were entered.
pub data Reading { convention: Text, offset: Offset, rotation: Rotation? }

// The item was taken along as its mount went from one place to another. A step lists these in
// order.
pub data Carried { from: PlaceName, to: PlaceName }

// Returns the steps from the ship outward, so that each needs only those before it. There are none
// for a place that isn't located.
pub fn chain(survey: Survey, id: PlaceId, frame: Frame) -> List<Step> {
  survey.solution.chain(id).map((found, link) => step(survey, found, link, frame))
}

// An origin needs no direction, so one that's in doubt is left out of its chain.
pub fn origin_chain(survey: Survey, origin: PlaceId, frame: Frame) -> List<Step> {
  if survey.status(origin) != :provisional { return chain(survey, origin, frame) }
  survey.solution.position_chain(origin).map((found, link) => step(survey, found, link, frame))
}

fn step(survey: Survey, found: Part, link: Link, frame: Frame) -> Step {
  (logbook, proposal, id) = (survey.logbook, link.proposal, found.place)
  fact = logbook.fact(proposal.measurement)
  fit = logbook.fit(proposal.measurement)
  gives: Aspect? = if survey.solution.places[id].is_fixed_at_once() { none } else { found.aspect }
  var described = survey.describe(id, frame) else panic("a place in a chain is located")
  if gives == :position { described.rotation = none }

  Step {
    place: format.Flat(place_name(survey, id)),
    gives,
    reference: if link.origin is :reference(origin) { place_name(survey, origin) } else { none },
    measurement: logbook.id(proposal.measurement),
    corrects: if fact is :correction(given) { Text(given.corrects) } else { none },
    settlement: if proposal.entry == proposal.measurement {
      none
    } else {
      Text(logbook.id(proposal.entry))
    },
    by: logbook.records[proposal.measurement].author,
    taken_at: proposal.taken_at,
    reading: reading_in(fact),
    convention: fit.map(it => Text(it.convention)),
    points: fit.map(it => fits.points(survey, proposal.measurement, it)),
    carried: link.carries.map(carry => {
      Carried { from: place_name(survey, carry.from), to: place_name(survey, carry.to) }
    }),
    result: described,
  }
}

fn reading_in(fact: Fact) -> Reading? {
  match fact {
    :measurement(given) => {
      Reading { convention: given.convention, offset: given.offset, rotation: given.rotation }
    }
    :correction(given) => {
      Reading { convention: given.convention, offset: try given.offset, rotation: given.rotation }
    }
    else => none
  }
}
