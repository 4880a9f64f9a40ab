// The survey sheet, as the crew sees it.
import json { Json }
import ./convention { Convention, RoundedOffset, RoundedRotation }
import ./entry { Kind }
import ./mounts { Item }
import ./solver { PlaceId }
import ./survey { Frame, Status, Survey }

pub data Sheet { revision: Int, reference: Text, convention: Convention, items: List<Row> }
pub Sheet is Json

pub fn sheet(survey: Survey, frame: Frame) -> Sheet {
  Sheet {
    revision: survey.revision(),
    reference: survey.name(frame.reference),
    convention: frame.convention,
    items: survey.fitted_items().map(item => row(survey, item, frame)),
  }
}

// `mounts` goes from the item's own up to the ship. Only a located item has an offset and rotation.
pub data Row {
  name: Text,
  kind: Kind,
  mounts: List<Text>,
  status: Status,
  offset: RoundedOffset?,
  rotation: RoundedRotation?,
  waiting_for: List<PlaceName>,
}

pub fn row(survey: Survey, item: Item, frame: Frame) -> Row {
  description = survey.describe(item, frame)
  Row {
    name: survey.name(item),
    kind: survey.logbook.items[item].kind,
    mounts: survey.solution.timeline.mounts_above(item).map(mount => Text(survey.name(mount))),
    status: survey.status(item),
    offset: description?.offset,
    rotation: description?.rotation,
    waiting_for: survey.solution.missing_for(item).map(id => place_name(survey, id)),
  }
}

// An item, or with `before`, where the item was before it was moved at that time.
pub data PlaceName { item: Text, before: Moment? }

pub fn place_name(survey: Survey, id: PlaceId) -> PlaceName {
  place = survey.solution.places[id]
  PlaceName { item: survey.name(place.item), before: place.until }
}
