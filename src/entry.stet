// What the crew enters in a vessel's logbook. An entry is stored as it was sent, and never changes.
import format
import json { Json }
import ./convention { Convention, Millimetres, Offset, Rotation, Unit }

const id_characters = ascii_set("abcdefghijklmnopqrstuvwxyz0123456789-_")

// Surveyors choose ids themselves, so that they can refer to their own entries while offline.
pub type Id = Text
  where 1 <= it.size <= 64 and it.bytes.all(byte => id_characters.has(byte)),
    "must be 1 to 64 of a-z, 0-9, - and _"

pub type Note = Text where it.size <= 1000, "can have 1,000 bytes"

// In JSON, the fact's fields are beside the id, and "type" says which case it is.
pub data Entry { id: Id, fact: format.Flat<Fact>, note: Note? = none }
pub Entry is Json

pub type Fact =
  | convention(Convention)
  | item(Declaration)
  | amendment(Amendment)
  | measurement(Measurement)
  | correction(Correction)
  | move(Move)
  | check(Check)
  | settlement(Settlement)
  | withdrawal(Withdrawal)
  | fit(Fit)

pub Fact is Json { tag = :member("type") }

pub type Kind = mark | mount | antenna | sensor
pub Kind is Json

// An item's name is the id of this entry. `mount` is what it's physically attached to.
pub data Declaration { kind: Kind, mount: Id }

// An engineer's fix to a declaration. `mount` is where the item was before any move. A retired item
// isn't exported, but what was measured from it still stands.
pub data Amendment { item: Id, kind: Kind? = none, mount: Id? = none, is_retired: Bool? = none }

// Where an item was at a time, as seen from a reference, which needn't be its mount. Without a
// rotation it's a *point*, and gives only a position.
pub data Measurement {
  item: Id,
  reference: Id,
  taken_at: Moment,
  convention: Id,
  offset: Offset,
  rotation: Rotation? = none,
}

// A measurement of an item by where others lie in its own frame, as a station's sights of known
// marks do, or the marks on a sensor's case.
pub data Fit { item: Id, taken_at: Moment, convention: Id, points: FitPoints }
pub data FitPoint { item: Id, offset: Offset }
pub type FitPoints = List<FitPoint> where 3 <= it.size <= 20, "must have 3 to 20 points"

// What a measurement should have said. Nothing moved, so this keeps that measurement's item and
// time. With a time of its own, a typo that's fixed after a move would pass for the new position.
// That of a fit has `points`, and any other has `reference` and `offset`.
pub data Correction {
  corrects: Id,
  reference: Id? = none,
  convention: Id,
  offset: Offset? = none,
  rotation: Rotation? = none,
  points: FitPoints? = none,
}

// The item was physically moved, along with everything attached beneath it. `onto` is its new
// mount, if that changed. Where it went is unknown until it's measured again.
pub data Move { item: Id, moved_at: Moment, onto: Id? = none }

// A straight distance between two items, measured independently. Without a tolerance of its own, it
// has the vessel's.
pub data Check {
  between: [Id; 2],
  taken_at: Moment,
  distance: Distance,
  unit: Unit,
  tolerance_mm: Millimetres? = none,
}

pub type Distance = F64 where 0.0 <= it <= 1_000_000.0, "must be from 0 to 1,000,000"

// An engineer's choice among measurements of one item. It names each that it overrules, so one that
// the engineer hadn't seen still counts.
pub data Settlement { keep: Id, over: Overruled }
pub type Overruled = List<Id> where 1 <= it.size <= 50, "must have 1 to 50 ids"

// Takes back an entry that was a mistake, along with any corrections of it.
pub data Withdrawal { withdraws: Id }

// An entry, with who sent it and when it arrived.
pub data Record { entry: Entry, author_id: Text, author: Text, entered_at: Moment }
