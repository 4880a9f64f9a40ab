// Short ways to write entries and logbooks in tests.
import format
import ./convention { Offset, Rotation }
import ./entry {
  Check, Correction, Declaration, Entry, Fact, Id, Kind, Measurement, Move, Record, Settlement,
  Withdrawal,
}
import ./logbook { Logbook }

// Tests count time in minutes, and the server's clock stands at `now`.
pub fn minute(count: u16) -> Moment { Moment.from_seconds(Int(count) * 60) }
pub const now: u16 = 10_000

pub fn entry_of(id: Str, take fact: Fact) -> Entry { Entry { id: Id(id), fact: format.Flat(fact) } }

pub fn item(name: Str, mount: Str, kind: Kind = :mount) -> Entry {
  entry_of(name, :item(Declaration { kind, mount: Id(mount) }))
}

// A measurement in the ship's convention.
pub fn measured(
  id: Str,
  name: Str,
  reference: Str,
  at: u16,
  xyz: [F64; 3],
  yaw: F64 = 0.0,
) -> Entry {
  entry_of(id, :measurement(Measurement {
    item: Id(name),
    reference: Id(reference),
    taken_at: minute(at),
    convention: "ship",
    offset: Offset { x: xyz[0], y: xyz[1], z: xyz[2] },
    rotation: Rotation { roll: 0.0, pitch: 0.0, yaw },
  }))
}

pub fn corrected(id: Str, original: Str, reference: Str, xyz: [F64; 3]) -> Entry {
  entry_of(id, :correction(Correction {
    corrects: Id(original),
    reference: Id(reference),
    convention: "ship",
    offset: Offset { x: xyz[0], y: xyz[1], z: xyz[2] },
    rotation: Rotation { roll: 0.0, pitch: 0.0, yaw: 0.0 },
  }))
}

// The same measurement or correction, without its rotation.
pub fn as_point(entry: Entry) -> Entry {
  entry_of(entry.id, match entry.fact.value {
    :measurement(given) => :measurement(Measurement { ..given, rotation: none })
    :correction(given) => :correction(Correction { ..given, rotation: none })
    else => panic("nothing else has a rotation")
  })
}

pub fn point(id: Str, name: Str, reference: Str, at: u16, xyz: [F64; 3]) -> Entry {
  as_point(measured(id, name, reference, at, xyz))
}

pub fn checked(id: Str, first: Str, second: Str, at: u16, metres: F64) -> Entry {
  between = [Id(first), Id(second)]
  entry_of(id, :check(Check { between, taken_at: minute(at), distance: metres, unit: :m }))
}

pub fn settled(id: Str, keep: Str, over: Str) -> Entry {
  entry_of(id, :settlement(Settlement { keep: Id(keep), over: [Id(over)] }))
}

pub fn withdrawn(id: Str, mistake: Str) -> Entry {
  entry_of(id, :withdrawal(Withdrawal { withdraws: Id(mistake) }))
}

pub fn moved(id: Str, name: Str, at: u16, onto: Id? = none) -> Entry {
  entry_of(id, :move(Move { item: Id(name), moved_at: minute(at), onto }))
}

pub fn record(take entry: Entry) -> Record {
  Record { entry, author_id: "sam", author: "sam", entered_at: minute(now) }
}

pub fn logbook_of(entries: [Entry]) -> Logbook {
  var logbook = Logbook([])
  for each_entry in entries { logbook.add(record(each_entry)) }
  logbook
}
