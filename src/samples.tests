// Short ways to write entries and logbooks in tests.
import format
import ./convention { Offset, Rotation }
import ./entry {
  Check, Correction, Declaration, Entry, Fact, Fit, FitPoint, FitPoints, Id, Kind, Measurement,
  Move, Record, Settlement, Withdrawal,
}
import ./logbook { Logbook }

// Tests count time in minutes, and the server's clock stands at `now`.
pub fn minute(count: u16) -> Moment { Moment.from_seconds(Int(count) * 60) }
pub const now: u16 = 10_000

pub fn entry_of(id: Str, take fact: Fact) -> Entry { Entry { id: Id(id), fact: format.Flat(fact) } }

pub fn item(name: Str, mount: Str, kind: Kind = :mount) -> Entry {
  entry_of(name, :item(Declaration { kind, mount: Id(mount) }))
}

// A measurement in the ship's convention.
pub fn measured(
  id: Str,
  name: Str,
  reference: Str,
  at: u16,
  xyz: [F64; 3],
  yaw: F64 = 0.0,
) -> Entry {
  entry_of(id, :measurement(Measurement {
    item: Id(name),
    reference: Id(reference),
    taken_at: minute(at),
    convention: "ship",
    offset: Offset { x: xyz[0], y: xyz[1], z: xyz[2] },
    rotation: Rotation { roll: 0.0, pitch: 0.0, yaw },
  }))
}

pub fn corrected(id: Str, original: Str, reference: Str, xyz: [F64; 3]) -> Entry {
  entry_of(id, :correction(Correction {
    corrects: Id(original),
    reference: Id(reference),
    convention: "ship",
    offset: Offset { x: xyz[0], y: xyz[1], z: xyz[2] },
    rotation: Rotation { roll: 0.0, pitch: 0.0, yaw: 0.0 },
  }))
}

// The same measurement or correction, without its rotation.
pub fn as_point(entry: Entry) -> Entry {
  entry_of(entry.id, match entry.fact.value {
    :measurement(given) => :measurement(Measurement { ..given, rotation: none })
    :correction(given) => :correction(Correction { ..given, rotation: none })
    else => panic("nothing else has a rotation")
  })
}

pub fn point(id: Str, name: Str, reference: Str, at: u16, xyz: [F64; 3]) -> Entry {
  as_point(measured(id, name, reference, at, xyz))
}

pub data Sight { name: Text, xyz: [F64; 3] }

pub fn sight(name: Str, x: F64, y: F64, z: F64) -> Sight { Sight { name, xyz: [x, y, z] } }

fn fit_points(sights: [Sight]) -> FitPoints {
  FitPoints(sights.map(it => FitPoint {
    item: Id(it.name),
    offset: Offset { x: it.xyz[0], y: it.xyz[1], z: it.xyz[2] },
  }))
}

pub fn fitted(id: Str, name: Str, at: u16, sights: [Sight]) -> Entry {
  points = fit_points(sights)
  entry_of(id, :fit(Fit { item: Id(name), taken_at: minute(at), convention: "ship", points }))
}

pub fn refitted(id: Str, original: Str, sights: [Sight]) -> Entry {
  points = fit_points(sights)
  entry_of(id, :correction(Correction { corrects: Id(original), convention: "ship", points }))
}

// The deck's marks as its station sees them, which is truly with 3 and 4.
pub fn corners(x: F64 = 3.0, y: F64 = 4.0) -> List<Sight> {
  [sight("a", -x, y, 2.0), sight("b", -x, -y, 2.0), sight("c", x, -y, 2.0), sight("d", x, y, 2.0)]
}

// Four marks, a station that's fitted to them, and an antenna that it reads.
pub fn deck(sights: [Sight]) -> List<Entry> {
  ["a", "b", "c", "d", "stn"].map(name => item(name, "ship", :mark)) + [
    item("gps", "ship", :antenna),
    point("a1", "a", "ship", 0, [0.0, 0.0, 0.0]),
    point("b1", "b", "ship", 0, [8.0, 0.0, 0.0]),
    point("c1", "c", "ship", 0, [8.0, 6.0, 0.0]),
    point("d1", "d", "ship", 0, [0.0, 6.0, 0.0]),
    fitted("f1", "stn", 10, sights),
    point("g1", "gps", "stn", 11, [0.0, -6.0, -7.0]),
  ]
}

// An antenna that's 5 m from the foot of its mast.
pub fn antenna_on_mast() -> List<Entry> {
  [
    item("mast", "ship"),
    item("gps", "mast", :antenna),
    measured("m1", "mast", "ship", 0, [10.0, 0.0, -5.0]),
    measured("g1", "gps", "mast", 1, [0.0, 3.0, -4.0]),
  ]
}

// The mast is moved 2 m forward, and is read again.
pub fn mast_moves() -> List<Entry> {
  [moved("move", "mast", 60), measured("m2", "mast", "ship", 61, [12.0, 0.0, -5.0])]
}

// A centre of gravity and an antenna that are read as points, and a sensor that faces starboard.
pub fn lever_arms() -> List<Entry> {
  [
    item("cog", "ship", :mark),
    item("mru", "ship", :sensor),
    item("mast", "ship"),
    item("gps", "mast", :antenna),
    point("c1", "cog", "ship", 0, [2.0, 0.0, 1.0]),
    measured("u1", "mru", "ship", 0, [3.0, 4.0, -1.0], yaw: 90.0),
    measured("m1", "mast", "ship", 0, [10.0, 0.0, -5.0]),
    point("g1", "gps", "mast", 0, [0.0, 3.0, -4.0]),
  ]
}

pub fn checked(id: Str, first: Str, second: Str, at: u16, metres: F64) -> Entry {
  between = [Id(first), Id(second)]
  entry_of(id, :check(Check { between, taken_at: minute(at), distance: metres, unit: :m }))
}

pub fn settled(id: Str, keep: Str, over: Str) -> Entry {
  entry_of(id, :settlement(Settlement { keep: Id(keep), over: [Id(over)] }))
}

pub fn withdrawn(id: Str, mistake: Str) -> Entry {
  entry_of(id, :withdrawal(Withdrawal { withdraws: Id(mistake) }))
}

pub fn moved(id: Str, name: Str, at: u16, onto: Id? = none) -> Entry {
  entry_of(id, :move(Move { item: Id(name), moved_at: minute(at), onto }))
}

pub fn record(take entry: Entry) -> Record {
  Record { entry, author_id: "sam", author: "sam", entered_at: minute(now) }
}

pub fn logbook_of(entries: [Entry]) -> Logbook {
  var logbook = Logbook([])
  for each_entry in entries { logbook.add(record(each_entry)) }
  logbook
}
