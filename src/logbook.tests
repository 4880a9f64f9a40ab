import json
import ./samples {
  checked, corrected, item, logbook_of, measured, moved, now, record, settled, withdrawn,
}

// Returns the field that the last of these entries is refused for, on a vessel that has a mast.
fn refused_field(entries: [Entry]) -> Text? {
  _ = logbook_of([item("mast", "ship")] + entries) catch e { return error.field_of(e) }
  none
}

test "an entry is read from flat JSON" {
  expect json.decode_strict<Entry>(`{"type":"item","id":"gps","kind":"antenna","mount":"mast"}`)
    == item("gps", "mast", :antenna)
  expect json.try_decode<Entry>(`{"type":"item","id":"G P S","kind":"mark","mount":"mast"}`) is none
}

test "an entry refers only to what's already there" {
  expect refused_field([item("gps", "mast"), measured("m", "gps", "mast", 1, [0.0; 3])]) is none
  expect refused_field([item("gps", "gps")]) == "mount"
  expect refused_field([measured("m", "gps", "mast", 1, [0.0; 3])]) == "item"
  expect refused_field([measured("m", "ship", "mast", 1, [0.0; 3])]) == "item"
  expect refused_field([measured("m", "mast", each("mast", "keel"), 1, [0.0; 3])]) == "reference"
  expect refused_field([checked("c", "mast", each("mast", "keel"), 1, 1.0)]) == "between"
  expect logbook_of([item("mast", "ship")]).convention("mast") fails error.Error { status: 400, .. }
}

test "an id is used once, and a repeat is told from a different entry" {
  expect refused_field([item(each("mast", "ship"), "ship", :mark)]) == "id"
  logbook = logbook_of([item("mast", "ship")])
  expect logbook.has(item("mast", "ship")) and not logbook.has(item("mast", "ship", :mark))
}

test "a time can be five minutes ahead of the server's clock" {
  expect refused_field([measured("m", "mast", "ship", now + 5, [0.0; 3])]) is none
  expect refused_field([measured("m", "mast", "ship", now + 6, [0.0; 3])]) == "taken_at"
  expect refused_field([moved("m", "mast", now + 6)]) == "moved_at"
  expect refused_field([checked("c", "mast", "ship", now + 6, 1.0)]) == "taken_at"
}

test "only a live measurement can be corrected, and an item can't be withdrawn" {
  first = measured("m1", "mast", "ship", 1, [0.0; 3])
  fix = corrected("fix", "m1", "ship", [1.0; 3])
  expect refused_field([first, fix, corrected("again", "fix", "ship", [2.0; 3])]) is none
  expect refused_field([corrected("fix", each("m1", "mast"), "ship", [1.0; 3])]) == "corrects"
  expect refused_field([first, corrected("fix", "m1", "mast", [1.0; 3])]) == "reference"
  expect refused_field([first, withdrawn("w", "m1"), fix]) == "corrects"
  expect refused_field([withdrawn("w", each("m1", "mast"))]) == "withdraws"
}

test "a settlement is between different measurements of one item" {
  entries = [
    item("rail", "ship"),
    measured("m1", "mast", "ship", 1, [0.0; 3]),
    measured("m2", "mast", "ship", 1, [1.0; 3]),
    measured("r1", "rail", "ship", 1, [0.0; 3]),
  ]

  expect refused_field(entries + [settled("s", "m1", "m2")]) is none
  expect refused_field(entries + [settled("s", "m1", each("m1", "r1", "rail"))]) == "over"
  expect refused_field(entries + [settled("s", "m3", "m1")]) == "keep"
}

test "two reports of one move have to agree on the new mount" {
  expect refused_field([moved("a", "mast", 5), moved("b", "mast", 5)]) is none
  expect refused_field([item("rail", "ship"), moved("a", "mast", 5), moved("b", "mast", 5, "rail")])
    == "onto"
}

test "a vessel has up to 500 items and 10,000 entries" {
  var logbook = logbook_of(List.filled_by(500, n => item("i{n}", "ship")))
  expect logbook.add(record(item("extra", "ship"))) fails error.Error { status: 409, .. }

  for n in 500..10_000 {
    logbook.add(record(measured("m{n}", "i0", "ship", 1, [0.0; 3])))
  }

  extra = measured("extra", "i0", "ship", 1, [0.0; 3])
  expect logbook.add(record(extra)) fails error.Error { status: 409, .. }
}
