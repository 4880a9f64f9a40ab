// These tests break each rule in `State.rules` on purpose. The routes never do, so nothing else
// would notice if a rule were weakened or removed.

import ./samples { item, measured, settled }

// Returns whether the rules let `user_id` make this edit. Eve is the engineer of the vessel "v",
// and Sam is its surveyor, who has made one entry.
fn is_allowed(user_id: Str, make_edit: fn(edit State)) -> Bool {
  var before = State {}
  before.vessels.put("v", vessel_with([("eve", :engineer), ("sam", :surveyor)]))
  before.records.put(("v", 1), record_by("sam"))
  var after = copy before, tx = saved_state.fake_tx(user_id, Moment.epoch())
  make_edit(edit after)
  saved_state.run_rules(before, after, edit tx)
  tx.broken_rule is none
}

fn record_by(author: Str, take entry: Entry = item("mast", "ship")) -> Record {
  Record { entry, author_id: author, author, entered_at: Moment.epoch() }
}

fn vessel_with(crew: [(Text, Role)]) -> Vessel {
  Vessel { name: "Petrel", tolerance: Tolerance {}, created_by: "eve", crew: Map.of_pairs(crew) }
}

test "only its engineers can change a vessel's crew" {
  promoted = vessel_with([("eve", :engineer), ("sam", :engineer)])
  expect is_allowed("eve", state => state.vessels.put("v", promoted))
  expect not is_allowed(each("sam", "stranger", ""), state => state.vessels.put("v", promoted))
}

test "a vessel stays, and always has an engineer" {
  expect not is_allowed("eve", state => state.vessels.put("v", vessel_with([("eve", :surveyor)])))
  expect not is_allowed("eve", state => state.vessels.remove("v"))
}

test "an entry is never changed or removed" {
  expect not is_allowed("eve", state => state.records.put(("v", 1), record_by("eve")))
  expect not is_allowed("sam", state => state.records.remove(("v", 1)))
}

test "only the crew add entries, each in their own name" {
  expect is_allowed("sam", state => state.records.put(("v", 2), record_by("sam")))
  expect not is_allowed("sam", state => state.records.put(("v", 2), record_by("eve")))
  expect not is_allowed("bo", state => state.records.put(("v", 2), record_by("bo")))
}

test "only an engineer settles a clash" {
  choice = settled("s", "m1", "m2")
  expect is_allowed("eve", state => state.records.put(("v", 2), record_by("eve", choice)))
  expect not is_allowed("sam", state => state.records.put(("v", 2), record_by("sam", choice)))
}

test "an account can create 50 vessels" {
  var state = State {}, tx = saved_state.fake_tx("eve", Moment.epoch())
  for _ in 0..50 { _ = state.add_vessel(edit tx, "Petrel", Tolerance {}) }
  expect state.add_vessel(edit tx, "Petrel", Tolerance {}) fails error.Error { status: 409, .. }
}

test "a stored survey is read even if a chain in it is now too long" {
  var state = State {}
  state.vessels.put("v", vessel_with([("eve", :engineer)]))
  for n in 1..=65 {
    reference: Text = if n == 1 { "ship" } else { "p{n - 1}" }
    state.records.put(("v", 2 * n - 1), record_by("eve", item("p{n}", "ship")))
    state.records.put(
      ("v", 2 * n),
      record_by("eve", measured("m{n}", "p{n}", reference, 1, [0.1; 3])),
    )
  }

  expect state.survey(state.crew_member("eve", "v")).status(65) == :located
}
