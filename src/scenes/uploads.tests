// Adding entries, and who may correct, withdraw and amend them.
import tasks
import server/scenarios { kill, Reply, start, TestClient }
import ../entry { Amendment }
import ../samples { corrected, entry_of, item, measured, moved, point, settled, withdrawn }
import ./helpers { export_reply, hire, upload, with_surveyor, with_vessel }

test "an upload is saved whole or not at all, and can be sent again" with scenarios {
  with_vessel([], (eve, vessel) => {
    mast = item("mast", "ship")
    refused = upload(eve, vessel, [mast, measured("m1", "mast", "keel", 1, [0.0; 3])])
    expect refused.status() == 400 and refused.text_at("field") == "entries[1].reference"
    expect eve.get("{vessel}/entries").int_at("entries.size") == 0

    expect upload(eve, vessel, [mast]).int_at("added") == 1
    again = upload(eve, vessel, [mast, measured("m1", "mast", "ship", 1, [0.0; 3])])
    expect (again.int_at("revision"), again.int_at("added"), again.int_at("repeated")) == (2, 1, 1)
    expect upload(eve, vessel, [item("mast", "ship", :mark)]).text_at("error") == "id_taken"

    unseen = eve.get("{vessel}/entries?after=1")
    expect unseen.int_at("entries.size") == 1 and unseen.int_at("entries.0.number") == 2
    expect unseen.text_at("entries.0.entry.id") == "m1" and unseen.text_at("entries.0.by") == "eve"
    expect eve.get("{vessel}/entries?limit=1").int_at("entries.size") == 1
  })
}

test "a vessel can have 500 moves, not counting those that are withdrawn" with scenarios {
  moves = List.filled_by(500, n => moved("move{n}", "mast", u16(n)))
  with_vessel([item("mast", "ship")] + moves, (eve, vessel) => {
    extra = moved("extra", "mast", 500)
    refused = upload(eve, vessel, [extra])
    expect refused.status() == 409 and refused.text_at("error") == "quota"
    expect upload(eve, vessel, [withdrawn("w", "move0"), extra]).int_at("added") == 2
  })
}

test "a move changes what's attached, and an older measurement doesn't undo it" with scenarios {
  with_surveyor((_, sam, vessel) => {
    expect upload(sam, vessel, [moved("move", "mast", 5)]).json_at("changed") == `["mast","gps"]`
    waiting = sam.get("{vessel}/sheet")
    expect waiting.text_at("items.0.status") == "moved"
    expect waiting.json_at("items.1.waiting_for") == `[{"item":"mast"}]`

    remeasured = upload(sam, vessel, [measured("m2", "mast", "ship", 6, [20.0, 0.0, -5.0])])
    expect remeasured.json_at("changed") == `["mast","gps"]`
    late = upload(sam, vessel, [measured("m0", "mast", "ship", 0, [10.0, 0.0, -5.0])])
    expect late.json_at("changed") == "[]"
    expect upload(sam, vessel, [moved("loop", "mast", 7, "gps")]).text_at("error")
      == "tangled_mounts"

    kill()
    start([])
    expect sam.get("{vessel}/sheet").json_at("items.1.offset.x") == "20.000000"
  })
}

test "only its author or an engineer can correct or withdraw an entry" with scenarios {
  with_surveyor((eve, sam, vessel) => {
    sue = hire(eve, vessel, "sue", "surveyor")
    fix = corrected("fix", "m1", "ship", [11.0, 0.0, -5.0])
    for entry in [copy fix, withdrawn("w", "m1")] {
      refused = upload(sue, vessel, [entry])
      expect refused.status() == 403 and refused.text_at("field") == "entries[0]"
    }

    expect upload(sam, vessel, [fix]).json_at("changed") == `["mast","gps","mru"]`
    expect upload(eve, vessel, [withdrawn("w", "fix")]).status() == 200
    expect sam.get("{vessel}/sheet").json_at("items.0.offset.x") == "10.000000"
  })
}

test "a surveyor can't take back what an engineer has kept or corrected" with scenarios {
  with_surveyor((eve, sam, vessel) => {
    reviewed = [
      measured("g2", "gps", "mast", 2, [0.0; 3]),
      settled("s", "g1", "g2"),
      corrected("fix", "m1", "ship", [11.0, 0.0, -5.0]),
    ]

    expect upload(eve, vessel, reviewed).status() == 200
    for id in ["g1", "m1"] {
      expect upload(sam, vessel, [withdrawn("w", id)]).status() == 403
      expect upload(sam, vessel, [corrected("c", id, "ship", [0.0; 3])]).status() == 403
    }

    expect upload(sam, vessel, [withdrawn("w", "u1")]).json_at("changed") == `["mru"]`
  })
}

test "an engineer fixes an item that was declared on the wrong mount" with scenarios {
  with_surveyor((eve, sam, vessel) => {
    fix = `{"entries":[{"type":"amendment","id":"fix","item":"mru","mount":"mast"}]}`
    expect sam.post("{vessel}/entries", fix).status() == 403
    expect eve.post("{vessel}/entries", fix).json_at("changed") == "[]"
    expect upload(sam, vessel, [moved("move", "mast", 5)]).json_at("changed")
      == `["mast","gps","mru"]`

    circle = `{"entries":[{"type":"amendment","id":"circle","item":"mast","mount":"gps"}]}`
    expect eve.post("{vessel}/entries", circle).text_at("error") == "tangled_mounts"
  })
}

test "a retirement can't be withdrawn, but another amendment ends it" with scenarios {
  entries = [
    item("gps", "ship", :antenna),
    point("g1", "gps", "ship", 0, [10.0, 3.0, -9.0]),
    entry_of("retire", :amendment(Amendment { item: "gps", is_retired: true })),
  ]

  with_vessel(entries, (eve, vessel) => {
    exported = eve.get("{vessel}/export")
    expect exported.status() == 200 and exported.json_at("sensors") == "[]"

    refused = upload(eve, vessel, [withdrawn("w", "retire")])
    expect refused.status() == 400 and refused.text_at("error") == "invalid"
    expect refused.text_at("field") == "entries[0].withdraws"

    back = entry_of("back", :amendment(Amendment { item: "gps", is_retired: false }))
    expect upload(eve, vessel, [back]).status() == 200
    expect export_reply(eve, vessel) == "gps 10 3 -9"
  })
}

// Everyone declares the same mast, and measures it.
fn upload_share(client: TestClient, vessel: Str, share: Int) -> Reply {
  entries = [item("mast", "ship"), measured("share-{share}", "mast", "ship", 1, [0.1, 0.2, 0.3])]
  upload(client, vessel, entries)
}

test "whatever fails, uploads made at once are kept, and retries add nothing" with scenarios {
  with_vessel([], (eve, vessel) => {
    crew = [copy eve, hire(eve, vessel, "sam", "surveyor"), hire(eve, vessel, "sue", "surveyor")]
    replies = simulate(() => tasks.map_index(3, i => upload_share(crew[i], vessel, i)))

    saved = eve.get("{vessel}/entries")
    for i, reply in replies {
      if reply.end is :status(200) { expect saved.contains("share-{i}") }
    }

    retries = tasks.map_index(3, i => upload_share(crew[i], vessel, i))
    expect retries.all(reply => reply.status() == 200)
    expect eve.get("{vessel}/entries").int_at("entries.size") == 4
  })
}
