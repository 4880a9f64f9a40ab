// These tests run the real server on a simulated network, disk and clock.
import tasks
import server/scenarios { kill, Reply, start, TestClient }
import server/verbs { Verbs }
import ./entry { Amendment }
import ./samples {
  antenna_on_mast, as_point, checked, corners, corrected, deck, entry_of, fitted, item, lever_arms,
  mast_moves, measured, moved, point, refitted, settled, sight, withdrawn,
}
import ./scenes/helpers {
  add_vessel, antenna_and_sensor, export_reply, hire, sign_up, total_station, upload, with_surveyor,
  with_vessel,
}

pub fn with_server(scenario: fn()) { scenarios.run(main, scenario) }

// The server, with one more route that makes accounts as earlier builds did, by any name.
fn main_with_old_sign_up() {
  with saved_state.Store = database.open() {
    http.serve(
      "127.0.0.1",
      8090,
      http.Config {},
      sign_in,
      http.coded_errors,
      add_routes_with_old_sign_up,
      store: database.upkeep(),
    )
  }
}

pub fn with_old_sign_up(scene: fn()) {
  scenarios.run(() => {
    main_with_old_sign_up() catch _ { return 1 }
    0
  }, scene)
}

fn add_routes_with_old_sign_up(edit router: http.Router<Text>) {
  add_routes(edit router)
  router.with(members.slow, group => {
    group.write("POST /old-join", (_: http.Anyone<http.NoLimit>, request: http.Request) => {
      members.sign_up_by_name(request, database)
    })
  })
}

test "an upload is saved whole or not at all, and can be sent again" with scenarios {
  with_vessel([], (eve, vessel) => {
    mast = item("mast", "ship")
    refused = upload(eve, vessel, [mast, measured("m1", "mast", "keel", 1, [0.0; 3])])
    expect refused.status() == 400 and refused.text_at("field") == "entries[1].reference"
    expect eve.get("{vessel}/entries").int_at("entries.size") == 0

    expect upload(eve, vessel, [mast]).int_at("added") == 1
    again = upload(eve, vessel, [mast, measured("m1", "mast", "ship", 1, [0.0; 3])])
    expect (again.int_at("revision"), again.int_at("added"), again.int_at("repeated")) == (2, 1, 1)
    expect upload(eve, vessel, [item("mast", "ship", :mark)]).text_at("error") == "id_taken"

    unseen = eve.get("{vessel}/entries?after=1")
    expect unseen.int_at("entries.size") == 1 and unseen.int_at("entries.0.number") == 2
    expect unseen.text_at("entries.0.entry.id") == "m1" and unseen.text_at("entries.0.by") == "eve"
    expect eve.get("{vessel}/entries?limit=1").int_at("entries.size") == 1
  })
}

test "a vessel can have 500 moves, not counting those that are withdrawn" with scenarios {
  moves = List.filled_by(500, n => moved("move{n}", "mast", u16(n)))
  with_vessel([item("mast", "ship")] + moves, (eve, vessel) => {
    extra = moved("extra", "mast", 500)
    refused = upload(eve, vessel, [extra])
    expect refused.status() == 409 and refused.text_at("error") == "quota"
    expect upload(eve, vessel, [withdrawn("w", "move0"), extra]).int_at("added") == 2
  })
}

test "the sheet describes items from any mark, in any convention" with scenarios {
  with_surveyor((_, sam, vessel) => {
    plain = sam.get("{vessel}/sheet")
    expect plain.json_at("items.1.offset") == `{"x":10.000000,"y":2.000000,"z":-6.000000}`
    expect plain.json_at("items.1.mounts") == `["mast","ship"]`

    expect sam.post("{vessel}/entries", total_station).json_at("changed") == "[]"
    other = sam.get("{vessel}/sheet?reference=mru&convention=station")
    expect other.json_at("items.1.offset") == `{"x":2000.000000,"y":3000.000000,"z":6000.000000}`
    expect other.json_at("items.1.rotation")
      == `{"roll":0.000000,"pitch":0.000000,"yaw":-30.000000}`
    expect sam.get("{vessel}/sheet?reference=keel").text_at("field") == "reference"
    expect sam.get("{vessel}/sheet?convention=mine").text_at("field") == "convention"
  })
}

test "an item is shown with its chain" with scenarios {
  with_surveyor((_, sam, vessel) => {
    gps = sam.get("{vessel}/items/gps?reference=mru")
    expect gps.text_at("status") == "located" and gps.json_at("offset.x") == "3.000000"
    expect gps.text_at("chain.0.item") == "mast" and gps.text_at("chain.1.by") == "sam"
    expect sam.get("{vessel}/items/keel").status() == 404
  })
}

test "a move changes what's attached, and an older measurement doesn't undo it" with scenarios {
  with_surveyor((_, sam, vessel) => {
    expect upload(sam, vessel, [moved("move", "mast", 5)]).json_at("changed") == `["mast","gps"]`
    waiting = sam.get("{vessel}/sheet")
    expect waiting.text_at("items.0.status") == "moved"
    expect waiting.json_at("items.1.waiting_for") == `[{"item":"mast"}]`

    remeasured = upload(sam, vessel, [measured("m2", "mast", "ship", 6, [20.0, 0.0, -5.0])])
    expect remeasured.json_at("changed") == `["mast","gps"]`
    late = upload(sam, vessel, [measured("m0", "mast", "ship", 0, [10.0, 0.0, -5.0])])
    expect late.json_at("changed") == "[]"
    expect upload(sam, vessel, [moved("loop", "mast", 7, "gps")]).text_at("error")
      == "tangled_mounts"

    kill()
    start([])
    expect sam.get("{vessel}/sheet").json_at("items.1.offset.x") == "20.000000"
  })
}

test "only its author or an engineer can correct or withdraw an entry" with scenarios {
  with_surveyor((eve, sam, vessel) => {
    sue = hire(eve, vessel, "sue", "surveyor")
    fix = corrected("fix", "m1", "ship", [11.0, 0.0, -5.0])
    for entry in [copy fix, withdrawn("w", "m1")] {
      refused = upload(sue, vessel, [entry])
      expect refused.status() == 403 and refused.text_at("field") == "entries[0]"
    }

    expect upload(sam, vessel, [fix]).json_at("changed") == `["mast","gps","mru"]`
    expect upload(eve, vessel, [withdrawn("w", "fix")]).status() == 200
    expect sam.get("{vessel}/sheet").json_at("items.0.offset.x") == "10.000000"
  })
}

test "a surveyor can't take back what an engineer has kept or corrected" with scenarios {
  with_surveyor((eve, sam, vessel) => {
    reviewed = [
      measured("g2", "gps", "mast", 2, [0.0; 3]),
      settled("s", "g1", "g2"),
      corrected("fix", "m1", "ship", [11.0, 0.0, -5.0]),
    ]

    expect upload(eve, vessel, reviewed).status() == 200
    for id in ["g1", "m1"] {
      expect upload(sam, vessel, [withdrawn("w", id)]).status() == 403
      expect upload(sam, vessel, [corrected("c", id, "ship", [0.0; 3])]).status() == 403
    }

    expect upload(sam, vessel, [withdrawn("w", "u1")]).json_at("changed") == `["mru"]`
  })
}

test "a vessel's own tolerance decides what clashes" with scenarios {
  with_server(() => {
    eve = sign_up("eve")
    id = eve.post("/vessels", `{"name":"Petrel","tolerance":{"mm":20}}`).text_at("id")
    vessel = "/vessels/{id}"
    _ = upload(
      eve,
      vessel,
      antenna_and_sensor() + [measured("m2", "mast", "ship", 2, [10.02, 0.0, -5.0])],
    )
    expect eve.get("{vessel}/sheet").int_at("clashes.size") == 0

    _ = upload(eve, vessel, [measured("m3", "mast", "ship", 3, [10.03, 0.0, -5.0])])
    sheet = eve.get("{vessel}/sheet")
    expect sheet.text_at("clashes.0.item") == "mast"
    expect sheet.text_at("clashes.0.measurements.2.id") == "m1"
    expect sheet.json_at("clashes.0.measurements.2.gap.mm") == "30.000000"
    expect sheet.text_at("items.1.status") == "provisional"
  })
}

test "an engineer settles a clash, but not across a move" with scenarios {
  with_surveyor((eve, sam, vessel) => {
    _ = upload(sam, vessel, [measured("g2", "gps", "mast", 2, [0.0, 3.0, -1.0])])
    expect upload(sam, vessel, [settled("s", "g1", "g2")]).status() == 403
    expect upload(eve, vessel, [settled("s", "g1", "g2")]).json_at("changed") == `["gps"]`
    sheet = sam.get("{vessel}/sheet")
    expect sheet.int_at("clashes.size") == 0 and sheet.json_at("items.1.offset.y") == "2.000000"

    _ = upload(sam, vessel, [moved("move", "mast", 5), measured("g3", "gps", "ship", 6, [0.0; 3])])
    refused = upload(eve, vessel, [settled("s2", "g1", "g3")])
    expect refused.text_at("error") == "across_move"
      and refused.text_at("field") == "entries[0].over"

    // Someone who is no longer an engineer can't take back their own settlement.
    _ = hire(eve, vessel, "ida", "engineer")
    expect eve.put("{vessel}/crew/eve", `{"role":"surveyor"}`).status() == 204
    expect upload(eve, vessel, [withdrawn("w", "s")]).status() == 403
  })
}

test "an engineer exports once the checks pass" with scenarios {
  with_surveyor((eve, sam, vessel) => {
    expect sam.get("{vessel}/export").status() == 403
    _ = upload(sam, vessel, [checked("tape", "gps", "mru", 2, 9.0)])
    expect sam.get("{vessel}/sheet").json_at("checks.0.difference_mm") == "2000.000000"
    refused = eve.get("{vessel}/export")
    expect refused.status() == 409 and refused.json_at("failed_checks") == `["tape"]`

    _ = upload(sam, vessel, [corrected("fix", "g1", "mast", [0.0, 6.0, -1.0])])
    _ = sam.post("{vessel}/entries", total_station)
    exported = eve.get("{vessel}/export?reference=mru&convention=station")
    expect exported.json_at("sensors.0.offset")
      == `{"x":6000.000000,"y":3000.000000,"z":6000.000000}`
    expect exported.text_at("sensors.0.chain.1.corrects") == "g1"
    expect exported.text_at("checks.0.outcome") == "passed"
  })
}

test "a check whose end is withdrawn stops the export, until that's located again" with scenarios {
  entries = antenna_on_mast() + [
    item("k", "ship", :mark),
    measured("k1", "k", "ship", 0, [10.0, 0.0, -5.0]),
    checked("c", "k", "gps", 2, 6.0),
  ]

  with_vessel(entries, (eve, vessel) => {
    expect eve.get("{vessel}/sheet").json_at("checks.0.difference_mm") == "1000.000000"
    _ = upload(eve, vessel, [withdrawn("w", "k1")])
    refused = eve.get("{vessel}/export")
    expect refused.status() == 409 and refused.text_at("error") == "not_ready"
    expect refused.json_at("waiting_checks") == `["c"]`
    expect refused.json_at("failed_checks") == "[]" and refused.json_at("unsettled_items") == "[]"

    _ = upload(eve, vessel, [measured("k2", "k", "ship", 5, [10.0, 3.0, -3.0])])
    expect eve.get("{vessel}/export").text_at("checks.0.outcome") == "passed"
  })
}

test "a check whose end is read from nowhere stops the export, until it's withdrawn"
    with scenarios {
  entries = antenna_on_mast() + mast_moves() + [
    item("k", "mast", :mark),
    item("stn", "ship", :mark),
    measured("k1", "k", "mast", 2, [0.0, 3.0, 0.0]),
    checked("c", "k", "gps", 62, 5.0),
  ]

  with_vessel(entries, (eve, vessel) => {
    failed = eve.get("{vessel}/export")
    _ = upload(eve, vessel, [measured("k2", "k", "stn", 63, [1.0, 0.0, 0.0])])
    sheet = eve.get("{vessel}/sheet")
    expect sheet.text_at("items.2.status") == "waiting"
    expect sheet.text_at("checks.0.outcome") == "waiting"
    waiting = eve.get("{vessel}/export")
    expect waiting.status() == 409 and waiting.json_at("waiting_checks") == `["c"]`
    expect failed.json_at("failed_checks") == `["c"]` and failed.json_at("waiting_checks") == "[]"

    _ = upload(eve, vessel, [withdrawn("w", "c")])
    expect eve.get("{vessel}/export").json_at("sensors.0.offset")
      == `{"x":12.000000,"y":3.000000,"z":-9.000000}`
  })
}

test "across a mount's move, an engineer can keep only the later reading" with scenarios {
  entries = antenna_on_mast() + mast_moves() + [
    item("mru", "ship", :sensor),
    measured("u1", "mru", "gps", 2, [0.0, 0.0, 9.0]),
    measured("g2", "gps", "mast", 62, [0.0, 3.3, -4.0]),
  ]

  with_vessel(entries, (eve, vessel) => {
    expect upload(eve, vessel, [settled("s", "g1", "g2")]).text_at("error") == "across_move"
    across_own = [moved("own", "gps", 61), settled("s", "g2", "g1")]
    expect upload(eve, vessel, across_own).text_at("error") == "across_move"

    expect upload(eve, vessel, [settled("s", "g2", "g1")]).status() == 200
    exported = eve.get("{vessel}/export")
    expect exported.json_at("sensors.0.offset") == `{"x":12.000000,"y":3.300000,"z":-9.000000}`
    expect exported.json_at("sensors.1.offset") == `{"x":10.000000,"y":3.300000,"z":0.000000}`
    expect exported.text_at("sensors.1.chain.1.settlement") == "s"
  })
}

test "an engineer fixes an item that was declared on the wrong mount" with scenarios {
  with_surveyor((eve, sam, vessel) => {
    fix = `{"entries":[{"type":"amendment","id":"fix","item":"mru","mount":"mast"}]}`
    expect sam.post("{vessel}/entries", fix).status() == 403
    expect eve.post("{vessel}/entries", fix).json_at("changed") == "[]"
    expect upload(sam, vessel, [moved("move", "mast", 5)]).json_at("changed")
      == `["mast","gps","mru"]`

    circle = `{"entries":[{"type":"amendment","id":"circle","item":"mast","mount":"gps"}]}`
    expect eve.post("{vessel}/entries", circle).text_at("error") == "tangled_mounts"
  })
}

test "a station's survey is kept, and is shown with its fit" with scenarios {
  with_vessel(deck(corners()), (eve, vessel) => {
    kill()
    start([])

    first_point = `{"item":"a","offset":{"x":-3,"y":4,"z":2},"residual_mm":0.000000}`
    expect eve.get("{vessel}/sheet")
      .json_at("fits")
      .starts_with(`[{"id":"f1","item":"stn","outcome":"passed","points":[` + first_point)
    expect eve.get("{vessel}/sheet?reference=a").text_at("error") == "unlocated"

    exported = eve.get("{vessel}/export")
    fit = exported.json_at("sensors.0.chain.4")
    expect fit.contains(`"convention":"ship","points":[` + first_point)
    expect not ["reference", "reading", "gives"].any(name => fit.contains(name))
    expect not exported.json_at("sensors.0").replace(fit, "").contains("rotation")
    expect exported.text_at("sensors.0.chain.5.gives") == "position"

    sam = hire(eve, vessel, "sam", "surveyor")
    expect upload(sam, vessel, [refitted("f2", "f1", corners())]).status() == 403
    expect upload(sam, vessel, [withdrawn("w", "f1")]).status() == 403
  })
}

test "a mark's clash stops the export, even if the mark is retired" with scenarios {
  misread_mast = [
    item("mast", "ship"),
    item("k", "mast", :mark),
    item("gps", "mast", :antenna),
    measured("m1", "mast", "ship", 0, [10.0, 0.0, -5.0]),
    point("k1", "k", "ship", 1, [10.0, 1.0, -5.0]),
    point("g1", "gps", "mast", 2, [0.0, 3.0, -4.0]),
    moved("move", "mast", 60),
    measured("m2", "mast", "ship", 61, [12.3, 0.0, -5.0]),
    point("k2", "k", "ship", 62, [12.0, 1.0, -5.0]),
  ]

  retired = entry_of("retire", :amendment(Amendment { item: "k", is_retired: true }))
  (entry, expected) = each(
    (retired, "refused for clashing k"),
    (corrected("fix", "m2", "ship", [12.0, 0.0, -5.0]), "gps 12 3 -9"),
    (settled("s", "k2", "k1"), "gps 12.3 3 -9"),
  )

  with_vessel(misread_mast, (eve, vessel) => {
    expect export_reply(eve, vessel) == "refused for clashing k"
    expect eve.get("{vessel}/items/gps").text_at("status") == "located"

    expect upload(eve, vessel, [entry]).status() == 200
    expect export_reply(eve, vessel) == expected
  })
}

test "a failed fit stops the export, though nothing rests on it" with scenarios {
  misread_antenna = deck(corners())[..10] + [
    point("g1", "gps", "ship", 0, [10.0, 3.3, -9.0]),
    fitted("f1", "stn", 10, [
      sight("a", -4.0, -3.0, 2.0),
      sight("b", 4.0, -3.0, 2.0),
      sight("c", 4.0, 3.0, 2.0),
      sight("d", -4.0, 3.0, 2.0),
      sight("gps", 6.0, 0.0, -7.0),
    ]),
  ]

  (entry, expected) = each(
    (as_point(corrected("fix", "g1", "ship", [10.0, 3.0, -9.0])), "gps 10 3 -9"),
    (withdrawn("w", "f1"), "gps 10 3.3 -9"),
  )

  with_vessel(misread_antenna, (eve, vessel) => {
    expect export_reply(eve, vessel) == "refused for failed fit f1"

    expect upload(eve, vessel, [entry]).status() == 200
    expect export_reply(eve, vessel) == expected
  })
}

test "a refusal gives all five kinds of reason at once" with scenarios {
  entries = ["a", "b", "c", "k", "u", "stn"].map(name => item(name, "ship", :mark)) + [
    item("gps", "ship", :antenna),
    point("a1", "a", "ship", 0, [0.0, 0.0, 0.0]),
    point("b1", "b", "ship", 0, [8.0, 0.0, 0.0]),
    point("c1", "c", "ship", 0, [8.0, 6.0, 0.0]),
    point("k1", "k", "ship", 0, [1.0, 1.0, 0.0]),
    point("k2", "k", "ship", 0, [1.0, 2.0, 0.0]),
    fitted("f1", "stn", 0, [
      sight("a", 0.0, 0.0, 0.0),
      sight("b", 9.0, 0.0, 0.0),
      sight("c", 9.0, 6.0, 0.0),
    ]),
    checked("t1", "a", "b", 0, 8.1),
    checked("t2", "a", "u", 0, 1.0),
  ]

  with_vessel(entries, (eve, vessel) => {
    expect export_reply(eve, vessel)
      == "refused for unsettled gps, clashing k, failed fit f1, failed check t1, waiting check t2"
  })
}

test "a retirement can't be withdrawn, but another amendment ends it" with scenarios {
  entries = [
    item("gps", "ship", :antenna),
    point("g1", "gps", "ship", 0, [10.0, 3.0, -9.0]),
    entry_of("retire", :amendment(Amendment { item: "gps", is_retired: true })),
  ]

  with_vessel(entries, (eve, vessel) => {
    exported = eve.get("{vessel}/export")
    expect exported.status() == 200 and exported.json_at("sensors") == "[]"

    refused = upload(eve, vessel, [withdrawn("w", "retire")])
    expect refused.status() == 400 and refused.text_at("error") == "invalid"
    expect refused.text_at("field") == "entries[0].withdraws"

    back = entry_of("back", :amendment(Amendment { item: "gps", is_retired: false }))
    expect upload(eve, vessel, [back]).status() == 200
    expect export_reply(eve, vessel) == "gps 10 3 -9"
  })
}

test "a fit or a correction of the wrong form is refused" with scenarios {
  with_vessel(deck(corners()), (eve, vessel) => {
    offset = `"offset":{"x":0,"y":0,"z":0}`
    fit = `"type":"fit","item":"stn","taken_at":"2026-05-04T09:10:00Z"`
    points = eve.get("{vessel}/entries").json_at("entries.10.entry.points")
    refit = `"type":"correction","corrects":"f1","points":` + points
    fix = `"type":"correction","corrects":"g1"`
    var refusals: List<(Text, Text)> = [
      ("{refit},\"reference\":\"ship\"", "reference"),
      ("{refit},{offset}", "offset"),
      (refit + `,"rotation":{"roll":0,"pitch":0,"yaw":0}`, "rotation"),
      ("{fix},{offset}", "reference"),
      ("{fix},\"reference\":\"ship\"", "offset"),
    ]

    for count in [2, 21] {
      listed = List.filled_by(count, n => "\{\"item\":\"k{n}\",{offset}}").join(",")
      refusals.push(("{fit},\"points\":[{listed}]", "points"))
    }

    for (fields, at_fault) in refusals {
      body = `{"entries":[{"id":"bad","convention":"ship",` + fields + "}]}"
      refused = eve.post("{vessel}/entries", body)
      expect refused.status() == 400 and refused.text_at("field") == "entries[0].{at_fault}"
    }

    expect eve.get("{vessel}/entries").int_at("entries.size") == 12
  })
}

test "the sheet and an item are shown from an origin, with readings as entered" with scenarios {
  with_vessel(lever_arms(), (eve, vessel) => {
    sheet = eve.get("{vessel}/sheet?origin=cog")
    mast = `{"x":8.000000,"y":0.000000,"z":-6.000000}`
    expect sheet.text_at("origin") == "cog" and sheet.text_at("reference") == "ship"
    expect sheet.json_at("items.0.offset") == `{"x":0.000000,"y":0.000000,"z":0.000000}`
    expect sheet.json_at("items.2.offset") == mast
    expect not eve.get("{vessel}/sheet").body.contains("origin")

    gps = eve.get("{vessel}/items/gps?origin=cog")
    expect gps.json_at("offset") == `{"x":8.000000,"y":3.000000,"z":-10.000000}`
    expect gps.text_at("chain.0.measurement") == "m1"
    expect gps.json_at("chain.0.result.offset") == mast
    expect gps.json_at("chain.0.reading.offset") == `{"x":10,"y":0,"z":-5}`
  })
}

test "an export names its origin, with its chain, only if one was chosen" with scenarios {
  with_vessel(lever_arms(), (eve, vessel) => {
    arms = eve.get("{vessel}/export?origin=mru")
    expect arms.text_at("origin") == "mru" and arms.text_at("reference") == "ship"
    expect arms.int_at("origin_chain.size") == 1 and arms.int_at("reference_chain.size") == 0
    expect arms.text_at("origin_chain.0.measurement") == "u1"

    from_ship = eve.get("{vessel}/export?origin=ship")
    expect from_ship.text_at("origin") == "ship" and from_ship.json_at("origin_chain") == "[]"

    plain = eve.get("{vessel}/export?reference=mru")
    expect plain.status() == 200 and not plain.body.contains("origin")
  })
}

test "lever arms are in any convention, and list those of the origin's chain" with scenarios {
  with_vessel(lever_arms(), (eve, vessel) => {
    expect eve.post("{vessel}/entries", total_station).status() == 200
    arms = eve.get("{vessel}/export?origin=cog&convention=station")
    expect arms.json_at("sensors.0.offset") == `{"x":4000.000000,"y":1000.000000,"z":2000.000000}`
    expect arms.json_at("sensors.0.rotation")
      == `{"roll":0.000000,"pitch":0.000000,"yaw":-90.000000}`
    expect arms.json_at("sensors.1.offset") == `{"x":3000.000000,"y":8000.000000,"z":10000.000000}`

    fix = `{"entries":[{"type":"correction","id":"fix","corrects":"c1","reference":"ship",`
      + `"convention":"station","offset":{"x":0,"y":2000,"z":-1500}}]}`
    expect eve.post("{vessel}/entries", fix).status() == 200
    expect eve.get("{vessel}/export?origin=cog").text_at("conventions.station.unit") == "mm"
  })
}

test "choosing an origin stores nothing" with scenarios {
  with_vessel(lever_arms(), (eve, vessel) => {
    routes = ["entries", "sheet", "items/gps", "export"]
    before = routes.map(route => eve.get("{vessel}/{route}").body)
    for route in routes[1..] {
      expect eve.get("{vessel}/{route}?origin=cog").status() == 200
    }

    expect routes.map(route => eve.get("{vessel}/{route}").body) == before
  })
}

test "an unknown or unlocated origin is refused, after any fault of the reference" with scenarios {
  with_vessel(lever_arms(), (eve, vessel) => {
    expect upload(eve, vessel, [moved("move", "cog", 60)]).status() == 200
    refusals = [
      ("origin=cog", 409, "origin"),
      ("origin=nobody", 400, "origin"),
      ("origin=", 400, "origin"),
      ("origin=nobody&reference=cog", 409, "reference"),
      ("origin=cog&reference=nobody", 400, "reference"),
      ("origin=mru&reference=gps", 409, "reference"),
      ("origin=cog&convention=mine", 409, "origin"),
    ]

    for route in ["sheet", "items/gps", "export"] {
      for (query, status, at_fault) in refusals {
        refused = eve.get("{vessel}/{route}?{query}")
        expect refused.status() == status and refused.text_at("field") == at_fault
        if status == 409 { expect refused.text_at("error") == "unlocated" }
      }

      expect eve.get("{vessel}/{route}").status() == 200
    }
  })
}

// Everyone declares the same mast, and measures it.
fn upload_share(client: TestClient, vessel: Str, share: Int) -> Reply {
  entries = [item("mast", "ship"), measured("share-{share}", "mast", "ship", 1, [0.1, 0.2, 0.3])]
  upload(client, vessel, entries)
}

test "whatever fails, uploads made at once are kept, and retries add nothing" with scenarios {
  with_vessel([], (eve, vessel) => {
    crew = [copy eve, hire(eve, vessel, "sam", "surveyor"), hire(eve, vessel, "sue", "surveyor")]
    replies = simulate(() => tasks.map_index(3, i => upload_share(crew[i], vessel, i)))

    saved = eve.get("{vessel}/entries")
    for i, reply in replies {
      if reply.end is :status(200) { expect saved.contains("share-{i}") }
    }

    retries = tasks.map_index(3, i => upload_share(crew[i], vessel, i))
    expect retries.all(reply => reply.status() == 200)
    expect eve.get("{vessel}/entries").int_at("entries.size") == 4
  })
}
