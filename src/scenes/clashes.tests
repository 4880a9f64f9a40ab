// Readings that clash, and how an engineer settles them.
import server/scenarios
import ../entry { Amendment }
import ../main { with_server }
import ../samples {
  antenna_on_mast, corrected, entry_of, item, mast_moves, measured, moved, point, settled,
  withdrawn,
}
import ./helpers {
  antenna_and_sensor, export_reply, hire, sign_up, upload, with_surveyor, with_vessel,
}

test "a vessel's own tolerance decides what clashes" with scenarios {
  with_server(() => {
    eve = sign_up("eve")
    id = eve.post("/vessels", `{"name":"Petrel","tolerance":{"mm":20}}`).text_at("id")
    vessel = "/vessels/{id}"
    _ = upload(
      eve,
      vessel,
      antenna_and_sensor() + [measured("m2", "mast", "ship", 2, [10.02, 0.0, -5.0])],
    )
    expect eve.get("{vessel}/sheet").int_at("clashes.size") == 0

    _ = upload(eve, vessel, [measured("m3", "mast", "ship", 3, [10.03, 0.0, -5.0])])
    sheet = eve.get("{vessel}/sheet")
    expect sheet.text_at("clashes.0.item") == "mast"
    expect sheet.text_at("clashes.0.measurements.2.id") == "m1"
    expect sheet.json_at("clashes.0.measurements.2.gap.mm") == "30.000000"
    expect sheet.text_at("items.1.status") == "provisional"
  })
}

test "an engineer settles a clash, but not across a move" with scenarios {
  with_surveyor((eve, sam, vessel) => {
    _ = upload(sam, vessel, [measured("g2", "gps", "mast", 2, [0.0, 3.0, -1.0])])
    expect upload(sam, vessel, [settled("s", "g1", "g2")]).status() == 403
    expect upload(eve, vessel, [settled("s", "g1", "g2")]).json_at("changed") == `["gps"]`
    sheet = sam.get("{vessel}/sheet")
    expect sheet.int_at("clashes.size") == 0 and sheet.json_at("items.1.offset.y") == "2.000000"

    _ = upload(sam, vessel, [moved("move", "mast", 5), measured("g3", "gps", "ship", 6, [0.0; 3])])
    refused = upload(eve, vessel, [settled("s2", "g1", "g3")])
    expect refused.text_at("error") == "across_move"
      and refused.text_at("field") == "entries[0].over"

    // Someone who is no longer an engineer can't take back their own settlement.
    _ = hire(eve, vessel, "ida", "engineer")
    expect eve.put("{vessel}/crew/eve", `{"role":"surveyor"}`).status() == 204
    expect upload(eve, vessel, [withdrawn("w", "s")]).status() == 403
  })
}

test "across a mount's move, an engineer can keep only the later reading" with scenarios {
  entries = antenna_on_mast() + mast_moves() + [
    item("mru", "ship", :sensor),
    measured("u1", "mru", "gps", 2, [0.0, 0.0, 9.0]),
    measured("g2", "gps", "mast", 62, [0.0, 3.3, -4.0]),
  ]

  with_vessel(entries, (eve, vessel) => {
    expect upload(eve, vessel, [settled("s", "g1", "g2")]).text_at("error") == "across_move"
    across_own = [moved("own", "gps", 61), settled("s", "g2", "g1")]
    expect upload(eve, vessel, across_own).text_at("error") == "across_move"

    expect upload(eve, vessel, [settled("s", "g2", "g1")]).status() == 200
    exported = eve.get("{vessel}/export")
    expect exported.json_at("sensors.0.offset") == `{"x":12.000000,"y":3.300000,"z":-9.000000}`
    expect exported.json_at("sensors.1.offset") == `{"x":10.000000,"y":3.300000,"z":0.000000}`
    expect exported.text_at("sensors.1.chain.1.settlement") == "s"
  })
}

test "a mark's clash stops the export, even if the mark is retired" with scenarios {
  misread_mast = [
    item("mast", "ship"),
    item("k", "mast", :mark),
    item("gps", "mast", :antenna),
    measured("m1", "mast", "ship", 0, [10.0, 0.0, -5.0]),
    point("k1", "k", "ship", 1, [10.0, 1.0, -5.0]),
    point("g1", "gps", "mast", 2, [0.0, 3.0, -4.0]),
    moved("move", "mast", 60),
    measured("m2", "mast", "ship", 61, [12.3, 0.0, -5.0]),
    point("k2", "k", "ship", 62, [12.0, 1.0, -5.0]),
  ]

  retired = entry_of("retire", :amendment(Amendment { item: "k", is_retired: true }))
  (entry, expected) = each(
    (retired, "refused for clashing k"),
    (corrected("fix", "m2", "ship", [12.0, 0.0, -5.0]), "gps 12 3 -9"),
    (settled("s", "k2", "k1"), "gps 12.3 3 -9"),
  )

  with_vessel(misread_mast, (eve, vessel) => {
    expect export_reply(eve, vessel) == "refused for clashing k"
    expect eve.get("{vessel}/items/gps").text_at("status") == "located"

    expect upload(eve, vessel, [entry]).status() == 200
    expect export_reply(eve, vessel) == expected
  })
}
