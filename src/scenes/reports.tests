// The sheet, an item and the export, and the checks that an export waits for.
import server/scenarios
import ../samples {
  antenna_on_mast, checked, corrected, fitted, item, mast_moves, measured, point, sight, withdrawn,
}
import ./helpers { export_reply, total_station, upload, with_surveyor, with_vessel }

test "the sheet describes items from any mark, in any convention" with scenarios {
  with_surveyor((_, sam, vessel) => {
    plain = sam.get("{vessel}/sheet")
    expect plain.json_at("items.1.offset") == `{"x":10.000000,"y":2.000000,"z":-6.000000}`
    expect plain.json_at("items.1.mounts") == `["mast","ship"]`

    expect sam.post("{vessel}/entries", total_station).json_at("changed") == "[]"
    other = sam.get("{vessel}/sheet?reference=mru&convention=station")
    expect other.json_at("items.1.offset") == `{"x":2000.000000,"y":3000.000000,"z":6000.000000}`
    expect other.json_at("items.1.rotation")
      == `{"roll":0.000000,"pitch":0.000000,"yaw":-30.000000}`
    expect sam.get("{vessel}/sheet?reference=keel").text_at("field") == "reference"
    expect sam.get("{vessel}/sheet?convention=mine").text_at("field") == "convention"
  })
}

test "an item is shown with its chain" with scenarios {
  with_surveyor((_, sam, vessel) => {
    gps = sam.get("{vessel}/items/gps?reference=mru")
    expect gps.text_at("status") == "located" and gps.json_at("offset.x") == "3.000000"
    expect gps.text_at("chain.0.item") == "mast" and gps.text_at("chain.1.by") == "sam"
    expect sam.get("{vessel}/items/keel").status() == 404
  })
}

test "an engineer exports once the checks pass" with scenarios {
  with_surveyor((eve, sam, vessel) => {
    expect sam.get("{vessel}/export").status() == 403
    _ = upload(sam, vessel, [checked("tape", "gps", "mru", 2, 9.0)])
    expect sam.get("{vessel}/sheet").json_at("checks.0.difference_mm") == "2000.000000"
    refused = eve.get("{vessel}/export")
    expect refused.status() == 409 and refused.json_at("failed_checks") == `["tape"]`

    _ = upload(sam, vessel, [corrected("fix", "g1", "mast", [0.0, 6.0, -1.0])])
    _ = sam.post("{vessel}/entries", total_station)
    exported = eve.get("{vessel}/export?reference=mru&convention=station")
    expect exported.json_at("sensors.0.offset")
      == `{"x":6000.000000,"y":3000.000000,"z":6000.000000}`
    expect exported.text_at("sensors.0.chain.1.corrects") == "g1"
    expect exported.text_at("checks.0.outcome") == "passed"
  })
}

test "a check whose end is withdrawn stops the export, until that's located again" with scenarios {
  entries = antenna_on_mast() + [
    item("k", "ship", :mark),
    measured("k1", "k", "ship", 0, [10.0, 0.0, -5.0]),
    checked("c", "k", "gps", 2, 6.0),
  ]

  with_vessel(entries, (eve, vessel) => {
    expect eve.get("{vessel}/sheet").json_at("checks.0.difference_mm") == "1000.000000"
    _ = upload(eve, vessel, [withdrawn("w", "k1")])
    refused = eve.get("{vessel}/export")
    expect refused.status() == 409 and refused.text_at("error") == "not_ready"
    expect refused.json_at("waiting_checks") == `["c"]`
    expect refused.json_at("failed_checks") == "[]" and refused.json_at("unsettled_items") == "[]"

    _ = upload(eve, vessel, [measured("k2", "k", "ship", 5, [10.0, 3.0, -3.0])])
    expect eve.get("{vessel}/export").text_at("checks.0.outcome") == "passed"
  })
}

test "a check whose end is read from nowhere stops the export, until it's withdrawn"
    with scenarios {
  entries = antenna_on_mast() + mast_moves() + [
    item("k", "mast", :mark),
    item("stn", "ship", :mark),
    measured("k1", "k", "mast", 2, [0.0, 3.0, 0.0]),
    checked("c", "k", "gps", 62, 5.0),
  ]

  with_vessel(entries, (eve, vessel) => {
    failed = eve.get("{vessel}/export")
    _ = upload(eve, vessel, [measured("k2", "k", "stn", 63, [1.0, 0.0, 0.0])])
    sheet = eve.get("{vessel}/sheet")
    expect sheet.text_at("items.2.status") == "waiting"
    expect sheet.text_at("checks.0.outcome") == "waiting"
    waiting = eve.get("{vessel}/export")
    expect waiting.status() == 409 and waiting.json_at("waiting_checks") == `["c"]`
    expect failed.json_at("failed_checks") == `["c"]` and failed.json_at("waiting_checks") == "[]"

    _ = upload(eve, vessel, [withdrawn("w", "c")])
    expect eve.get("{vessel}/export").json_at("sensors.0.offset")
      == `{"x":12.000000,"y":3.000000,"z":-9.000000}`
  })
}

test "a refusal gives all five kinds of reason at once" with scenarios {
  entries = ["a", "b", "c", "k", "u", "stn"].map(name => item(name, "ship", :mark)) + [
    item("gps", "ship", :antenna),
    point("a1", "a", "ship", 0, [0.0, 0.0, 0.0]),
    point("b1", "b", "ship", 0, [8.0, 0.0, 0.0]),
    point("c1", "c", "ship", 0, [8.0, 6.0, 0.0]),
    point("k1", "k", "ship", 0, [1.0, 1.0, 0.0]),
    point("k2", "k", "ship", 0, [1.0, 2.0, 0.0]),
    fitted("f1", "stn", 0, [
      sight("a", 0.0, 0.0, 0.0),
      sight("b", 9.0, 0.0, 0.0),
      sight("c", 9.0, 6.0, 0.0),
    ]),
    checked("t1", "a", "b", 0, 8.1),
    checked("t2", "a", "u", 0, 1.0),
  ]

  with_vessel(entries, (eve, vessel) => {
    expect export_reply(eve, vessel)
      == "refused for unsettled gps, clashing k, failed fit f1, failed check t1, waiting check t2"
  })
}
