// Lever arms, which are offsets from a chosen origin.
import server/scenarios
import ../samples { lever_arms, moved }
import ./helpers { total_station, upload, with_vessel }

test "the sheet and an item are shown from an origin, with readings as entered" with scenarios {
  with_vessel(lever_arms(), (eve, vessel) => {
    sheet = eve.get("{vessel}/sheet?origin=cog")
    mast = `{"x":8.000000,"y":0.000000,"z":-6.000000}`
    expect sheet.text_at("origin") == "cog" and sheet.text_at("reference") == "ship"
    expect sheet.json_at("items.0.offset") == `{"x":0.000000,"y":0.000000,"z":0.000000}`
    expect sheet.json_at("items.2.offset") == mast
    expect not eve.get("{vessel}/sheet").body.contains("origin")

    gps = eve.get("{vessel}/items/gps?origin=cog")
    expect gps.json_at("offset") == `{"x":8.000000,"y":3.000000,"z":-10.000000}`
    expect gps.text_at("chain.0.measurement") == "m1"
    expect gps.json_at("chain.0.result.offset") == mast
    expect gps.json_at("chain.0.reading.offset") == `{"x":10,"y":0,"z":-5}`
  })
}

test "an export names its origin, with its chain, only if one was chosen" with scenarios {
  with_vessel(lever_arms(), (eve, vessel) => {
    arms = eve.get("{vessel}/export?origin=mru")
    expect arms.text_at("origin") == "mru" and arms.text_at("reference") == "ship"
    expect arms.int_at("origin_chain.size") == 1 and arms.int_at("reference_chain.size") == 0
    expect arms.text_at("origin_chain.0.measurement") == "u1"

    from_ship = eve.get("{vessel}/export?origin=ship")
    expect from_ship.text_at("origin") == "ship" and from_ship.json_at("origin_chain") == "[]"

    plain = eve.get("{vessel}/export?reference=mru")
    expect plain.status() == 200 and not plain.body.contains("origin")
  })
}

test "lever arms are in any convention, and list those of the origin's chain" with scenarios {
  with_vessel(lever_arms(), (eve, vessel) => {
    expect eve.post("{vessel}/entries", total_station).status() == 200
    arms = eve.get("{vessel}/export?origin=cog&convention=station")
    expect arms.json_at("sensors.0.offset") == `{"x":4000.000000,"y":1000.000000,"z":2000.000000}`
    expect arms.json_at("sensors.0.rotation")
      == `{"roll":0.000000,"pitch":0.000000,"yaw":-90.000000}`
    expect arms.json_at("sensors.1.offset") == `{"x":3000.000000,"y":8000.000000,"z":10000.000000}`

    fix = `{"entries":[{"type":"correction","id":"fix","corrects":"c1","reference":"ship",`
      + `"convention":"station","offset":{"x":0,"y":2000,"z":-1500}}]}`
    expect eve.post("{vessel}/entries", fix).status() == 200
    expect eve.get("{vessel}/export?origin=cog").text_at("conventions.station.unit") == "mm"
  })
}

test "choosing an origin stores nothing" with scenarios {
  with_vessel(lever_arms(), (eve, vessel) => {
    routes = ["entries", "sheet", "items/gps", "export"]
    before = routes.map(route => eve.get("{vessel}/{route}").body)
    for route in routes[1..] {
      expect eve.get("{vessel}/{route}?origin=cog").status() == 200
    }

    expect routes.map(route => eve.get("{vessel}/{route}").body) == before
  })
}

test "an unknown or unlocated origin is refused, after any fault of the reference" with scenarios {
  with_vessel(lever_arms(), (eve, vessel) => {
    expect upload(eve, vessel, [moved("move", "cog", 60)]).status() == 200
    refusals = [
      ("origin=cog", 409, "origin"),
      ("origin=nobody", 400, "origin"),
      ("origin=", 400, "origin"),
      ("origin=nobody&reference=cog", 409, "reference"),
      ("origin=cog&reference=nobody", 400, "reference"),
      ("origin=mru&reference=gps", 409, "reference"),
      ("origin=cog&convention=mine", 409, "origin"),
    ]

    for route in ["sheet", "items/gps", "export"] {
      for (query, status, at_fault) in refusals {
        refused = eve.get("{vessel}/{route}?{query}")
        expect refused.status() == status and refused.text_at("field") == at_fault
        if status == 409 { expect refused.text_at("error") == "unlocated" }
      }

      expect eve.get("{vessel}/{route}").status() == 200
    }
  })
}
