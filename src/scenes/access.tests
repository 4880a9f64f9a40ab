// Who can see and do what. The access test and the request search find each route by themselves.
import json
import server/access_test { Customer }
import server/request_search
import server/scenarios { anonymous }
import server/two_worlds
import ../convention { Axes, Convention, Direction, Order, Unit }
import ../entry { Amendment, Check, Entry, Id, Kind }
import ../main { with_server }
import ../samples {
  checked, corrected, entry_of, fitted, item, measured, minute, moved, point, refitted, settled,
  sight, withdrawn,
}
import ./helpers { add_vessel, hire, sign_up, total_station, upload, with_surveyor }

// Every direction, unit, sense, order and kind is in one of these.
fn every_choice() -> List<Entry> {
  var entries = List<Entry>()
  for n, order in Order.all {
    entries.push(entry_of(order.name, :convention(Convention {
      axes: Axes {
        x: Direction.all[n],
        y: Direction.all[(n + 2) % 6],
        z: Direction.all[(n + 4) % 6],
      },
      unit: Unit.all[n % Unit.all.size],
      roll: if n % 2 == 0 { :port_up } else { :starboard_up },
      pitch: if n % 2 == 0 { :bow_up } else { :bow_down },
      yaw: if n % 2 == 0 { :to_starboard } else { :to_port },
      order,
    })))
  }

  entries + Kind.all.map(kind => Entry { ..item(kind.name, "ship", kind), note: "by the funnel" })
}

// The access test below makes up entries with parallel axes or unknown names, which are refused
// whatever its set-up sends. This tries the ones that its "Not tested" note lists.
test "every kind of entry is taken from the crew, and from nobody else" with scenarios {
  with_surveyor((eve, sam, vessel) => {
    (bo, leaver) = (sign_up("bo"), hire(eve, vessel, "ida", "engineer"))
    other = add_vessel(bo)
    expect eve.delete("{vessel}/crew/ida").status() == 204

    tape = Check {
      between: ["gps", "mru"],
      taken_at: minute(2),
      distance: 700.0,
      unit: :cm,
      tolerance_mm: 9,
    }

    sights = [
      sight("ship", 0.0, 0.0, 0.0),
      sight("mast", 1.0, 0.0, 0.0),
      sight("mru", 0.0, 1.0, 0.0),
    ]
    for_crew = every_choice() + [
      measured("g2", "gps", "mast", 2, [0.0; 3]),
      corrected("fix", "g2", "mast", [1.0; 3]),
      entry_of("tape", :check(tape)),
      moved("move", "mru", 5, onto: "mast"),
      withdrawn("mistake", "move"),
      point("u2", "mru", "mast", 2, [0.0; 3]),
      fitted("fit", "gps", 2, sights),
      refitted("refit", "fit", sights),
    ]

    for_engineers = [
      settled("choice", "g1", "fix"),
      entry_of("retire", :amendment(Amendment {
        item: "mru",
        kind: :mark,
        mount: "mast",
        is_retired: true,
      })),
    ]

    for entry in for_crew + for_engineers {
      expect upload(anonymous(), vessel, [entry]).status() == 401
      for outsider in [bo, leaver] {
        refused = upload(outsider, vessel, [entry])
        expect refused.status() == 404
          and refused.body == upload(outsider, "/vessels/none", [entry]).body
      }

      is_restricted = for_engineers.has(entry)
      if is_restricted { expect upload(sam, vessel, [entry]).status() == 403 }
      revision = upload(if is_restricted { eve } else { sam }, vessel, [entry]).int_at("revision")
      listed = sam.get("{vessel}/entries?after={revision - 1}")
      expect json.decode<Entry>(listed.json_at("entries.0.entry")) == entry
      expect upload(bo, vessel, [entry]).status() == 404  // even as a repeat
    }

    expect bo.get("{other}/entries").int_at("entries.size") == 0
  })
}

// Creates one vessel and its crew.
fn set_up_customer(name: Str) -> Customer {
  engineer = sign_up(name)
  vessel = add_vessel(engineer, name)
  surveyor = hire(engineer, vessel, "{name}-surveyor", "surveyor")
  spare = hire(engineer, vessel, "{name}-spare", "engineer")

  // Every kind of entry, for the request search to vary.
  survey = [
    item(name, "ship", :sensor),
    measured("{name}-1", name, "ship", 1, [1.0, 2.0, 3.0]),
    moved("{name}-move", name, 2, onto: "ship"),
    measured("{name}-2", name, "ship", 3, [3.0, 4.0, 0.0]),
    measured("{name}-3", name, "ship", 3, [4.0, 4.0, 0.0]),
    corrected("{name}-fix", "{name}-3", "ship", [5.0, 4.0, 0.0]),
    checked("{name}-check", name, "ship", 4, 5.0),
    item("{name}-mark", "ship", :mark),
    point("{name}-4", "{name}-mark", "ship", 4, [3.0, 0.0, 0.0]),
    item("{name}-station", "ship", :mark),
    fitted("{name}-fit", "{name}-station", 4, [
      sight("ship", 0.0, 0.0, 2.0),
      sight("{name}-mark", 3.0, 0.0, 2.0),
      sight(name, 3.0, 4.0, 2.0),
    ]),
  ]

  expect upload(surveyor, vessel, survey).status() == 200
  expect surveyor.post("{vessel}/entries", total_station).status() == 200
  review = [
    settled("{name}-choice", "{name}-2", "{name}-fix"),
    withdrawn("{name}-mistake", "{name}-1"),
    entry_of("{name}-kind", :amendment(Amendment { item: Id(name), kind: :antenna })),
  ]

  expect upload(engineer, vessel, review).status() == 200
  Customer {
    people: [engineer, surveyor],
    refused: [
      (surveyor, "PUT DELETE /vessels/:vessel/crew/:name"),
      (surveyor, "GET /vessels/:vessel/export"),
    ],
    leavers: [(spare, engineer.new_request("DELETE", "{vessel}/crew/{name}-spare", ""))],
  }
}

test "each route keeps crews apart" with scenarios {
  set_time_limit(5m)

  // Surveyors work for many ships, so an engineer may put any account on their own crew.
  access_test.run(with_server, set_up_customer, [
    :shared_input("PUT /vessels/:vessel/crew/:name", "name"),
  ])
}

test "an outsider can't tell that a vessel exists" with scenarios {
  two_worlds.run(with_server, worlds => {
    (eve, bo) = (sign_up("eve"), sign_up("bo"))
    created = worlds.secretly(
      owner: eve,
      outsiders: [bo, anonymous()],
      () => eve.post("/vessels", `{"name":"Petrel"}`),
    )

    for outsider in [copy bo, anonymous()] {
      _ = upload(outsider, "/vessels/{created.text_at("id")}", [item("mast", "ship")])
    }

    _ = add_vessel(bo)
  })
}

test "neither an outsider nor someone who has left can tell what a survey has in it"
    with scenarios {
  set_time_limit(5m)
  two_worlds.run(with_server, worlds => {
    (eve, bo) = (sign_up("eve"), sign_up("bo"))
    (vessel, other) = (add_vessel(eve), add_vessel(bo))
    sam = hire(eve, vessel, "sam", "engineer")
    expect eve.delete("{vessel}/crew/sam").status() == 204
    _ = worlds.secretly(owner: eve, outsiders: [bo, sam, anonymous()], () => upload(eve, vessel, [
      item("mast", "ship"),
    ]))
    expect upload(sam, vessel, [item("mast", "ship", :mark)]).status() == 404
    expect upload(bo, other, [item("mast", "ship")]).int_at("added") == 1
    worlds.also_get([
      "{vessel}/items/mast",
      "{vessel}/export?reference=mast",
      "{vessel}/sheet?origin=mast",
    ])
  })
}

test "no sequence of requests breaks a rule or panics" (seed: request_search.Seed) with scenarios {
  request_search.run(with_server, seed, set_up_customer)
}
