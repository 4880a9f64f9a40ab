// What the scenes have in common: people, vessels and the requests that they make.
import json
import server/scenarios { anonymous, as_user, Reply, TestClient }
import ../entry { Entry }
import ../export
import ../main { with_server }
import ../readout
import ../samples { item, measured }

pub fn sign_up(name: Str) -> TestClient {
  as_user(name).with_login(anonymous().post("/join", "name={name}&password={name}+password", :form))
}

// Returns the path of a new vessel.
pub fn add_vessel(engineer: TestClient, name: Str = "Petrel") -> Text {
  created = engineer.post("/vessels", json.object().put("name", name).finish())
  "/vessels/{created.text_at("id")}"
}

// Signs someone up, and has the engineer put them on the crew.
pub fn hire(engineer: TestClient, vessel: Str, name: Str, role: Str) -> TestClient {
  hired = sign_up(name)
  body = json.object().put("role", role).finish()
  expect engineer.put("{vessel}/crew/{name}", body).status() == 204
  hired
}

pub fn upload(client: TestClient, vessel: Str, entries: [Entry]) -> Reply {
  client.post("{vessel}/entries", json.object().put("entries", copy entries).finish())
}

// What the server's export says, in the words of `readout.exported`.
pub fn export_reply(engineer: TestClient, vessel: Str) -> Text {
  reply = engineer.get("{vessel}/export")
  if reply.status() == 200 {
    return readout.describe_sensors(json.decode<export.Export>(reply.body).sensors)
  }

  expect reply.status() == 409 and reply.text_at("error") == "not_ready"
  readout.describe_refusal(export.NotReady {
    unsettled_items: json.decode(reply.json_at("unsettled_items")),
    clashing_items: json.decode(reply.json_at("clashing_items")),
    failed_fits: json.decode(reply.json_at("failed_fits")),
    failed_checks: json.decode(reply.json_at("failed_checks")),
    waiting_checks: json.decode(reply.json_at("waiting_checks")),
  })
}

pub const total_station = `{"entries":[{"type":"convention","id":"station","unit":"mm",`
  + `"axes":{"x":"starboard","y":"forward","z":"up"},"order":"yaw_pitch_roll",`
  + `"roll":"port_up","pitch":"bow_up","yaw":"to_port"}]}`

// Runs a scene with the engineer eve, and the path of a vessel that she has given these entries.
pub fn with_vessel(entries: [Entry], scene: fn(TestClient, Str)) {
  with_server(() => {
    eve = sign_up("eve")
    vessel = add_vessel(eve)
    if not entries.is_empty() { expect upload(eve, vessel, entries).status() == 200 }
    scene(eve, vessel)
  })
}

// An antenna on a mast, and a motion sensor on the deck that was measured from the mast.
pub fn antenna_and_sensor() -> List<Entry> {
  [
    item("mast", "ship"),
    item("gps", "mast", :antenna),
    item("mru", "ship", :sensor),
    measured("m1", "mast", "ship", 1, [10.0, 0.0, -5.0]),
    measured("g1", "gps", "mast", 1, [0.0, 2.0, -1.0], yaw: 30.0),
    measured("u1", "mru", "mast", 1, [-3.0, 0.0, 5.0]),
  ]
}

// Runs a scene with eve, the surveyor sam, and a vessel on which he has entered those.
pub fn with_surveyor(scene: fn(TestClient, TestClient, Str)) {
  with_vessel([], (eve, vessel) => {
    sam = hire(eve, vessel, "sam", "surveyor")
    expect upload(sam, vessel, antenna_and_sensor()).json_at("changed") == `["mast","gps","mru"]`
    scene(eve, sam, vessel)
  })
}
