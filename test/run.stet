// Fills a vessel to every limit at once in the built server, and then kills it and reads it back.
import exec
import json { Json }
import settings
import unix
import web

data Joined is Json { token: Text }
data Vessel is Json { id: Text }
data Receipt is Json { revision: Int }

const items = 500
const moves = 500
const max_entries = 10_000
const max_depth = 20
const max_chain = 64
const max_points = 20

// Starts the server, and waits until it says that it's ready.
fn start() -> exec.Child {
  program = settings.program("PROGRAM") else panic("PROGRAM isn't set")
  options = exec.Start { output: :pipe, error: :inherit, overrides: exec.any_environment() }
  :started(server) = exec.start(program, options) else panic("the server didn't start")
  if Exec.stream(server, :output)?.next() is none { panic("the server didn't start") }
  server
}

fn name(item: Int) -> Text {
  if item == 0 { "ship" } else { "{item}".pad_start(64, 'i') }
}

fn time(minute: Int) -> Text { "{Moment.from_seconds(minute * 60)}" }

// Each entry has the longest id and note.
fn entry(kind: Str, id: Str, fields: Str) -> Text {
  note = "n".repeat(1000)
  "\{\"type\":\"{kind}\",\"id\":\"{id.pad_start(64, 'e')}\",\"note\":\"{note}\",{fields}}"
}

// Puts the item `x` metres forward of the one before it, up to the end of the longest chain.
fn measurement(number: Int, item: Int, minute: Int, x: F64) -> Text {
  reading(number, item, min(item, max_chain) - 1, minute, x)
}

fn reading(number: Int, item: Int, from: Int, minute: Int, x: F64) -> Text {
  reference = name(from)
  fields =
    "\"item\":\"{name(item)}\",\"reference\":\"{reference}\",\"taken_at\":\"{time(minute)}\","
      + "\"convention\":\"ship\",\"offset\":\{\"x\":{x},\"y\":0,\"z\":0},"
      + `"rotation":{"roll":0,"pitch":0,"yaw":0}`
  entry("measurement", "{number}", fields)
}

// Moves the first item a metre forward each minute, as often as is allowed, and reads it each time.
fn add_moves(edit entries: List<Text>, from_x: Int) {
  for move in 1..=moves {
    fields = "\"item\":\"{name(1)}\",\"moved_at\":\"{time(move)}\""
    entries.push(entry("move", "{entries.size}", fields))
    entries.push(measurement(entries.size, 1, move, F64(from_x + move)))
  }
}

// Everything rides on the first item, which is moved a metre forward again and again.
fn largest_survey() -> List<Text> {
  var entries = List<Text>()
  for item in 1..=items {
    mount = name(min(item, max_depth) - 1)
    entries.push(entry("item", name(item), "\"kind\":\"sensor\",\"mount\":\"{mount}\""))
    entries.push(measurement(entries.size, item, 0, 1.0))
  }

  add_moves(edit entries, from_x: 1)

  while entries.size < max_entries {
    item = 2 + entries.size / 2 % (items - 1)
    entries.push(measurement(entries.size, item, 0, 1.0))
    fields = "\"between\":[\"{name(1)}\",\"{name(item)}\"],\"taken_at\":\"{time(0)}\","
      + "\"distance\":{min(item, max_chain) - 1},\"unit\":\"m\""
    entries.push(entry("check", "{entries.size}", fields))
  }

  entries
}

// One sensor has nearly every entry. They all agree, but for the last one and those furthest from
// it.
fn crowded_survey() -> List<Text> {
  var entries: List<Text> = [entry("item", name(1), `"kind":"sensor","mount":"ship"`)]
  while entries.size < max_entries - 1 {
    entries.push(measurement(entries.size, 1, 0, F64(entries.size) * 0.000_000_4))
  }

  entries + [measurement(entries.size, 1, 0, -0.001_002)]
}

// Every sensor on a mast is read again and again as that's moved. Only the first reading is out.
fn remeasured_survey() -> List<Text> {
  var entries = List<Text>()
  for item in 1..=max_depth {
    entries.push(entry("item", name(item), "\"kind\":\"sensor\",\"mount\":\"{name(item - 1)}\""))
  }

  entries.push(measurement(entries.size, 2, 0, 1.3))
  add_moves(edit entries, from_x: 0)

  while entries.size < max_entries {
    (item, minute) = (2 + entries.size % (max_depth - 1), 1 + entries.size % moves)
    entries.push(measurement(entries.size, item, minute, 1.0))
  }

  entries
}

// The first twenty items are marks in two rows, and this is where each is, less `back` metres.
fn mark_offset(mark: Int, back: Int) -> Text {
  "\"offset\":\{\"x\":{mark - back},\"y\":{mark % 2},\"z\":0}"
}

// Every other item is fitted to all of the marks, again and again.
fn fitted_survey() -> List<Text> {
  var entries = List<Text>()
  taken = "\"taken_at\":\"{time(0)}\",\"convention\":\"ship\""
  for item in 1..=items {
    kind = if item <= max_points { "mark" } else { "sensor" }
    entries.push(entry("item", name(item), "\"kind\":\"{kind}\",\"mount\":\"ship\""))
    if item > max_points { continue }
    fields = "\"item\":\"{name(item)}\",\"reference\":\"ship\",{taken},{mark_offset(item, 0)}"
    entries.push(entry("measurement", "{entries.size}", fields))
  }

  while entries.size < max_entries {
    item = items - entries.size % (items - max_points)
    points =
      List.filled_by(max_points, n => "\{\"item\":\"{name(n + 1)}\",{mark_offset(n + 1, item)}}")
    fields = "\"item\":\"{name(item)}\",{taken},\"points\":[{points.join(",")}]"
    entries.push(entry("fit", "{entries.size}", fields))
  }

  entries
}

// The second item has two readings 300 mm apart on the first, which is moved again and again. The
// rest are read from both. Their readings clash before the first move, and agree after it.
fn outlasting_survey() -> List<Text> {
  var entries = List<Text>()
  for item in 1..=items {
    mount = name(min(item - 1, 1))
    entries.push(entry("item", name(item), "\"kind\":\"sensor\",\"mount\":\"{mount}\""))
  }

  entries.push(reading(entries.size, 1, 0, 0, 0.0))
  entries.push(reading(entries.size, 2, 0, 0, 1.0))
  entries.push(reading(entries.size, 2, 1, 0, 1.3))
  add_moves(edit entries, from_x: 0)

  while entries.size < max_entries {
    (item, reference) = (3 + entries.size / 2 % (items - 2), 1 + entries.size % 2)
    entries.push(reading(entries.size, item, reference, 0, if reference == 1 { 3.3 } else { 2.0 }))
  }

  entries
}

// Returns the id of a new vessel that has these entries.
fn fill_vessel(api: web.Client, entries: [Text], per_upload: Int = 1250) -> Text {
  vessel = api.post_json<Vessel>("/vessels", `{"name":"Petrel"}`).id
  var revision = 0
  for batch in entries.chunks(per_upload) {
    body = json.parse("\{\"entries\":[{batch.join(",")}]}").root().tree()
    revision = api.post_json<Receipt>("/vessels/{vessel}/entries", json.encode(body)).revision
  }

  if revision != max_entries { panic("not every entry was added") }
  vessel
}

// Reads a vessel's first sensor by each route, with its last sensor as the origin.
fn check_lever_arms(api: web.Client, vessel: Str, first_sensor: Int, behind_last: Int) {
  origin = name(items)
  sheet = get_large(api, "/vessels/{vessel}/sheet?origin={origin}")
  item = get_large(api, "/vessels/{vessel}/items/{name(first_sensor)}?origin={origin}")
  exported = get_large(api, "/vessels/{vessel}/export?origin={origin}")
  for shown in [
    sheet.at("items").item(first_sensor - 1),
    item.root(),
    exported.at("sensors").item(0),
  ] {
    if shown.at("offset").at("x").float() != F64(-behind_last) { panic("a lever arm is wrong") }
  }
}

fn get_large(api: web.Client, path: Url) -> json.Doc {
  json.parse(api.request(path, web.Request { max_body: 100_000_000 }).body)
}

fn main() {
  url = settings.url("URL") else panic("URL isn't set")
  var api = web.Client { site: web.site(url) }, server = start()
  token = api.post_json<Joined>("/join", `{"name":"eve","password":"a long password"}`).token
  api.auth = web.bearer_from_secret(copy token, url)
  vessel = fill_vessel(api, largest_survey())
  crowded = api.get_json<json.Tree>("/vessels/{fill_vessel(api, crowded_survey())}/sheet")
  if crowded.at("clashes").items().count() != 1 { panic("a clash is lost in the crowd") }
  remeasured = api.get_json<json.Tree>("/vessels/{fill_vessel(api, remeasured_survey())}/sheet")
  if remeasured.at("clashes").items().count() != 1 { panic("a clash is lost among the moves") }
  outlasting = get_large(api, "/vessels/{fill_vessel(api, outlasting_survey())}/sheet")
  if outlasting.at("clashes").items().count() != items - 1 { panic("a move has ended a clash") }
  fitted = fill_vessel(api, fitted_survey(), per_upload: 550)

  _ = exec.stop(server, :kill, 0s)
  server = start()

  sheet = api.get_json<json.Tree>("/vessels/{vessel}/sheet")
  if sheet.at("checks").items().count() != 4000 { panic("the checks are lost") }

  last = api.get_json<json.Tree>("/vessels/{vessel}/items/{name(items)}")
  if last.at("chain").items().count() != max_chain { panic("the chain is incomplete") }

  exported = get_large(api, "/vessels/{vessel}/export")
  x = exported.at("sensors").item(items - 1).at("offset").at("x").float()
  if x != F64(moves + max_chain) { panic("the last sensor didn't follow its mount") }

  check_lever_arms(api, vessel, first_sensor: 1, behind_last: max_chain - 1)
  check_lever_arms(api, fitted, first_sensor: max_points + 1, behind_last: items - max_points - 1)

  fits = get_large(api, "/vessels/{fitted}/sheet")
  if fits.at("fits").items().count() != max_entries - items - max_points { panic("a fit is lost") }
  if fits.at("items").item(items - 1).at("offset").at("x").float() != F64(items) {
    panic("the last sensor isn't where it was fitted")
  }

  // On Windows, :term is a kill.
  stopped = exec.stop(server, :term, 10s)
  if stopped is not :exited(0) and Process.system() is not :windows {
    panic("the server didn't stop cleanly")
  }
}
