// Starts the real server on a simulated network, disk and clock, for the tests in scenes/.
import server/scenarios
import server/verbs { Verbs }

pub fn with_server(scenario: fn()) { scenarios.run(main, scenario) }

// The server, with one more route that makes accounts as earlier builds did, by any name.
fn main_with_old_sign_up() {
  with saved_state.Store = database.open() {
    http.serve(
      "127.0.0.1",
      8090,
      http.Config {},
      sign_in,
      http.coded_errors,
      add_routes_with_old_sign_up,
      store: database.upkeep(),
    )
  }
}

pub fn with_old_sign_up(scene: fn()) {
  scenarios.run(() => {
    main_with_old_sign_up() catch _ { return 1 }
    0
  }, scene)
}

fn add_routes_with_old_sign_up(edit router: http.Router<Text>) {
  add_routes(edit router)
  router.with(members.slow, group => {
    group.write("POST /old-join", (_: http.Anyone<http.NoLimit>, request: http.Request) => {
      members.sign_up_by_name(request, database)
    })
  })
}
