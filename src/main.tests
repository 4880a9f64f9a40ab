// These tests run the real server on a simulated network, disk and clock.
import server/access_test { Customer }
import server/request_search
import server/scenarios { TestClient, anonymous, as_user, kill, start }

fn with_server(scenario: fn()) { scenarios.run(main, scenario) }

fn sign_up(name: Str) -> TestClient {
  as_user(name).with_login(anonymous().post("/join", "name={name}&password={name}+password", :form))
}

fn log_in(name: Str) -> TestClient {
  as_user(name)
    .with_login(anonymous().post("/login", "name={name}&password={name}+password", :form))
}

test "a vessel is created once for each idempotency key, even across a crash" with scenarios {
  with_server(() => {
    eve = sign_up("eve").with_header("idempotency-key", "k")
    created = eve.post("/vessels", `{"name":"Petrel"}`)
    expect created.status() == 201 and created.text_at("role") == "engineer"

    kill()
    start([])
    expect eve.post("/vessels", `{"name":"Petrel"}`).text_at("id") == created.text_at("id")
    expect anonymous().post("/vessels", `{"name":"Petrel"}`).status() == 401
  })
}

// Creates one vessel and its crew. The tests below find each route by themselves.
fn set_up_customer(name: Str) -> Customer {
  (engineer, spare) = (sign_up(name), log_in(name))
  Customer { people: [engineer], leavers: [(spare, spare.new_request("POST", "/logout", ""))] }
}

test "each route keeps crews apart" with scenarios {
  set_time_limit(5m)
  access_test.run(with_server, set_up_customer)
}

test "no sequence of requests breaks a rule or panics" (seed: request_search.Seed) with scenarios {
  request_search.run(with_server, seed, set_up_customer)
}
