// Vessels, and who is on their crews.
import tasks
import server/scenarios { anonymous, kill, start }
import ../main { with_server }
import ./helpers { add_vessel, hire, sign_up, with_vessel }

test "a vessel is created once for each idempotency key, even across a crash" with scenarios {
  with_server(() => {
    eve = sign_up("eve").with_header("idempotency-key", "k")
    created = eve.post("/vessels", `{"name":"Petrel"}`)
    expect created.status() == 201 and created.text_at("role") == "engineer"

    kill()
    start([])
    expect eve.post("/vessels", `{"name":"Petrel"}`).text_at("id") == created.text_at("id")
    expect anonymous().post("/vessels", `{"name":"Petrel"}`).status() == 401
  })
}

test "an engineer decides who is on the crew" with scenarios {
  with_vessel([], (eve, vessel) => {
    sam = hire(eve, vessel, "sam", "surveyor")
    expect sam.get("/vessels").text_at("vessels.0.role") == "surveyor"
    expect sam.get(vessel).json_at("crew")
      == `[{"name":"eve","role":"engineer"},{"name":"sam","role":"surveyor"}]`
    expect sam.put("{vessel}/crew/sam", `{"role":"engineer"}`).status() == 403
    expect eve.put("{vessel}/crew/nobody", `{"role":"surveyor"}`).status() == 404
    expect eve.delete("{vessel}/crew/eve").text_at("error") == "last_engineer"

    expect eve.delete("{vessel}/crew/sam").status() == 204
    expect sam.get(vessel).status() == 404
    expect sam.get("/vessels").int_at("vessels.size") == 0
  })
}

test "someone's vessels are listed 100 at a time" with scenarios {
  with_server(() => {
    ann = sign_up("ann")
    var vessels = List<Text>()
    for (name, count) in [("eve", 50), ("ida", 50), ("una", 1)] {
      engineer = sign_up(name)
      for _ in 0..count {
        vessel = add_vessel(engineer)
        expect engineer.put("{vessel}/crew/ann", `{"role":"surveyor"}`).status() == 204
        vessels.push(vessel)
      }
    }

    first = ann.get("/vessels")
    expect first.int_at("vessels.size") == 100

    last = ann.get("/vessels?cursor={first.text_at("next").percent_encode()}")
    expect last.int_at("vessels.size") == 1 and not last.body.contains(`"next"`)

    ids = List.filled_by(100, n => first.text_at("vessels.{n}.id")) + [last.text_at("vessels.0.id")]
    expect ids.map(id => "/vessels/{id}").sorted() == vessels.sorted()
  })
}

test "when two engineers remove each other at once, one of them stays" with scenarios {
  with_vessel([], (eve, vessel) => {
    removals = [(copy eve, "ida"), (hire(eve, vessel, "ida", "engineer"), "eve")]
    statuses = simulate(only: [], () => tasks.map_index(2, i => {
      removals[i].0.delete("{vessel}/crew/{removals[i].1}").status()
    }))

    expect statuses.sorted() == [204, 404]
  })
}
