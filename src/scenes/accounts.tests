// Signing up and logging out, and the names that an account can have.
import json
import random
import server/scenarios { anonymous, as_user }
import ../main { with_old_sign_up, with_server }
import ./helpers { add_vessel, hire, sign_up, with_vessel }

test "logging out ends one of an account's sessions" with scenarios {
  with_server(() => {
    first = sign_up("ann")
    logged_in = anonymous().post("/login", "name=ann&password=ann+password", :form)
    second = as_user("ann").with_login(logged_in)
    expect first.post("/logout", "").status() == 204
    expect first.get("/vessels").status() == 401 and second.get("/vessels").status() == 200
  })
}

fn credentials(name: Str) -> Text {
  json.object().put("name", name).put("password", "a long password").finish()
}

fn crew_path(vessel: Str, name: Str) -> Text { "{vessel}/crew/{name.percent_encode()}" }

test "sign-up refuses an email address, and takes other names" with scenarios {
  with_vessel([], (eve, vessel) => {
    for name in ["sam@example.com", "sam@petrel"] {
      refused = anonymous().post("/join", credentials(name))
      expect refused.status() == 400 and refused.text_at("error") == "bad_name"
      expect refused.text_at("message").contains("email address")
    }

    for name in ["@sam", "sam smith"] {
      expect anonymous().post("/join", credentials(name)).status() == 200
      expect eve.put(crew_path(vessel, name), `{"role":"surveyor"}`).status() == 204
    }
  })
}

test "an old account with an email address keeps its vessel, until it's removed" with scenarios {
  with_old_sign_up(() => {
    name = "sam@example.com"
    expect anonymous().post("/old-join", credentials(name)).status() == 200
    sam = as_user("sam").with_login(anonymous().post("/login", credentials(name)))
    vessel = add_vessel(sam)
    eve = hire(sam, vessel, "eve", "engineer")
    expect sam.get("{vessel}/export").status() == 200

    expect eve.put("{vessel}/crew/{name}", `{"role":"surveyor"}`).status() == 204
    expect sam.get("{vessel}/export").status() == 403
    expect eve.delete("{vessel}/crew/{name}").status() == 204
    expect sam.get(vessel).status() == 404

    // Nobody has confirmed that the address is his.
    expect eve.put("{vessel}/crew/{name}", `{"role":"surveyor"}`).status() == 404
    expect anonymous().post("/join", credentials(name)).text_at("error") == "bad_name"
  })
}

// Mixes letters with what's special in an address or a path, or has no simple lower case.
fn odd_names(seed: u64) -> List<Text> {
  pieces = ["a", "B", "@", "@", ".", " ", "/", "%2f", "?", "#", "+", "\\", ":", "é", "İ", "＠"]
  var rng = random.new(seed), names = Set<Text>()
  for _ in 0..12 {
    names.add(List.filled_by(1 + rng.below(4), _ => Text(pieces[rng.below(pieces.size)])).join(""))
  }

  names.keys()
}

test "whoever can sign up can be put on a crew" (seed: u64) with scenarios {
  with_vessel([], (eve, vessel) => {
    for name in odd_names(seed) {
      joined = anonymous().post("/join", credentials(name))
      if joined.status() == 200 {
        expect eve.put(crew_path(vessel, name), `{"role":"surveyor"}`).status() == 204
      } else {
        expect joined.status() == 400 and joined.text_at("error") == "bad_name"
      }
    }
  })
}

test "an engineer can demote and remove anyone on the crew, except its last engineer" (seed: u64)
    with scenarios {
  with_old_sign_up(() => {
    eve = sign_up("eve")
    for name in odd_names(seed) {
      joined = anonymous().post("/old-join", credentials(name))
      if joined.status() != 200 { continue }
      founder = as_user("founder").with_login(joined)
      vessel = add_vessel(founder)
      listed = crew_path(vessel, founder.get(vessel).text_at("crew.0.name"))
      expect founder.delete(listed).text_at("error") == "last_engineer"
      expect founder.put(listed, `{"role":"surveyor"}`).text_at("error") == "last_engineer"

      expect founder.put("{vessel}/crew/eve", `{"role":"engineer"}`).status() == 204
      expect eve.put(listed, `{"role":"surveyor"}`).status() == 204
      expect founder.get("{vessel}/export").status() == 403
      expect eve.delete(listed).status() == 204 and founder.get(vessel).status() == 404
    }
  })
}
