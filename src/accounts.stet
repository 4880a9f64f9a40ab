// Signing up, and logging in and out.
import error
import server/http { Anyone, NoLimit, Request, Response, SignedIn }
import server/members
import server/verbs { Verbs }
import ./state { database }

pub fn add_routes(edit router: http.Router<Text>) {
  router.write("POST /logout", log_out)

  // These hash a password, so they get a longer time limit.
  router.with(members.slow, group => {
    group.write("POST /join", join)
    group.write("POST /login", log_in)
  })
}

// server/members limits these two itself.
fn join(_: Anyone<NoLimit>, request: Request) -> Response {
  if is_address(members.login_in(request, "name").name) {
    fail error.bad_request(
      "A name can't be an email address, since the service can't confirm whose it is.",
      code: "bad_name",
    )
  }

  members.sign_up_by_name(request, database)
}

// server/members takes such a name for an email address, and wouldn't find it to put on a crew.
fn is_address(name: Str) -> Bool { name.find('@') is some(at) and at > 0 }

fn log_in(_: Anyone<NoLimit>, request: Request) -> Response {
  members.log_in_by_name(request, database)
}

fn log_out(caller: SignedIn<Text>, request: Request) -> Response {
  members.log_out(request, caller, database)
}
