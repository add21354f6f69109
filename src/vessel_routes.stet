// The routes that file and show a planner's vessels.
import error
import server/http { Anyone, NoLimit, Request, WithSlashes }
import server/rules
import server/saved_state
import server/verbs { Verbs }
import ./figures { Figures }
import ./state { database, State }
import ./vessel { Filing, Vessel, VesselName, name_rule }

pub fn add_routes(edit router: http.Router<()>) {
  router.write("PUT /vessels/:name*", file)
  router.read("GET /vessels/:name*", show)
}

// A filing that's sent twice equals what's on file, so this needs no idempotency key.
fn file(_: Anyone<NoLimit>, name: WithSlashes, filing: Figures<Filing>) -> Vessel {
  // The reply is what this filing left on file under this name, in a change that has been saved.
  claim if succeeds {
    (any State.file_vessel(_, named, sent) returned filed {
      named == name.text and sent == filing.value and filed == result
    }) and any saved_state.Database<State>.change<Vessel>(_, _) returned saved { saved == result }
  }

  // Any bad name has to get a 400 that names its field, which the router wouldn't give.
  valid_name =
    VesselName.of(name.text) else fail error.with_field(error.bad_request(name_rule()), "name")
  database.change(rules.no_caller(), (state, _) => {
    state.file_vessel(valid_name, filing.value)
      else fail error.with_field(error.conflict("isn't the present revision"), "replaces")
  })
}

fn show(_: Anyone, request: Request, name: WithSlashes) -> Vessel {
  valid_name = error.found(VesselName.of(name.text))
  error.found(database.read(request, state => state.vessels.get(valid_name)))
}
