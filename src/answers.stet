// The routes that answer a planner's queries.
import server/http { Anyone, NoLimit, Request }
import server/rules
import server/verbs { Verbs }
import ./lashing
import ./stack { Query }
import ./state { database, Answer }

pub fn add_routes(edit router: http.Router<()>) { router.write("POST /answers", ask) }

// A query that's sent twice finds its own answer on file, so this needs no idempotency key.
fn ask(_: Anyone<NoLimit>, request: Request, query: Query) -> Answer {
  key = query.canonical()
  if database.read(request, state => state.answer_for(key)) is some(filed) { return filed }

  assessment = lashing.assess(key)
  database.change(rules.no_caller(), (state, tx) => state.file(Answer {
    id: tx.new_id(),
    key,
    assessment,
  }))
}
